// The text of a check, such as `F01[total, $column] = sum(F02[r010..r050, $column])`.
// README.md describes the language.
import scan { Scanner }
import ./axis { Selection }
import ./equation { Comparison }
import ./expression { Binary, Unary }
import ./fraction { Fraction }
import ./problem { Problem }

pub type Formula {
  internal readonly left: Term,
  internal readonly comparison: Comparison,
  internal readonly right: Term,
}

pub type Term =
  | number(Fraction)
  | cells(Reference)  // several only if it's an argument of sum, min or max
  | unary(Unary, Term)
  | combined(Binary, List<Term>)  // a sum, or the least or the greatest of the terms
  | product(List<Factor>)         // a run of `*` and `/`, as it was written

pub data Factor { term: Term, is_divisor: Bool }

pub data Reference { table: Text, rows: Index, columns: Index, periods_back: Size }

// `current` is $row or $column, which stands for each one that the check covers in turn.
pub type Index = current | fixed(Selection)

const name_chars = ascii_set_where(c => c.is_letter() or c.is_digit() or c == '_')
const digits = ascii_set("0123456789")
const number_chars = ascii_set("0123456789.")

pub fn Formula.parse(text: Str) -> Formula fails Problem {
  var input = scan.new(text)
  parse_formula(edit input) catch e {
    fail match e {
      scan.ParseError(error) => Problem {
        message: "{error.message}, at character {text[..error.offset].char_count() + 1}",
      }
      TooDeep(_) => Problem { message: "the formula is nested too deeply" }
    }
  }
}

// Lists the formula's references from left to right.
internal fn Formula.references(self) -> List<Reference> {
  claim result == @mentions()

  @left.references() + @right.references()
}

internal spec fn Formula.mentions(self) -> [Reference] { @left.mentions() + @right.mentions() }

pub spec fn Term.mentions(self) -> [Reference] {
  match self {
    :number(_) => []
    :cells(reference) => [reference]
    :unary(_, operand) => operand.mentions()
    :combined(_, terms) => terms.flat_map(term => term.mentions())
    :product(factors) => factors.flat_map(factor => factor.term.mentions())
  }
}

fn Term.references(self) -> List<Reference> {
  claim result == @mentions()

  match self {
    :number(_) => []
    :cells(reference) => [reference]
    :unary(_, operand) => operand.references()
    :combined(_, terms) => terms.flat_map(term => term.references())
    :product(factors) => factors.flat_map(factor => factor.term.references())
  }
}

fn parse_formula(edit input: Scanner) -> Formula {
  left = parse_single(edit input)
  comparison = parse_comparison(edit input)
  right = parse_single(edit input)
  if input.skip_to_token() is not none { fail input.error("expected an operator or the end") }
  Formula { left, comparison, right }
}

fn parse_comparison(edit input: Scanner) -> Comparison {
  for comparison in Comparison.all {
    if input.eat_token(comparison.symbol) { return comparison }
  }

  fail input.error("expected =, <=, >=, < or >")
}

// Parses a term that has to stand for one number.
fn parse_single(edit input: Scanner) -> Term {
  term = parse_sum(edit input)
  expect_single(input, term)
  term
}

fn expect_single(input: Scanner, term: Term) {
  :cells(reference) = term else return
  if reference.rows.is_many() or reference.columns.is_many() {
    fail input.error("a range of cells has to be a whole argument of sum, min or max")
  }
}

fn Index.is_many(self) -> Bool { self is :fixed(:all) | :fixed(:span(_, _)) }

fn parse_sum(edit input: Scanner) -> Term {
  var terms: List<Term> = [parse_product(edit input)]
  loop {
    if input.eat_token("+") {
      terms.push(parse_product(edit input))
    } else if input.eat_token("-") {
      terms.push(apply(input, :negate, parse_product(edit input)))
    } else {
      return combine(input, :add, terms)
    }
  }
}

fn parse_product(edit input: Scanner) -> Term {
  var factors: List<Factor> = [Factor { term: parse_factor(edit input), is_divisor: false }]
  loop {
    is_divisor = input.eat_token("/")
    if not is_divisor and not input.eat_token("*") { break }
    factors.push(Factor { term: parse_factor(edit input), is_divisor })
  }

  if factors.size == 1 { return factors.remove(0).term }
  for factor in factors { expect_single(input, factor.term) }
  :product(factors)
}

fn combine(input: Scanner, operator: Binary, take terms: List<Term>) -> Term {
  if terms.size == 1 { return terms.remove(0) }
  for term in terms { expect_single(input, term) }
  :combined(operator, terms)
}

fn apply(input: Scanner, operator: Unary, take operand: Term) -> Term {
  expect_single(input, operand)
  :unary(operator, operand)
}

fn parse_factor(edit input: Scanner) -> Term {
  max_depth 200  // This keeps a hostile formula from overflowing the stack.

  if input.eat_token("-") { return apply(input, :negate, parse_factor(edit input)) }
  if input.eat_token("(") {
    inner = parse_single(edit input)
    input.expect_token(")")
    return inner
  }

  start = input.offset()
  if input.peek_byte() is some(first) and first.is_digit() and not is_at_table(input) {
    return :number(Fraction.parse(input.eat_while(number_chars)) catch _ {
      fail input.error_at(start, "expected a number")
    })
  }

  name = parse_name(edit input, "a number, a table or a function")
  if not input.eat_token("(") { return :cells(parse_reference(edit input, name)) }

  call: Term = match name {
    "sum" => :combined(:add, parse_arguments(edit input))
    "min" => :combined(:lesser, parse_arguments(edit input))
    "max" => :combined(:greater, parse_arguments(edit input))
    "abs" => :unary(:absolute, parse_single(edit input))
    else => fail input.error_at(start, "expected sum, min, max or abs")
  }

  input.expect_token(")")
  call
}

// A table's name may look like a number, as 32.01 does, so only the bracket after it tells.
fn is_at_table(input: Scanner) -> Bool {
  var ahead = scan.new(input.rest)
  _ = parse_name(edit ahead, "a table") catch _ { return false }
  ahead.eat_token("[")
}

fn parse_arguments(edit input: Scanner) -> List<Term> {
  var arguments: List<Term> = [parse_sum(edit input)]
  while input.eat_token(",") { arguments.push(parse_sum(edit input)) }
  arguments
}

fn parse_reference(edit input: Scanner, table: Str) -> Reference {
  input.expect_token("[")
  rows = parse_index(edit input, "row")
  input.expect_token(",")
  columns = parse_index(edit input, "column")

  var periods_back: Size = 0
  if input.eat_token(",") {
    input.expect_token("-")
    count = input.eat_word(digits).to_int() else fail input.error("expected a number of periods")
    periods_back = Size.of(count) else fail input.error("that's too many periods")
  }

  input.expect_token("]")
  Reference { table, rows, columns, periods_back }
}

fn parse_index(edit input: Scanner, noun: Str) -> Index {
  if input.eat_keyword("${noun}", name_chars) { return :current }
  if input.eat_token("*") { return :fixed(:all) }

  first = parse_name(edit input, "a {noun}")
  if not input.eat_token("..") { return :fixed(:one(first)) }
  :fixed(:span(first, parse_name(edit input, "a {noun}")))
}

// A name may have single dots inside it, as F01.01 has. Any other name goes in quotes.
fn parse_name(edit input: Scanner, expected: Str) -> Text {
  for quote in ["'", "\""] {
    if not input.eat_token(quote) { continue }
    name = input.eat_until_text(quote)
    input.expect_token(quote)
    return name
  }

  start = input.offset()
  if input.eat_while(name_chars).is_empty() { fail input.error("expected {expected}") }
  while not input.rest.starts_with("..") and input.eat(".") { input.skip_while(name_chars) }
  input.text_since(start)
}
