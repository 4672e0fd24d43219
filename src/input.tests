import ./figure { Cell }

const rules = """
  \{"periods": ["Q1"],
   "tables": [\{"name": "T", "rows": ["a", "b", "c"], "columns": ["x"], "precision": "1000"}],
   "checks": [\{"id": "v1", "formula": "T[$row,x] >= 0", "blanks": "zero", "rows": ["a"]}]}
  """

const header = "period,table,row,column,value,precision\n"

fn refusal(rules_text: Str, figures: Str = header) -> Text {
  {
    var filing = read_rules(rules_text).0
    read_figures(figures, edit filing)
  } catch e {
    return e.message
  }

  "accepted"
}

test "a check keeps its settings" {
  (_, checks) = read_rules(rules)
  expect checks
    == [Check { id: "v1", formula: Formula.parse("T[$row,x] >= 0"), blanks: :zero, rows: ["a"] }]
}

test "an empty value is a blank, and an empty precision is the table's" {
  var filing = read_rules(rules).0
  read_figures("\u{feff}{header}Q1,T,a,x,0,\r\nQ1,T,b,x, ,exact\nQ1,T,c,x, -1.5 ,0.1", edit filing)
  figures = [0, 1, 2].map(row => filing.figure(Cell { period: 0, table: 0, row, column: 0 }))
  expect figures.map(figure => figure.amount?.text() else "blank") == ["0", "blank", "-1.5"]
  expect figures.map(figure => figure.precision)
    == ["1000", "exact", "0.1"].map(text => Precision.parse(text))
}

test "a mistake in the rules says where it is" {
  expect refusal(rules.replace("blanks", "blank")).contains("checks[0]")
  expect refusal(rules.replace(">= 0", ">=")).starts_with("check v1: expected a number")
  expect refusal(rules.replace("1000", "0")).starts_with(`table T: the precision "0" is`)
}

test "a mistake in the figures says where it is" {
  expect refusal(rules, "value,column,row,table,period\n1,x,a,T,Q1") == "accepted"
  expect refusal(
    rules,
    each("", "period,table,row,column\n", header.replace("precision", "precison")),
  ).starts_with("the header has to be")
  expect refusal(rules, "{header}Q1,T,a,x,1,\nQ1,T,a,x,1,")
    == "line 3: T[a, x] in Q1 is given twice"
  expect refusal(rules, "{header}Q1,T,a,x,n/a,").starts_with(`line 2: the value "n/a" isn't`)
  expect refusal(rules, "{header}Q1,T,a,x,1,-1").starts_with(`line 2: the precision "-1" is`)
  expect refusal(rules, "{header}Q1,T,a,x,1,000,").contains("line 2")
}
