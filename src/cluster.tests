import ./expression { Blanks }
import ./filing { Address, Filing, Table }
import ./helpers { Entry, Recipe, checks_of, column_of, number }
import ./report { judge }

fn clusters_of(figures: [Text], formulas: [Text], quota: Quota = 5) -> List<Cluster> {
  judge(column_of(figures), checks_of(formulas), quota).clusters
}

fn letter(cell: Cell) -> Text { "abcdefgh"[cell.row..cell.row + 1] }

fn suspects_in(cluster: Cluster) -> List<Text> {
  cluster.suspects.map(each => "{letter(each.cell)} = {each.amount.text()} clears {each.clears}")
}

test "failures are grouped by the cells that link them, the largest group first" {
  formulas: List<Text> = ["#e = 0", "#a = #b", "#c = #d", "#a <= #e", "#b = #c", "1 = 2"]
  clusters = clusters_of(["10", "20", "30", "40", "50"], formulas)
  expect clusters.map(cluster => cluster.failures) == [[1, 2, 4], [0], [5]]
}

test "the cell where a row and a column cross is the only suspect" {
  // The rows are a b and c d. Their totals are e and f, and the columns' totals are g and h.
  formulas: List<Text> = ["#a + #b = #e", "#c + #d = #f", "#a + #c = #g", "#b + #d = #h"]
  clusters = clusters_of(["10", "20", "35", "40", "30", "70", "40", "60"], formulas)
  expect clusters.map(cluster => suspects_in(cluster)) == [["c = 30 clears [1, 2]"]]
}

test "two mistakes in one cluster each get a suspect" {
  formulas: List<Text> = ["#a = 10", "#a = #c", "#b = 20", "#a + #b = 30"]
  [cluster] = clusters_of(["17", "25", "10"], formulas) else panic("they share cells")
  expect suspects_in(cluster) == ["a = 10 clears [0, 1]", "b = 20 clears [2]"]
  expect cluster.unexplained == [3]
}

test "of the cells that tie, those that passing checks vouch for come last or are just counted" {
  formulas: List<Text> = ["#a + #b + #c = #d", "#a >= 0", "#c <= 99"]
  [cluster] = clusters_of(["10", "20", "30", "65"], formulas, 3) else panic("one check fails")
  expect suspects_in(cluster) == ["b = 25 clears [0]", "d = 60 clears [0]", "a = 15 clears [0]"]
  expect cluster.unlisted == 1
}

test "this period's figure is suspected before the last one's" {
  table = Table { name: "T", rows: ["a"], columns: ["x"], precision: :exact }
  var filing = Filing(["Q1", "Q2"], [table])
  filing.add(Address { period: "Q1", table: "T", row: "a", column: "x" }, number("5"))
  filing.add(Address { period: "Q2", table: "T", row: "a", column: "x" }, number("9"))
  report = judge(filing, checks_of(["#a = T[a,x,-1]"]))
  expect report.clusters[0].suspects.map(each => each.cell.period) == [1, 0]
}

test "a wrong figure that was copied has no cure, but is pointed out" {
  formulas: List<Text> = ["#a = #b", "#a + #c = 15", "#a <= 20", "#c = 5"]
  [cluster] = clusters_of(["70", "70", "5"], formulas) else panic("they share a cell")
  expect (cluster.suspects.size, cluster.unexplained) == (0, [1, 2])
  expect cluster.common_cells.map(cell => letter(cell)) == ["a"]
}

test "a return that's judged again with a suggested value comes out as promised" (
  entries: [Entry; 4],
  recipes: [(Recipe, Blanks); 5],
) {
  var checks = checks_of(recipes.map(((recipe, _)) => recipe.text()))
  for at, (_, blanks) in recipes { checks[at].blanks = blanks }

  before = judge(column_of(entries.map(entry => entry.text())), checks)
  for suspect in before.clusters.flat_map(cluster => cluster.suspects) {
    var figures = entries.map(entry => entry.text())
    row = suspect.cell.row
    figures[row] = "{suspect.amount.text()}~{figures[row].cut('~').1 else ""}"
    for at, now in judge(column_of(figures), checks).findings {
      match before.findings[at].outcome {
        :passed => expect now.outcome is :passed
        :failed => expect (now.outcome is :passed) == suspect.clears.has(at)
        :lacking_data => expect now.outcome is not :failed
      }
    }
  }

  // Each failure is in one cluster, and is either cleared by one of its suspects or unexplained.
  for at, finding in before.findings {
    homes = before.clusters.filter(cluster => cluster.failures.has(at))
    expect homes.size == if finding.outcome is :failed { 1 } else { 0 }
    for home in homes {
      expect home.unexplained.has(at) != home.suspects.any(each => each.clears.has(at))
    }
  }
}
