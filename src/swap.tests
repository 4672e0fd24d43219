import ./helpers { corrections_of }
import ./model { summary_of }

test "two figures trade values, and keep their own precisions" {
  expect corrections_of(["7", "3"], ["#a = 3", "#b = 7"]) == ["a=3 b=7"]
  expect corrections_of(["7~100", "30"], ["#a = 75", "#b = 7"]) == ["a=30 b=7"]
  expect corrections_of(["7", "30~10"], ["#a = 34", "#b = 0"]) == []
}

test "a blank trades places like a figure, unless a check would then lack data" {
  expect corrections_of(["", "10"], ["#a = 10", "#b = 0"], :zero) == ["a=10 b="]
  expect corrections_of(["", "10", "5"], ["#b = 5", "#c = 10", "#a = 1"]) == ["b=5 c=10"]
  expect corrections_of(["", "10"], ["#a = 10", "#b = 0"]) == []
}

test "a swap has to clear an equality, which needn't be between sums" {
  expect corrections_of(["7", "3"], ["#a <= 3", "#b >= 7"]) == []
  expect corrections_of(["7", "3"], ["#a <= 3", "abs(#b) = 7"]) == ["a=3 b=7"]
}

// Judges a table of exact figures, with a check for each figure that's `meant` to be another.
fn actions_for(reported: [[Int; 3]], meant: [[Int; 3]]) -> List<Text> {
  var figures = "period,table,row,column,value\n", checks = List<Text>()
  for r, row in ["a", "b", "c"] {
    for c, column in ["x", "y", "z"] {
      figures.add("Q1,T,{row},{column},{reported[r][c]}\n")
      if meant[r][c] != reported[r][c] {
        formula = "T[{row},{column}] = {meant[r][c]}"
        checks.push("\{\"id\": \"{row}{column}\", \"formula\": \"{formula}\"}")
      }
    }
  }

  rules = `{"periods": ["Q1"], "tables": [{"name": "T", "rows": ["a", "b", "c"],`
    + `"columns": ["x", "y", "z"], "precision": "exact"}], "checks": [`
    + "{checks.join(",")}]}"
  summary_of(rules, figures).corrections.map(each => "{each.action}: {each.changes.size}")
}

test "whole rows and columns trade values, and only the cells that change are named" {
  reported = [[1, 2, 3], [4, 5, 3], [1, 2, 9]]
  expect actions_for(reported, [[4, 5, 3], [1, 2, 3], [1, 2, 9]]) == ["swap rows a and b: 4"]
  expect actions_for(reported, [[3, 2, 1], [3, 5, 4], [9, 2, 1]]) == ["swap columns x and z: 6"]
  expect actions_for(reported, [[1, 2, 9], [4, 5, 3], [1, 2, 3]]) == ["swap two figures: 2"]
}

test "cells that share no row or column aren't swapped" {
  expect actions_for([[1, 2, 3], [4, 5, 6], [7, 8, 9]], [[5, 2, 3], [4, 1, 6], [7, 8, 9]]) == []
}

test "if swapping rows or columns would make the same change, it's listed once, as rows" {
  expect actions_for([[1, 2, 0], [2, 1, 0], [0, 0, 0]], [[2, 1, 0], [1, 2, 0], [0, 0, 0]])
    == ["swap rows a and b: 4"]
}
