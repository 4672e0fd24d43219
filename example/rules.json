{
  "periods": ["2026Q3", "2026Q4"],
  "tables": [
    {"name": "Assets", "rows": ["cash", "loans", "bonds", "other", "total"],
     "columns": ["amount"], "precision": "1000"},
    {"name": "Loans", "rows": ["households", "firms", "banks", "total"],
     "columns": ["gross", "impaired", "net"], "precision": "100", "periods": ["2026Q4"]},
    {"name": "Capital", "rows": ["tier1", "leverage"],
     "columns": ["value"], "precision": "1000", "periods": ["2026Q4"]}
  ],
  "checks": [
    {"id": "assets_add", "blanks": "zero",
     "formula": "Assets[total, amount] = sum(Assets[cash..other, amount])"},
    {"id": "assets_drift",
     "formula": "abs(Assets[total, amount] - Assets[total, amount, -1]) <= 0.2 * Assets[total, amount, -1]"},
    {"id": "loans_add", "formula": "Loans[total, $column] = sum(Loans[households..banks, $column])"},
    {"id": "loans_net", "formula": "Loans[$row, net] = Loans[$row, gross] - Loans[$row, impaired]"},
    {"id": "loans_tie", "formula": "Assets[loans, amount] = Loans[total, net]"},
    {"id": "leverage",
     "formula": "Capital[leverage, value] = Capital[tier1, value] / Assets[total, amount]"}
  ]
}
