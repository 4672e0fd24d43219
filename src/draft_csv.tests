const header = "period,table,row,column,value,precision\n"

fn values_in(rows: [(Text, Text)]) -> Map<Address, Text> {
  Map.of(
    rows,
    ((row, value)) => (Address { period: "Q1", table: "T", row, column: "x" }, copy value),
  )
}

test "a new value goes in its cell's line, and every other field stays as it was given" {
  figures = "{header}Q1,T,c,x, 01.50 , 0.10\nQ1,T,b,x,,exact\nQ1,T,a,x, 7 ,1.0\nQ2,T,a,x,7,\n"
  expect with_values(figures, Map()) == figures
  expect with_values(figures, values_in([("a", "-8"), ("b", "0.5")]))
    == "{header}Q1,T,c,x, 01.50 , 0.10\nQ1,T,b,x,0.5,exact\nQ1,T,a,x,-8,1.0\nQ2,T,a,x,7,\n"
}

test "cells that had no line get theirs at the end, in the header's order" {
  values = values_in([("c", "3"), ("a", "1"), ("b", "2")])
  expect with_values("row,precision,value,column,table,period\na,10,0,x,T,Q1", values)
    == "row,precision,value,column,table,period\na,10,1,x,T,Q1\nc,,3,x,T,Q1\nb,,2,x,T,Q1\n"
  expect with_values("value,period,table,row,column", values)
    == "value,period,table,row,column\n3,Q1,T,c,x\n1,Q1,T,a,x\n2,Q1,T,b,x\n"
}

test "fields are quoted only where they must be, and lines end with a line feed" {
  figures =
    "\u{feff}\"period\",table,row,column,value,precision\r\n\r\n\"Q1\",T,\"a\",x,\"\",\"\"\r\n"
  values = values_in([("a, b", "1"), (`5" pipe`, "2"), ("two\r\nlines", "3"), (" =é ", "-4")])
  written = with_values(figures, values)
  expect written
    == "{header}Q1,T,a,x,,\nQ1,T,\"a, b\",x,1,\nQ1,T,\"5\"\" pipe\",x,2,\nQ1,T,\"two\r\nlines\",x,3,\nQ1,T, =é ,x,-4,\n"
  expect with_values(written, values) == written
}

test "text that isn't a file of figures gets no values" {
  text = each("", "period,table,row,column\n", "{header}Q1,T\n", "{header}\"Q1")
  expect with_values(text, Map()) fails Problem { .. }
}
