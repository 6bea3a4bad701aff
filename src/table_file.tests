fn new_row(first: Text?, second: Text?) -> NewRow { [first, second] }

fn replacing(text: Str, line: Size, rows: [NewRow], at_end: [NewRow] = []) -> Text {
  TableFile(text).rewrite(Map.of_pairs([(line, copy rows)]), at_end).text
}

test "with no changes, every byte comes out" {
  text = each("a,b", "a,b\n", "\u{feff}\r\n\"a\", b\n\n,\r\n\"1\r\n\",2\n\n", "a,b\r\n1,2")
  expect TableFile(text).rewrite(Map(), []).text == text
}

test "a row of several lines is replaced whole, and the blank lines around it stay" {
  text = "a,b\n\"1\n\n\",2\n\n\"3\r\n\",\"\n4\"\r\n\n5,6"
  expect TableFile(text).cell(6, 0) == "3\r\n"
  expect replacing(text, 6, [new_row("x", "y")]) == "a,b\n\"1\n\n\",2\n\nx,y\n\n5,6"
}

test "a new row ends as the heading does, whatever is above or below that" {
  (own, other) = each(("\n", "\r\n"), ("\r\n", "\n"))
  expect replacing("\u{feff}{other}a,b{own}1,2{other}3,4{other}", 3, [new_row("x", "y")])
    == "\u{feff}{other}a,b{own}x,y{own}3,4{other}"
}

test "a last line ending is only supplied if a row follows it" {
  row = new_row("x", "y")
  expect replacing("a,b\r\n1,2\r\n3,4", 2, []) == "a,b\r\n3,4"
  expect replacing("a,b\r\n1,2\r\n3,4", 2, [], [row]) == "a,b\r\n3,4\r\nx,y\r\n"
  expect replacing("a,b\r\n1,2", 2, []) == "a,b\r\n"
  expect replacing("a,b\r\n1,2", 2, [row], [row]) == "a,b\r\nx,y\r\nx,y\r\n"
  expect replacing("a,b\n1,2\n\n", 2, [], [row]) == "a,b\n\nx,y\n"
}

test "a new cell is only quoted if it has to be, and a formula isn't marked" {
  expect replacing("a,b\n1,2\n", 2, [new_row("=1+1", " -x "), new_row("1,2", "6\" pipe")])
    == "a,b\n=1+1, -x \n\"1,2\",\"6\"\" pipe\"\n"
}

test "a cell that's left blank goes by its heading, and the line that its row starts on" {
  rows = [new_row("two\nlines", none), new_row(none, "")]
  out = TableFile(", ESN\n\n1,2\n3,4").rewrite(Map.of_pairs([(Size(3), copy rows[..])]), rows[1..])
  expect out.text == ", ESN\n\n\"two\nlines\",\n,\n3,4\n,\n"
  expect out.blanks.map(it => (it.line, it.heading[..]))
    == [(3, "ESN"), (5, "column 1"), (7, "column 1")]
}
