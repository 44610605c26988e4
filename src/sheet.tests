import extra/data_table/clipboard_text

expect read("a\t\tb\r\n\r\n'c") == [["a", "", "b"], [""], ["'c"]]

test "a quoted cell may have a line break, a tab or a quotation mark" {
  expect read("\"a\nb\"\t\"c\td\"\t\"5\"\" pipe\"\t\"e\"\r\nf")
    == [["a\nb", "c\td", "5\" pipe", "e"], ["f"]]
}

test "a quotation mark that doesn't close where a cell ends is kept" {
  expect read("\"Bud\" Jones\t\"old\nAl \"B\"") == [["\"Bud\" Jones", "\"old"], ["Al \"B\""]]
}

test "beside a bare quotation mark, only a cell that needed quoting is taken as quoted" {
  expect read("Al \"B\"\t\"old friend\"\t\"Is ill\nask gently\"\t2024")
    == [["Al \"B\"", "\"old friend\"", "Is ill\nask gently", "2024"]]
}

test "a typed line has no bearing on how a spreadsheet's row is read" {
  expect read("\"Vera\"\t\"5\"\n\"Bud\" Jones $6") == [["Vera", "5"], ["\"Bud\" Jones $6"]]
}

const pieces: List<Text> = ["a", "é", " ", ",", "\"", "\t", "\n", "\r\n"]

test "whatever a data table copies is read back" (drawn: List<(List<u8>, List<u8>)>) {
  rows = drawn.map(
    ((first, second)) => [first, second].map(
      cell => "x" + cell.map(i => pieces[i % pieces.size]).join("")
    )
  )
  expect read(clipboard_text.write(rows)) == rows + [[""]]
}
