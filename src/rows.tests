test "blank rows are passed over, and the others keep their line numbers" {
  expect parse("\u{feff}a;b\r\n\r\n;\r\n c ;4,5\r\n")
    == [Row { line: 1, cells: ["a", "b"] }, Row { line: 4, cells: ["c", "4,5"] }]
}

test "semicolons are found among decimal commas" {
  rows = parse("essay;marker;a;b;c;d\n1;A;1,5;2,5;3,5;4,5\n1;B;1,5;2,5;3,5;4,5\n")
  expect rows[1].cells == ["1", "A", "1,5", "2,5", "3,5", "4,5"]
}

test "Latin-1 is read" {
  expect parse(['P', 0xe4, 'i', 'v', 'i'])[0].cells == ["Päivi"]
}

test "other encodings are refused" {
  expect parse([0xff, 0xfe, 'a', 0]) fails Refusal { .. }        // UTF-16
  expect parse(['P', 0x8a, 'i', 'v', 'i']) fails Refusal { .. }  // Mac Roman
}

test "a quote that isn't closed is reported with its line" {
  expect parse("a,b\n\"c,d\n") fails Refusal { problems: [Problem { line: 2, .. }] }
}
