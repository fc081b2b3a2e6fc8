test "blank rows are passed over, and the others keep their line numbers" {
  expect parse("\u{feff}a;b\r\n\r\n;\r\n c ;4,5\r\n").rows
    == [Row { line: 1, cells: ["a", "b"] }, Row { line: 4, cells: ["c", "4,5"] }]
}

test "semicolons are found among decimal commas" {
  rows = parse("essay;marker;a;b;c;d\n1;A;1,5;2,5;3,5;4,5\n1;B;1,5;2,5;3,5;4,5\n").rows
  expect rows[1].cells == ["1", "A", "1,5", "2,5", "3,5", "4,5"]
}

test "commas in the headings don't hide the semicolons" {
  text = "Päivi;a, b, c, d\nPäivi;4,5" + each("", "\n", ";;\r\n;;\r\n")
  expect parse(text).rows.map(row => row.cells[1]) == ["a, b, c, d", "4,5"]
}

test "a semicolon in a name doesn't hide the commas" {
  expect parse("e,m,c\n1,A,4\n1,B;2,5\n").rows[2].cells == ["1", "B;2", "5"]
}

test "semicolons in the headings don't hide the commas" {
  expect parse("e,m,a; b; c; d\n1,A; x,4\n").rows[1].cells == ["1", "A; x", "4"]
  expect parse(
    "Ideas; style,\"two\nlines\",c,Ideas; style,\"two\nlines\",Ideas; style\nP,P,4,4,4,4\n"
  ).rows[1].cells == ["P", "P", "4", "4", "4", "4"]
}

test "decimal commas don't hide tabs or bars" {
  text = "e;m;a, b\n1;A;4,5\n".replace(";", each("\t", "|"))
  expect parse(text).rows[1].cells == ["1", "A", "4,5"]
}

test "Latin-1 is read" {
  expect parse(['P', 0xe4, 'i', 'v', 'i']).rows[0].cells == ["Päivi"]
}

test "other encodings are refused" {
  expect parse([0xff, 0xfe, 'a', 0]) fails Refusal { .. }        // UTF-16
  expect parse(['P', 0x8a, 'i', 'v', 'i']) fails Refusal { .. }  // Mac Roman
}

test "a quote that isn't closed is reported with its line" {
  expect parse("a,b\n\"c,d\n") fails Refusal { problems: [Problem { line: 2, .. }] }
}

// As a spreadsheet does, this quotes only the cells that need it.
fn saved(cells: [Text], separator: Str) -> Text {
  cells
    .map(cell => {
      is_plain = [separator, "\"", "\n"].all(each => not cell.contains(each))
      if is_plain { cell } else { "\"{cell.replace("\"", "\"\"")}\"" }
    })
    .join(separator)
}

const names: List<Text> = [
  "Päivi", "Virtanen, Aino", "a, b, c, d", "Ideas; style", "\"Eki\"", "two\nlines", "7",
]

const numbers: List<Text> = ["4", "4,5", "-0.25", "18,50"]

type Width = Int where 2 <= it <= 6
data DrawnRow { choices: [u8; 6], follows_blank: Bool }

test "a saved table reads back cell for cell, with its line numbers" (
  top: (DrawnRow, DrawnRow),
  others: List<DrawnRow>,
  width: Width,
  is_finnish: Bool,
  is_from_windows: Bool,
) {
  separator = if is_finnish { ";" } else { "," }
  ending = if is_from_windows { "\r\n" } else { "\n" }
  var text = "", expected = List<Row>()
  for at, drawn in [top.0, top.1] + others {
    if drawn.follows_blank { text.add(separator.repeat(width - 1) + ending) }

    // Below the headings, a row has one name or two, and then numbers.
    cells = List.filled_by(width, column => {
      pool = if at == 0 or column < min(2, width - 1) { names } else { numbers }
      pool[drawn.choices[column] % pool.size]
    })

    expected.push(Row { line: text.count("\n") + 1, cells })
    text.add(saved(cells, separator) + ending)
  }

  bytes = if is_from_windows {
    text.char_list().map(char => u8(Int(char)))
  } else {
    copy text.bytes
  }

  expect parse(bytes) == Table { separator: if is_finnish { ';' } else { ',' }, rows: expected }
}
