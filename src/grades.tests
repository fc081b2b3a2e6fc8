test "a grade starts exactly at its boundary, whatever the order of the rows" {
  scale = parse("Arvosana;Alaraja\n6;25,5\n4;0\n5;18\n")
  expect scale.boundaries.map(each => each.grade) == ["5", "6"]
  marks: List<Mark> = [-1, 17.995, 18, 25.495, 25.5, 99]
  expect marks.map(mark => Text(scale.grade(mark))) == ["4", "4", "5", "5", "6", "6"]
}

test "the headings and the lowest grade may be left out" {
  scale = parse("pass,18\n")
  expect scale.grade(17) == "none" and scale.grade(18) == "pass"
}

test "wrong rows are reported" {
  _ = parse("A,1o\nB,20\nC,20\nB,30\nD\nE,40,5\n") catch e {
    expect e.problems.map(each => each.line) == [1, 3, 4, 5, 6]
    return
  }

  panic("it was accepted")
}

test "a file needs a boundary" {
  expect parse(each("", "grade,from\n", "4,0\n")) fails Refusal { .. }
}

test "a comma in the title doesn't split a mark in two" {
  expect parse("Arvosanat, kevät\npass;18,5\n").boundaries
    == [Boundary { grade: "pass", from: 18.5 }]
}

test "a mistyped mark under a title with a comma is named, and isn't split in two" {
  expect parse("Arvosanat, kevät\nA;38,5\nB;4o,25\n") fails Refusal {
    problems: [Problem { line: 3, .. }],
  }
}

const titles: List<Text> = ["", "Arvosana;Alaraja\n", "Arvosanat, kevät\n", "a, b, c;d, e\n"]
const slips: List<Text> = ["4o,25", "l8,5", "4,125", "4,5,6", "18 p", ""]

// Whether each right row's mark has decimals. There are few enough for two places to tell them
// apart.
type Rows = List<Bool> where it.size <= 40

test "a wrong mark is always named, and alone if the file has a right row" (
  title: u8,
  above: Rows,
  slip: u8,
  below: Rows,
  has_tabs: Bool,
) {
  var marks = List<Text>()
  for at, has_decimals in above + below {
    marks.push(if has_decimals { "{at},{at + 10}" } else { "{at}" })
  }

  marks.insert(above.size, slips[slip % slips.size])
  var text = copy titles[title % titles.size]
  line = text.count("\n") + above.size + 1
  for at, mark in marks { text.add("G{at};{mark}\n") }
  _ = parse(if has_tabs { text.replace(";", "\t") } else { text }) catch e {
    lines = e.problems.map(each => each.line)
    expect if marks.size == 1 { lines.has(line) } else { lines == [line] }
    return
  }

  panic("it was accepted")
}
