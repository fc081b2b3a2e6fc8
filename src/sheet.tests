import ./example
import ./score { Amount }

fn problems_in(text: Str) -> List<Text> {
  _ = parse(text) catch e { return e.problems.map(each => "{each.line}: {each.message}") }
  []
}

test "an essay's readings are paired wherever they are in the file" {
  sheet = parse("essay;marker;Ideas;Style\nx;Aino;4,50;3\ny;Eero;1;2\ny;Aino;2;2\nx;Eero;05;3\n")
  expect sheet.criteria == ["Ideas", "Style"] and sheet.markers == ["Aino", "Eero"]
  expect sheet.essays.map(essay => (essay.first.line, essay.second.line)) == [(2, 5), (3, 4)]
  expect sheet.measures().map(each => sheet.essays[0].first.original(each)) == ["7.5", "4,50", "3"]
  expect sheet.essays[0].second.original(:criterion(0)) == "05"
}

test "a marker's name may differ in case and in the spaces around it" {
  sheet = parse("e,m,c\n1,Päivi,1\n1,Eero,1\n2, PÄIVI ,1\n2,eero,1\n")
  expect sheet.markers == ["Päivi", "Eero"]
}

test "empty columns at the right are passed over" {
  expect parse("e;m;c;;\n1;A;1;;\n1;B;2\n").criteria == ["c"]
}

test "every wrong row is reported, once" {
  text = """
    essay,marker,Ideas,Style
    1,A,4,
    1,B,8+,3
    2,A,4,5,3
    2,B,4
    3,A,1,1
    4,A,1,1
    4,a,1,1
    5,A,1,1
    5,B,1,1
    5,C,1,1
    ,A,1,1
    """
  expect problems_in(text) == [
    "2: the score for Style is missing",
    "3: the score for Ideas is 8+, but should be a number such as 4 or 4.25",
    "4: expected 4 cells, but found 5",
    "5: expected 4 cells, but found 3",
    "6: essay 3 has 1 reading, but needs two",
    "7: essay 4 has the same marker again on line 8",
    "9: essay 5 has 3 readings, but needs two (load a third reading with --third FILE)",
    "12: the essay or the marker is missing",
  ]
}

test "a mistyped score doesn't get a file of semicolons split at its commas" {
  expect problems_in("e;m;a, b, c, d\n1;A;4,5\n1;B;4,5\n2;A;3,5\n2;B;4o,5\n")
    == ["5: the score for a, b, c, d is 4o,5, but should be a number such as 4 or 4.25"]
}

test "headings that can't be right are refused" {
  expect problems_in(each("", "essay,marker,Ideas\n")) == ["1: there are no scores"]
  expect problems_in("e,m\n1,A\n")
    == ["1: expected headings for the essay, the marker and each criterion"]
  expect problems_in("e,m,,c\n1,A,1,1\n") == ["1: a criterion has no heading"]
  expect problems_in("e,m,c,C\n1,A,1,1\n") == ["1: two columns are headed C"]
  expect problems_in("e,m,c,Yhteensä\n1,A,1,1\n")
    == ["1: remove the column Yhteensä, since totals are added up for you"]
}

test "a file with no headings doesn't lose its first row unnoticed" {
  expect problems_in("1,A,3\n1,B,4\n2,A,3\n2,B,4\n") == ["2: essay 1 has 1 reading, but needs two"]
}

test "a total may be the only score" { expect problems_in("e,m,Total\n1,A,3\n1,B,4\n").is_empty() }

// Returns a file with the columns a, b and c, in which A and B take turns to give these scores.
fn file_of(scores: [Str]) -> Text {
  var text = "e,m,a,b,c\n"
  for at, row in scores { text.add("{at / 2},{["A", "B"][at % 2]},{row}\n") }
  text
}

fn times(count: Size, row: Str) -> List<Str> { List.filled(count, row) }

fn told_to_remove(name: Str, line: Size = 1) -> List<Text> {
  ["{line}: remove the column {name}, since totals are added up for you"]
}

test "a total may come first, and have decimals" {
  text = "Essee;Opettaja;P;Sisältö;Kieli\n1;A;7,5;4,5;3\n1;B;8;4;4\n2;A;5;5;0\n2;B;6,25;3;3,25\n"
  expect problems_in(text) == told_to_remove("P")
  expect problems_in("\n;;\n" + text) == told_to_remove("P", line: 3)
}

test "a total has to be exact in nine rows out of ten" {
  expect problems_in(file_of(times(9, "2,3,5") + times(1, "2,3,6"))) == told_to_remove("c")
  expect parse(file_of(times(8, "2,3,5") + times(2, "2,3,6"))).criteria == ["a", "b", "c"]
  expect problems_in(file_of(times(89, "2,3,5") + times(11, "2,3,6"))).is_empty()
  expect problems_in(file_of(times(10, "2,3,5.01"))).is_empty()
}

test "rows of zeros don't make a column a total, and are kept" {
  zeros = times(10, "0,0,0")
  expect parse(file_of(times(8, "2,3,5") + times(2, "2,3,6") + zeros)).essays.size == 10
  expect parse(file_of(zeros)).essays.size == 5
  expect problems_in(file_of(times(2, "2,3,5") + zeros)) == told_to_remove("c")
}

test "a row whose scores only cancel out is counted" {
  expect problems_in(file_of(times(2, "1,-1,0"))) == told_to_remove("c")
  expect problems_in(file_of(["2,3,5", "1,1,-2"])).is_empty()
}

test "neither of two score columns is a total" {
  expect parse("e,m,a,b\n1,A,4,4\n1,B,5,5\n").criteria == ["a", "b"]
}

test "if several columns are totals, the rightmost is named" {
  expect problems_in("e,m,a,b,c\n1,A,4,0,4\n1,B,5,0,5\n") == told_to_remove("c")
}

test "wrong rows are reported before a column of totals" {
  expect problems_in(file_of(times(19, "2,3,5") + ["2,,5"])) == ["21: the score for b is missing"]
}

// With so few values, drawn rows often cancel out, are all zeros or add up by chance.
type Small = Int where -2 <= it <= 3
type Width = Int where 1 <= it <= 5

// A row has the sum of its other scores in one column, unless a slip puts that off.
data DrawnRow { scores: [Small; 5], slip: Small?, copies: Width }

test "a file is refused if a column adds up the others, or else loads whole" (
  first: DrawnRow,
  others: List<DrawnRow>,
  width: Width,
  place: u8,
) {
  var grid = List<List<Points>>()
  for drawn in [first] + others {
    var row = drawn.scores[..width - 1].map(each => Points.units(each * 25))
    row.insert(place % width, row.sum() + Points.units(drawn.slip else 0))
    grid.grow_by(drawn.copies, row)
  }

  if grid.size % 2 == 1 { grid.push(grid[0]) }
  names = List.filled_by(width, at => "c{at}")
  var text = "e,m,{names.join(",")}\n"
  for at, row in grid {
    text.add("{at / 2},M{at % 2},{row.map(each => each.text()).join(",")}\n")
  }

  counted = grid.filter(row => row.any(each => each != 0))
  for at in reverse 0..width {
    exact = counted.count(row => row[at] == row[..at].sum() + row[at + 1..].sum())
    if width >= 3 and not counted.is_empty() and exact * 10 >= counted.size * 9 {
      expect problems_in(text) == told_to_remove(names[at])
      return
    }
  }

  sheet = parse(text)
  readings = sheet.essays.flat_map(essay => [essay.first, essay.second])
  expect sheet.criteria == names
  expect readings.map(reading => reading.scores.map(each => Points(each.points))) == grid
}

type Criteria = List<Amount> where 2 <= it.size <= 8

test "a column of sums is never loaded, wherever it is and whatever it's called" (
  scores: Criteria,
  heading: Text,
  place: u8,
) {
  total = scores.sum(each => Points(each))
  var names = List.filled_by(scores.size, at => "c{at}"), cells = scores.map(each => each.text())
  at = place % (scores.size + 1)
  names.insert(at, "\"{heading.replace("\"", "\"\"")}\"")
  cells.insert(at, total.text())
  row = cells.join(",")
  problems = problems_in("e,m,{names.join(",")}\n1,A,{row}\n1,B,{row}\n")
  expect not problems.is_empty() or scores.all(each => each == 0)
}

test "a damaged file is refused, or all of its rows are kept" (at: u8, byte: u8) {
  var bytes = copy "e;m;c;d\n1;A;1;2,5\n1;B;3;4\n2;B;5;6\n2;C;7;8\n".bytes
  bytes[at % bytes.size] = byte
  sheet = parse(bytes) catch _ { return }
  expect sheet.essays.size == 2
  expect sheet.essays.all(essay => essay.first.marker != essay.second.marker)
}

// Returns each third reading's essay, reader, line and scores, or else the file's problems.
fn read_as_thirds(file: [u8], scores_file: [u8] = example.scores) -> List<Text> {
  scores = parse(scores_file) catch _ { panic("the scores are right") }
  thirds = parse_thirds(file, scores) catch e {
    return e.problems.map(each => "{each.line}: {each.message}")
  }

  thirds.readings.map((id, reading) => {
    given = reading.scores.map(each => each.written).join(" ")
    "{id} {thirds.readers[reading.marker]} (line {reading.line}) {given}"
  })
}

test "a third reader may be anyone who hasn't read the essay, and is spelled as at first" {
  body = "E109,sanna,10,10,10,10.5\nE001,Rehtori,5,5,5,15\n\nE002,REHTORI,1,2,3,04\n"
  expect read_as_thirds("{example.headings}\n{body}") == [
    "E109 Sanna (line 2) 10 10 10 10.5",
    "E001 Rehtori (line 3) 5 5 5 15",
    "E002 Rehtori (line 5) 1 2 3 04",
  ]
}

test "third readings may have semicolons, headings in capitals and Latin-1" {
  headings = "ESSEE;OPETTAJA;CONTENT;STRUCTURE;LANGUAGE;STYLE"
  expect read_as_thirds("{headings}\nE109;Sanna;10;10;10;10,49")
    == ["E109 Sanna (line 2) 10 10 10 10,49"]
  expect read_as_thirds(concat([headings, ";;\r\nE109;P", [0xc4], "IVI;1;2;3;4;;\r\n"]))
    == ["E109 Päivi (line 2) 1 2 3 4"]
}

test "third readings aren't searched for a column of totals" {
  expect read_as_thirds("{example.headings}\nE001,Rehtori,5,5,5,15")
    == ["E001 Rehtori (line 2) 5 5 5 15"]
}

test "headings alone are fine, whatever their separator and their punctuation" {
  expect read_as_thirds(example.headings.replace(",", each(",", ";", "\t", "|"))).is_empty()
  for (separator, name) in [(";", "a, b, c, d"), (",", "a; b; c; d")] {
    headings = ["e", "m", name].join(separator)
    scores_file = headings + "\n1,A,4\n1,B,5\n".replace(",", separator)
    expect read_as_thirds(headings, scores_file).is_empty()
    expect read_as_thirds(headings + "\n1,C,x".replace(",", separator), scores_file)
      == ["2: the score for {name} is x, but should be a number such as 4 or 4.25"]
  }
}

test "every wrong third reading is named, with its reason" {
  body = """
    E999,Juha,9,9,9,9
    E003,MIKKO,9,9,9,9
    E018,Juha,9,9,9,9
    E018,Eero,9,9,9,9
    E022,Juha,9,,9,9
    E022,Eero,9,9,9,9
    E003,päivi,9,9,9,9
    e025,Juha,9,9,9,9
    E034,,9,9,9,9
    E048,Rehtori,9,9,9,9,36
    """
  expect read_as_thirds("{example.headings}\n{body}") == [
    "2: essay E999 isn't in the scores",
    "3: Mikko has already read essay E003",
    "5: essay E018 already has a row, on line 4",
    "6: the score for Structure is missing",
    "7: essay E022 already has a row, on line 6",
    "8: Päivi has already read essay E003",
    "9: essay e025 isn't in the scores",
    "10: the essay or the marker is missing",
    "11: expected 6 cells, but found 7",
  ]
}

test "third readings with other criteria, or no headings, are told the right ones" {
  file = each(
    "Essay,Marker,Content,Structure,Style,Language\nE003,Juha,9,9,9,9",
    "Essay,Marker,Content,Structure,Language\nE003,Juha,9,9,9",
    "{example.headings},Total\nE003,Juha,9,9,9,9,36",
    "E003,Juha,9,9,9,9",
    "",
  )
  expect read_as_thirds(file) == [
    "1: expected headings for the essay, the marker and the criteria of the scores, in this order: "
      + "Content, Structure, Language, Style",
  ]
}

test "a sheet keeps the separator that its file was split at" {
  separator = each(",", ";", "\t", "|")
  expect parse("e,m,c\n1,A,4\n1,B,5\n".replace(",", separator)).separator == separator[0]
}
