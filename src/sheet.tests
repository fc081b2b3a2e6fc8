fn problems_in(text: Str) -> List<Text> {
  _ = parse(text) catch e { return e.problems.map(each => "{each.line}: {each.message}") }
  []
}

test "an essay's readings are paired wherever they are in the file" {
  sheet = parse("essay;marker;Ideas;Style\nx;Aino;4,50;3\ny;Eero;1;2\ny;Aino;2;2\nx;Eero;05;3\n")
  expect sheet.criteria == ["Ideas", "Style"] and sheet.markers == ["Aino", "Eero"]
  expect sheet.essays.map(essay => (essay.first.line, essay.second.line)) == [(2, 5), (3, 4)]
  expect sheet.measures().map(each => sheet.essays[0].first.original(each)) == ["7.5", "4,50", "3"]
  expect sheet.essays[0].second.original(:criterion(0)) == "05"
}

test "a marker's name may differ in case and in the spaces around it" {
  sheet = parse("e,m,c\n1,Päivi,1\n1,Eero,1\n2, PÄIVI ,1\n2,eero,1\n")
  expect sheet.markers == ["Päivi", "Eero"]
}

test "empty columns at the right are passed over" {
  expect parse("e;m;c;;\n1;A;1;;\n1;B;2\n").criteria == ["c"]
}

test "every wrong row is reported, once" {
  text = """
    essay,marker,Ideas,Style
    1,A,4,
    1,B,8+,3
    2,A,4,5,3
    2,B,4
    3,A,1,1
    4,A,1,1
    4,a,1,1
    5,A,1,1
    5,B,1,1
    5,C,1,1
    ,A,1,1
    """
  expect problems_in(text) == [
    "2: the score for Style is missing",
    "3: the score for Ideas is 8+, but should be a number such as 4 or 4.25",
    "4: expected 4 cells, but found 5",
    "5: expected 4 cells, but found 3",
    "6: essay 3 has 1 reading, but needs two",
    "7: essay 4 has the same marker again on line 8",
    "9: essay 5 has 3 readings, but needs two",
    "12: the essay or the marker is missing",
  ]
}

test "headings that can't be right are refused" {
  expect problems_in(each("", "essay,marker,Ideas\n")) == ["1: there are no scores"]
  expect problems_in("e,m\n1,A\n")
    == ["1: expected headings for the essay, the marker and each criterion"]
  expect problems_in("e,m,,c\n1,A,1,1\n") == ["1: a criterion has no heading"]
  expect problems_in("e,m,c,C\n1,A,1,1\n") == ["1: two columns are headed C"]
  expect problems_in("e,m,c,Yhteensä\n1,A,1,1\n")
    == ["1: remove the column Yhteensä, since totals are added up for you"]
}

test "a file with no headings doesn't lose its first row unnoticed" {
  expect problems_in("1,A,3\n1,B,4\n2,A,3\n2,B,4\n") == ["2: essay 1 has 1 reading, but needs two"]
}

test "a total may be the only score" { expect problems_in("e,m,Total\n1,A,3\n1,B,4\n").is_empty() }

test "a damaged file is refused, or all of its rows are kept" (at: u8, byte: u8) {
  var bytes = copy "e;m;c;d\n1;A;1;2,5\n1;B;3;4\n2;B;5;6\n2;C;7;8\n".bytes
  bytes[at % bytes.size] = byte
  sheet = parse(bytes) catch _ { return }
  expect sheet.essays.size == 2
  expect sheet.essays.all(essay => essay.first.marker != essay.second.marker)
}
