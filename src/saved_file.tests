import ./outcomes { Award }

fn graded(id: Str, grade: Str) -> Outcome {
  Outcome {
    id,
    first: 30,
    second: 20.5,
    award: Award { third: none, mark: 25.25, grade, note: none },
  }
}

fn three_kinds() -> List<Outcome> {
  [
    graded("1.a", "8.5"),
    Outcome { id: "2", first: 100, second: 0, award: none },
    Outcome {
      id: "3",
      first: 0,
      second: -0.01,
      award: Award { third: -0.1, mark: -0.0525, grade: "8,5", note: :check },
    },
  ]
}

test "scores that weren't split at semicolons are saved with commas and decimal points" {
  expect text(three_kinds(), each(',', '\t', '|')) == """
    \u{feff}Essay,First,Second,Third,Final,Grade,Note
    1.a,30,20.5,,25.25,8.5,
    2,100,0,,,,waiting
    3,0,-0.01,-0.1,-0.0525,"8,5",check

    """
}

test "with semicolons, the numbers have decimal commas, and the names are as they were" {
  expect text(three_kinds(), ';') == """
    \u{feff}Essay;First;Second;Third;Final;Grade;Note
    1.a;30;20,5;;25,25;8.5;
    2;100;0;;;;waiting
    3;0;-0,01;-0,1;-0,0525;8,5;check

    """
}

test "a name is quoted only where CSV needs it" {
  (id, with_commas, with_semicolons) = each(
    ("a, b", "\"a, b\"", "a, b"),
    ("a; b", "a; b", "\"a; b\""),
    ("a\"b", "\"a\"\"b\"", "\"a\"\"b\""),
    ("a\nb", "\"a\nb\"", "\"a\nb\""),
    ("007", "007", "007"),
    ("-A", "-A", "-A"),
  )
  expect text([graded(id, "7")], ',').ends_with("Note\n{with_commas},30,20.5,,25.25,7,\n")
  expect text([graded(id, "7")], ';').ends_with("Note\n{with_semicolons};30;20,5;;25,25;7;\n")
}

test "any names read back, with one row for each essay" (names: List<(Text, Text)>) {
  separator: csv.Separator = each(',', ';')
  saved = csv.rows(text(names.map(((id, grade)) => graded(id, grade)), separator), separator)
  expect saved.all(row => row.size == 7)
  expect saved[1..].map(row => (row[0], row[5])) == names
}
