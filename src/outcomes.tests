import ./app { ListName }
import ./samples { Batch, app_of, batch, one_strict, pass_at_30, sheet_of }

fn awards_of(batches: [Batch], third_rows: Str = "") -> List<Award?> {
  app = app_of(sheet_of(batches), pass_at_30, "e,m,Points\n{third_rows}")
  (app.outcomes() else panic("there are grades")).map(each => each.award)
}

test "an essay has its own mark, waits for a third reading, or has its final mark" {
  awards = awards_of(one_strict(), "4,C,32")
  expect awards.size == 40 and awards.count(award => award is none) == 9
  expect awards[0] == Award { third: none, mark: 27.5, grade: "fail", note: none }
  expect awards[1] is none
  expect awards[3] == Award { third: 32, mark: 30.25, grade: "pass", note: none }
}

test "every essay that stands out is to be checked, even after a third reading near its mark" {
  batches = [batch(1, "A", 10, "B", 30), batch(1, "A", 31, "B", 10), batch(20, "A", 10, "B", 10)]
  awards = awards_of(batches, each("", "1,C,20"))
  expect awards.map(award => award?.note == :check) == List.filled_by(22, at => at < 2)
}

test "a gap of exactly five times the mean isn't to be checked" {
  gap = each(9, 10)
  awards = awards_of([batch(1, "A", 20, "B", 20 - gap), batch(9, "A", 20, "B", 21)])
  expect (awards[0]?.note == :check) == (gap == 10)
}

test "an essay that stands out still waits, if it's due" {
  expect awards_of(one_strict() + [batch(1, "A", 16, "B", 41)])[40] is none
}

test "the outcomes are the same wherever she is" {
  var app = app_of(sheet_of(one_strict()), pass_at_30, "e,m,Points\n4,C,32")
  before = app.outcomes()
  for list in [ListName.third_readings, :markers] {
    app.switch_to(list)
    expect app.outcomes() == before
    app.descend()
    expect app.outcomes() == before
  }
}

test "there are no outcomes without grades" {
  expect app_of(sheet_of(one_strict())).outcomes() is none
}
