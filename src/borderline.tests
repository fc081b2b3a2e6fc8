import ./samples { Batch, agreeing, batch, pass_at_30, sheet_of, two_teams }
import ./study { Study }

// The S markers lean by -2, the G markers by +2, and Fair by nothing.
fn background() -> List<Batch> {
  [
    batch(20, "S1", 48, "Fair", 50),
    batch(20, "S2", 48, "Fair", 50),
    batch(20, "G1", 52, "Fair", 50),
    batch(20, "G2", 52, "Fair", 50),
  ]
}

// Returns the cases if two S and two G markers each give one essay this mark. It takes 20 to pass.
fn cases_at(mark: Int, nearness: Nearness) -> List<(Verdict, Mark, Bool)> {
  scores =
    sheet_of(background() + [batch(1, "S1", mark, "S2", mark), batch(1, "G1", mark, "G2", mark)])
  cases = find(scores.essays, Study.new(scores, 5).standings(), grades.parse("pass,20"), nearness)
  cases.map(case => (case.readers, case.estimate, case.changes_grade()))
}

test "essays on either side of a boundary are listed" {
  expect cases_at(19, 1) == [(:strict, 21, true), (:generous, 17, false)]
  expect cases_at(20, 0) == [(:strict, 22, false), (:generous, 18, true)]
}

test "an essay further away is listed only if its grade would change" {
  expect cases_at(18, 1) == [(:strict, 20, true)]
  expect cases_at(17, 1).is_empty() and cases_at(22, 1).is_empty()
  expect cases_at(22, 2) == [(:strict, 24, false), (:generous, 20, false)]
}

test "mixed readers aren't listed, and those with too few essays are counted" {
  scores = sheet_of(
    background() + [
      batch(1, "S1", 18, "G1", 22),
      batch(1, "S1", 18, "Fair", 20),
      batch(2, "S1", 20, "New", 18),
      batch(1, "S1", 10, "New", 8),
    ]
  )
  (standings, scale) = (Study.new(scores, 5).standings(), grades.parse("pass,20"))
  expect find(scores.essays, standings, scale, 1).is_empty()
  expect count_near_unjudged(scores.essays, standings, scale, 1) == 2
}

test "the boundary that's shown is one that the lean crosses, even if another is nearer" {
  scores = sheet_of(background() + [batch(1, "S1", 20, "S2", 20), batch(1, "G1", 9, "G2", 9)])
  cases = find(scores.essays, Study.new(scores, 5).standings(), grades.parse("C,20\nB,21.5"), 1)
  expect cases.map(case => case.boundary.grade) == ["B"]
}

// Returns how many essays are listed, and how many can't be judged. It takes 30 to pass.
fn counts_for(batches: [Batch]) -> (Size, Size) {
  scores = sheet_of(batches)
  (standings, scale) = (Study.new(scores, 5).standings(), grades.parse(pass_at_30))
  (
    find(scores.essays, standings, scale, 1).size,
    count_near_unjudged(scores.essays, standings, scale, 1),
  )
}

test "no essay is listed for verdicts that would hang on three essays" {
  expect counts_for(two_teams(3)) == (0, 60)
  expect counts_for(agreeing(20, "A", "B") + [batch(3, "A", 30, "N", 42)]) == (0, 20)
  expect counts_for(two_teams(5)) == (60, 0)
}
