// A right verdict is no use if its words are wrong, so these give each sentence in full.
import ./samples { Batch, app_of, batch, marker, sheet_of, two_teams }
import ./sheet { Measure }

test "each verdict has its own words" {
  expect Verdict.all.map(verdict => Text(label(verdict)))
    == ["no chain", "too few", "thin chain", "unclear", "strict", "generous"]
  expect Verdict.all.map(verdict => Text(comparison_label(verdict)))
    == ["no chain", "too few", "thin chain", "unclear", "stricter", "more generous"]
}

// The first group has someone of each kind. The second is two teams with one essay between them.
fn school() -> Study {
  batches: List<Batch> = [
    batch(10, "Unlucky", 10, "Fair", 10),
    batch(8, "Strict", 27, "Fair", 30),
    batch(8, "Kind", 23, "Fair", 20),
    batch(6, "Lucky", 30, "Fair", 30),
    batch(2, "New", 20, "Fair", 20),
    batch(7, "A", 9, "B", 9),
    batch(1, "B", 1, "C", 17),
    batch(7, "C", 9, "D", 9),
  ]

  Study.new(sheet_of(batches), 5)
}

// Returns the marker's label, and then what's said of them below the table.
fn said_of(name: Str) -> Text {
  study = school()
  standing = study.standing(marker(study.sheet, name), :total)
  "[{standing_label(standing)}] {explain_standing(study, standing)}"
}

test "a marker is described by their own verdict, count and averages" {
  expect said_of("Strict")
    == "[strict] Strict gave 27.00 on average over 8 essays, and the group gave 21.18. Of the "
      + "difference, -3.00 is Strict's lean and +8.82 is the work. Strict is strict, and received "
      + "stronger work."
  expect said_of("Kind")
    == "[generous] Kind gave 23.00 on average over 8 essays, and the group gave 21.18. Of the "
      + "difference, +3.00 is Kind's lean and -1.18 is the work. Kind is generous, and received "
      + "weaker work."
  expect said_of("Unlucky")
    == "[weaker work] Unlucky gave 10.00 on average over 10 essays, and the group gave 21.18. Of "
      + "the difference, 0.00 is Unlucky's lean and -11.18 is the work. Unlucky shows no clear "
      + "lean, and received weaker work."
  expect said_of("Lucky").starts_with("[stronger work] Lucky gave 30.00 on average over 6 essays")
  expect said_of("Fair").starts_with("[unclear] Fair gave 21.18 on average over 34 essays")
  expect said_of("Fair").ends_with("Fair shows no clear lean.")
}

test "a marker with no verdict is only told why" {
  expect said_of("New")
    == "[too few] New gave 20.00 on average over 2 essays, and the group gave 21.18. No verdict: "
      + "it takes 5 shared essays, and they have 2."
  expect said_of("A")
    == "[thin chain] A gave 9.00 on average over 7 essays, and the group gave 9.00. No verdict: "
      + "the chains of shared essays hang on too few at their thinnest."
}

test "a verdict that doesn't hold within the circle is said to hang on too few essays" {
  minimum = each(4, 5)
  study = Study.new(sheet_of(two_teams(3)), minimum)
  standing = study.standing(marker(study.sheet, "A"), each(Measure.total, :criterion(0)))
  expect standing_label(standing) == "thin chain"
  expect explain_standing(study, standing)
    == "A gave 30.00 on average over 20 essays, and the group gave 30.10. No verdict: it would "
      + "hang on fewer than {minimum} essays."
}

fn said_between(name: Str, colleague: Str) -> Text {
  study = school()
  comparisons = study.comparisons(marker(study.sheet, name), :total)
  comparison = comparisons.first_where(each => each.colleague == marker(study.sheet, colleague))
    else panic("everyone is listed")
  explain_comparison(study, comparison)
}

test "a comparison gives its count, and says which of the two is the stricter" {
  expect said_between("Strict", "Fair")
    == "Strict and Fair share 8 essays. On those, Strict gave 27.00 on average and Fair gave "
      + "30.00. Strict is stricter than Fair."
  expect said_between("Fair", "Strict").ends_with("27.00. Fair is more generous than Strict.")
  expect said_between("Fair", "Unlucky").ends_with("10.00. Neither is clearly the stricter.")
  expect said_between("B", "C")
    == "B and C share 1 essay. No verdict: it takes 5 shared essays, and they have 1."
  expect said_between("Fair", "A")
    == "Fair and A share 0 essays. No chain of shared essays connects them, so they aren't "
      + "compared."
}

test "a borderline essay is told the grade that average readers would give" {
  scores = sheet_of([
    batch(20, "S1", 48, "Fair", 50),
    batch(19, "S2", 48, "Fair", 50),
    batch(20, "S1", 48, "Kind", 52),
    batch(20, "S2", 48, "Kind", 52),
    batch(41, "Kind", 52, "Fair", 50),
    batch(1, "S1", 19, "S2", 19),
    batch(1, "S1", 20, "S2", 20),
  ])
  var state = app_of(scores, "fail,0\npass,20")
  state.switch_to(:borderline)
  :borderline(shortlist) = state.level.page else panic("there are grades")
  expect shortlist.cases.map(case => explain_case(scores, state.listed_grading(), case)) == [
    "S1 gave 19 (lean -1.98, 42 shared essays) and S2 gave 19 (lean -1.98, 41 shared essays). "
      + "With average readers, the grade of 121 would be pass.",
    "S1 gave 20 (lean -1.98, 42 shared essays) and S2 gave 20 (lean -1.98, 41 shared essays). "
      + "With average readers, the grade of 122 would still be pass.",
  ]
  expect explain_shortlist(shortlist)
    == "2 essays drew two strict or two generous readers, and came within 1 of a boundary or would "
      + "cross one with average readers."
}

test "essays that a thin chain leaves unjudged aren't blamed on too few essays" {
  scores =
    sheet_of([batch(30, "A", 9, "B", 9), batch(1, "B", 1, "C", 17), batch(30, "C", 9, "D", 9)])
  var state = app_of(scores, "pass,9")
  state.switch_to(:borderline)
  :borderline(shortlist) = state.level.page else panic("there are grades")
  expect explain_shortlist(shortlist).ends_with(
    "61 more near one can't be judged, as a reader has too few shared essays or a thin chain."
  )
}

test "the counts of what was saved have commas" {
  expect count_saved(Counts { essays: 20_000, waiting: 1500, unjudged: 0 })
    == "Saved 20,000 essays, 1,500 of them waiting"
  expect count_saved(Counts { essays: 20_000, waiting: 0, unjudged: 1200 })
    == "Saved 20,000 essays, 0 of them waiting and 1,200 unjudged"
}
