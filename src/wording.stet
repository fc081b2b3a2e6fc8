// How numbers and verdicts are put into words.
import ./app { Evidence, Shortlist }
import ./borderline { Case }
import ./decimals { Mark }
import ./finals { Entry }
import ./grades { Scale }
import ./grading { Grading }
import ./outcomes { Counts }
import ./score { Points }
import ./sheet { Essay, Reading, Sheet }
import ./slips { Slip }
import ./study { Comparison, Standing, Study }
import ./swaps { Swap }
import ./verdict { Finding, Verdict }

pub fn signed(points: Points) -> Text {
  if points > 0 { "+{points}" } else { "{points}" }
}

pub fn gap(points: Points) -> Text {
  exact = score.exact_text(points)
  if points > 0 { "+{exact}" } else { exact }
}

pub fn mark(exact: Mark) -> Text { exact.text().without_trailing_zeros() }

// This rounds down, so that an estimate just below a boundary never looks as if it reached it.
pub fn estimated_mark(estimate: Mark) -> Text { decimals.floor_to_points(estimate).text() }

pub fn essays(count: Size) -> Text { count.with_noun("essay", "essays") }

pub fn lean(finding: Finding) -> Text {
  if finding.estimate is some(estimate) { signed(estimate.lean) } else { "" }
}

pub fn margin(finding: Finding) -> Text {
  if finding.estimate?.margin is some(points) { "±{points}" } else { "" }
}

pub table label(verdict: Verdict) -> Str {
  :no_chain   => "no chain"
  :too_few    => "too few"
  :thin_chain => "thin chain"
  :unclear    => "unclear"
  :strict     => "strict"
  :generous   => "generous"
}

pub table comparison_label(verdict: Verdict) -> Str {
  :strict   => "stricter"
  :generous => "more generous"
  else      => label(verdict)
}

// If a marker has no clear lean, it's their essays that explain a low or a high average.
pub fn standing_label(standing: Standing) -> Str {
  if standing.finding.verdict is :unclear and standing.pile() is some(pile) {
    return match pile {
      :weaker => "weaker work"
      :stronger => "stronger work"
    }
  }

  label(standing.finding.verdict)
}

// Says why there's no verdict, or returns none if there were enough essays for one.
fn why_no_verdict(finding: Finding) -> Text? {
  match finding.verdict {
    :no_chain => "No chain of shared essays connects them, so they aren't compared."
    :too_few =>
      "No verdict: it takes {finding.minimum} shared essays, and they have {finding.shared}."
    :thin_chain if finding.is_withheld =>
      "No verdict: it would hang on fewer than {essays(finding.minimum)}."
    :thin_chain => "No verdict: the chains of shared essays hang on too few at their thinnest."
    :unclear | :strict | :generous => none
  }
}

pub fn explain_standing(study: Study, standing: Standing) -> Text {
  name = study.sheet.markers[standing.marker]
  facts = "{name} gave {standing.gave} on average over {essays(standing.finding.shared)}, "
    + "and the group gave {standing.group_gave}."
  if why_no_verdict(standing.finding) is some(reason) { return "{facts} {reason}" }

  split = "Of the difference, {lean(standing.finding)} is {name}'s lean "
    + "and {signed(standing.work)} is the work."
  marking = if standing.finding.verdict is :unclear {
    "shows no clear lean"
  } else {
    "is {label(standing.finding.verdict)}"
  }

  work = if standing.pile() is some(pile) { ", and received {pile.name} work" } else { "" }
  "{facts} {split} {name} {marking}{work}."
}

pub fn explain_comparison(study: Study, comparison: Comparison) -> Text {
  finding = comparison.finding
  (name, colleague) =
    (study.sheet.markers[comparison.marker], study.sheet.markers[comparison.colleague])
  facts = "{name} and {colleague} share {essays(finding.shared)}."
  if why_no_verdict(finding) is some(reason) { return "{facts} {reason}" }

  conclusion = if finding.verdict is :unclear {
    "Neither is clearly the stricter."
  } else {
    "{name} is {comparison_label(finding.verdict)} than {colleague}."
  }

  "{facts} On those, {name} gave {comparison.gave} on average and {colleague} gave "
    + "{comparison.colleague_gave}. {conclusion}"
}

pub fn explain_evidence(study: Study, evidence: Evidence) -> Text {
  finding = evidence.comparison.finding
  name = study.sheet.markers[evidence.comparison.marker]
  colleague = study.sheet.markers[evidence.comparison.colleague]
  estimate = "{lean(finding)} {margin(finding)}"
  summary = "{name} and {colleague} share {essays(finding.shared)}. {name}'s estimated lean is "
    + "{estimate.trim()} ({comparison_label(finding.verdict)})."
  if finding.shared > 0 { return "{summary} These are their scores, widest gap first." }

  thinnest = evidence.link_sizes.min() else panic("a chain has links")
  "{summary} These are the scores along a shortest chain between them. It has "
    + "{evidence.link_sizes.size} links, and the thinnest has {essays(thinnest)}."
}

pub fn explain_essay(scores: Sheet, at: Size) -> Text {
  essay = scores.essays[at]
  readings = [essay.first, essay.second].map(reading => {
    "{reading.original(:total)} from {scores.markers[reading.marker]} (line {reading.line})"
  })

  "In total, essay {essay.id} got {readings.join(" and ")}."
}

pub fn explain_third(name: Str, third: Reading) -> Text {
  "{name} gave it {third.original(:total)} (line {third.line} of the third readings)."
}

pub fn explain_shortlist(shortlist: Shortlist) -> Text {
  found = "{essays(shortlist.cases.size)} drew two strict or two generous readers, and came within "
    + "{score.exact_text(shortlist.nearness)} of a boundary or would cross one with average "
    + "readers."
  if shortlist.near_unjudged_count == 0 { return found }

  "{found} {shortlist.near_unjudged_count} more near one can't be judged, as a reader has too few shared "
    + "essays or a thin chain."
}

// A first grade whose mark is missing looks just like headings, so the user has to see the row.
pub fn explain_headings(scale: Scale) -> Text? {
  row = try scale.headings
  cells = row.cells.filter(cell => not cell.is_empty())
  "Line {row.line} of the grades ({cells.join(", ")}) was read as headings."
}

pub fn warn_of_swap(scores: Sheet, sign: Swap) -> Text {
  all = scores.essays.size.with_noun("essay reaches", "essays reach")
  "{sign.count.with_commas()} of {all} the highest boundary, grade {sign.boundary.grade} from "
    + "{mark(sign.boundary.mark())}. Check that the grade comes first in the file, and then its "
    + "lowest mark."
}

// This is kept to two lines at 80 columns, since a warning takes its lines from the table.
pub fn warn_of_slip(scores: Sheet, slip: Slip) -> Text {
  essay = scores.essays[slip.essay]
  totals =
    [essay.first, essay.second].map(reading => "{reading.original(:total)} (line {reading.line})")
  others = if slip.other_count == 0 {
    Text("No other essay stands")
  } else {
    slip.other_count.with_noun("other essay stands", "other essays stand")
  }

  "The totals of essay {essay.id} are far apart: {totals.join(" and ")}. It may be a slip, which "
    + "can hide verdicts. {others} out."
}

fn explain_readers(scores: Sheet, standings: [Standing], essay: Essay) -> Text {
  readings = [essay.first, essay.second].map(reading => {
    finding = standings[reading.marker].finding
    "{scores.markers[reading.marker]} gave {reading.original(:total)} "
      + "(lean {lean(finding)}, {finding.shared} shared essays)"
  })

  "{readings.join(" and ")}."
}

pub fn explain_case(scores: Sheet, graded: Grading, case: Case) -> Text {
  essay = scores.essays[case.essay]
  outcome = if case.changes_grade() { "would be" } else { "would still be" }
  "{explain_readers(scores, graded.standings, essay)} With average readers, the grade of "
    + "{essay.id} {outcome} {graded.scale.grade(case.estimate)}."
}

pub fn count_entries(entries: [Entry]) -> Text {
  read_count = entries.count(entry => entry.final is not none)
  changed = entries.count(entry => entry.changes_grade())
  to_check = entries.count(entry => entry.final is some(final) and final.needs_check)
  "Essays: {entries.size - read_count} waiting, {read_count} read, {changed} changed grade, "
    + "{to_check} to check."
}

pub fn count_saved(saved: Counts) -> Text {
  counts = "Saved {essays(saved.essays)}, {saved.waiting.with_commas()} of them waiting"
  if saved.unjudged == 0 { counts } else { "{counts} and {saved.unjudged.with_commas()} unjudged" }
}

pub fn explain_entry(scores: Sheet, graded: Grading, entry: Entry) -> Text {
  due = entry.due else return "{explain_essay(scores, entry.essay)} It wasn't due a third reading."
  essay = scores.essays[entry.essay]
  "{explain_readers(scores, graded.standings, essay)} With average readers, {essay.id} would get an "
    + "estimated {estimated_mark(due.estimate)}, which is grade {graded.scale.grade(due.estimate)}."
}

// With these, the help fills a screen of 80 by 24.
pub fn glossary(minimum: Int) -> List<(Text, Text)> {
  [
    ("Shared", "The exact number of essays that both sides read."),
    (
      "Lean",
      "The points that a marker adds to an essay, or takes off. Minus is strict. It comes "
        + "from how two readers differ on the same essay, so weak essays don't affect it.",
    ),
    (
      "±",
      "The margin of error, at 95%. Even so, about one fair marker in twenty will get a verdict "
        + "by chance.",
    ),
    ("Work", "How much better or worse their essays were than the group's."),
    ("Group", "Markers whom a chain of shared essays connects."),
    ("weaker work", "No clear lean, but weaker essays than the group's."),
    ("unclear", "Enough essays, but no lean that they show for sure."),
    ("too few", "No verdict, as there are fewer than {minimum} shared essays."),
    (
      "thin chain",
      "No verdict, as one essay would have over 1/{minimum} of the say, or there's "
        + "nothing to check the essays against. Or the lean isn't clear within their circle, so it "
        + "would hang on fewer than {essays(minimum)}.",
    ),
    ("Circle", "Markers whom it would take {essays(minimum)} or more to disconnect."),
    ("Mark", "The mean of an essay's two totals."),
    ("due", "One reader leans, or both alike, enough to change the grade."),
    ("Final", "Halfway between the mark and the third reader's total."),
    ("check", "That total is over five times the mean gap from the mark."),
    ("Keys", "↑ ↓ choose a row, → or Enter opens it, ← or Esc goes back."),
  ]
}
