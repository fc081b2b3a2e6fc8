// Where the user is, and the rows that she sees there. This module knows nothing about the screen.
import ./borderline { Case, Nearness }
import ./chains
import ./due
import ./grades { Scale }
import ./grading { Grading }
import ./outcomes { Counts, Outcome }
import ./score { Points }
import ./sheet { Marker, Reading, Thirds }
import ./slips { MeanGap, Slip }
import ./study { Comparison, Standing, Study }

// An essay, as a position in the sheet, and the reader whose score is shown first.
pub data ScorePair { essay: Size, marker: Marker }

// The scores behind a comparison: those on each link of the chain from the marker to the colleague.
pub data Evidence { comparison: Comparison, link_sizes: List<Size>, pairs: List<ScorePair> }

// One essay, with the standings of its two readers on each measure, and any third reading.
pub data EssayDetail { essay: Size, readers: List<(Standing, Standing)>, third: Reading? }

pub data Shortlist { nearness: Nearness, cases: List<Case>, near_unjudged_count: Size }

pub type Page =
  | markers(List<Standing>)
  | criteria(List<Standing>)
  | colleagues(List<Comparison>)
  | pairs(Evidence)
  | essay(EssayDetail)
  | borderline(Shortlist)
  | third_readings  // Its rows are the grading's entries.
  | no_grades       // This stands in for both of those lists if there's no grading.

// The state is copied for each key, so whatever may be large is Frozen.
pub data Level { title: Text, page: Frozen<Page>, selected: Size = 0 }

// The lists that she can switch between.
pub type ListName = markers | borderline | third_readings

// Where she was in a list that isn't shown.
data Place { list: ListName, level: Level, above: List<Level> = [] }

pub type App {
  pub readonly study: Frozen<Study>,
  // These have no part in the study.
  pub readonly thirds: Frozen<Thirds>,
  // This is none without grades. No key changes it.
  pub readonly grading: Frozen<Grading>?,
  // Each list warns of it. It has no part in any estimate or verdict.
  pub readonly slip: Slip?,
  pub readonly list: ListName = :markers,
  pub readonly level: Level,
  // The levels that she came down through, from the top.
  pub readonly above: List<Level> = [],
  other_lists: List<Place>,
  // What was written to the file of grades, if she asked for one.
  pub saved: Counts? = none,
  pub is_help_open: Bool = false,
}
  claim if @grading is some(graded) { grading.is_true(graded.value, @study.value, @thirds.value) }
  claim slips.is_found(@slip, @study.sheet.essays)

  // Whatever keys she presses, each page that she can get to has the study's own answers.
  claim are_true(@level, @above, @study.value, @thirds.value, @grading)
    and every each in @other_lists {
      are_true(each.level, each.above, @study.value, @thirds.value, @grading)
    }

spec fn are_true(
  level: Level,
  above: [Level],
  study: Study,
  thirds: Thirds,
  graded: Frozen<Grading>?,
) -> Bool {
  is_true(level.page.value, study, thirds, graded)
    and every each in above { is_true(each.page.value, study, thirds, graded) }
}

spec fn is_true(page: Page, study: Study, thirds: Thirds, graded: Frozen<Grading>?) -> Bool {
  match page {
    :markers(rows) => study.standings() returns _
      and is_permutation(rows, study.standings())
      and every at, row in rows {
        every above in 0..at { rows[above].group <= row.group }
      }
    :criteria(rows) => every row in rows { is_true_standing(row, study) }
    :colleagues(rows) => every row in rows { is_true_comparison(row, study) }
    :pairs(evidence) => is_true_comparison(evidence.comparison, study)
    :essay(detail) => is_true_essay(detail, study, thirds)
    :borderline(shortlist) =>
      graded is some(given) and is_true_shortlist(shortlist, study, given.value)
    :third_readings => graded is not none
    :no_grades => graded is none
  }
}

spec fn is_true_standing(row: Standing, study: Study) -> Bool {
  study.standing(row.marker, row.measure) returns _
    and row == study.standing(row.marker, row.measure)
}

spec fn is_true_comparison(row: Comparison, study: Study) -> Bool {
  study.comparisons(row.marker, row.measure) returns _
    and study.comparisons(row.marker, row.measure).has(row)
}

spec fn is_true_essay(detail: EssayDetail, study: Study, thirds: Thirds) -> Bool {
  study.sheet.essays.get(detail.essay) is some(essay)
    and detail.third == thirds.readings.get(essay.id)
    and every (ours, theirs) in detail.readers {
      is_true_standing(ours, study) and is_true_standing(theirs, study)
    }
}

spec fn is_true_shortlist(list: Shortlist, study: Study, graded: Grading) -> Bool {
  essays = study.sheet.essays
  borderline.lists(list.cases, essays, graded.standings, graded.scale, list.nearness)
    and list.near_unjudged_count == essays.count(
      essay => borderline.is_near_with_unjudged_reader(
        essay, graded.standings, graded.scale, list.nearness,
      )
    )
}

// Groups are kept apart, with the strictest marker first in each.
fn markers_page(standings: [Standing]) -> Page {
  :markers(standings.sorted_by(each => (each.group, each.estimate().lean)))
}

// Those who share the most essays come first, and those whom no chain reaches come last.
fn colleagues_page(study: Study, standing: Standing) -> Page {
  claim result is :colleagues(rows) and every row in rows { is_true_comparison(row, study) }
  claim result is :colleagues(rows)
    and is_permutation(rows, study.comparisons(standing.marker, standing.measure))

  comparisons = study.comparisons(standing.marker, standing.measure)
  :colleagues(comparisons.sorted_by(each => (-each.finding.shared, each.finding.estimate is none)))
}

// On each link, the widest disagreements come first. Returns none if there's no chain.
fn pairs_page(study: Study, comparison: Comparison) -> Page? {
  claim if result is some(page) {
    page is :pairs(evidence) and evidence.comparison == comparison
  }

  essays = study.sheet.essays
  chain = try chains.between(essays, comparison.marker, comparison.colleague)
  var link_sizes = List<Size>(), pairs = List<ScorePair>()
  for link in 1..chain.size {
    marker = chain[link - 1]
    shared = chains.shared_by(essays, marker, chain[link])
    link_sizes.push(shared.size)
    for essay in shared.sorted_by(at => -essays[at].gap(marker, comparison.measure).abs()) {
      pairs.push(ScorePair { essay, marker })
    }
  }

  :pairs(Evidence { comparison, link_sizes, pairs })
}

fn essay_page(study: Study, thirds: Thirds, pair: ScorePair) -> Page {
  claim result is :essay(detail) and is_true_essay(detail, study, thirds)
  claim result is :essay(detail)
    and detail.essay == pair.essay
    and detail.readers.size == study.sheet.criteria.size + 1
    and every (ours, theirs) in detail.readers {
      ours.marker == pair.marker
        and ours.measure == theirs.measure
        and chains.joins(study.sheet.essays[pair.essay], ours.marker, theirs.marker)
    }

  colleague = study.sheet.essays[pair.essay].other_than(pair.marker).marker
  readers = study.sheet.measures()
    .map(measure => (study.standing(pair.marker, measure), study.standing(colleague, measure)))
  third: read Reading? = thirds.readings.get(study.sheet.essays[pair.essay].id)
  :essay(EssayDetail { essay: pair.essay, readers, third })
}

// Essays whose grade would change come first, and then the nearest to a boundary.
fn borderline_page(study: Study, graded: Grading, nearness: Nearness) -> Page {
  claim result is :borderline(list)
    and list.nearness == nearness
    and is_true_shortlist(list, study, graded)

  essays = study.sheet.essays
  cases = borderline.find(essays, graded.standings, graded.scale, nearness)
    .sorted_by(case => (not case.changes_grade(), (case.mark - case.boundary.mark()).abs()))
  near_unjudged_count =
    borderline.count_near_unjudged(essays, graded.standings, graded.scale, nearness)
  :borderline(Shortlist { nearness, cases, near_unjudged_count })
}

pub fn App.new(
  take study: Study,
  scale: Scale? = none,
  nearness: Nearness = 1,
  take thirds: Thirds = Thirds.empty(),
) -> App {
  claim identical(result.study.value, old study) and result.level.page is :markers(_)
  claim identical(result.thirds.value, old thirds)
  claim result.grading?.scale == scale
  claim if scale is not none {
    result.other_lists is [second, third]
      and second.level.page is :borderline(list)
      and list.nearness == nearness
      and third.level.page is :third_readings
  }

  standings = study.standings()
  mean_gap = MeanGap.new(study.sheet.essays)
  graded = scale.map(given => Frozen.of(Grading.new(study, standings, mean_gap, given, thirds)))
  level = Level { title: "Markers", page: Frozen.of(markers_page(standings)) }
  (second, third) = if graded is some(given) {
    (borderline_page(study, given.value, nearness), Page.third_readings)
  } else {
    (Page.no_grades, Page.no_grades)
  }

  other_lists: List<Place> = [
    Place {
      list: :borderline,
      level: Level { title: "Borderline essays", page: Frozen.of(second) },
    },
    Place {
      list: :third_readings,
      level: Level { title: "Third readings", page: Frozen.of(third) },
    },
  ]
  slip = slips.find(study.sheet.essays, mean_gap)
  App {
    study: Frozen.of(study),
    thirds: Frozen.of(thirds),
    grading: graded,
    slip,
    level,
    other_lists,
  }
}

// Every essay's outcome. It's none without grades.
pub fn App.outcomes(self) -> List<Outcome>? {
  claim (result is not none) == (@grading is not none)
  claim if result is some(all) and @grading is some(graded) {
    outcomes.lists(all, @study.sheet.essays, graded.entries, graded.standings, graded.scale)
  }

  // No essay has a grade while it's due and unread, and no other is left without one.
  claim if result is some(all) and @grading is some(graded) {
    every at, essay in @study.sheet.essays {
      (all[at].award is none)
        == (due.is_due(essay, graded.standings, graded.scale)
          and not @thirds.readings.has(essay.id))
    }
  }

  // A grade that's in doubt, with a reader who can't be judged, never passes for a settled one.
  claim if result is some(all) and @grading is some(graded) {
    every at, essay in @study.sheet.essays {
      if outcomes.changes_grade_with_unjudged_reader(essay, graded.standings, graded.scale) {
        all[at].award is some(award) and (award.third is not none or award.note is not none)
      }
    }
  }

  graded = try @grading
  outcomes.list(
    @study.sheet.essays, graded.entries, graded.standings, graded.scale, graded.mean_gap,
  )
}

// She may save and quit without opening the other lists, so the markers' page then repeats what
// they say about the grades.
pub fn App.grading_if_saved(self) -> read Grading? {
  claim (result is not none) == (@saved is not none and @grading is not none)
  claim if result is some(found) and @grading is some(graded) { identical(found, graded.value) }

  if @saved is none { return none }
  graded = try @grading
  graded.value
}

// The grading behind the borderline list and the third readings.
pub fn App.listed_grading(self) -> read Grading {
  claim @grading is some(graded) and identical(result, graded.value)

  graded = @grading else panic("without grades, :no_grades stands in for those lists")
  graded.value
}

pub fn App.select(edit self, row: Size) { @level.selected = row }

// Returns the title and the page of the essay at this position, with its first reader first.
fn App.whole_essay(self, at: Size) -> (Text, Page) {
  essay = @study.sheet.essays[at]
  (
    essay.id,
    essay_page(@study.value, @thirds.value, ScorePair { essay: at, marker: essay.first.marker }),
  )
}

// Returns the title and the page that the selected row leads to, if it leads anywhere.
fn App.below(self) -> (Text, Page)? {
  claim if result is some((_, page)) { is_true(page, @study.value, @thirds.value, @grading) }

  selected = @level.selected
  scores = @study.sheet
  match @level.page {
    :markers(standings) => {
      marker = standings[selected].marker
      (
        scores.markers[marker],
        :criteria(scores.measures().map(measure => @study.standing(marker, measure))),
      )
    }
    :criteria(standings) => {
      chosen = standings[selected]
      (scores.title(chosen.measure), colleagues_page(@study.value, chosen))
    }
    :colleagues(comparisons) => {
      chosen = comparisons[selected]
      (scores.markers[chosen.colleague], try pairs_page(@study.value, chosen))
    }
    :pairs(evidence) => {
      chosen = evidence.pairs[selected]
      (scores.essays[chosen.essay].id, essay_page(@study.value, @thirds.value, chosen))
    }
    :borderline(shortlist) => @whole_essay((try shortlist.cases.get(selected)).essay)
    :third_readings => @whole_essay((try @listed_grading().entries.get(selected)).essay)
    :essay(_) | :no_grades => none
  }
}

pub fn App.can_descend(self) -> Bool {
  match @level.page {
    :markers(_) | :criteria(_) | :pairs(_) => true
    :colleagues(comparisons) => comparisons[@level.selected].finding.verdict is not :no_chain
    :borderline(shortlist) => not shortlist.cases.is_empty()
    :third_readings => not @listed_grading().entries.is_empty()
    :essay(_) | :no_grades => false
  }
}

pub fn App.descend(edit self) {
  (title, page) = @below() else return
  @above.push(replace(edit @level, Level { title, page: Frozen.of(page) }))
}

pub fn App.go_back(edit self) {
  if @above.pop() is some(level) { @level = level }
}

// Returns to where she was in that list. It does nothing if she's in it already.
pub fn App.switch_to(edit self, list: ListName) {
  at = @other_lists.find_where(each => each.list == list) else return
  swap(edit @list, edit @other_lists[at].list)
  swap(edit @level, edit @other_lists[at].level)
  swap(edit @above, edit @other_lists[at].above)
}

pub fn App.go_to_top(edit self) {
  while not @above.is_empty() { @go_back() }
}

// Widens or narrows what counts as near a boundary. It does nothing at the end of the range.
pub fn App.change_nearness(edit self, step: Points) {
  :borderline(shortlist) = @level.page else return
  nearness = Nearness.of(shortlist.nearness + step) else return
  page = borderline_page(@study.value, @listed_grading(), nearness)
  @level = Level { title: @level.title, page: Frozen.of(page) }
}
