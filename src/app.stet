// Where the user is, and the rows that she sees there. This module knows nothing about the screen.
import ./borderline { Case, CrowdedTop, Nearness }
import ./chains
import ./due { Due }
import ./finals { Entry }
import ./grades { Scale }
import ./outcomes { Counts, Outcome }
import ./score { Points }
import ./sheet { Marker, Reading, Thirds }
import ./slips { Slip }
import ./study { Comparison, Standing, Study }

// An essay, as a position in the sheet, and the reader whose score is shown first.
pub data ScorePair { essay: Size, marker: Marker }

// The scores behind a comparison: those on each link of the chain from the marker to the colleague.
pub data Evidence { comparison: Comparison, link_sizes: List<Size>, pairs: List<ScorePair> }

// One essay, with the standings of its two readers on each measure, and any third reading.
pub data EssayDetail { essay: Size, readers: List<(Standing, Standing)>, third: Reading? }

pub data Shortlist {
  scale: Scale,
  nearness: Nearness,
  standings: List<Standing>,
  cases: List<Case>,
  unknown_count: Size,
  crowded_top: CrowdedTop?,
}

// The essays that are due a third reading, or have one.
pub data ThirdList {
  scale: Scale,
  standings: List<Standing>,
  // Every essay's proposal, which was made without the third readings.
  dues: ProofOnly<List<Due?>>,
  entries: List<Entry>,
  crowded_top: CrowdedTop?,
}

pub type Page =
  | markers(List<Standing>)
  | criteria(List<Standing>)
  | colleagues(List<Comparison>)
  | pairs(Evidence)
  | essay(EssayDetail)
  | borderline(Shortlist)
  | third_readings(ThirdList)
  | no_grades

// The state is copied for each key, so whatever may be large is Frozen.
pub data Level { title: Text, page: Frozen<Page>, selected: Size = 0 }

// The lists that she can switch between.
pub type ListName = markers | borderline | third_readings

// Where she was in a list that isn't shown.
data Place { list: ListName, level: Level, above: List<Level> = [] }

pub type App {
  pub readonly study: Frozen<Study>,
  // These have no part in the study.
  pub readonly thirds: Frozen<Thirds>,
  // Each list warns of it. It has no part in any estimate or verdict.
  pub readonly slip: Slip?,
  pub readonly list: ListName = :markers,
  pub readonly level: Level,
  // The levels that she came down through, from the top.
  pub readonly above: List<Level> = [],
  other_lists: List<Place>,
  // What was written to the file of grades, if she asked for one.
  pub saved: Counts? = none,
  pub is_help_open: Bool = false,
}
  // Whatever keys she presses, each page that she can get to has the study's own answers.
  claim are_true(@level, @above, @study.value, @thirds.value) and every each in @other_lists {
    are_true(each.level, each.above, @study.value, @thirds.value)
  }
  claim slips.is_found(@slip, @study.sheet.essays)

spec fn are_true(level: Level, above: [Level], study: Study, thirds: Thirds) -> Bool {
  is_true(level.page.value, study, thirds)
    and every each in above { is_true(each.page.value, study, thirds) }
}

spec fn is_true(page: Page, study: Study, thirds: Thirds) -> Bool {
  match page {
    :markers(rows) => study.standings() returns _
      and is_permutation(rows, study.standings())
      and every at, row in rows {
        every above in 0..at { rows[above].group <= row.group }
      }
    :criteria(rows) => every row in rows { is_true_standing(row, study) }
    :colleagues(rows) => every row in rows { is_true_comparison(row, study) }
    :pairs(evidence) => is_true_comparison(evidence.comparison, study)
    :essay(detail) => study.sheet.essays.get(detail.essay) is some(essay)
      and detail.third == thirds.readings.get(essay.id)
      and every (ours, theirs) in detail.readers {
        is_true_standing(ours, study) and is_true_standing(theirs, study)
      }
    :borderline(shortlist) => is_true_shortlist(shortlist, study)
    :third_readings(list) => is_true_third_list(list, study, thirds)
    :no_grades => true
  }
}

spec fn is_true_standing(row: Standing, study: Study) -> Bool {
  study.standing(row.marker, row.measure) returns _
    and row == study.standing(row.marker, row.measure)
}

spec fn is_true_comparison(row: Comparison, study: Study) -> Bool {
  study.comparisons(row.marker, row.measure) returns _
    and study.comparisons(row.marker, row.measure).has(row)
}

spec fn is_true_shortlist(list: Shortlist, study: Study) -> Bool {
  essays = study.sheet.essays
  study.standings() returns _
    and list.standings == study.standings()
    and borderline.lists(list.cases, essays, list.standings, list.scale, list.nearness)
    and list.unknown_count == essays.count(
      essay => borderline.is_unknown(essay, list.standings, list.scale, list.nearness)
    )
    and borderline.is_crowded_top(list.crowded_top, essays, list.scale)
}

spec fn is_true_third_list(list: ThirdList, study: Study, thirds: Thirds) -> Bool {
  essays = study.sheet.essays
  study.standings() returns _
    and list.standings == study.standings()
    and due.are_found(list.dues, essays, list.standings, list.scale)
    and finals.lists(list.entries, essays, list.dues, thirds, list.scale)
    and borderline.is_crowded_top(list.crowded_top, essays, list.scale)
}

// Groups are kept apart, with the strictest marker first in each.
fn markers_page(standings: [Standing]) -> Page {
  :markers(standings.sorted_by(each => (each.group, each.estimate().lean)))
}

// Those who share the most essays come first, and those whom no chain reaches come last.
fn colleagues_page(study: Study, standing: Standing) -> Page {
  claim result is :colleagues(rows) and every row in rows { is_true_comparison(row, study) }
  claim result is :colleagues(rows)
    and is_permutation(rows, study.comparisons(standing.marker, standing.measure))

  comparisons = study.comparisons(standing.marker, standing.measure)
  :colleagues(comparisons.sorted_by(each => (-each.finding.shared, each.finding.estimate is none)))
}

// On each link, the widest disagreements come first. Returns none if there's no chain.
fn pairs_page(study: Study, comparison: Comparison) -> Page? {
  claim if result is some(page) {
    page is :pairs(evidence) and evidence.comparison == comparison
  }

  essays = study.sheet.essays
  chain = try chains.between(essays, comparison.marker, comparison.colleague)
  var link_sizes = List<Size>(), pairs = List<ScorePair>()
  for link in 1..chain.size {
    marker = chain[link - 1]
    shared = chains.shared_by(essays, marker, chain[link])
    link_sizes.push(shared.size)
    for essay in shared.sorted_by(at => -essays[at].gap(marker, comparison.measure).abs()) {
      pairs.push(ScorePair { essay, marker })
    }
  }

  :pairs(Evidence { comparison, link_sizes, pairs })
}

fn essay_page(study: Study, thirds: Thirds, pair: ScorePair) -> Page {
  claim is_true(result, study, thirds)
  claim result is :essay(detail)
    and detail.essay == pair.essay
    and detail.readers.size == study.sheet.criteria.size + 1
    and every (ours, theirs) in detail.readers {
      ours.marker == pair.marker
        and ours.measure == theirs.measure
        and chains.joins(study.sheet.essays[pair.essay], ours.marker, theirs.marker)
    }

  colleague = study.sheet.essays[pair.essay].other_than(pair.marker).marker
  readers = study.sheet.measures()
    .map(measure => (study.standing(pair.marker, measure), study.standing(colleague, measure)))
  third: read Reading? = thirds.readings.get(study.sheet.essays[pair.essay].id)
  :essay(EssayDetail { essay: pair.essay, readers, third })
}

// Essays whose grade would change come first, and then the nearest to a boundary.
fn borderline_page(study: Study, standings: [Standing], scale: Scale, nearness: Nearness) -> Page {
  proved require study.standings() returns _ and standings == study.standings()

  claim result is :borderline(list)
    and list.scale == scale
    and list.nearness == nearness
    and is_true_shortlist(list, study)

  essays = study.sheet.essays
  cases = borderline.find(essays, standings, scale, nearness)
    .sorted_by(case => (not case.changes_grade(), (case.mark - case.boundary.mark()).abs()))
  unknown_count = borderline.count_unknown(essays, standings, scale, nearness)
  crowded_top = borderline.find_crowded_top(essays, scale)
  :borderline(Shortlist {
    scale,
    nearness,
    standings: copy standings,
    cases,
    unknown_count,
    crowded_top,
  })
}

fn third_page(study: Study, standings: [Standing], scale: Scale, thirds: Thirds) -> Page {
  proved require study.standings() returns _ and standings == study.standings()

  claim result is :third_readings(list)
    and list.scale == scale
    and is_true_third_list(list, study, thirds)

  essays = study.sheet.essays
  dues = due.find(essays, standings, scale)
  :third_readings(ThirdList {
    scale,
    standings: copy standings,
    dues: proof_only(dues),
    entries: finals.list(essays, dues, thirds, scale),
    crowded_top: borderline.find_crowded_top(essays, scale),
  })
}

pub fn App.new(
  take study: Study,
  scale: Scale? = none,
  nearness: Nearness = 1,
  take thirds: Thirds = Thirds.empty(),
) -> App {
  claim identical(result.study.value, old study) and result.level.page is :markers(_)
  claim identical(result.thirds.value, old thirds)
  claim if scale is some(given) {
    result.other_lists is [second, third]
      and second.level.page is :borderline(list)
      and list.scale == given
      and list.nearness == nearness
      and third.level.page is :third_readings(third_list)
      and third_list.scale == given
  }

  standings = study.standings()
  level = Level { title: "Markers", page: Frozen.of(markers_page(standings)) }
  (second, third) = if scale is some(given) {
    (
      borderline_page(study, standings, given, nearness),
      third_page(study, standings, given, thirds),
    )
  } else {
    (Page.no_grades, Page.no_grades)
  }

  other_lists: List<Place> = [
    Place {
      list: :borderline,
      level: Level { title: "Borderline essays", page: Frozen.of(second) },
    },
    Place {
      list: :third_readings,
      level: Level { title: "Third readings", page: Frozen.of(third) },
    },
  ]
  slip = slips.find(study.sheet.essays)
  App { study: Frozen.of(study), thirds: Frozen.of(thirds), slip, level, other_lists }
}

// The first level of a list, wherever she is now.
fn App.top_of(self, list: ListName) -> read Level {
  if @other_lists.first_where(each => each.list == list) is some(place) {
    place.above.first() else place.level
  } else {
    @above.first() else @level
  }
}

// Every essay's outcome, from the rows that the third readings show. It's none without grades.
pub fn App.outcomes(self) -> List<Outcome>? {
  claim (result is not none) == (@top_of(:third_readings).page is :third_readings(_))
  claim if result is some(all) and @top_of(:third_readings).page is :third_readings(list) {
    is_true_third_list(list, @study.value, @thirds.value)
      and outcomes.lists(all, @study.sheet.essays, list.entries, list.standings, list.scale)
  }

  // No essay has a grade while it's due and unread, and no other is left without one.
  claim if result is some(all) and @top_of(:third_readings).page is :third_readings(list) {
    every at, essay in @study.sheet.essays {
      (all[at].award is none)
        == (due.is_due(essay, list.standings, list.scale) and not @thirds.readings.has(essay.id))
    }
  }

  // A grade that's in doubt, with a reader who can't be judged, never passes for a settled one.
  claim if result is some(all) and @top_of(:third_readings).page is :third_readings(list) {
    every at, essay in @study.sheet.essays {
      if outcomes.is_in_doubt(essay, list.standings, list.scale) {
        all[at].award is some(award) and (award.third is not none or award.note is not none)
      }
    }
  }

  :third_readings(list) = @top_of(:third_readings).page else return none
  outcomes.list(@study.sheet.essays, list.entries, list.standings, list.scale)
}

// The borderline list, if the grades were saved. She may quit without opening it, so the markers'
// page repeats what it says about the grades.
pub fn App.shortlist_if_saved(self) -> read Shortlist? {
  claim (result is not none) == (@saved is not none and @top_of(:borderline).page is :borderline(_))
  claim if result is some(list) { is_true_shortlist(list, @study.value) }

  if @saved is none { return none }
  :borderline(list) = @top_of(:borderline).page else return none
  list
}

pub fn App.select(edit self, row: Size) { @level.selected = row }

// Returns the title and the page of the essay at this position, with its first reader first.
fn App.whole_essay(self, at: Size) -> (Text, Page) {
  essay = @study.sheet.essays[at]
  (
    essay.id,
    essay_page(@study.value, @thirds.value, ScorePair { essay: at, marker: essay.first.marker }),
  )
}

// Returns the title and the page that the selected row leads to, if it leads anywhere.
fn App.below(self) -> (Text, Page)? {
  claim if result is some((_, page)) { is_true(page, @study.value, @thirds.value) }

  selected = @level.selected
  scores = @study.sheet
  match @level.page {
    :markers(standings) => {
      marker = standings[selected].marker
      (
        scores.markers[marker],
        :criteria(scores.measures().map(measure => @study.standing(marker, measure))),
      )
    }
    :criteria(standings) => {
      chosen = standings[selected]
      (scores.title(chosen.measure), colleagues_page(@study.value, chosen))
    }
    :colleagues(comparisons) => {
      chosen = comparisons[selected]
      (scores.markers[chosen.colleague], try pairs_page(@study.value, chosen))
    }
    :pairs(evidence) => {
      chosen = evidence.pairs[selected]
      (scores.essays[chosen.essay].id, essay_page(@study.value, @thirds.value, chosen))
    }
    :borderline(shortlist) => @whole_essay((try shortlist.cases.get(selected)).essay)
    :third_readings(list) => @whole_essay((try list.entries.get(selected)).essay)
    :essay(_) | :no_grades => none
  }
}

pub fn App.can_descend(self) -> Bool {
  match @level.page {
    :markers(_) | :criteria(_) | :pairs(_) => true
    :colleagues(comparisons) => comparisons[@level.selected].finding.verdict is not :no_chain
    :borderline(shortlist) => not shortlist.cases.is_empty()
    :third_readings(list) => not list.entries.is_empty()
    :essay(_) | :no_grades => false
  }
}

pub fn App.descend(edit self) {
  (title, page) = @below() else return
  @above.push(replace(edit @level, Level { title, page: Frozen.of(page) }))
}

pub fn App.go_back(edit self) {
  if @above.pop() is some(level) { @level = level }
}

// Returns to where she was in that list. It does nothing if she's in it already.
pub fn App.switch_to(edit self, list: ListName) {
  at = @other_lists.find_where(each => each.list == list) else return
  swap(edit @list, edit @other_lists[at].list)
  swap(edit @level, edit @other_lists[at].level)
  swap(edit @above, edit @other_lists[at].above)
}

pub fn App.go_to_top(edit self) {
  while not @above.is_empty() { @go_back() }
}

// Widens or narrows what counts as near a boundary. It does nothing at the end of the range.
pub fn App.change_nearness(edit self, step: Points) {
  :borderline(shortlist) = @level.page else return
  nearness = Nearness.of(shortlist.nearness + step) else return
  page = borderline_page(@study.value, shortlist.standings, shortlist.scale, nearness)
  @level = Level { title: @level.title, page: Frozen.of(page) }
}
