// Where the user is, and the rows that she sees there. This module knows nothing about the screen.
import ./borderline { Case, CrowdedTop, Nearness }
import ./chains
import ./grades { Scale }
import ./score { Points }
import ./sheet { Marker }
import ./slips { Slip }
import ./study { Comparison, Standing, Study }

// An essay, as a position in the sheet, and the reader whose score is shown first.
pub data ScorePair { essay: Size, marker: Marker }

// The scores behind a comparison: those on each link of the chain from the marker to the colleague.
pub data Evidence { comparison: Comparison, link_sizes: List<Size>, pairs: List<ScorePair> }

// One essay, with the standings of its two readers on each measure.
pub data EssayDetail { essay: Size, readers: List<(Standing, Standing)> }

pub data Shortlist {
  scale: Scale,
  nearness: Nearness,
  standings: List<Standing>,
  cases: List<Case>,
  unknown_count: Size,
  crowded_top: CrowdedTop?,
}

pub type Page =
  | markers(List<Standing>)
  | criteria(List<Standing>)
  | colleagues(List<Comparison>)
  | pairs(Evidence)
  | essay(EssayDetail)
  | borderline(Shortlist)
  | no_grades

// The state is copied for each key, so whatever may be large is Frozen.
pub data Level { title: Text, page: Frozen<Page>, selected: Size = 0 }

pub type App {
  pub readonly study: Frozen<Study>,
  // Both lists warn of it. It has no part in any estimate or verdict.
  pub readonly slip: Slip?,
  pub readonly level: Level,
  // The levels that she came down through, from the top.
  pub readonly above: List<Level> = [],
  // Where she was in the list that isn't shown: its `level` and its `above`.
  other_list: (Level, List<Level>),
  pub is_help_open: Bool = false,
}
  // Whatever keys she presses, each page that she can get to has the study's own answers.
  claim are_true(@level, @above, @study.value)
    and are_true(@other_list.0, @other_list.1, @study.value)
  claim slips.is_found(@slip, @study.sheet.essays)

spec fn are_true(level: Level, above: [Level], study: Study) -> Bool {
  is_true(level.page.value, study) and every each in above { is_true(each.page.value, study) }
}

spec fn is_true(page: Page, study: Study) -> Bool {
  match page {
    :markers(rows) => study.standings() returns _
      and is_permutation(rows, study.standings())
      and every at, row in rows {
        every above in 0..at { rows[above].group <= row.group }
      }
    :criteria(rows) => every row in rows { is_true_standing(row, study) }
    :colleagues(rows) => every row in rows { is_true_comparison(row, study) }
    :pairs(evidence) => is_true_comparison(evidence.comparison, study)
    :essay(detail) => every (ours, theirs) in detail.readers {
      is_true_standing(ours, study) and is_true_standing(theirs, study)
    }
    :borderline(shortlist) => is_true_shortlist(shortlist, study)
    :no_grades => true
  }
}

spec fn is_true_standing(row: Standing, study: Study) -> Bool {
  study.standing(row.marker, row.measure) returns _
    and row == study.standing(row.marker, row.measure)
}

spec fn is_true_comparison(row: Comparison, study: Study) -> Bool {
  study.comparisons(row.marker, row.measure) returns _
    and study.comparisons(row.marker, row.measure).has(row)
}

spec fn is_true_shortlist(list: Shortlist, study: Study) -> Bool {
  essays = study.sheet.essays
  study.standings() returns _
    and list.standings == study.standings()
    and borderline.lists(list.cases, essays, list.standings, list.scale, list.nearness)
    and list.unknown_count == essays.count(
      essay => borderline.is_unknown(essay, list.standings, list.scale, list.nearness)
    )
    and borderline.is_crowded_top(list.crowded_top, essays, list.scale)
}

// Groups are kept apart, with the strictest marker first in each.
fn markers_page(standings: [Standing]) -> Page {
  :markers(standings.sorted_by(each => (each.group, each.estimate().lean)))
}

// Those who share the most essays come first, and those whom no chain reaches come last.
fn colleagues_page(study: Study, standing: Standing) -> Page {
  claim is_true(result, study)
  claim result is :colleagues(rows)
    and is_permutation(rows, study.comparisons(standing.marker, standing.measure))

  comparisons = study.comparisons(standing.marker, standing.measure)
  :colleagues(comparisons.sorted_by(each => (-each.finding.shared, each.finding.estimate is none)))
}

// On each link, the widest disagreements come first. Returns none if there's no chain.
fn pairs_page(study: Study, comparison: Comparison) -> Page? {
  claim if result is some(page) {
    page is :pairs(evidence) and evidence.comparison == comparison
  }

  essays = study.sheet.essays
  chain = try chains.between(essays, comparison.marker, comparison.colleague)
  var link_sizes = List<Size>(), pairs = List<ScorePair>()
  for link in 1..chain.size {
    marker = chain[link - 1]
    shared = chains.shared_by(essays, marker, chain[link])
    link_sizes.push(shared.size)
    for essay in shared.sorted_by(at => -essays[at].gap(marker, comparison.measure).abs()) {
      pairs.push(ScorePair { essay, marker })
    }
  }

  :pairs(Evidence { comparison, link_sizes, pairs })
}

fn essay_page(study: Study, pair: ScorePair) -> Page {
  claim is_true(result, study)
  claim result is :essay(detail)
    and detail.essay == pair.essay
    and detail.readers.size == study.sheet.criteria.size + 1
    and every (ours, theirs) in detail.readers {
      ours.marker == pair.marker
        and ours.measure == theirs.measure
        and chains.joins(study.sheet.essays[pair.essay], ours.marker, theirs.marker)
    }

  colleague = study.sheet.essays[pair.essay].other_than(pair.marker).marker
  readers = study.sheet.measures()
    .map(measure => (study.standing(pair.marker, measure), study.standing(colleague, measure)))
  :essay(EssayDetail { essay: pair.essay, readers })
}

// Essays whose grade would change come first, and then the nearest to a boundary.
fn borderline_page(study: Study, standings: [Standing], scale: Scale, nearness: Nearness) -> Page {
  proved require study.standings() returns _ and standings == study.standings()

  claim result is :borderline(list)
    and list.scale == scale
    and list.nearness == nearness
    and is_true_shortlist(list, study)

  essays = study.sheet.essays
  cases = borderline.find(essays, standings, scale, nearness)
    .sorted_by(case => (not case.changes_grade(), (case.mark - case.boundary.mark()).abs()))
  unknown_count = borderline.count_unknown(essays, standings, scale, nearness)
  crowded_top = borderline.find_crowded_top(essays, scale)
  :borderline(Shortlist {
    scale,
    nearness,
    standings: copy standings,
    cases,
    unknown_count,
    crowded_top,
  })
}

pub fn App.new(take study: Study, scale: Scale? = none, nearness: Nearness = 1) -> App {
  claim identical(result.study.value, old study) and result.level.page is :markers(_)
  claim if scale is some(given) {
    result.other_list.0.page is :borderline(list)
      and list.scale == given
      and list.nearness == nearness
  }

  standings = study.standings()
  level = Level { title: "Markers", page: Frozen.of(markers_page(standings)) }
  page: Page = if scale is some(given) {
    borderline_page(study, standings, given, nearness)
  } else {
    :no_grades
  }

  other = Level { title: "Borderline essays", page: Frozen.of(page) }
  slip = slips.find(study.sheet.essays)
  App { study: Frozen.of(study), slip, level, other_list: (other, []) }
}

pub fn App.select(edit self, row: Size) { @level.selected = row }

// Returns the title and the page that the selected row leads to, if it leads anywhere.
fn App.below(self) -> (Text, Page)? {
  claim if result is some((_, page)) { is_true(page, @study.value) }

  selected = @level.selected
  scores = @study.sheet
  match @level.page {
    :markers(standings) => {
      marker = standings[selected].marker
      (
        scores.markers[marker],
        :criteria(scores.measures().map(measure => @study.standing(marker, measure))),
      )
    }
    :criteria(standings) => {
      chosen = standings[selected]
      (scores.title(chosen.measure), colleagues_page(@study.value, chosen))
    }
    :colleagues(comparisons) => {
      chosen = comparisons[selected]
      (scores.markers[chosen.colleague], try pairs_page(@study.value, chosen))
    }
    :pairs(evidence) => {
      chosen = evidence.pairs[selected]
      (scores.essays[chosen.essay].id, essay_page(@study.value, chosen))
    }
    :borderline(shortlist) => {
      at = (try shortlist.cases.get(selected)).essay
      essay = scores.essays[at]
      (essay.id, essay_page(@study.value, ScorePair { essay: at, marker: essay.first.marker }))
    }
    :essay(_) | :no_grades => none
  }
}

pub fn App.can_descend(self) -> Bool {
  match @level.page {
    :markers(_) | :criteria(_) | :pairs(_) => true
    :colleagues(comparisons) => comparisons[@level.selected].finding.verdict is not :no_chain
    :borderline(shortlist) => not shortlist.cases.is_empty()
    :essay(_) | :no_grades => false
  }
}

pub fn App.descend(edit self) {
  (title, page) = @below() else return
  @above.push(replace(edit @level, Level { title, page: Frozen.of(page) }))
}

pub fn App.go_back(edit self) {
  if @above.pop() is some(level) { @level = level }
}

pub fn App.is_in_markers(self) -> Bool {
  top = @above.first() else @level
  top.page is :markers(_)
}

pub fn App.switch_list(edit self) {
  swap(edit @level, edit @other_list.0)
  swap(edit @above, edit @other_list.1)
}

// Widens or narrows what counts as near a boundary. It does nothing at the end of the range.
pub fn App.change_nearness(edit self, step: Points) {
  :borderline(shortlist) = @level.page else return
  nearness = Nearness.of(shortlist.nearness + step) else return
  page = borderline_page(@study.value, shortlist.standings, shortlist.scale, nearness)
  @level = Level { title: @level.title, page: Frozen.of(page) }
}
