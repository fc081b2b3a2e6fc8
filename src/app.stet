// Where the user is, and the rows that she sees there. This module knows nothing about the screen.
import ./chains
import ./sheet { Marker }
import ./study { Comparison, Standing, Study }

// An essay, as a position in the sheet, and the reader whose score is shown first.
pub data ScorePair { essay: Size, marker: Marker }

// The scores behind a comparison: those on each link of the chain from the marker to the colleague.
pub data Evidence { comparison: Comparison, link_sizes: List<Size>, pairs: List<ScorePair> }

// One essay, with the standings of its two readers on each measure.
pub data EssayDetail { essay: Size, readers: List<(Standing, Standing)> }

pub type Page =
  | markers(List<Standing>)
  | criteria(List<Standing>)
  | colleagues(List<Comparison>)
  | pairs(Evidence)
  | essay(EssayDetail)

// The state is copied for each key, so whatever may be large is Frozen.
pub data Level { title: Text, page: Frozen<Page>, selected: Size = 0 }

pub type App {
  pub readonly study: Frozen<Study>,
  pub readonly level: Level,
  // The levels that she came down through, from the top.
  pub readonly above: List<Level> = [],
}

// Groups are kept apart, with the strictest marker first in each.
fn markers_page(study: Study) -> Page {
  :markers(study.standings().sorted_by(each => (each.group, each.estimate().lean)))
}

// Those who share the most essays come first, and those whom no chain reaches come last.
fn colleagues_page(study: Study, standing: Standing) -> Page {
  comparisons = study.comparisons(standing.marker, standing.measure)
  :colleagues(comparisons.sorted_by(each => (-each.finding.shared, each.finding.estimate is none)))
}

// On each link, the widest disagreements come first. Returns none if there's no chain.
fn pairs_page(study: Study, comparison: Comparison) -> Page? {
  essays = study.sheet.essays
  chain = try chains.between(essays, comparison.marker, comparison.colleague)
  var link_sizes = List<Size>(), pairs = List<ScorePair>()
  for link in 1..chain.size {
    marker = chain[link - 1]
    shared = chains.shared_by(essays, marker, chain[link])
    link_sizes.push(shared.size)
    for essay in shared.sorted_by(at => -essays[at].gap(marker, comparison.measure).abs()) {
      pairs.push(ScorePair { essay, marker })
    }
  }

  :pairs(Evidence { comparison, link_sizes, pairs })
}

fn essay_page(study: Study, pair: ScorePair) -> Page {
  colleague = study.sheet.essays[pair.essay].other_than(pair.marker).marker
  readers = study.sheet.measures()
    .map(measure => (study.standing(pair.marker, measure), study.standing(colleague, measure)))
  :essay(EssayDetail { essay: pair.essay, readers })
}

pub fn App.new(take study: Study) -> App {
  level = Level { title: "Markers", page: Frozen.of(markers_page(study)) }
  App { study: Frozen.of(study), level }
}

pub fn App.select(edit self, row: Size) { @level.selected = row }

// Returns the title and the page that the selected row leads to, if it leads anywhere.
fn App.below(self) -> (Text, Page)? {
  selected = @level.selected
  scores = @study.sheet
  match @level.page {
    :markers(standings) => {
      marker = standings[selected].marker
      (
        scores.markers[marker],
        :criteria(scores.measures().map(measure => @study.standing(marker, measure))),
      )
    }
    :criteria(standings) => {
      chosen = standings[selected]
      (scores.title(chosen.measure), colleagues_page(@study.value, chosen))
    }
    :colleagues(comparisons) => {
      chosen = comparisons[selected]
      (scores.markers[chosen.colleague], try pairs_page(@study.value, chosen))
    }
    :pairs(evidence) => {
      chosen = evidence.pairs[selected]
      (scores.essays[chosen.essay].id, essay_page(@study.value, chosen))
    }
    :essay(_) => none
  }
}

pub fn App.can_descend(self) -> Bool {
  match @level.page {
    :markers(_) | :criteria(_) | :pairs(_) => true
    :colleagues(comparisons) => comparisons[@level.selected].finding.verdict is not :no_chain
    :essay(_) => false
  }
}

pub fn App.descend(edit self) {
  (title, page) = @below() else return
  @above.push(replace(edit @level, Level { title, page: Frozen.of(page) }))
}

pub fn App.go_back(edit self) {
  if @above.pop() is some(level) { @level = level }
}
