// Where the user is, and the rows that she sees there. This module knows nothing about the screen.
import ./study { Comparison, Standing, Study }

pub type Page = markers(List<Standing>) | criteria(List<Standing>) | colleagues(List<Comparison>)

// The state is copied for each key, so whatever may be large is Frozen.
pub data Level { title: Text, page: Frozen<Page>, selected: Size = 0 }

pub type App {
  pub readonly study: Frozen<Study>,
  pub readonly level: Level,
  // The levels that she came down through, from the top.
  pub readonly above: List<Level> = [],
}

// Groups are kept apart, with the strictest marker first in each.
fn markers_page(study: Study) -> Page {
  :markers(study.standings().sorted_by(each => (each.group, each.estimate().lean)))
}

// Those who share the most essays come first, and those whom no chain reaches come last.
fn colleagues_page(study: Study, standing: Standing) -> Page {
  comparisons = study.comparisons(standing.marker, standing.measure)
  :colleagues(comparisons.sorted_by(each => (-each.finding.shared, each.finding.estimate is none)))
}

pub fn App.new(take study: Study) -> App {
  level = Level { title: "Markers", page: Frozen.of(markers_page(study)) }
  App { study: Frozen.of(study), level }
}

pub fn App.select(edit self, row: Size) { @level.selected = row }

// Returns the title and the page that the selected row leads to, if it leads anywhere.
fn App.below(self) -> (Text, Page)? {
  selected = @level.selected
  scores = @study.sheet
  match @level.page {
    :markers(standings) => {
      marker = standings[selected].marker
      (
        scores.markers[marker],
        :criteria(scores.measures().map(measure => @study.standing(marker, measure))),
      )
    }
    :criteria(standings) => {
      chosen = standings[selected]
      (scores.title(chosen.measure), colleagues_page(@study.value, chosen))
    }
    :colleagues(_) => none
  }
}

pub fn App.descend(edit self) {
  (title, page) = @below() else return
  @above.push(replace(edit @level, Level { title, page: Frozen.of(page) }))
}

pub fn App.go_back(edit self) {
  if @above.pop() is some(level) { @level = level }
}
