// Where the user is, and the rows that she sees there. This module knows nothing about the screen.
import ./study { Standing, Study }

pub type Page = markers(List<Standing>)

// The state is copied for each key, so whatever may be large is Frozen.
pub data Level { page: Frozen<Page>, selected: Size = 0 }

pub type App { pub readonly study: Frozen<Study>, pub readonly level: Level }

// Groups are kept apart, with the strictest marker first in each.
fn markers_page(study: Study) -> Page {
  :markers(study.standings().sorted_by(each => (each.group, each.estimate().lean)))
}

pub fn App.new(take study: Study) -> App {
  level = Level { page: Frozen.of(markers_page(study)) }
  App { study: Frozen.of(study), level }
}

pub fn App.select(edit self, row: Size) { @level.selected = row }
