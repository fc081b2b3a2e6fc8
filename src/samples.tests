// Sheets for the tests of several modules.
import ./sheet { Marker, Sheet }

// So many essays, to which each of two markers gave these points.
pub data Batch { count: Size, first: (Text, Int), second: (Text, Int) }

pub fn batch(count: Size, a: Str, a_gave: Int, b: Str, b_gave: Int) -> Batch {
  Batch { count, first: (a, a_gave), second: (b, b_gave) }
}

// Returns a sheet with one criterion, whose essays are numbered from 1.
pub fn sheet_of(batches: [Batch]) -> Sheet {
  var text = "essay,marker,Points\n", id = 0
  for each in batches {
    for _ in 0..each.count {
      id += 1
      for (name, points) in [each.first, each.second] { text.add("{id},{name},{points}\n") }
    }
  }

  sheet.parse(text) catch e { panic("{e.problems[0].message}") }
}

pub fn marker(scores: Sheet, name: Str) -> Marker {
  scores.markers.find_where(each => each == name) else panic("there's no marker {name}")
}

// With so few markers, generated essays often have the same readers.
pub type Seat = Int where 0 <= it < 6
pub type Given = Int where 0 <= it <= 20
pub data Drawn { a: Seat, a_gave: Given, b: Seat, b_gave: Given, copies: Seat }

// The sheet starts with one fixed essay, since an empty one is refused.
pub fn drawn_sheet(drawn: [Drawn]) -> Sheet {
  var batches: List<Batch> = [batch(1, "M0", 10, "M1", 10)]
  for each in drawn {
    b = if each.b == each.a { (each.a + 1) % 6 } else { each.b }
    batches.push(batch(each.copies + 1, "M{each.a}", each.a_gave, "M{b}", each.b_gave))
  }

  sheet_of(batches)
}
