// A grades file whose two columns may have been swapped. Grades are smaller numbers than marks, so
// nearly every essay then reaches the highest boundary.
import ./grades { Boundary, Scale }
import ./marks
import ./sheet { Essay }

// The sign of a possible swap: the highest boundary, and how many essays reach it.
pub data Swap { boundary: Boundary, count: Size }

spec fn count_reaching(essays: [Essay], boundary: Boundary) -> Int {
  essays.count(essay => marks.exact_mark(essay) >= boundary.from.units * 10)
}

spec fn is_highest(boundary: Boundary, scale: Scale) -> Bool {
  scale.boundaries.has(boundary) and every each in scale.boundaries { each.from <= boundary.from }
}

// There is one exactly when nine essays in ten reach the highest of two or more boundaries.
pub spec fn is_found(found: Swap?, essays: [Essay], scale: Scale) -> Bool {
  (found is not none)
      == (scale.boundaries.size >= 2 and any each in scale.boundaries {
        is_highest(each, scale) and count_reaching(essays, each) * 10 >= essays.size * 9
      })
    and if found is some(sign) {
      is_highest(sign.boundary, scale) and sign.count == count_reaching(essays, sign.boundary)
    }
}

pub fn find(essays: [Essay], scale: Scale) -> Swap? {
  claim is_found(result, essays, scale)

  if scale.boundaries.size < 2 { return none }
  boundary = scale.boundaries[scale.boundaries.size - 1]
  count = essays.count(essay => marks.mark_of(essay) >= boundary.mark())
  if count * 10 >= essays.size * 9 { Swap { boundary, count } } else { none }
}
