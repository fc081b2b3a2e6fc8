// Marks and final marks, and every conversion between them and Points. Halving a sum takes one more
// decimal place to stay exact, so Points count hundredths, a Mark thousandths and a FinalMark
// ten-thousandths.
import ./score { Points }

// The mean of two totals.
pub type Mark = Decimal(3)

// Halfway between a mark and a total.
pub type FinalMark = Decimal(4)

// One unit of any of these types is so many units of the next.
const finer = 10

pub fn as_mark(points: Points) -> Mark { Mark.units(points.units * finer) }

pub fn as_final_mark(mark: Mark) -> FinalMark { FinalMark.units(mark.units * finer) }

pub fn mean(a: Points, b: Points) -> Mark {
  claim result.units * 2 == (a.units + b.units) * 10

  Mark.units(as_mark(a + b).units / 2)
}

pub fn halfway(a: Mark, b: Mark) -> FinalMark { FinalMark.units(as_final_mark(a + b).units / 2) }

// Boundaries are whole hundredths, so rounding down to thousandths never takes a mark across one.
pub fn floor_to_mark(mark: FinalMark) -> Mark {
  claim every from: Int { (result.units >= from * 10) == (mark.units >= from * 100) }

  Mark.units(mark.units.floor_div(finer))
}

pub fn floor_to_points(mark: Mark) -> Points { Points.units(mark.units.floor_div(finer)) }

expect as_mark(-4.25) == -4.25 and as_final_mark(29.995) == 29.995
expect mean(30, 29.99) == 29.995 and mean(0, -0.01) == -0.005
expect halfway(29.995, 30) == 29.9975 and halfway(-0.005, 0) == -0.0025
expect floor_to_mark(29.9975) == 29.997 and floor_to_mark(-0.0025) == -0.003
expect floor_to_points(29.995) == 29.99 and floor_to_points(-0.005) == -0.01
