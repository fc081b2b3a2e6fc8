// The scores as they were loaded: essays, each with the readings of two different markers.
part loading, third_file

import csv
import unicode
import ./rows { Problem, Refusal, Row, Table }
import ./score { Points, Score }

// A position in `Sheet.markers`.
pub type Marker = Size

// What markers are compared on.
pub type Measure = total | criterion(Size)

// One marker's scores for one essay, from this line of the file.
pub data Reading { marker: Marker, line: Size, scores: List<Score> }

pub data Essay { id: Text, first: Reading, second: Reading }

// No other module can change a Sheet, so the original scores stay as they were read.
pub type Sheet {
  pub readonly criteria: List<Text>,
  pub readonly markers: List<Text>,
  pub readonly essays: List<Essay>,
  // What the file was split at.
  pub readonly separator: csv.Separator,
}
  // No criterion is a column of totals, which would count every score twice.
  claim every column in 0..@criteria.size { not is_total(column, @criteria.size, @essays) }

  // Each essay has two different markers, and a score from each on every criterion.
  claim every essay in @essays {
    essay.first.marker != essay.second.marker
      and essay.first.marker < @markers.size
      and essay.second.marker < @markers.size
      and essay.first.scores.size == @criteria.size
      and essay.second.scores.size == @criteria.size
  }

// Of three or more columns, one is a total if it's the sum of the others in nine rows out of ten.
// Rows whose scores are all 0 aren't counted.
spec fn is_total(column: Int, width: Int, essays: [Essay]) -> Bool {
  counted = rows_counted(essays)
  width >= 3 and counted > 0 and rows_summed(column, essays) * 10 >= counted * 9
}

spec fn rows_counted(essays: [Essay]) -> Int {
  essays.count(each => is_counted(each.first.scores))
    + essays.count(each => is_counted(each.second.scores))
}

spec fn rows_summed(column: Int, essays: [Essay]) -> Int {
  essays.count(each => is_sum_of_others(column, each.first.scores))
    + essays.count(each => is_sum_of_others(column, each.second.scores))
}

spec fn is_counted(scores: [Score]) -> Bool {
  any each in scores { each.points != 0 }
}

spec fn is_sum_of_others(column: Int, scores: [Score]) -> Bool {
  is_counted(scores)
    and 0 <= column < scores.size
    and scores[column].points.units
      == scores[..column].sum(each => each.points.units)
        + scores[column + 1..].sum(each => each.points.units)
}

// A reading's score on one criterion, or the plain sum of them all, in hundredths of a point.
pub spec fn given(reading: Reading, measure: Measure) -> Int {
  match measure {
    :total => reading.scores.sum(each => each.points.units)
    :criterion(at) => reading.scores.get(at)?.points.units else 0
  }
}

pub fn Reading.points(self, measure: Measure) -> Points {
  claim result.units == given(self, measure)

  match measure {
    :total => @scores.sum(each => Points(each.points))
    :criterion(at) => @scores[at].points
  }
}

// The score as it was written in the file, or the exact total.
pub fn Reading.original(self, measure: Measure) -> Text {
  claim if measure is :criterion(at) { result == @scores[at].written }

  match measure {
    :total => score.exact_text(@points(:total))
    :criterion(at) => @scores[at].written
  }
}

pub fn Essay.reading_by(self, marker: Marker) -> read Reading {
  require @first.marker == marker or @second.marker == marker

  if @first.marker == marker { @first } else { @second }
}

// The reading by this marker's colleague.
pub fn Essay.other_than(self, marker: Marker) -> read Reading {
  require @first.marker == marker or @second.marker == marker

  if @first.marker == marker { @second } else { @first }
}

// How much more this marker gave than their colleague did.
pub fn Essay.gap(self, marker: Marker, measure: Measure) -> Points {
  @reading_by(marker).points(measure) - @other_than(marker).points(measure)
}

// The total, and then each criterion.
pub fn Sheet.measures(self) -> List<Measure> {
  List.filled_by(@criteria.size + 1, at => if at == 0 { Measure.total } else { :criterion(at - 1) })
}

pub fn Sheet.title(self, measure: Measure) -> Str {
  match measure {
    :total => "Total"
    :criterion(at) => @criteria[at]
  }
}
