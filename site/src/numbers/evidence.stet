// Tests a diagram's independences against data, by partial correlation and Fisher's z.
import ./dataset { Dataset }
import ./vectors { Adjustment, Vector }

// The chance that a true diagram is contradicted by any of its tests.
const false_alarm_rate = 0.05

// If chance alone would put two rare values together on fewer rows than this, p can't be trusted.
const least_expected_overlap = 5

pub data Evidence { correlation: F64, p_value: F64, has_rare_values: Bool = false }

pub type Finding = related | unsure | fits

// The false alarms are shared out among all the tests that were run, as Bonferroni proposed.
pub fn Evidence.finding(self, test_count: Size) -> Finding {
  if @p_value * F64(test_count) < false_alarm_rate {
    if @has_rare_values { :unsure } else { :related }
  } else {
    :fits
  }
}

// How the first two variables are related after adjusting for the rest. It's none if the data
// lacks a column, has too few complete rows, or leaves one of the two with no variation.
pub fn weigh(measurements: Dataset, names: [Text]) -> Evidence? {
  require names.size >= 2

  columns = try complete_rows(measurements, names)
  freedom = columns[0].size - names.size - 1
  if freedom < 1 { return none }

  adjustment = Adjustment(columns[2..].map(column => centered(column)))
  first = vectors.unit(try adjustment.remainder(centered(columns[0])))
  second = vectors.unit(try adjustment.remainder(centered(columns[1])))
  correlation = vectors.dot(first, second).clamp(-1.0, 1.0)
  z = ((1.0 + correlation) / (1.0 - correlation)).ln() / 2.0 * F64(freedom).sqrt()
  has_rare_values = (rarer_count(columns[0]), rarer_count(columns[1])) is (some(a), some(b))
    and a * b < least_expected_overlap * columns[0].size
  Evidence { correlation, p_value: both_tails(z), has_rare_values }
}

// How many rows have the rarer value, if the column has just two.
fn rarer_count(column: [F64]) -> Int? {
  first = try column.first()
  second = try column.first_where(value => value != first)
  if column.any(value => value != first and value != second) { return none }
  count = column.count(value => value == first)
  min(count, column.size - count)
}

// The named columns, without the rows in which any of them is missing.
fn complete_rows(measurements: Dataset, names: [Text]) -> List<Vector>? {
  var is_complete = List.filled(measurements.row_count, true), columns = List<Vector>()
  for name in names {
    for row, value in try measurements.column(name) {
      if value is none { is_complete[row] = false }
    }
  }

  for name in names {
    var kept = Vector()
    for row, value in try measurements.column(name) {
      if is_complete[row] and value is some(number) { kept.push(number) }
    }

    columns.push(kept)
  }

  columns
}

// Measuring from the first value makes a constant column exactly zero, with no rounding error. The
// unit is the largest step, so that no square overflows or vanishes.
fn centered(column: [F64]) -> Vector {
  steps = column.map(value => value / 2.0 - column[0] / 2.0)
  var largest = 0.0
  for step in steps { largest = max(largest, step.abs()) }
  if largest == 0.0 { return steps }
  mean = steps.sum(step => step / largest) / F64(steps.size)
  steps.map(step => step / largest - mean)
}

// The chance that a standard normal value is this far from zero, to within 0.0000002. This is
// formula 7.1.26 in Abramowitz and Stegun.
fn both_tails(z: F64) -> F64 {
  t = 1.0 / (1.0 + 0.3275911 * z.abs() / 2.0.sqrt())
  var series = 0.0
  for coefficient in [1.061405429, -1.453152027, 1.421413741, -0.284496736, 0.254829592] {
    series = (series + coefficient) * t
  }

  series * (-z * z / 2.0).exp()
}
