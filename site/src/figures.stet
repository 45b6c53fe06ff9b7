// The range of each figure that the manager enters, and how her entry is read.
import unicode
import ./calendar { ExtraPercent }
import ./complex {
  Bins, FillGoal, Grams, Households, Kilograms, Meters, PeriodDays, Sites, SpareBins,
}

pub table Range | least: Int | most: Int {
  households    | 0          | 2000
  grams         | 0          | 20_000
  meters        | 1          | 500
  bins          | 1          | 20
  sites         | 1          | 26
  kilograms     | 1          | 2000
  fill_goal     | 10         | 100
  extra_percent | 0          | 1000
  spare_bins    | 0          | 500
  period_days   | 1          | 42
}

// Whether a drawing can hold this figure.
spec fn fits(range: Range, number: Int) -> Bool {
  match range {
    :households => Households.of(number) is not none
    :grams => Grams.of(number) is not none
    :meters => Meters.of(number) is not none
    :bins => Bins.of(number) is not none
    :sites => Sites.of(number) is not none
    :kilograms => Kilograms.of(number) is not none
    :fill_goal => FillGoal.of(number) is not none
    :extra_percent => ExtraPercent.of(number) is not none
    :spare_bins => SpareBins.of(number) is not none
    :period_days => PeriodDays.of(number) is not none
  }
}

pub fn Range.has(self, number: Int) -> Bool {
  claim result == fits(self, number)

  @least <= number <= @most
}

// A number may have any script's digits, such as a Korean keyboard's wide ones, and commas between
// its thousands.
pub fn whole_number(entry: Str) -> Int? {
  var spelled = ""
  for character in unicode.trim(entry).chars {
    spelled.add(unicode.digit_value(character).map(digit => "{digit}") else "{character}")
  }

  number = try spelled.replace(",", "").to_int()
  if spelled.has(',') and spelled != number.with_commas() { none } else { number }
}

test whole_number {
  " 50 "                 => 50
  "５０"                 => 50
  "+050"                 => 50
  "-1"                   => -1
  "20,000"               => 20_000
  "1,5"                  => none
  "1.5"                  => none
  "ten"                  => none
  ""                     => none
  "99999999999999999999" => none
}
