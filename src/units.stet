// The fixed-point units that the whole program counts in, and how people write them.

pub type Length = Int   // in micrometres
pub type Speed = Int    // in micrometres per tick
pub type Ticks = Int    // of the one clock that the cars and the controller share
pub type Seconds = Int  // whole ones, since the run began

pub const millimetre: Length = 1000
pub const metre: Length = 1000 * millimetre
pub const second: Ticks = 20
pub const minute: Ticks = 60 * second
pub const hour: Ticks = 60 * minute
pub const never_again: Ticks = Int.max_value()
pub const millimetre_per_second: Speed = millimetre / second

// The kinds of quantity that a user writes. The upper limits are far beyond any model, and keep the
// odometers from overflowing in the longest run.
pub table Measure | low: Int              | high: Int         | hint: Str {
  length          | millimetre            | 1000 * metre      | "a length from 1mm to 1000m, in whole mm, cm or m"
  speed           | millimetre_per_second | metre / second    | "a speed from 1mm/s to 1000mm/s, in whole mm/s"
  time            | second                | 100_000 * hour    | "a time from 1s to 100000h, in whole s, min or h"
  range           | metre                 | 1_000_000 * metre | "a range from 1m to 1000km, in whole m or km"
  drain           | 0                     | metre / second    | "a loss of range from 0mm/s to 1000mm/s, in whole mm/s"
  share           | 0                     | 99                | "a share from 0% to 99%"
  charge          | 1                     | 100               | "a share from 1% to 100%"
}

table scale(measure: Measure, unit: Str) -> Int? {
  :length           | "mm"   => millimetre
  :length           | "cm"   => 10 * millimetre
  :length           | "m"    => metre
  :range            | "m"    => metre
  :range            | "km"   => 1000 * metre
  :share or :charge | "%"    => 1
  :speed or :drain  | "mm/s" => millimetre_per_second
  :time             | "s"    => second
  :time             | "min"  => minute
  :time             | "h"    => hour
  _                 | _      => none
}

const digits = ascii_set("0123456789")

// Reads a whole number and its unit, such as "90cm".
pub fn Measure.parse(self, text: Str) -> Int? {
  claim if result is some(amount) { @low <= amount <= @high }

  unit_start = text.skip(0, digits)
  count = try text[..unit_start].to_int()
  amount = try count.checked_mul(try scale(self, text[unit_start..]))
  if @low <= amount <= @high { amount } else { none }
}

// Shows a time as hours, minutes and whole seconds.
pub fn clock_text(time: Ticks) -> Text {
  "{(time / hour).zero_pad(2)}:{(time / minute % 60).zero_pad(2)}:{(time / second % 60).zero_pad(2)}"
}

// Shows a length that isn't negative, rounded down to a tenth of a metre.
pub fn metres_text(length: Length) -> Text {
  "{(length / metre).with_commas()}.{length % metre * 10 / metre} m"
}

test Measure.parse {
  :length, "90cm"                  => 900_000
  :length, "1000m"                 => 1_000_000_000
  :length, "1001m"                 => none
  :length, "0mm"                   => none
  :length, "-5mm"                  => none
  :length, "1.5m"                  => none
  :length, "90"                    => none
  :length, "mm"                    => none
  :length, "9223372036854775807m"  => none
  :length, "99999999999999999999m" => none
  :speed, "150mm/s"                => 7500
  :speed, "0mm/s"                  => none
  :drain, "0mm/s"                  => 0
  :range, "2km"                    => 2_000_000_000
  :share, "100%"                   => none
  :charge, "0%"                    => none
  :charge, "1%"                    => 1
  :charge, "100%"                  => 100
  :charge, "101%"                  => none
  :time, "2min"                    => 2400
  :time, "2m"                      => none
}

expect clock_text(25 * hour + 2 * minute + 3 * second + 19) == "25:02:03"
expect metres_text(1_234_599_999) == "1,234.5 m"
