// Places on the line.
import bytes { Bytes }

pub const yards_per_mile = 1760
const yards_per_chain = 22

// A distance from the line's zero milepost. No railway is 10,000 miles long.
pub type Yards = Int where 0 <= it < 10_000 * yards_per_mile

// A position as the desk writes it: 12m, 12m880y or 12m40ch.
pub data Mileage { yards: Yards }

pub Mileage is Shown {
  fn text(self) -> Text {
    "{@yards / yards_per_mile}m{(@yards % yards_per_mile).zero_pad(4)}y"
  }
}

pub Mileage is FromText {
  misfit = "must be a mileage under 10000m, such as 12m, 12m880y or 12m40ch"

  fn read(text: Str) -> Mileage? {
    (miles, rest) = text.cut('m')
    whole_miles = try parse_yards(miles, yards_per_mile)
    part = try parse_part_mile((try rest).trim_start())
    if part >= yards_per_mile { return none }
    Mileage { yards: try Yards.of(whole_miles + part) }
  }
}

fn parse_part_mile(text: Str) -> Yards? {
  if text.is_empty() { return 0 }
  if text.strip_suffix("ch") is some(chains) { return parse_yards(chains, yards_per_chain) }
  parse_yards(try text.strip_suffix("y"), 1)
}

fn parse_yards(digits: Str, unit: Yards) -> Yards? {
  count = try Yards.of(try digits.parse_digits(10))
  Yards.of(count * unit)
}

// The yards from `from` up to, but not including, `to`.
pub data Span { from: Yards, to: Yards } where from < to

pub Span is Bytes

pub Span is Shown {
  fn text(self) -> Text { "{Mileage { yards: @from }}–{Mileage { yards: @to }}" }
}

pub fn Span.between(from: Mileage, to: Mileage) -> Span {
  require from.yards < to.yards

  Span { from: from.yards, to: to.yards }
}

pub fn Span.length(self) -> Int { @to - @from }

pub fn Span.has(self, yard: Int) -> Bool { @from <= yard < @to }

pub fn Span.contains(self, other: Span) -> Bool { @from <= other.from and other.to <= @to }

pub fn Span.overlaps(self, other: Span) -> Bool { @from < other.to and other.from < @to }

pub fn Span.intersection(self, other: Span) -> Span? {
  claim every yard: Int {
    (result is some(both) and both.has(yard)) == (@has(yard) and other.has(yard))
  }

  if not @overlaps(other) { return none }
  Span { from: max(@from, other.from), to: min(@to, other.to) }
}

// The shortest span that contains both.
pub fn Span.hull(self, other: Span) -> Span {
  Span { from: min(@from, other.from), to: max(@to, other.to) }
}

// How many of its yards are in none of the others.
pub fn Span.yards_outside(self, others: [Span]) -> Int {
  var outside = 0, reached = @from
  for part in others.filter_map(other => @intersection(other)).sorted_by(span => span.from) {
    if part.from > reached { outside += part.from - reached }
    reached = max(reached, part.to)
  }

  outside + @to - reached
}
