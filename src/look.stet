// The colours and wording that the parts of the screen share.
import zone { Zone }
import extra/tui { Style }
import ./heat { Temperature }
import ./precaution { Measure }

pub const plain = Style {}
pub const strong = Style { bold: true }
pub const muted = Style { dim: true }
pub const good = Style { color: :green }
pub const caution = Style { color: :yellow, bold: true }
pub const alarm = Style { color: :red, bold: true }

// Speeds up to this are drawn as the most severe. It affects nothing but the drawing.
const crawl_mph = 25

pub fn of_measure(measure: Measure?) -> Style {
  match measure {
    none => good
    some(:patrol) => Style { color: :cyan }
    some(:speed(mph)) => Style { color: if mph <= crawl_mph { :red } else { :yellow } }
  }
}

// A temperature that's assumed, and not measured, has a question mark.
pub fn temperature(rail: Temperature) -> Text {
  if rail.source is :measured { "{rail.celsius}" } else { "{rail.celsius}?" }
}

// As in 29:59 or 1:00:00.
pub fn countdown(time_left: Duration?) -> Text {
  left = time_left else return "CLOCK?"
  seconds = left.round_up(1s).abs().seconds()
  (hours, minutes, rest) = (seconds / 3600, seconds / 60 % 60, (seconds % 60).zero_pad(2))
  clock = if hours > 0 { "{hours}:{minutes.zero_pad(2)}:{rest}" } else { "{minutes}:{rest}" }
  if left > 0s { clock } else { "LATE {clock}" }
}

pub fn of_countdown(time_left: Duration?) -> Style {
  left = time_left else return alarm
  if left <= 0s { alarm } else if left <= 5m { caution } else { plain }
}

// The local time, or the date if it wasn't today.
pub fn time_of(moment: Moment, now: Moment, local: Zone) -> Text {
  is_today = local.to_local(moment).date == local.to_local(now).date
  local.format(if is_today { "%H:%M" } else { "%-d %b" }, moment)
}

expect countdown(1799s) == "29:59" and countdown(1h) == "1:00:00"
expect countdown(0s) == "LATE 0:00" and countdown(-61s) == "LATE 1:01"
expect time_of(Moment.epoch(), Moment.epoch() + 24h, Zone.new_utc()) == "1 Jan"
