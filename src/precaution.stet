// Patrols and speed restrictions, and what applies where they overlap.
import ./track { Span }

pub type Mph = Int where it >= 1

// What's done about hot rail. Track under a speed restriction is patrolled too, so any speed is
// stricter than a patrol alone.
pub type Measure = patrol | speed(Mph)

pub Measure is Shown {
  fn text(self) -> Text {
    match self {
      :patrol => "patrol"
      :speed(mph) => "{mph} mph"
    }
  }
}

pub Measure is FromText {
  misfit = "must be patrol, or a speed such as 20 mph"

  fn read(text: Str) -> Measure? {
    if text == "patrol" { return :patrol }
    :speed(try Mph.of(try (try text.strip_suffix(" mph")).to_int()))
  }
}

pub fn Measure.is_as_strict_as(self, other: Measure) -> Bool {
  :speed(limit) = other else return true
  self is :speed(mph) and mph <= limit
}

// A measure over a span of track.
pub data Precaution { span: Span, measure: Measure }

pub fn Precaution.protects(self, yard: Int, needed: Measure) -> Bool {
  // The claims about joining and lifting rest on this, so it's spelled out in plain numbers.
  claim result
    == (@span.from <= yard < @span.to and match needed {
      :patrol => true
      :speed(limit) => @measure is :speed(mph) and mph <= limit
    })

  @span.has(yard) and @measure.is_as_strict_as(needed)
}

pub spec fn is_protected(precautions: [Precaution], yard: Int, needed: Measure) -> Bool {
  any precaution in precautions { precaution.protects(yard, needed) }
}

// The strictest measure on any yard of the span.
pub fn strictest(precautions: [Precaution], span: Span) -> Measure? {
  claim (result is none) == every other in precautions { not other.span.overlaps(span) }
  claim if result is some(applied) {
    any source in precautions { source.span.overlaps(span) and source.measure == applied }
  }

  // No train is let through faster than any of the restrictions allows.
  claim every other in precautions {
    if other.span.from < span.to and span.from < other.span.to and other.measure is :speed(limit) {
      result is some(:speed(mph)) and mph <= limit
    }
  }

  precautions
    .filter(precaution => precaution.span.overlaps(span))
    .min_by(precaution => precaution.measure.sort_key())?.measure
}

// Sorts the strictest first.
pub fn Measure.sort_key(self) -> (Bool, Int) {
  match self {
    :speed(mph) => (false, mph)
    :patrol => (true, 0)
  }
}

// Whether the precautions between them protect every yard of the need.
pub fn covers(precautions: [Precaution], need: Precaution) -> Bool {
  claim result
    == every yard in need.span.from..need.span.to { is_protected(precautions, yard, need.measure) }

  var reached = need.span.from
  while reached < need.span.to {
    next = precautions.first_where(precaution => precaution.protects(reached, need.measure))
      else return false

    reached = next.span.to
  }

  true
}
