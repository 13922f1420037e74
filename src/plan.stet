// Joins what each piece of track needs into practical patrols and speed restrictions.
import ./precaution { Measure, Precaution, is_protected }
import ./track { Span, Yards }

// Each measure is laid over all the track that needs it or something stricter, and across gaps of
// up to `max_gap`. So a 20 lies inside a 60, which lies inside a patrol, and each can be lifted in
// turn as the rail cools.
pub fn assemble(needs: [Precaution], max_gap: Yards) -> List<Precaution> {
  claim every need in needs { is_met(result, need) }

  // No affected yard is left out, or given a higher speed than it needs.
  claim every need in needs {
    every yard in need.span.from..need.span.to { is_protected(result, yard, need.measure) }
  }

  var planned = List<Precaution>()
  strictest_first = needs.sorted_by(need => need.measure.sort_key())
  for at, need in strictest_first {
    invariant every done in strictest_first[..at] { is_met(planned, done) }

    if not planned.any(precaution => meets(precaution, need)) {
      planned.push(Precaution { span: joined_span(need, needs, max_gap), measure: need.measure })
    }
  }

  planned
}

fn meets(precaution: Precaution, need: Precaution) -> Bool {
  precaution.span.contains(need.span) and precaution.measure.is_as_strict_as(need.measure)
}

spec fn is_met(planned: [Precaution], need: Precaution) -> Bool {
  any precaution in planned { meets(precaution, need) }
}

// Grows a need's span over its neighbours that need as much, first up the line and then down it.
fn joined_span(need: Precaution, needs: [Precaution], max_gap: Yards) -> Span {
  claim result.contains(need.span)

  others =
    needs.filter(other => other.measure.is_as_strict_as(need.measure)).map(other => other.span)
  var joined = need.span
  for span in others.sorted_by(other => other.from) + others.sorted_by(other => -other.to) {
    if span.from <= joined.to + max_gap and joined.from <= span.to + max_gap {
      joined = joined.hull(span)
    }
  }

  joined
}
