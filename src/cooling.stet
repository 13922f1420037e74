// The line's last two hours, as far as a wait depends on them.
import bytes { Bytes }
import ./desk { Desk, Policy, Sensor, is_in_reach }
import ./readings { History }
import ./sensor_files { LastReading }
import ./track { Span }
import ./trail { Trail, fallback_until }

// A sensor's trail is kept when it's taken out of sensors.csv, in case it's put back.
pub type Cooling {
  pub readonly trails: Map<Text, Trail> = Map(),
  pub readonly sensorless_until: Map<Span, Moment> = Map(),  // for stretches that have had none
}

pub Cooling is Bytes { is_saved = true }

pub fn Cooling.new() -> Cooling { Cooling {} }

pub spec fn Cooling.carries_on(self, earlier: Cooling, now: Moment) -> Bool {
  every sensor, had in earlier.trails {
    @trails.get(sensor) is some(kept) and kept.carries_on(had, now)
  }
}

pub spec fn Cooling.has_silences(
  self,
  sensors: [Sensor],
  histories: Map<Text, History>,
  policy: Policy,
  now: Moment,
) -> Bool {
  every sensor in sensors {
    @trails.get(sensor.name) is some(trail)
      and trail.has_silence(histories.get(sensor.name) else History(), policy, now)
  }
}

// `known` has the sensors' last readings from before the feed was polled.
pub fn Cooling.follow(
  edit self,
  desk: Desk,
  histories: Map<Text, History>,
  known: Map<Text, LastReading>,
  now: Moment,
) {
  claim @carries_on(old self, now)
  claim @has_silences(desk.sensors, histories, desk.policy, now)

  for at, sensor in desk.sensors {
    invariant @carries_on(old self, now)
    invariant @has_silences(desk.sensors[..at], histories, desk.policy, now)

    history = histories.get(sensor.name) else History()
    edit trail = @trails.get_or_insert(sensor.name, Trail())
    trail.follow(history, known.get(sensor.name), desk.policy, now)
  }

  for stretch in desk.stretches {
    has_none = not desk.sensors.any(sensor => is_in_reach(sensor, stretch, desk.policy))
    if has_none or @sensorless_until.has(stretch.span()) {
      edit until = @sensorless_until.get_or_insert(stretch.span(), now)
      until = fallback_until(until, has_none, now)
    }
  }
}
