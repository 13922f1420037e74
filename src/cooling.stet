// The line's last two hours, as far as a wait depends on them.
import ./desk { Desk }
import ./feed { Feed }
import ./last_readings { LastReading }
import ./trail { Trail }

// A sensor's trail is kept when it's taken out of sensors.csv, in case it's put back.
pub type Cooling { pub readonly trails: Map<Text, Trail> = Map() }

pub fn Cooling.new() -> Cooling { Cooling {} }

// `known` has the sensors' last readings from before the feed was polled.
pub fn Cooling.follow(
  edit self,
  line: Desk,
  lines: Feed,
  known: Map<Text, LastReading>,
  now: Moment,
) {
  for sensor in line.sensors {
    history = lines.histories.get(sensor.name) else continue
    @trails.get_or_insert(sensor.name, Trail())
      .follow(history, known.get(sensor.name)?.reading(), now)
  }
}
