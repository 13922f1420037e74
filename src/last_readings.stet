// last_readings.csv, which holds each sensor's last reading. The logger may replace readings.csv at
// any time, so without this a restart could forget a hot sensor that has gone silent.
import csv
import io
import ./desk { Celsius, Invalid, Sensor }
import ./readings { History, Reading }
import ./saved_rows

// `is_faulty` is as in the sensor's History.
pub data LastReading { time: Moment, sensor: Text, celsius: Celsius, is_faulty: Bool }

pub LastReading is csv.Csv { is_saved = true }

pub fn LastReading.reading(self) -> Reading { Reading { at: @time, celsius: @celsius } }

// The readings are frozen because the screen copies its state at each event.
pub type LastReadings {
  file: Path,
  pub readonly by_sensor: Frozen<Map<Text, LastReading>>,
  pub readonly save_failure: Text? = none,
}

// A damaged file is refused, since skipping a row could make the rail look cooler.
pub fn open(folder: Path) -> LastReadings {
  file: Path = "{folder}/last_readings.csv"
  rows = saved_rows.load<LastReading>(file, "last_readings.csv")
  by_sensor = Map.of(rows, row => (row.sensor, row))
  if by_sensor.size < rows.size {
    fail Invalid { file: "last_readings.csv", problem: "a sensor is listed twice" }
  }

  LastReadings { file, by_sensor: Frozen.of(by_sensor) }
}

pub spec fn LastReadings.is_up_to_date(
  self,
  sensors: [Sensor],
  histories: Map<Text, History>,
) -> Bool {
  every sensor in sensors {
    if histories.get(sensor.name) is some(history) and history.recent.last() is some(last) {
      @by_sensor.get(sensor.name) is some(noted)
        and noted.sensor == sensor.name
        and noted.reading() == last
        and noted.is_faulty == history.is_faulty
    }
  }
}

// Notes the last reading of each of the desk's sensors, and saves them if any has changed. A save
// that fails is tried again at the next call.
pub fn LastReadings.update(edit self, sensors: [Sensor], histories: Map<Text, History>) {
  claim @is_up_to_date(sensors, histories)
  claim if @save_failure is none {
    io.save returned _ or (old @save_failure is none and @by_sensor == old @by_sensor)
  }

  latest = last_of(sensors, histories)
  if latest == @by_sensor.value and @save_failure is none { return }

  (@by_sensor, @save_failure) = (Frozen.of(latest), none)
  saved_rows.save(@file, @by_sensor.values()) catch e { @save_failure = "{e.reason}" }
}

fn last_of(sensors: [Sensor], histories: Map<Text, History>) -> Map<Text, LastReading> {
  var latest = Map<Text, LastReading>()
  for sensor in sensors {
    history = histories.get(sensor.name) else continue
    last = history.recent.last() else continue
    latest[sensor.name] = LastReading {
      time: last.at,
      sensor: sensor.name,
      celsius: last.celsius,
      is_faulty: history.is_faulty,
    }
  }

  latest
}
