// The three tables that remember each sensor. The logger may replace readings.csv at any time, so
// a restart can't rely on that.
//
// - last_readings.csv holds its last reading, or a hot sensor that had gone silent could be lost.
// - misdated_lines.csv holds its last line that was dated ahead, or that would be believed once its
//   date had come.
// - bad_lines.csv says when it last failed, since only a later reading ends that silence.
import csv
import io
import ./desk { Celsius, Invalid, Sensor }
import ./desk_folder { DeskFolder, SavedFile }
import ./readings { BadLines, History, Reading }
import ./save_round { SaveRound }
import ./saved_rows

// `awaits_new_reading` is as in the sensor's History.
pub data LastReading { time: Moment, sensor: Text, celsius: Celsius, awaits_new_reading: Bool }

pub LastReading is csv.Csv {
  is_saved = true
  awaits_new_reading as "is_faulty"
}

pub fn LastReading.reading(self) -> Reading { Reading { at: @time, celsius: @celsius } }

data MisdatedLine { time: Moment, sensor: Text, celsius: Celsius }

MisdatedLine is csv.Csv { is_saved = true }

data BadLinesRow { sensor: Text, newest: Moment?, last_undated: u32? }

BadLinesRow is csv.Csv { is_saved = true }

// The tables are frozen because the screen copies its state at each event.
pub type SensorFiles {
  folder: DeskFolder,
  pub readonly last_readings: Frozen<Map<Text, LastReading>>,
  pub readonly misdated: Frozen<Map<Text, Reading>>,
  pub readonly bad_lines: Frozen<Map<Text, BadLines>>,
  pub readonly save_failure: Invalid? = none,
}

// A damaged file is refused, since skipping a row could make the rail look cooler.
pub fn open(folder: DeskFolder) -> SensorFiles {
  SensorFiles {
    folder,
    last_readings: Frozen.of(load_last_readings(folder)),
    misdated: Frozen.of(load_misdated(folder)),
    bad_lines: Frozen.of(load_bad_lines(folder)),
  }
}

pub spec fn SensorFiles.is_up_to_date(
  self,
  sensors: [Sensor],
  histories: Map<Text, History>,
) -> Bool {
  has_last_readings(@last_readings.value, sensors, histories)
}

spec fn has_last_readings(
  last_readings: Map<Text, LastReading>,
  sensors: [Sensor],
  histories: Map<Text, History>,
) -> Bool {
  every sensor in sensors {
    if histories.get(sensor.name) is some(history) and history.recent.last() is some(last) {
      last_readings.get(sensor.name) is some(noted)
        and noted.sensor == sensor.name
        and noted.reading() == last
        and noted.awaits_new_reading == history.awaits_new_reading
    }
  }
}

pub spec fn SensorFiles.has_bad_lines(
  self,
  sensors: [Sensor],
  histories: Map<Text, History>,
) -> Bool {
  every sensor in sensors {
    if histories.get(sensor.name) is some(history) {
      @bad_lines.get(sensor.name) == history.bad_lines
    }
  }
}

// Notes the last reading and the bad and misdated lines of each of the desk's sensors, and saves
// whichever file has changed. A save that fails is tried again at the next call.
pub fn SensorFiles.update(
  edit self,
  sensors: [Sensor],
  histories: Map<Text, History>,
  misdated: Map<Text, Reading>,
) {
  claim @is_up_to_date(sensors, histories) and @has_bad_lines(sensors, histories)
  claim if @save_failure is none {
    (DeskFolder.save(file: :last_readings) returned _ and io.save returned _)
      or (old @save_failure is none and @last_readings == old @last_readings)
  }

  var round = SaveRound(@folder, @save_failure)
  round.update(:misdated_lines, edit @misdated, misdated_of(sensors, misdated), encode_misdated)
  round.update(:bad_lines, edit @bad_lines, bad_lines_of(sensors, histories), encode_bad_lines)
  round.update(
    :last_readings,
    edit @last_readings,
    last_readings_of(sensors, histories),
    encode_last_readings,
  )
  @save_failure = round.failure
}

fn last_readings_of(sensors: [Sensor], histories: Map<Text, History>) -> Map<Text, LastReading> {
  claim has_last_readings(result, sensors, histories)

  var latest = Map<Text, LastReading>()
  for sensor in sensors {
    history = histories.get(sensor.name) else continue
    last = history.recent.last() else continue
    latest[sensor.name] = LastReading {
      time: last.at,
      sensor: sensor.name,
      celsius: last.celsius,
      awaits_new_reading: history.awaits_new_reading,
    }
  }

  latest
}

fn load_last_readings(folder: DeskFolder) -> Map<Text, LastReading> {
  rows = saved_rows.load<LastReading>(folder, :last_readings) else []
  by_sensor = Map.of(rows, row => (row.sensor, row))
  if by_sensor.size < rows.size {
    fail SavedFile.last_readings.invalid("a sensor is listed twice")
  }

  by_sensor
}

fn encode_last_readings(by_sensor: Map<Text, LastReading>) -> List<u8> {
  saved_rows.encode(by_sensor.values())
}

fn misdated_of(sensors: [Sensor], lines: Map<Text, Reading>) -> Map<Text, Reading> {
  Map.of_pairs(sensors.filter_map(sensor => ("{sensor.name}", try lines.get(sensor.name))))
}

fn load_misdated(folder: DeskFolder) -> Map<Text, Reading> {
  rows = saved_rows.load<MisdatedLine>(folder, :misdated_lines) else []
  Map.of(rows, row => (row.sensor, Reading { at: row.time, celsius: row.celsius }))
}

fn encode_misdated(by_sensor: Map<Text, Reading>) -> List<u8> {
  saved_rows.encode(by_sensor.map((sensor, line) => {
    MisdatedLine { time: line.at, sensor, celsius: line.celsius }
  }))
}

fn bad_lines_of(sensors: [Sensor], histories: Map<Text, History>) -> Map<Text, BadLines> {
  claim every sensor in sensors {
    if histories.get(sensor.name) is some(history) { result.get(sensor.name) == history.bad_lines }
  }

  var lines = Map<Text, BadLines>()
  for sensor in sensors {
    lines[sensor.name] = histories.get(sensor.name)?.bad_lines else BadLines {}
  }

  lines
}

fn load_bad_lines(folder: DeskFolder) -> Map<Text, BadLines> {
  rows = saved_rows.load<BadLinesRow>(folder, :bad_lines) else []
  Map.of(rows, row => (row.sensor, BadLines { newest: row.newest, last_undated: row.last_undated }))
}

fn encode_bad_lines(by_sensor: Map<Text, BadLines>) -> List<u8> {
  saved_rows.encode(by_sensor.map((sensor, lines) => {
    BadLinesRow { sensor, newest: lines.newest, last_undated: lines.last_undated }
  }))
}
