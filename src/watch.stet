// The state of the line, kept up to date from the desk's folder. It's told what's in force, but
// can't reach the register, so no change in the weather can lift a restriction.
import io
import time
import zone { Zone }
import ./cooling { Cooling }
import ./cooling_file { CoolingFile }
import ./desk { Desk, Files, Invalid }
import ./desk_folder { DeskFolder }
import ./feed { Feed }
import ./heat { Section, is_assessed }
import ./holding { Hold, has_holds, is_off, keeps }
import ./plan
import ./precaution { Precaution, is_protected }
import ./sensor_files { SensorFiles }
import ./track { Span, Yards }

pub type Outlook {
  pub readonly sections: List<Section>,
  pub readonly holds: List<Hold>,
  pub readonly in_force: List<Precaution>,
  held: List<Precaution>,
  pub readonly planned: List<Precaution>,
}
  // The plan leaves out no yard of any section that's over a limit.
  claim every section in @sections { is_served(section, section.span, @planned) }

  // Nor any that's held.
  claim every need in @held {
    every yard in need.span.from..need.span.to { is_protected(@planned, yard, need.measure) }
  }

  claim every hold in @holds { is_kept(hold, hold.precaution.span, @planned, @in_force) }

fn Outlook.new(
  desk: Desk,
  feed: Feed,
  cooling: Cooling,
  in_force: [Precaution],
  now: Moment,
  today: time.Date,
) -> Outlook {
  sections = heat.assess(desk, feed.histories, now, today)
  holds = holding.assess(desk, feed.histories, cooling, now, today)
  held = holding.held(holds, in_force)
  planned = plan.assemble(heat.needs_of(sections) + held, desk.policy.join_gap_yards)
  Outlook { sections, holds, in_force, held, planned }
}

fn Outlook.set_in_force(edit self, take in_force: List<Precaution>, max_gap: Yards) {
  held = holding.held(@holds, in_force)
  if held != @held {
    @planned = plan.assemble(heat.needs_of(@sections) + held, max_gap)
  }

  (@in_force, @held) = (in_force, held)
}

// Whether the section has what it needs on those of its yards that are in the span.
pub spec fn is_served(section: Section, span: Span, precautions: [Precaution]) -> Bool {
  every yard in span.from..span.to {
    if section.span.has(yard) and section.needs is some(measure) {
      is_protected(precautions, yard, measure)
    }
  }
}

// Whether the hold has what it's held at on those of its yards that are in the span.
pub spec fn is_kept(
  hold: Hold,
  span: Span,
  precautions: [Precaution],
  in_force: [Precaution],
) -> Bool {
  every yard in span.from..span.to {
    if hold.precaution.span.has(yard) {
      keeps(precautions, yard, hold.precaution.measure, in_force)
    }
  }
}

pub type Watch {
  folder: DeskFolder,
  files: Files,
  sensor_files: SensorFiles,
  pub readonly zone: Zone,
  pub readonly desk: Desk,
  pub readonly desk_problem: Invalid? = none,
  pub readonly is_folder_replaced: Bool = false,
  pub readonly feed: Feed,
  pub readonly cooling_file: CoolingFile,
  pub readonly now: Moment,
  pub readonly today: time.Date,
  pub readonly outlook: Outlook,
}
  claim @today == @zone.to_local(@now).date
  claim @sensor_files.is_up_to_date(@desk.sensors, @feed.histories)

  // Whatever the clock does next, it alone can't bring a silent sensor back.
  claim every _, history in @feed.histories {
    history.is_fresh(@desk.policy, @now)
      or every other: Moment { not history.is_fresh(@desk.policy, other) }
  }

  // The outlook is never behind the desk's files or the readings that have been taken in.
  claim every stretch in @desk.stretches {
    is_assessed(stretch, @outlook.sections, @desk, @feed.histories, @now, @today)
  }

  claim is_off(@desk.policy) or every stretch in @desk.stretches {
    has_holds(
      stretch, @outlook.holds, @desk, @feed.histories, @cooling_file.cooling.value, @now, @today,
    )
  }

pub fn open(folder: DeskFolder, take local: Zone) -> Watch {
  files = read_files(folder.path)
  (desk, known) = (Desk.parse(files), sensor_files.open(folder))
  (unread, now) = (Feed.new(known.misdated), Clock.now())
  today = local.to_local(now).date
  saved_cooling = cooling_file.open(folder)
  var opened = Watch {
    folder,
    files,
    sensor_files: known,
    zone: local,
    desk,
    feed: unread,
    cooling_file: saved_cooling,
    now,
    today,
    outlook: Outlook(desk, unread, saved_cooling.cooling, [], now, today),
  }

  opened.refresh()
  opened
}

pub fn Watch.refresh(edit self) {
  // Whatever readings.csv holds now, a last reading counts until its sensor reports again.
  claim every sensor, last in old @sensor_files.last_readings.value {
    @feed.histories.get(sensor) is some(history)
      and history.remembers(last.reading(), @desk.policy, @now)
  }

  // Its newest bad line is noted and kept, and it's fresh only by a reading that's dated later.
  claim @sensor_files.has_bad_lines(@desk.sensors, @feed.histories)
  claim every sensor, lines in old @sensor_files.bad_lines.value {
    @feed.histories.get(sensor) is some(history) and history.remembers_bad_line(lines, @now)
  }

  claim every sensor, lines in old @sensor_files.bad_lines.value {
    if lines.newest is some(failed_at)
        and failed_at <= @now + 1m
        and @feed.histories.get(sensor) is some(history)
        and history.is_fresh(@desk.policy, @now) {
      history.recent.last() is some(last) and last.at > failed_at
    }
  }

  // No hot reading or silence is forgotten while a wait could depend on it.
  claim @cooling_file.cooling.value.carries_on(old @cooling_file.cooling.value, @now)
  claim @outlook.in_force == old @outlook.in_force

  // Each silence that the screen will show is noted with its heat, so no later line takes it back.
  claim @cooling_file.cooling.value.has_silences(@desk.sensors, @feed.histories, @desk.policy, @now)

  // It really looks at the folder, and doesn't pass over a mistake in the desk's files.
  claim Feed.poll returned _
  claim if @desk_problem is none { read_files returned _ and reload_desk returned _ }

  // Countdowns and freshness are judged by the clock's own time.
  claim last Clock.now returned moment and moment == @now

  @desk_problem = none
  reload_desk(@folder.path, edit @files, edit @desk) catch problem { @desk_problem = problem }
  @feed.poll(@folder.path, @sensor_files, @desk.policy)

  @now = Clock.now()
  @today = @zone.to_local(@now).date
  @feed.recall_bad_lines(@sensor_files.bad_lines, @now)
  @feed.recall(@sensor_files.last_readings, @desk.policy, @now)
  @feed.latch_silences(@desk.policy, @now)

  // A reading's end has to be saved before the reading itself is dropped from last_readings.csv.
  var cooling = @cooling_file.cooling.value
  cooling.follow(@desk, @feed.histories, @sensor_files.last_readings, @now)
  @cooling_file.update(cooling)
  @sensor_files.update(@desk.sensors, @feed.histories, @feed.misdated)
  @outlook = Outlook(@desk, @feed, @cooling_file.cooling, @outlook.in_force, @now, @today)

  // If there's no telling, each save checks for itself, and says why it failed.
  @is_folder_replaced = @folder.is_replaced() catch io.Error(_) { false }
}

// What's held depends on what's in force, so the plan has to be told of each change to that.
pub fn Watch.set_in_force(edit self, take in_force: List<Precaution>) {
  @outlook.set_in_force(in_force, @desk.policy.join_gap_yards)
}

pub fn Watch.is_silent(self, sensor: desk.Sensor) -> Bool {
  history = @feed.histories.get(sensor.name) else return true
  not history.is_fresh(@desk.policy, @now)
}

pub fn Watch.warnings(self) -> List<Text> {
  var warnings = List<Text>()
  if @desk_problem is some(problem) { warnings.push("Changes not loaded: {problem}") }
  if @feed.warning(@desk.policy, @now) is some(warning) { warnings.push(warning) }
  if @is_folder_replaced {
    warnings.insert(0, "The desk's folder was moved or replaced: restart to record anything")
  } else if (@sensor_files.save_failure else @cooling_file.save_failure) is some(failure) {
    warnings.push("Can't save {failure.file}, so don't restart: {failure.problem}")
  }

  silent = @desk.sensors.filter(sensor => @is_silent(sensor)).map(sensor => "{sensor.name}")
  if not silent.is_empty() { warnings.push("No fresh reading from {silent.join(", ")}") }
  warnings
}

fn reload_desk(folder: Path, edit loaded: Files, edit desk: Desk) {
  files = read_files(folder)
  if files != loaded { (desk, loaded) = (Desk.parse(files), files) }
}

fn read_files(folder: Path) -> Files {
  Files {
    policy: read_file(folder, "policy.json"),
    stretches: read_file(folder, "stretches.csv"),
    works: read_file(folder, "works.csv"),
    sensors: read_file(folder, "sensors.csv"),
  }
}

fn read_file(folder: Path, file: Str) -> Text {
  io.read_text("{folder}/{file}") catch e { fail Invalid { file, problem: "{e.reason}" } }
}
