// The state of the line, kept up to date from the desk's folder. Nothing here can reach the
// register, so no change in the weather can lift a restriction.
import io
import zone { Zone }
import ./desk { Desk, Files, Invalid }
import ./feed { Feed }
import ./heat { Section }
import ./last_readings { LastReadings }
import ./plan
import ./precaution { Precaution, is_protected }
import ./track { Span }

pub type Outlook { pub readonly sections: List<Section>, pub readonly planned: List<Precaution> }
  // The plan leaves out no yard of any section that's over a limit.
  claim every section in @sections { is_served(section, section.span, @planned) }

// Whether the section has what it needs on those of its yards that are in the span.
pub spec fn is_served(section: Section, span: Span, precautions: [Precaution]) -> Bool {
  every yard in span.from..span.to {
    if section.span.has(yard) and section.needs is some(measure) {
      is_protected(precautions, yard, measure)
    }
  }
}

pub type Watch {
  folder: Path,
  files: Files,
  last_readings: LastReadings,
  pub readonly zone: Zone,
  pub readonly desk: Desk,
  pub readonly desk_problem: Invalid? = none,
  pub readonly feed: Feed,
  pub readonly now: Moment,
  pub readonly outlook: Outlook,
}

pub fn open(folder: Path, take local: Zone) -> Watch {
  files = read_files(folder)
  var opened = Watch {
    folder,
    files,
    last_readings: last_readings.open(folder),
    zone: local,
    desk: desk.parse(files),
    feed: Feed.new(),
    now: Clock.now(),
    outlook: Outlook { sections: [], planned: [] },
  }

  opened.refresh()
  opened
}

pub fn Watch.refresh(edit self) {
  @desk_problem = none
  @reload_desk() catch problem { @desk_problem = problem }
  @feed.poll(@folder, @desk.policy)

  @now = Clock.now()
  @feed.recall(@last_readings.by_sensor, @desk.policy, @now)
  @last_readings.update(@desk.sensors, @feed.histories)

  sections = heat.assess(@desk, @feed.histories, @now, @zone.to_local(@now).date)
  planned = plan.assemble(heat.needs_of(sections), @desk.policy.join_gap_yards)
  @outlook = Outlook { sections, planned }
}

pub fn Watch.is_silent(self, sensor: desk.Sensor) -> Bool {
  history = @feed.histories.get(sensor.name) else return true
  not history.is_fresh(@desk.policy, @now)
}

pub fn Watch.warnings(self) -> List<Text> {
  var warnings = List<Text>()
  if @desk_problem is some(problem) { warnings.push("Changes not loaded: {problem}") }
  if @feed.warning(@desk.policy, @now) is some(warning) { warnings.push(warning) }
  if @last_readings.save_failure is some(reason) {
    warnings.push("Can't save last_readings.csv, so don't restart: {reason}")
  }

  silent = @desk.sensors.filter(sensor => @is_silent(sensor)).map(sensor => "{sensor.name}")
  if not silent.is_empty() { warnings.push("No fresh reading from {silent.join(", ")}") }
  warnings
}

fn Watch.reload_desk(edit self) {
  files = read_files(@folder)
  if files != @files { (@desk, @files) = (desk.parse(files), files) }
}

fn read_files(folder: Path) -> Files {
  Files {
    policy: read_file(folder, "policy.json"),
    stretches: read_file(folder, "stretches.csv"),
    works: read_file(folder, "works.csv"),
    sensors: read_file(folder, "sensors.csv"),
  }
}

fn read_file(folder: Path, file: Str) -> Text {
  io.read_text("{folder}/{file}") catch e { fail Invalid { file, problem: "{e.reason}" } }
}
