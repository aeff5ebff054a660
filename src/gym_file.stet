// The file that the manager writes, just as it's written. loading.stet works out what it means.
import json { Json }
import scan
import ./air { Volume }
import ./airflow { Rate }
import ./clock { Minute }
import ./day { Schedule }
import ./fans { ClockStep, Control, LagSeconds, Ppm, Watts }
import ./meaning
import ./timetable { Changeover, Effort, Length, People }

pub type Name = Text
  where not it.is_blank() and not it.char_list().any(c => c.is_unsafe_to_print()),
    "can't be blank or hold control characters"

pub data Time { minute: Minute }

pub Time is Shown, FromText {
  misfit = "must be a time from 00:00 to 24:00"
  fn text(self) -> Text { clock.show(@minute) }
  fn read(text: Str) -> Time? { Time { minute: try clock.parse(text) } }
}

pub data GymFile {
  opens: Time,
  closes: Time,
  outdoor_ppm: Ppm = 420,
  limit_ppm: Ppm,
  control: Control = :timers,
  changeover_minutes: Changeover? = none,
  rooms: List<Room>,
  doors: List<Door> = [],
  ducts: List<Duct> = [],
  fans: List<Fan> = [],
  classes: List<Class>,
}

pub data Room { name: Name, volume_m3: Volume, sensor_lag_seconds: LagSeconds? }
pub data Door { between: (Name, Name), m3_per_hour: Rate }
pub data Duct { from: Name, to: Name, m3_per_hour: Rate }

pub data Fan {
  name: Name,
  clock_step_minutes: ClockStep? = none,
  sensors: List<Name> = [],
  timer: List<Run> = [],
  starts: List<Run> = [],
  stages: List<Stage>,
}

pub data Stage { watts: Watts, on_ppm: Ppm?, off_ppm: Ppm?, ducts: List<Duct> }
pub data Run { from: Time, until: Time, stage: Int }

pub data Class {
  name: Name,
  room: Name,
  start: Time,
  minutes: Length,
  people: People,
  effort: Effort,
  fixed: Bool = false,
  instructor: Name? = none,
  other_rooms: List<Name>? = none,
}

// A class that leaves its booked room keeps that among its other rooms.
fn Class.move_to(edit self, room: Name) {
  if room == @room { return }
  var others: List<Name> = @other_rooms else []
  others.push_unique(@room)
  @other_rooms = others
  @room = room
}

pub GymFile is Json { is_saved = true }

// A null isn't one of a clock's steps.
pub Fan is Json { null_is_none = false }

// Why a file was refused, in words for the manager.
pub data Refusal { message: Text }

pub fn parse(text: Str) -> GymFile {
  json.decode_strict<GymFile>(text) catch e {
    // Some of the library's messages already give the line.
    line = e.offset.map(offset => "line {scan.position(text, offset).line}")
    place = if line is some(words) and not "{e}".contains(words) { "{words}: " } else { "" }
    fail Refusal { message: "{place}{e}" }
  }
}

// Returns the file with this schedule in place of the one that was loaded from it.
pub fn GymFile.with_schedule(take self, schedule: Schedule) -> GymFile {
  require schedule.classes.size == @classes.size and schedule.fan_starts.size == @fans.size

  // Only the classes' times, rooms and people change, and the fans' starts.
  claim result == GymFile { ..old self, classes: result.classes, fans: result.fans }
  claim result.classes.size == schedule.classes.size and every at, class in schedule.classes {
    result.classes[at] == Class {
      ..(old @classes)[at],
      start: Time { minute: class.start },
      people: class.people,
      room: result.rooms[class.room].name,
      other_rooms: result.classes[at].other_rooms,
    } and keeps_rooms((old @classes)[at], result.classes[at])
  }

  claim result.fans.size == schedule.fan_starts.size and every at, runs in schedule.fan_starts {
    result.fans[at] == Fan { ..(old @fans)[at], starts: result.fans[at].starts }
      and meaning.are_runs(result.fans[at].starts, runs)
  }

  for at, class in schedule.classes {
    @classes[at].start = Time { minute: class.start }
    @classes[at].people = class.people
    @classes[at].move_to(@rooms[class.room].name)
  }

  for at, runs in schedule.fan_starts {
    @fans[at].starts = runs.map(run => {
      Run { from: Time { minute: run.from }, until: Time { minute: run.until }, stage: run.stage }
    })
  }

  self
}

spec fn keeps_rooms(was: Class, now: Class) -> Bool {
  if now.room == was.room or meaning.lists(was, was.room) {
    return now.other_rooms == was.other_rooms
  }

  now.other_rooms is some(others) and others == (was.other_rooms else []) + [was.room]
}

pub fn GymFile.to_text(self) -> Text {
  claim json.means(result, self)

  // `parse` is stricter than `means`, and `json.pretty` doesn't claim enough to prove this.
  tested claim parse(result) == self

  "{json.pretty(json.encode(self))}\n"
}
