// The file that the manager writes, just as it's written. loading.stet works out what it means.
import json { Json }
import scan
import ./air { Volume }
import ./airflow { Rate }
import ./clock { Minute }
import ./fans { Control, LagSeconds, Ppm, Watts }
import ./timetable { Effort, Length, People }

pub type Name = Text
  where not it.is_blank() and not it.char_list().any(c => c.is_unsafe_to_print()),
    "can't be blank or hold control characters"

pub data Time { minute: Minute }

pub Time is Shown, FromText {
  misfit = "must be a time from 00:00 to 24:00"
  fn text(self) -> Text { clock.show(@minute) }
  fn read(text: Str) -> Time? { Time { minute: try clock.parse(text) } }
}

pub data GymFile {
  opens: Time,
  closes: Time,
  outdoor_ppm: Ppm = 420,
  limit_ppm: Ppm,
  control: Control = :timers,
  rooms: List<Room>,
  doors: List<Door> = [],
  ducts: List<Duct> = [],
  fans: List<Fan> = [],
  classes: List<Class>,
}

pub data Room { name: Name, volume_m3: Volume, sensor_lag_seconds: LagSeconds? }
pub data Door { between: (Name, Name), m3_per_hour: Rate }
pub data Duct { from: Name, to: Name, m3_per_hour: Rate }

pub data Fan {
  name: Name,
  sensors: List<Name> = [],
  timer: List<Run> = [],
  starts: List<Run> = [],
  stages: List<Stage>,
}

pub data Stage { watts: Watts, on_ppm: Ppm?, off_ppm: Ppm?, ducts: List<Duct> }
pub data Run { from: Time, until: Time, stage: Int }

pub data Class {
  name: Name,
  room: Name,
  start: Time,
  minutes: Length,
  people: People,
  effort: Effort,
  fixed: Bool = false,
}

pub GymFile is Json

// Why a file was refused, in words for the manager.
pub data Refusal { message: Text }

pub fn parse(text: Str) -> GymFile {
  json.decode_strict<GymFile>(text) catch e {
    // Some of the library's messages already give the line.
    line = e.offset.map(offset => "line {scan.position(text, offset).line}")
    place = if line is some(words) and not "{e}".contains(words) { "{words}: " } else { "" }
    fail Refusal { message: "{place}{e}" }
  }
}
