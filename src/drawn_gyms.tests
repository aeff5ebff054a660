// Gym files for tests, drawn from a seed. Each has up to five rooms and three fans, and is valid.
import random { Rng }
import ./fans { Control }
import ./gym_file { Class, Door, Duct, Fan, GymFile, Room, Run, Stage, Time }
import ./timetable { Effort }

const room_names: List<Text> = ["Cycling", "Yoga", "Café", "Hall 2", "Loft"]

fn between(edit rng: Rng, low: Int, high: Int) -> Int { low + rng.below(high - low + 1) }

// Returns some of the names, in any order.
fn some_of(edit rng: Rng, names: [Text], least: Int) -> List<Text> {
  var shuffled = copy names
  rng.shuffle(edit shuffled)
  shuffled.truncate(between(edit rng, least, names.size))
  shuffled
}

// Ducts that lead through some places and back to the first, and so balance. Most go outside.
fn circuit(edit rng: Rng, rooms: [Text], most: Int) -> List<Duct> {
  var stops = some_of(edit rng, rooms, 1)
  if stops.size == 1 or rng.below(4) > 0 { stops.push("outside") }
  m3_per_hour = between(edit rng, 0, most)
  List.filled_by(stops.size, at => {
    Duct { from: stops[at], to: stops[(at + 1) % stops.size], m3_per_hour }
  })
}

// These may overlap, and reach past opening hours.
fn runs(edit rng: Rng, file: GymFile, stage_count: Int, most: Int) -> List<Run> {
  List.filled_by(between(edit rng, 0, most), _ => {
    from = between(edit rng, max(file.opens.minute - 20, 0), file.closes.minute - 1)
    Run {
      from: Time { minute: from },
      until: Time { minute: min(from + between(edit rng, 1, 60), 24 * 60) },
      stage: between(edit rng, 1, stage_count),
    }
  })
}

fn fan(edit rng: Rng, file: GymFile, name: Str) -> Fan {
  rooms = file.rooms.map(room => "{room.name}")
  with_sensor = file.rooms.filter(room => room.sensor_lag_seconds is not none)
  sensors = some_of(edit rng, with_sensor.map(room => "{room.name}"), 0)
  var stages = List<Stage>(), on_ppm = 550, off_ppm = 450
  for _ in 0..between(edit rng, 1, 3) {
    on_ppm += between(edit rng, 1, 300)
    off_ppm = between(edit rng, off_ppm, on_ppm - 1)
    stages.push(Stage {
      watts: between(edit rng, 0, 900),
      on_ppm: if sensors.is_empty() { none } else { on_ppm },
      off_ppm: if sensors.is_empty() { none } else { off_ppm },
      ducts: circuit(edit rng, rooms, 900),
    })
  }

  Fan {
    name,
    sensors: sensors.map(room => gym_file.Name(room)),
    timer: runs(edit rng, file, stages.size, 2),
    starts: runs(edit rng, file, stages.size, 1),
    stages,
  }
}

// A room's classes may be back to back, start at opening, or end at closing. They share names.
fn add_classes(edit rng: Rng, edit file: GymFile, room: Str) {
  var start = Int(file.opens.minute)
  for _ in 0..between(edit rng, 0, 3) {
    start += [0, between(edit rng, 1, 20), between(edit rng, 1, 90)][rng.below(3)]
    if start >= file.closes.minute { return }
    minutes = min(between(edit rng, 1, 40), file.closes.minute - start)
    file.classes.push(Class {
      name: ["Spin", "Flow"][file.classes.size % 2],
      room,
      start: Time { minute: start },
      minutes,
      people: between(edit rng, 0, 16),
      effort: Effort.all[rng.below(5)],
      fixed: rng.below(3) == 0,
    })

    start += minutes
  }
}

pub fn draw(seed: u64) -> GymFile {
  var rng = random.new(seed)
  length = between(edit rng, 30, 200)
  opens = [0, 587, 24 * 60 - length][rng.below(3)]
  rooms = some_of(edit rng, room_names, 1)
  var file = GymFile {
    opens: Time { minute: opens },
    closes: Time { minute: opens + length },
    outdoor_ppm: between(edit rng, 350, 450),
    limit_ppm: between(edit rng, 800, 2000),
    control: Control.all[rng.below(2)],
    rooms: [],
    classes: [],
  }

  for name in rooms {
    lag = [0, between(edit rng, 1, 60), between(edit rng, 60, 900)][rng.below(3)]
    file.rooms.push(Room {
      name,
      volume_m3: between(edit rng, 80, 400),
      sensor_lag_seconds: if rng.below(4) == 0 { none } else { lag },
    })

    add_classes(edit rng, edit file, name)
  }

  for _ in 0..between(edit rng, 0, 4) {
    ends = some_of(edit rng, rooms + ["outside"], 2)
    file.doors.push(Door { between: (ends[0], ends[1]), m3_per_hour: between(edit rng, 0, 200) })
  }

  for _ in 0..between(edit rng, 0, 2) { file.ducts.append(circuit(edit rng, rooms, 100)) }
  for number in 1..=between(edit rng, 0, 3) { file.fans.push(fan(edit rng, file, "Fan {number}")) }
  rng.shuffle(edit file.classes)
  file
}

// The same gym, with a changeover, instructors and other rooms.
pub fn draw_flexible(seed: u64) -> GymFile {
  var file = draw(seed), rng = random.new(~seed)
  file.changeover_minutes = [0, 5, between(edit rng, 0, 30)][rng.below(3)]
  rooms = file.rooms.map(room => "{room.name}")
  for at in 0..file.classes.size {
    file.classes[at].other_rooms = some_of(edit rng, rooms, 0).map(room => gym_file.Name(room))
    name = ["Ana", "Ben"][rng.below(2)]
    class = file.classes[at]
    is_busy = file.classes[..at].any(other => {
      other.instructor == gym_file.Name(name)
        and other.start.minute < class.start.minute + class.minutes
        and class.start.minute < other.start.minute + other.minutes
    })

    if not is_busy and rng.below(4) > 0 { file.classes[at].instructor = gym_file.Name(name) }
  }

  file
}

// The same gym as `draw_flexible` gives, with most of its fans on time clocks.
pub fn draw_clocked(seed: u64) -> GymFile {
  var file = draw_flexible(seed), rng = random.new(seed +% 1)
  for edit clocked in file.fans {
    if rng.below(4) > 0 {
      clocked.clock_step_minutes = [5, 10, 15, 20, 30, 60][rng.below(6)]
    }
  }

  file
}
