import random { Rng }
import ./drawn_gyms
import ./test_files { evening }

// Loads the example with one piece of its text replaced, and returns why it was refused.
fn refusal(old_text: Str, new_text: Str) -> Text {
  _ = load(gym_file.parse(evening.replace(old_text, new_text))) catch e { return e.message }
  "accepted"
}

test "the example loads, and a door carries air both ways" {
  (gym, schedule) = load(gym_file.parse(evening))
  expect airflow.inflow(gym.building.constant_flows, 1) == 330
  expect airflow.outflow(gym.building.constant_flows, 1) == 330
  expect schedule.classes.map(class => class.room) == [0, 0, 0, 1, 1]
}

test "airflows that don't balance are refused, with the room named" {
  expect refusal(`{"from": "Lobby", "to": "outside"`, `{"from": "Yoga", "to": "outside"`)
    == `the airflows in "Yoga" don't balance: 330 m3/h comes in and 390 goes out`
  expect refusal("1400", "1399")
    == `the airflows in "Cycling" don't balance with "Cycling fan" in stage 2: `
      + "1810 m3/h comes in and 1809 goes out"
}

table Mistake  | old_text: Str       | new_text: Str       | message: Str {
  closes_first | `"21:30"`           | `"16:00"`           | "has to close after it opens"
  low_limit    | `"limit_ppm": 1500` | `"limit_ppm": 420`  | "has to be above outdoor_ppm"
  outside_room | `"name": "Lobby"`   | `"name": "Outside"` | `can't be named "outside"`
  same_room    | `"name": "Lobby"`   | `"name": "yoga"`    | `two rooms are named "yoga"`
  same_fan     | "Yoga fan"          | "Cycling fan"       | `two fans are named "Cycling fan"`
  lost_door    | `["Yoga", "Lobby"]` | `["Yoga", "Loby"]`  | `duct names "Loby", which isn't`
  looped_door  | `["Yoga", "Lobby"]` | `["Yoga", "Yoga"]`  | `from "Yoga" to itself`
  gale         | `"volume_m3": 260`  | `"volume_m3": 2`    | `"Cycling" can be replaced in under`
  lost_sensor  | `["Yoga"]`          | `["outside"]`       | `fan "Yoga fan" names "outside"`
  no_lag       | `["Yoga"]`          | `["Lobby"]`         | `"Lobby", so that room needs`
  no_sensor    | `["Yoga"]`          | "[]"                | "but no sensors"
  no_threshold | `"on_ppm": 900,`    | ""                  | "needs on_ppm and off_ppm"
  no_band      | `"off_ppm": 700`    | `"off_ppm": 900`    | "an off_ppm below its on_ppm"
  unordered    | `"on_ppm": 900`     | `"on_ppm": 1300`    | "higher on_ppm than stage 1"
  lower_off    | `"off_ppm": 1000`   | `"off_ppm": 699`    | "an off_ppm that's no lower"
  stage_zero   | `"stage": 1`        | `"stage": 0`        | "needs a stage from 1 to 2"
  backward_run | `"20:30"`           | `"19:00"`           | "has to end after it starts"
  high_stage   | `"stage": 1`        | `"stage": 2`        | "needs a stage from 1 to 1"
  lost_class   | `"room": "Yoga"`    | `"room": "Pool"`    | `class "Stretch" names "Pool"`
  late_class   | `"21:30"`           | `"19:59"`           | `"Slow flow" at 19:00 in "Yoga" isn't within`
  overlap      | `"17:50"`           | `"17:44"`           | `at 17:44 in "Cycling" overlap`
}

test "each mistake is refused, and named" {
  mistake = each(Mistake.all)
  expect refusal(mistake.old_text, mistake.new_text).contains(mistake.message)
}

test "there has to be a room, and a fan has to have a stage" {
  file = gym_file.parse(evening)
  expect load(GymFile { ..file, rooms: [] }) fails Refusal {
    message: "there has to be at least one room",
  }

  expect load(GymFile { ..file, fans: [gym_file.Fan { name: "Roof", stages: [] }] }) fails Refusal {
    message: `fan "Roof" has no stages`,
  }
}

test "a duct that's off by one in any gym file is refused, with one of its rooms" (
  seed: u64,
  choice: u16,
) {
  var file = drawn_gyms.draw(seed)
  expect load(file) succeeds

  // A stage of 0 stands for the constant ducts.
  var ducts = List.filled_by(file.ducts.size, at => (0, 0, at))
  for at, fan in file.fans {
    for below, stage in fan.stages {
      ducts.append(List.filled_by(stage.ducts.size, duct => (at, below + 1, duct)))
    }
  }

  if ducts.is_empty() { return }
  (fan, stage, at) = ducts[Int(choice) % ducts.size]
  edit duct = if stage == 0 { file.ducts[at] } else { file.fans[fan].stages[stage - 1].ducts[at] }
  duct.m3_per_hour += 1
  ends = [copy duct.from, copy duct.to]

  room = try file.rooms.first_where(room => ends.has(room.name))
  condition = if stage == 0 { "" } else { " with \"{file.fans[fan].name}\" in stage {stage}" }
  _ = load(file) catch e {
    expect e.message.starts_with("the airflows in \"{room.name}\" don't balance{condition}: ")
    return
  }

  panic("the file was accepted")
}

test "an off_ppm with no on_ppm is refused if the fan has no sensors" {
  var file = gym_file.parse(evening)
  file.fans[1].sensors = []
  file.fans[1].stages[0].on_ppm = none
  expect load(file) fails Refusal {
    message: `fan "Yoga fan" has an on_ppm or an off_ppm, but no sensors`,
  }
}

test "an instructor's overlap is refused however the name is spelled, even within one room" {
  var file = gym_file.parse(evening)
  file.classes[0].instructor = "Zoë"
  file.classes[3].instructor = "Zoey"
  expect load(file) succeeds

  file.classes[3].instructor = gym_file.Name(each("Zoë", "ZOË", "  zoë ", "Zoe"))
  room = each("Yoga", "Cycling")
  file.classes[3].room = gym_file.Name(room)
  file.classes[3].minutes = 20
  message =
    "\"Early spin\" at 17:00 in \"Cycling\" and \"Stretch\" at 17:30 in \"{room}\" overlap, "
      + `and "Zoë" teaches both`
  expect load(file) fails Refusal(refusal) and refusal.message == message
}

// Each row has the ways to write one letter, and no two rows are the same letter.
const letters: List<List<Text>> = [
  ["i", "ı", "I", "İ", "í", "Ï", "I\u{307}"],
  ["e", "E", "é", "E\u{301}", "ệ"],
  ["s", "S", "ş", "Š"],
  ["o", "O", "ö", "Ő"],
  ["ø", "Ø", "ǿ"],
  ["ο", "Ο", "ό", "Ὄ"],
  ["σ", "ς", "Σ"],
  ["ι", "Ι", "ί", "ΐ", "Ϊ"],
  ["и", "И"],
  ["й", "Й", "и\u{306}"],
  ["か"],
  ["が", "か\u{3099}"],
  ["क"],
  ["कु"],
  ["-"],
  ["."],
  ["2"],
]

const fillers: List<Text> = ["", "", "", " ", "  ", "\u{a0}", "\u{3000}", "'", "’", "‘", "ʼ"]

fn spelled(edit rng: Rng, rows: [Int]) -> gym_file.Name {
  var name = copy fillers[rng.below(fillers.size)]
  for row in rows {
    name.add(letters[row][rng.below(letters[row].size)])
    name.add(fillers[rng.below(fillers.size)])
  }

  gym_file.Name(name)
}

test "two names are one instructor just if they have the same letters" (seed: u64) {
  var rng = random.new(seed), file = gym_file.parse(evening)
  first = List.filled_by(1 + rng.below(6), _ => rng.below(letters.size))
  var second = copy first
  at = rng.below(first.size)
  for row in 0..letters.size {
    second[at] = row

    // These two classes overlap, in different rooms.
    file.classes[0].instructor = spelled(edit rng, first)
    file.classes[3].instructor = spelled(edit rng, second)
    if first == second { expect load(file) fails Refusal(_) } else { expect load(file) succeeds }
  }
}

test "other_rooms may repeat a room or name the class's own, but has to name rooms" {
  var file = gym_file.parse(evening)
  file.classes[0].other_rooms = ["Lobby", "Cycling", "Lobby"]
  expect load(file).1.classes[0].usable_rooms == [true, false, true]

  // The second class is fixed.
  name = each("Pool", "outside", "yoga")
  file.classes[1].other_rooms = ["Yoga", gym_file.Name(name)]
  expect load(file) fails Refusal(refusal)
    and refusal.message == "class \"Power spin\" names \"{name}\", which isn't one of the rooms"
}
