// Turns a gym file into a gym that can be simulated, or refuses it and says why.
import unicode
import ./air
import ./airflow { Flow, Place }
import ./building { Building, Imbalance, Room, TooFast }
import ./day { Gym, Schedule }
import ./fans { Controller, Fan, Run, Stage, Thresholds }
import ./gym_file { GymFile, Refusal }
import ./meaning
import ./timetable { Class, Hours }

const outside = "outside"

pub fn load(file: GymFile) -> (Gym, Schedule) {
  claim if succeeds { timetable.is_runnable(result.1.classes, result.0.hours) }

  // Nothing in the file is left out or changed, and nothing is added.
  claim if succeeds {
    meaning.describes(file, result.0) and meaning.books(file, result.1)
  }

  // A file is only accepted if every room balances.
  claim if succeeds {
    every room in file.rooms { not meaning.is_unbalanced(file, room.name) }
  }

  // It's only refused as unbalanced if a room is, and the message names that room.
  claim if Building.new failed Imbalance {
    (fails Refusal(refusal) and names_unbalanced_room(file, refusal.message))
  }

  if file.opens.minute >= file.closes.minute {
    fail Refusal { message: "the gym has to close after it opens, on the same day" }
  }

  if file.limit_ppm <= file.outdoor_ppm {
    fail Refusal { message: "limit_ppm has to be above outdoor_ppm, which is {file.outdoor_ppm}" }
  }

  gym = Gym {
    building: load_building(file),
    hours: Hours { opens: file.opens.minute, closes: file.closes.minute },
    control: file.control,
    outdoor_ppm: file.outdoor_ppm,
    limit_ppm: file.limit_ppm,
    changeover: file.changeover_minutes else 0,
  }

  classes = file.classes.map(class => load_class(file, class))
  check_timetable(file, gym, classes)
  (gym, Schedule { classes, fan_starts: file.fans.map(fan => load_runs(fan, fan.starts)) })
}

fn load_building(file: GymFile) -> Building {
  claim if succeeds {
    meaning.has_clear_names(file.rooms)
      and meaning.are_rooms(file.rooms, result.rooms)
      and meaning.are_flows(
        file.rooms,
        file.ducts + meaning.both_ways(file.doors),
        result.constant_flows,
      )
      and meaning.are_fans(file.rooms, file.fans, result.fans)
  }

  claim if succeeds {
    every room in file.rooms { not meaning.is_unbalanced(file, room.name) }
  }

  claim if Building.new failed Imbalance {
    (fails Refusal(refusal) and names_unbalanced_room(file, refusal.message))
  }

  if file.rooms.is_empty() {
    fail Refusal { message: "there has to be at least one room" }
  }

  if file.rooms.any(room => unicode.name_key(room.name) == unicode.name_key(outside)) {
    fail Refusal { message: "a room can't be named \"outside\", which means the outdoor air" }
  }

  check_distinct("rooms", file.rooms.map(room => room.name))
  check_distinct("fans", file.fans.map(fan => fan.name))
  rooms = file.rooms.map(room => Room {
    name: room.name,
    volume: room.volume_m3,
    sensor_lag: room.sensor_lag_seconds,
  })

  flows = load_constant_flows(file)
  loaded_fans = file.fans.map(fan => load_fan(file, fan))
  prove every at, room in file.rooms {
    building.is_unbalanced(at, flows, loaded_fans) == meaning.is_unbalanced(file, room.name)
  } by {
    meaning.balance_carries_over(file, flows, loaded_fans, at)
  }

  Building.new(rooms, flows, loaded_fans) catch e {
    message = match e {
      Imbalance(imbalance) => describe(imbalance)
      TooFast(fast) =>
        "the air in \"{fast.room}\" can be replaced in under {air.step_seconds} seconds, "
          + "which is too fast to follow: check its units, or make it part of the room next to it"
    }

    fail Refusal { message }
  }
}

spec fn names_unbalanced_room(file: GymFile, message: Str) -> Bool {
  any room in file.rooms {
    meaning.is_unbalanced(file, room.name)
      and message.starts_with("the airflows in \"{room.name}\" don't balance")
  }
}

fn describe(imbalance: Imbalance) -> Text {
  claim result.starts_with("the airflows in \"{imbalance.room}\" don't balance")

  Imbalance { room, running, inflow, outflow } = imbalance
  condition = if running is some(on) { " with \"{on.fan}\" in stage {on.stage}" } else { "" }
  "the airflows in \"{room}\" don't balance{condition}: {inflow} m3/h comes in and {outflow} goes out"
}

fn check_distinct(kind: Str, names: [Text]) {
  claim if succeeds {
    every at, name in names {
      every earlier in 0..at { names[earlier] != name }
    }
  }

  var seen = Set<Text>()
  for name in names {
    key = unicode.name_key(name)
    if seen.has(key) { fail Refusal { message: "two {kind} are named \"{name}\"" } }
    seen.add(key)
  }
}

fn find_room(file: GymFile, name: Str, user: Str) -> Size {
  claim if succeeds { meaning.is_room(file.rooms, name, result) }

  file.rooms.find_where(room => room.name == name)
    else fail Refusal { message: "{user} names \"{name}\", which isn't one of the rooms" }
}

fn find_place(file: GymFile, name: Str) -> Place {
  if name == outside { :outside } else { :room(find_room(file, name, "a door or duct")) }
}

fn load_constant_flows(file: GymFile) -> List<Flow> {
  claim if succeeds {
    meaning.are_flows(file.rooms, file.ducts + meaning.both_ways(file.doors), result)
  }

  var flows = load_ducts(file, file.ducts)
  for at, door in file.doors {
    invariant meaning.are_flows(file.rooms, file.ducts + meaning.both_ways(file.doors[..at]), flows)

    (a, b) = door.between
    flows.push(load_flow(file, a, b, door.m3_per_hour))
    flows.push(load_flow(file, b, a, door.m3_per_hour))
  }

  flows
}

fn load_ducts(file: GymFile, ducts: [gym_file.Duct]) -> List<Flow> {
  claim if succeeds { meaning.are_flows(file.rooms, ducts, result) }

  ducts.map(duct => load_flow(file, duct.from, duct.to, duct.m3_per_hour))
}

fn load_flow(file: GymFile, from: Str, to: Str, rate: airflow.Rate) -> Flow {
  claim if succeeds {
    meaning.is_place(file.rooms, from, result.from)
      and meaning.is_place(file.rooms, to, result.to)
      and result.rate == rate
  }

  if from == to {
    fail Refusal { message: "a door or duct leads from \"{from}\" to itself" }
  }

  Flow { from: find_place(file, from), to: find_place(file, to), rate }
}

fn load_fan(file: GymFile, fan: gym_file.Fan) -> Fan {
  claim if succeeds { meaning.is_fan(file.rooms, fan, result) }

  if fan.stages.is_empty() { fail Refusal { message: "fan \"{fan.name}\" has no stages" } }
  stages =
    fan.stages.map(stage => Stage { flows: load_ducts(file, stage.ducts), watts: stage.watts })

  Fan {
    name: fan.name,
    stages,
    timer: load_runs(fan, fan.timer),
    controller: load_controller(file, fan),
    clock_step: fan.clock_step_minutes,
  }
}

fn load_controller(file: GymFile, fan: gym_file.Fan) -> Controller? {
  claim if succeeds {
    meaning.is_controller(file.rooms, fan.sensors, fan.stages, result)
  }

  user = "fan \"{fan.name}\""
  if fan.sensors.is_empty() {
    if fan.stages.all(stage => stage.on_ppm is none and stage.off_ppm is none) { return none }
    fail Refusal { message: "{user} has an on_ppm or an off_ppm, but no sensors" }
  }

  rooms = fan.sensors.map(name => find_room(file, name, user))
  for room in rooms {
    if file.rooms[room].sensor_lag_seconds is none {
      fail Refusal {
        message: "{user} has a sensor in \"{file.rooms[room].name}\", so that room needs sensor_lag_seconds",
      }
    }
  }

  var thresholds = List<Thresholds>()
  for at, stage in fan.stages {
    subject = "stage {at + 1} of {user}"
    (some(on_ppm), some(off_ppm)) = (stage.on_ppm, stage.off_ppm)
      else fail Refusal { message: "{subject} needs on_ppm and off_ppm, since the fan has sensors" }
    if off_ppm >= on_ppm {
      fail Refusal { message: "{subject} needs an off_ppm below its on_ppm" }
    }

    if thresholds.last() is some(lower) and (on_ppm <= lower.on_ppm or off_ppm < lower.off_ppm) {
      fail Refusal {
        message: "{subject} needs a higher on_ppm than stage {at}, and an off_ppm that's no lower",
      }
    }

    thresholds.push(Thresholds { on_ppm, off_ppm })
  }

  Controller { rooms, thresholds }
}

fn load_runs(fan: gym_file.Fan, runs: [gym_file.Run]) -> List<Run> {
  claim if succeeds { meaning.are_runs(runs, result) }
  claim if succeeds {
    every run in result { fans.is_valid_run(run, fan.stages.size) }
  }

  runs.map(run => {
    subject = "the run of fan \"{fan.name}\" from {run.from}"
    if run.until.minute <= run.from.minute {
      fail Refusal { message: "{subject} has to end after it starts, on the same day" }
    }

    if not 1 <= run.stage <= fan.stages.size {
      fail Refusal { message: "{subject} needs a stage from 1 to {fan.stages.size}" }
    }

    Run { from: run.from.minute, until: run.until.minute, stage: run.stage }
  })
}

fn load_class(file: GymFile, class: gym_file.Class) -> Class {
  claim if succeeds { meaning.is_class(file.rooms, class, result) }

  user = "class \"{class.name}\""
  room = find_room(file, class.room, user)
  others = class.other_rooms else []
  for name in others { _ = find_room(file, name, user) }

  Class {
    name: class.name,
    room,
    start: class.start.minute,
    minutes: class.minutes,
    people: class.people,
    effort: class.effort,
    is_fixed: class.fixed,
    instructor: class.instructor.map(name => timetable.instructor_key(name)),
    usable_rooms: file.rooms.map(other => other.name == class.room or others.has(other.name)),
  }
}

fn check_timetable(file: GymFile, gym: Gym, classes: [Class]) {
  claim succeeds == timetable.is_runnable(classes, gym.hours)

  conflict = timetable.find_conflict(classes, gym.hours) else return
  message = match conflict {
    :outside_hours(at) => "{gym.label(classes[at])} isn't within opening hours"
    :double_booked(a, b) => {
      overlap = "{gym.label(classes[a])} and {gym.label(classes[b])} overlap"
      if file.classes[a].instructor is some(name)
          and classes[a].instructor == classes[b].instructor {
        "{overlap}, and \"{name}\" teaches both"
      } else {
        overlap
      }
    }
  }

  fail Refusal { message }
}
