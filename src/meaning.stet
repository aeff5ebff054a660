// What a gym file stands for, for proofs alone. Loading and saving are both held to it.
import ./airflow { Flow, Place, surplus }
import ./building
import ./day { Gym, Schedule }
import ./fans
import ./gym_file { Door, Duct, GymFile, Room }
import ./timetable

// The gym has just the hours, limits, rooms, flows and fans that the file gives it.
pub spec fn describes(file: GymFile, gym: Gym) -> Bool {
  gym.hours.opens == file.opens.minute
    and gym.hours.closes == file.closes.minute
    and gym.control == file.control
    and gym.outdoor_ppm == file.outdoor_ppm
    and gym.limit_ppm == file.limit_ppm
    and gym.changeover == (file.changeover_minutes else 0)
    and has_clear_names(file.rooms)
    and are_rooms(file.rooms, gym.building.rooms)
    and are_flows(file.rooms, file.ducts + both_ways(file.doors), gym.building.constant_flows)
    and are_fans(file.rooms, file.fans, gym.building.fans)
}

// The schedule has just the file's classes and fan starts.
pub spec fn books(file: GymFile, schedule: Schedule) -> Bool {
  schedule.classes.size == file.classes.size
    and schedule.fan_starts.size == file.fans.size
    and (every at, class in schedule.classes { is_class(file.rooms, file.classes[at], class) })
    and every at, runs in schedule.fan_starts { are_runs(file.fans[at].starts, runs) }
}

pub spec fn is_class(rooms: [Room], written: gym_file.Class, class: timetable.Class) -> Bool {
  class.name == written.name
    and is_room(rooms, written.room, class.room)
    and class.start == written.start.minute
    and class.minutes == written.minutes
    and class.people == written.people
    and class.effort == written.effort
    and class.is_fixed == written.fixed
    and class.instructor == written.instructor.map(name => timetable.instructor_key(name))
    and class.usable_rooms.size == rooms.size
    and every at, is_usable in class.usable_rooms {
      is_usable == (rooms[at].name == written.room or lists(written, rooms[at].name))
    }
}

pub spec fn lists(class: gym_file.Class, room: Str) -> Bool {
  class.other_rooms is some(names) and any name in names { name == room }
}

pub spec fn are_rooms(written: [Room], rooms: [building.Room]) -> Bool {
  rooms.size == written.size and every at, room in rooms {
    room.name == written[at].name
      and room.volume == written[at].volume_m3
      and room.sensor_lag == written[at].sensor_lag_seconds
  }
}

// The room at this position is the first that has the name.
pub spec fn is_room(rooms: [Room], name: Str, at: Int) -> Bool {
  0 <= at < rooms.size
    and rooms[at].name == name
    and every earlier in 0..at { rooms[earlier].name != name }
}

pub spec fn is_place(rooms: [Room], name: Str, place: Place) -> Bool {
  match place {
    :outside => name == "outside"
    :room(at) => name != "outside" and is_room(rooms, name, at)
  }
}

// A door is a duct in each direction.
pub spec fn both_ways(doors: [Door]) -> [Duct] {
  door = doors.last() else return []
  (a, b) = door.between
  both_ways(doors[..doors.size - 1]) + [
    Duct { from: a, to: b, m3_per_hour: door.m3_per_hour },
    Duct { from: b, to: a, m3_per_hour: door.m3_per_hour },
  ]
}

pub spec fn are_flows(rooms: [Room], ducts: [Duct], flows: [Flow]) -> Bool {
  flows.size == ducts.size and every at, flow in flows {
    is_place(rooms, ducts[at].from, flow.from)
      and is_place(rooms, ducts[at].to, flow.to)
      and flow.rate == ducts[at].m3_per_hour
  }
}

pub spec fn are_fans(rooms: [Room], written: [gym_file.Fan], loaded: [fans.Fan]) -> Bool {
  loaded.size == written.size and every at, fan in loaded { is_fan(rooms, written[at], fan) }
}

pub spec fn is_fan(rooms: [Room], written: gym_file.Fan, fan: fans.Fan) -> Bool {
  fan.name == written.name
    and fan.clock_step == written.clock_step_minutes
    and are_runs(written.timer, fan.timer)
    and is_controller(rooms, written.sensors, written.stages, fan.controller)
    and fan.stages.size == written.stages.size
    and every at, stage in fan.stages {
      stage.watts == written.stages[at].watts
        and are_flows(rooms, written.stages[at].ducts, stage.flows)
    }
}

pub spec fn is_controller(
  rooms: [Room],
  sensors: [gym_file.Name],
  stages: [gym_file.Stage],
  loaded: fans.Controller?,
) -> Bool {
  some(controller) = loaded else return sensors.is_empty()
  not sensors.is_empty()
    and controller.rooms.size == sensors.size
    and controller.thresholds.size == stages.size
    and (every at, room in controller.rooms { is_room(rooms, sensors[at], room) })
    and every at, band in controller.thresholds {
      stages[at].on_ppm == band.on_ppm and stages[at].off_ppm == band.off_ppm
    }
}

pub spec fn are_runs(written: [gym_file.Run], runs: [fans.Run]) -> Bool {
  runs.size == written.size and every at, run in runs {
    run.from == written[at].from.minute
      and run.until == written[at].until.minute
      and run.stage == written[at].stage
  }
}

// More air enters the room with this name than leaves it, or less, in the constant ducts or in some
// stage of a fan. Doors can't cause that.
pub spec fn is_unbalanced(file: GymFile, name: Str) -> Bool {
  surplus_in(file.ducts, name) != 0 or any fan in file.fans {
    any stage in fan.stages { surplus_in(stage.ducts, name) != 0 }
  }
}

spec fn surplus_in(ducts: [Duct], name: Str) -> Int {
  ducts.sum(duct => if duct.to == name { Int(duct.m3_per_hour) } else { 0 })
    - ducts.sum(duct => if duct.from == name { Int(duct.m3_per_hour) } else { 0 })
}

pub spec fn has_clear_names(rooms: [Room]) -> Bool {
  every at, room in rooms { room.name != "outside" and is_room(rooms, room.name, at) }
}

// A room balances as it's loaded exactly when it does as it's written.
pub proof fn balance_carries_over(file: GymFile, flows: [Flow], loaded: [fans.Fan], at: Int) {
  require has_clear_names(file.rooms) and 0 <= at < file.rooms.size
  require are_flows(file.rooms, file.ducts + both_ways(file.doors), flows)
  require are_fans(file.rooms, file.fans, loaded)

  claim building.is_unbalanced(at, flows, loaded) == is_unbalanced(file, file.rooms[at].name)

  name = file.rooms[at].name
  doors_balance(file.doors, name)
  surpluses_agree(file.rooms, file.ducts + both_ways(file.doors), flows, at)
}

proof fn doors_balance(doors: [Door], name: Str) {
  claim surplus_in(both_ways(doors), name) == 0

  if not doors.is_empty() { doors_balance(doors[..doors.size - 1], name) }
}

proof fn surpluses_agree(rooms: [Room], ducts: [Duct], flows: [Flow], at: Int) {
  require has_clear_names(rooms) and 0 <= at < rooms.size and are_flows(rooms, ducts, flows)

  claim surplus(flows, at) == surplus_in(ducts, rooms[at].name)

  if not ducts.is_empty() {
    last = ducts.size - 1
    surpluses_agree(rooms, ducts[..last], flows[..last], at)
    prove (flows[last].to is :room(to) and to == at) == (ducts[last].to == rooms[at].name)
  }
}

pub proof fn has_one_gym(file: GymFile, a: Gym, b: Gym) {
  require describes(file, a) and describes(file, b)

  claim a == b
}
