// What a gym file stands for, for proofs alone. Loading and saving are both held to it.
import ./airflow { Flow, Place }
import ./building
import ./day { Gym, Schedule }
import ./fans
import ./gym_file { Door, Duct, GymFile, Room }
import ./timetable

// The gym has just the hours, limits, rooms, flows and fans that the file gives it.
pub spec fn describes(file: GymFile, gym: Gym) -> Bool {
  gym.hours.opens == file.opens.minute
    and gym.hours.closes == file.closes.minute
    and gym.control == file.control
    and gym.outdoor_ppm == file.outdoor_ppm
    and gym.limit_ppm == file.limit_ppm
    and are_rooms(file.rooms, gym.building.rooms)
    and are_flows(file.rooms, file.ducts + both_ways(file.doors), gym.building.constant_flows)
    and are_fans(file.rooms, file.fans, gym.building.fans)
}

// The schedule has just the file's classes and fan starts.
pub spec fn books(file: GymFile, schedule: Schedule) -> Bool {
  schedule.classes.size == file.classes.size
    and schedule.fan_starts.size == file.fans.size
    and (every at, class in schedule.classes { is_class(file.rooms, file.classes[at], class) })
    and every at, runs in schedule.fan_starts { are_runs(file.fans[at].starts, runs) }
}

pub spec fn is_class(rooms: [Room], written: gym_file.Class, class: timetable.Class) -> Bool {
  class.name == written.name
    and is_room(rooms, written.room, class.room)
    and class.start == written.start.minute
    and class.minutes == written.minutes
    and class.people == written.people
    and class.effort == written.effort
    and class.is_fixed == written.fixed
}

pub spec fn are_rooms(written: [Room], rooms: [building.Room]) -> Bool {
  rooms.size == written.size and every at, room in rooms {
    room.name == written[at].name
      and room.volume == written[at].volume_m3
      and room.sensor_lag == written[at].sensor_lag_seconds
  }
}

// The room at this position is the first that has the name.
pub spec fn is_room(rooms: [Room], name: Str, at: Int) -> Bool {
  0 <= at < rooms.size
    and rooms[at].name == name
    and every earlier in 0..at { rooms[earlier].name != name }
}

pub spec fn is_place(rooms: [Room], name: Str, place: Place) -> Bool {
  match place {
    :outside => name == "outside"
    :room(at) => name != "outside" and is_room(rooms, name, at)
  }
}

// A door is a duct in each direction.
pub spec fn both_ways(doors: [Door]) -> [Duct] {
  door = doors.last() else return []
  (a, b) = door.between
  both_ways(doors[..doors.size - 1]) + [
    Duct { from: a, to: b, m3_per_hour: door.m3_per_hour },
    Duct { from: b, to: a, m3_per_hour: door.m3_per_hour },
  ]
}

pub spec fn are_flows(rooms: [Room], ducts: [Duct], flows: [Flow]) -> Bool {
  flows.size == ducts.size and every at, flow in flows {
    is_place(rooms, ducts[at].from, flow.from)
      and is_place(rooms, ducts[at].to, flow.to)
      and flow.rate == ducts[at].m3_per_hour
  }
}

pub spec fn are_fans(rooms: [Room], written: [gym_file.Fan], loaded: [fans.Fan]) -> Bool {
  loaded.size == written.size and every at, fan in loaded { is_fan(rooms, written[at], fan) }
}

pub spec fn is_fan(rooms: [Room], written: gym_file.Fan, fan: fans.Fan) -> Bool {
  fan.name == written.name
    and are_runs(written.timer, fan.timer)
    and is_controller(rooms, written.sensors, written.stages, fan.controller)
    and fan.stages.size == written.stages.size
    and every at, stage in fan.stages {
      stage.watts == written.stages[at].watts
        and are_flows(rooms, written.stages[at].ducts, stage.flows)
    }
}

pub spec fn is_controller(
  rooms: [Room],
  sensors: [gym_file.Name],
  stages: [gym_file.Stage],
  loaded: fans.Controller?,
) -> Bool {
  some(controller) = loaded else return sensors.is_empty()
  not sensors.is_empty()
    and controller.rooms.size == sensors.size
    and controller.thresholds.size == stages.size
    and (every at, room in controller.rooms { is_room(rooms, sensors[at], room) })
    and every at, band in controller.thresholds {
      stages[at].on_ppm == band.on_ppm and stages[at].off_ppm == band.off_ppm
    }
}

pub spec fn are_runs(written: [gym_file.Run], runs: [fans.Run]) -> Bool {
  runs.size == written.size and every at, run in runs {
    run.from == written[at].from.minute
      and run.until == written[at].until.minute
      and run.stage == written[at].stage
  }
}
