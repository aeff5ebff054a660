// The day as plain equations. They never run: `day.run` is proved to give just what they do.
//
// They share only constants with it, so that a slip in the code can't change both. equations.tests
// checks them, and the constants, against a finer model.
import ./air { amount_per_liter, ppb_per_ppm, steps_per_hour, steps_per_minute }
import ./airflow { drawn_from }
import ./building
import ./day { Gym, Schedule }
import ./fans { Fan }
import ./timetable { Class }

// `amounts` and `readings` have an item for each room, and `sensed` and `stages` for each fan.
pub spec data State {
  amounts: List<Int>,
  vented: Int,
  readings: List<Int>,
  sensed: List<Int>,
  stages: List<Int>,
}

// The gym after some steps of a minute, which is counted from opening.
pub spec fn state_at(gym: Gym, schedule: Schedule, elapsed: Int, step: Int) -> State {
  decreases (max(elapsed, 0), max(step, 0))

  minute = gym.hours.opens + elapsed
  if step > 0 {
    return stepped(gym, schedule.classes, state_at(gym, schedule, elapsed, step - 1), minute)
  }

  if elapsed <= 0 { return with_fans_set(gym, schedule, at_opening(gym), minute) }
  with_fans_set(gym, schedule, state_at(gym, schedule, elapsed - 1, steps_per_minute), minute)
}

// Every room and sensor starts with outdoor air, and every fan starts off.
pub spec fn at_opening(gym: Gym) -> State {
  off = gym.building.fans.map(_ => 0)
  State {
    amounts: gym.building.rooms.map(_ => 0),
    vented: 0,
    readings: gym.building.rooms.map(_ => gym.outdoor_ppm * ppb_per_ppm),
    sensed: off,
    stages: off,
  }
}

// The fans see the readings, and never the amounts.
pub spec fn with_fans_set(gym: Gym, schedule: Schedule, state: State, minute: Int) -> State {
  each_fan = range_list(0, gym.building.fans.size)
  sensed = each_fan.map(at => sensed_by(gym, at, state.sensed.get(at) else 0, state.readings))
  stages = each_fan.map(at => stage_of(gym, schedule, at, sensed.get(at) else 0, minute))
  State { ..state, sensed, stages }
}

pub spec fn sensed_by(gym: Gym, at: Int, current: Int, readings: [Int]) -> Int {
  fan = gym.building.fans.get(at) else return 0
  some(controller) = fan.controller else return 0
  fans.highest_called_for(controller, controller.thresholds.size, current, readings)
}

pub spec fn stage_of(gym: Gym, schedule: Schedule, at: Int, sensed: Int, minute: Int) -> Int {
  fan = gym.building.fans.get(at) else return 0
  starts = schedule.fan_starts.get(at) else return 0
  if gym.control is :sensors and fan.controller is not none {
    max(sensed, fans.highest_run(starts, minute))
  } else {
    max(fans.highest_run(fan.timer, minute), fans.highest_run(starts, minute))
  }
}

// The air moves, and then each sensor follows it.
pub spec fn stepped(gym: Gym, classes: [Class], state: State, minute: Int) -> State {
  each_room = range_list(0, gym.building.rooms.size)
  flows = building.flows_with(gym.building, state.stages, gym.building.fans.size)
  levels = each_room.map(room => level_in(gym, state.amounts, room))
  amounts = each_room.map(room => {
    (state.amounts.get(room) else 0)
      + timetable.exhaled_in(classes, room, minute) * amount_per_liter
      + air.arriving(flows, levels, room)
      - drawn_from(flows, room) * level_in(gym, state.amounts, room)
  })

  readings = each_room.map(room => lagged(gym, amounts, room, state.readings.get(room) else 0))
  State { ..state, amounts, vented: state.vented + air.escaping(flows, levels), readings }
}

pub spec fn lagged(gym: Gym, amounts: [Int], at: Int, reading: Int) -> Int {
  room = gym.building.rooms.get(at) else return reading
  some(lag) = room.sensor_lag else return reading
  reading + (ppb_in(gym, amounts, at) - reading) * 5 / (lag + 5)
}

pub spec fn level_in(gym: Gym, amounts: [Int], at: Int) -> Int {
  room = gym.building.rooms.get(at) else return 0
  (amounts.get(at) else 0) / (room.volume * steps_per_hour)
}

// A room's air, with outdoor air included.
pub spec fn ppb_in(gym: Gym, amounts: [Int], room: Int) -> Int {
  gym.outdoor_ppm * ppb_per_ppm + level_in(gym, amounts, room)
}

pub spec fn ppb_at(gym: Gym, schedule: Schedule, room: Int, elapsed: Int, step: Int) -> Int {
  ppb_in(gym, state_at(gym, schedule, elapsed, step).amounts, room)
}

// A room's worst air in a minute, from its start to the end of this step.
pub spec fn peak_until(gym: Gym, schedule: Schedule, room: Int, elapsed: Int, step: Int) -> Int {
  claim every done in 0..step + 1 { ppb_at(gym, schedule, room, elapsed, done) <= result }
  claim step < 0 or any done in 0..step + 1 { ppb_at(gym, schedule, room, elapsed, done) == result }

  ppb = ppb_at(gym, schedule, room, elapsed, step)
  if step <= 0 { ppb } else { max(ppb, peak_until(gym, schedule, room, elapsed, step - 1)) }
}

// No room is over the limit at any step from opening to closing.
pub spec fn stays_within_limit(gym: Gym, schedule: Schedule) -> Bool {
  every room in 0..gym.building.rooms.size {
    every elapsed in 0..gym.hours.closes - gym.hours.opens {
      every step in 0..steps_per_minute + 1 {
        ppb_at(gym, schedule, room, elapsed, step) <= gym.limit_ppm * 1000
      }
    }
  }
}

// All that's in the rooms at closing, or has gone outside by then.
pub spec fn accounted_for(gym: Gym, schedule: Schedule) -> Int {
  closing = state_at(gym, schedule, gym.hours.closes - gym.hours.opens - 1, steps_per_minute)
  closing.amounts.sum() + closing.vented
}
