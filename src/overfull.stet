// Spots a class that's too large for its room, whatever the rest of the day is like. That spares a
// search from trying it beside every other change.
import ./air
import ./building
import ./day { Gym, Schedule }
import ./equations { level_in, state_at }
import ./timetable { Class }

// Takes the best case: the room starts with outdoor air, gets nothing but outdoor air, and has
// every fan in the stage that draws the most from it.
pub fn is_hopeless(gym: Gym, class: Class) -> Bool {
  // No day that has such a class passes.
  claim every schedule: Schedule {
    if result
        and schedule.classes.has(class)
        and timetable.is_runnable(schedule.classes, gym.hours) {
      not equations.stays_within_limit(gym, schedule)
    }
  }

  // As in `Air`, an amount is a level times this.
  capacity = gym.building.rooms[class.room].volume * air.steps_per_hour
  drawn = building.greatest_outflow(gym.building.constant_flows, gym.building.fans, class.room)
  exhaled = class.people * class.effort.liters_per_hour * air.amount_per_liter
  var level = 0

  // No room is ever cleaner than outdoors.
  proof bound_starts(gym, class)
  for minute in class.start..class.end() {
    // The real room is never cleaner than `level` as a minute begins.
    invariant is_lower_bound(gym, class, minute, 0, level)

    for step in 0..air.steps_per_minute {
      // The same holds at each step within the minute.
      invariant is_lower_bound(gym, class, minute, step, level)

      proof bound_rises(gym, class, minute, step, level)
      level = ((capacity - drawn) * level + exhaled) / capacity
      if level > (gym.limit_ppm - gym.outdoor_ppm) * air.ppb_per_ppm { return true }
    }
  }

  false
}

// In any day that has this class, its room is at this level or worse after this step.
spec fn is_lower_bound(gym: Gym, class: Class, minute: Int, step: Int, level: Int) -> Bool {
  every schedule: Schedule {
    if schedule.classes.has(class) and gym.hours.opens <= class.start {
      level <= level_in(
        gym,
        state_at(gym, schedule, minute - gym.hours.opens, step).amounts,
        class.room,
      )
    }
  }
}

proof fn bound_starts(gym: Gym, class: Class) {
  claim is_lower_bound(gym, class, class.start, 0, 0)

  prove every schedule: Schedule {
    level_in(gym, state_at(gym, schedule, class.start - gym.hours.opens, 0).amounts, class.room)
      >= 0
  } by {
    is_never_negative(gym, schedule, class.start - gym.hours.opens, 0)
  }
}

// One step of the best case leaves a lower bound for the next.
proof fn bound_rises(gym: Gym, class: Class, minute: Int, step: Int, level: Int) {
  require class.room < gym.building.rooms.size
    and class.start <= minute < class.start + class.minutes
  require step >= 0 and is_lower_bound(gym, class, minute, step, level)

  spec capacity = gym.building.rooms[class.room].volume * air.steps_per_hour
  spec exhaled = class.people * class.effort.liters_per_hour * air.amount_per_liter
  spec next = ((capacity - gym.building.most_outflow(class.room)) * level + exhaled) / capacity
  claim is_lower_bound(gym, class, minute, step + 1, next)

  prove every schedule: Schedule {
    if schedule.classes.has(class) and gym.hours.opens <= class.start {
      next <= level_in(
        gym,
        state_at(gym, schedule, minute - gym.hours.opens, step + 1).amounts,
        class.room,
      )
    }
  } by {
    state = state_at(gym, schedule, minute - gym.hours.opens, step)
    is_never_negative(gym, schedule, minute - gym.hours.opens, step)
    keeps_enough(gym, schedule.classes, state, minute, class.room)
    prove timetable.exhaled_in(schedule.classes, class.room, minute)
      >= class.people * class.effort.liters_per_hour
    prove (capacity - gym.building.most_outflow(class.room))
        * (level_in(gym, state.amounts, class.room) - level)
      >= 0
  }
}

proof fn is_never_negative(gym: Gym, schedule: Schedule, elapsed: Int, step: Int) {
  decreases (max(elapsed, 0), max(step, 0))

  claim every amount in state_at(gym, schedule, elapsed, step).amounts { amount >= 0 }

  if step > 0 {
    is_never_negative(gym, schedule, elapsed, step - 1)
    state = state_at(gym, schedule, elapsed, step - 1)
    prove every room in 0..gym.building.rooms.size {
      equations.stepped(gym, schedule.classes, state, gym.hours.opens + elapsed).amounts[room] >= 0
    } by {
      keeps_enough(gym, schedule.classes, state, gym.hours.opens + elapsed, room)
    }
  } else if elapsed > 0 {
    is_never_negative(gym, schedule, elapsed - 1, air.steps_per_minute)
  }
}

// After a step, a room has at least what was exhaled in it and what no fan could have drawn out.
proof fn keeps_enough(gym: Gym, classes: [Class], state: equations.State, minute: Int, room: Int) {
  require 0 <= room < gym.building.rooms.size and every amount in state.amounts { amount >= 0 }

  spec kept = gym.building.rooms[room].volume * air.steps_per_hour - gym.building.most_outflow(room)
  spec level = level_in(gym, state.amounts, room)
  claim kept >= 0 and kept * level >= 0
  claim equations.stepped(gym, classes, state, minute).amounts[room]
    >= kept * level + timetable.exhaled_in(classes, room, minute) * air.amount_per_liter

  flows = building.flows_with(gym.building, state.stages, gym.building.fans.size)
  levels = range_list(0, gym.building.rooms.size).map(other => level_in(gym, state.amounts, other))
  building.draws_no_more(gym.building, state.stages, gym.building.fans.size, room)
  prove air.arriving(flows, levels, room) >= 0
}
