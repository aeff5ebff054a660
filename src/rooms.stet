// Room changes, for one class or for two that swap. This file says what a plan promises of them.
// The first part lists the changes, and each of the others is a search that uses that list.
part rooms/changes, rooms/arranging, rooms/seating, rooms/going_back

import parallel
import ./breaks
import ./caps
import ./day { Gym, Rerun, Schedule }
import ./equations
import ./fan_starts
import ./fans { Run }
import ./halves { Floors }
import ./measures
import ./plan { Plan, Remedy, Request, has_same_people, keeps_seats, may_be_offered, seated }
import ./timetable { Class }
import ./trades

// Classes and rooms go by their positions.
type Change = move(at: Size, room: Size) | swap(Size, Size)

// No room change or swap would let one more person into a capped class, with the rest as it is.
pub spec fn has_no_better_room(plan: Plan) -> Bool {
  every change: Change {
    if is_change(plan.request, plan.schedule.classes, change) { is_no_better(plan, change) }
  }
}

spec fn is_no_better(plan: Plan, change: Change) -> Bool {
  every trial: Schedule {
    if is_offered_after(plan.request, plan.schedule, change, trial) {
      seats_no_more(plan.request, trial)
    }
  }
}

spec fn seats_no_more(request: Request, schedule: Schedule) -> Bool {
  every at in 0..schedule.classes.size { takes_no_more(request, schedule, at) }
}

spec fn takes_no_more(request: Request, schedule: Schedule, at: Int) -> Bool {
  class = schedule.classes.get(at) else return true
  booked = request.booked.classes.get(at) else return false
  class.people >= booked.people or every fuller: Schedule {
    if day.is_resized(schedule, fuller, at, class.people + 1) {
      not equations.stays_within_limit(request.gym, fuller)
    }
  }
}

// No class could go back to its booked room, alone or by a swap that brings both back.
pub spec fn has_no_way_back(plan: Plan) -> Bool {
  every change: Change {
    if is_change(plan.request, plan.schedule.classes, change) { is_no_way_back(plan, change) }
  }
}

spec fn is_no_way_back(plan: Plan, change: Change) -> Bool {
  every trial: Schedule {
    if is_offered_after(plan.request, plan.schedule, change, trial)
        and brings_back(plan.request, change, trial.classes) {
      not equations.stays_within_limit(plan.request.gym, trial)
    }
  }
}

spec fn brings_back(request: Request, change: Change, classes: [Class]) -> Bool {
  match change {
    :move(at, _) => is_as_booked(request, classes, at)
    :swap(a, b) => is_as_booked(request, classes, a) and is_as_booked(request, classes, b)
  }
}

spec fn is_as_booked(request: Request, classes: [Class], at: Int) -> Bool {
  classes.get(at)?.room == request.booked.classes.get(at)?.room
}

// Any class to any other room, or a swap of any two that are in different rooms.
spec fn is_change(request: Request, classes: [Class], change: Change) -> Bool {
  match change {
    :move(at, room) =>
      at < classes.size and room < request.gym.building.rooms.size and room != classes[at].room
    :swap(a, b) => b < a < classes.size and classes[a].room != classes[b].room
  }
}

// `now` is `was` with just this change, and breaks no rule of the timetable.
spec fn is_offered_after(request: Request, was: Schedule, change: Change, now: Schedule) -> Bool {
  now.fan_starts == was.fan_starts
    and is_after(was.classes, change, now.classes)
    and may_be_offered(request, now.classes)
}

spec fn is_after(was: [Class], change: Change, now: [Class]) -> Bool {
  now.size == was.size and every at, class in now {
    class == (Class { ..was[at], room: class.room })
      and class.room == match change {
        :move(mover, room) => if at == mover { room } else { was[at].room }
        :swap(a, b) => was.get(if at == a { b } else if at == b { a } else { at })?.room
      }
  }
}
