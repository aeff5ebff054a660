// A schedule that's safe to recommend. The searches only propose changes, and this module decides.
import ./day { Gym, Schedule }
import ./equations
import ./timetable { Class }

// The most minutes by which a class may move, either way.
pub type MaxMove = Int where 0 <= it <= 24 * 60

// What the manager asked for.
pub data Request { gym: Gym, booked: Schedule, max_move: MaxMove }

pub type Plan { pub readonly request: read Request, pub readonly schedule: Schedule }
  // Rerunning the entire day keeps every room within the limit.
  claim day.passes(@request.gym, @schedule)
  claim equations.stays_within_limit(@request.gym, @schedule)
  // No class is dropped, and a fixed one never moves.
  claim @schedule.classes.size == @request.booked.classes.size
  claim every at, booked in @request.booked.classes {
    if booked.is_fixed { @schedule.classes[at].start == booked.start }
  }
  // A class keeps its room, length and effort, gains nobody, and stays near its time.
  claim every at, booked in @request.booked.classes {
    is_same_class(booked, @schedule.classes[at])
      and @schedule.classes[at].people <= booked.people
      and (@schedule.classes[at].start - booked.start).abs() <= @request.max_move
  }
  // No room is double-booked, and no class is outside opening hours.
  claim timetable.is_runnable(@schedule.classes, @request.gym.hours)

spec fn is_same_class(a: Class, b: Class) -> Bool {
  a.name == b.name
    and a.room == b.room
    and a.minutes == b.minutes
    and a.effort == b.effort
    and a.is_fixed == b.is_fixed
}

// Returns true if the timetable is one that the manager could be offered, whatever its air is like.
pub fn Request.allows(self, classes: [Class]) -> Bool {
  if classes.size != @booked.classes.size { return false }
  for at, booked in @booked.classes {
    class = classes[at]
    leeway = if booked.is_fixed { 0 } else { @max_move }
    if (class.start - booked.start).abs() > leeway or class.people > booked.people { return false }
    if class != (Class { ..booked, start: class.start, people: class.people }) { return false }
  }

  timetable.find_conflict(classes, @gym.hours) is none
}

pub fn Plan.of(request: Request, take schedule: Schedule) -> Plan? {
  if not request.allows(schedule.classes) or not day.passes(request.gym, schedule) { return none }
  Plan { request, schedule }
}

// Takes the proposal if it keeps every rule, and returns whether it did.
pub fn Plan.adopt(edit self, take proposal: Schedule) -> Bool {
  claim result == (@request.allows(old proposal.classes) and day.passes(@request.gym, old proposal))
  claim @schedule == if result { old proposal } else { old @schedule }

  if not @request.allows(proposal.classes) or not day.passes(@request.gym, proposal) {
    return false
  }

  @schedule = proposal
  true
}

pub fn Plan.places_lost(self) -> Int {
  @request.booked.classes.sum(class => Int(class.people))
    - @schedule.classes.sum(class => Int(class.people))
}
