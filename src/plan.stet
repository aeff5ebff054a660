// A schedule that's safe to recommend. The searches only propose changes, and this module decides.
import ./day { Gym, Schedule }
import ./equations
import ./fans { Run }
import ./timetable { Class }

// The most minutes by which a class may move, either way.
pub type MaxMove = Int where 0 <= it <= 24 * 60

pub type Remedy = fans | breaks | rooms | caps

pub fn all_but_rooms(remedies: [Remedy]) -> List<Remedy> {
  remedies.filter(remedy => remedy is not :rooms)
}

// What the manager asked for.
pub data Request { gym: Gym, booked: Schedule, max_move: MaxMove }

pub type Plan { pub readonly request: read Request, pub readonly schedule: Schedule }
  // Rerunning the entire day keeps every room within the limit.
  claim day.passes(@request.gym, @schedule)
  claim equations.stays_within_limit(@request.gym, @schedule)
  // No class is dropped, and a fixed one never moves.
  claim @schedule.classes.size == @request.booked.classes.size
  claim every at, booked in @request.booked.classes {
    if booked.is_fixed {
      @schedule.classes[at].start == booked.start and @schedule.classes[at].room == booked.room
    }
  }
  // A class is in its booked room, or one that was listed for it.
  claim every at, booked in @request.booked.classes {
    @schedule.classes[at].room == booked.room
      or booked.usable_rooms.get(@schedule.classes[at].room) == true
  }
  // A class keeps its length, effort and instructor, gains nobody, and stays near its time.
  claim every at, booked in @request.booked.classes {
    is_same_class(booked, @schedule.classes[at])
      and @schedule.classes[at].people <= booked.people
      and (@schedule.classes[at].start - booked.start).abs() <= @request.max_move
  }
  // No room or instructor is double-booked, and no class is outside opening hours.
  claim timetable.is_runnable(@schedule.classes, @request.gym.hours)
  // No changeover is cut short.
  claim keeps_changeovers(@request, @schedule.classes)
  // The manager's own fan starts stay, and every start is one that its fan can make.
  claim keeps_starts(@request, @schedule.fan_starts)
  // Every added start begins and ends on a mark of its fan's clock, if it has one.
  claim keeps_to_marks(@request, @schedule.fan_starts)

// Two classes with a room or an instructor in common have the changeover between them. If they had
// one in common as booked, it's enough to be as far apart as they were.
spec fn keeps_changeovers(request: Request, classes: [Class]) -> Bool {
  booked = request.booked.classes
  classes.size == booked.size and every a in 0..classes.size {
    every b in 0..a {
      not timetable.have_room_or_instructor_in_common(classes[a], classes[b])
        or minutes_between(classes[a], classes[b]) >= request.gym.changeover
        or (timetable.have_room_or_instructor_in_common(booked[a], booked[b])
          and minutes_between(classes[a], classes[b]) >= minutes_between(booked[a], booked[b]))
    }
  }
}

spec fn minutes_between(a: Class, b: Class) -> Int {
  if a.start < b.start { b.start - (a.start + a.minutes) } else { a.start - (b.start + b.minutes) }
}

pub spec fn keeps_starts(request: Request, fan_starts: [List<Run>]) -> Bool {
  fan_starts.size == request.gym.building.fans.size
    and fan_starts.size == request.booked.fan_starts.size
    and every at, runs in fan_starts {
      request.booked.fan_starts[at].is_prefix_of(runs) and every run in runs {
        fans.is_valid_run(run, request.gym.building.fans[at].stages.size)
      }
    }
}

pub spec fn keeps_to_marks(request: Request, fan_starts: [List<Run>]) -> Bool {
  every at, runs in fan_starts {
    if request.gym.building.fans.get(at)?.clock_step is some(step)
        and request.booked.fan_starts.get(at) is some(own) {
      every added in own.size..runs.size {
        runs[added].from % step == 0 and runs[added].until % step == 0
      }
    }
  }
}

spec fn is_same_class(a: Class, b: Class) -> Bool {
  a.name == b.name
    and a.minutes == b.minutes
    and a.effort == b.effort
    and a.is_fixed == b.is_fixed
    and a.instructor == b.instructor
    and a.usable_rooms == b.usable_rooms
}

// All that a plan's timetable has to keep to.
pub spec fn may_be_offered(request: Request, classes: [Class]) -> Bool {
  keeps_changeovers(request, classes)
    and timetable.is_runnable(classes, request.gym.hours)
    and every at, booked in request.booked.classes {
      is_same_class(booked, classes[at])
        and classes[at].people <= booked.people
        and (classes[at].start - booked.start).abs() <= request.max_move
        and (classes[at].room == booked.room or booked.usable_rooms.get(classes[at].room) == true)
        and (not booked.is_fixed
          or (classes[at].start == booked.start and classes[at].room == booked.room))
    }
}

// Returns true if the timetable is one that the manager could be offered, whatever its air is like.
pub fn Request.allows(self, classes: [Class]) -> Bool {
  claim result == may_be_offered(self, classes)

  if classes.size != @booked.classes.size { return false }
  for at, booked in @booked.classes {
    class = classes[at]
    leeway = if booked.is_fixed { 0 } else { @max_move }
    if (class.start - booked.start).abs() > leeway or class.people > booked.people { return false }
    if not @allows_room(at, class.room) { return false }
    if class
        != (Class { ..copy booked, room: class.room, start: class.start, people: class.people }) {
      return false
    }
  }

  timetable.find_conflict(classes, @gym.hours) is none and @allows_gaps(classes)
}

pub fn Request.allows_room(self, at: Size, room: Size) -> Bool {
  booked = @booked.classes[at]
  room == booked.room or (not booked.is_fixed and booked.usable_rooms.get(room) == true)
}

fn Request.allows_gaps(self, classes: [Class]) -> Bool {
  for a, class in classes {
    for b, other in classes[..a] {
      if class.shares_with(other) and class.gap_to(other) < @least_gap(a, b) { return false }
    }
  }

  true
}

// The minutes that two classes need between them while they share a room or an instructor.
pub fn Request.least_gap(self, a: Size, b: Size) -> Int {
  booked = @booked.classes
  if not booked[a].shares_with(booked[b]) { return @gym.changeover }
  min(booked[a].gap_to(booked[b]), @gym.changeover)
}

fn Request.allows_starts(self, fan_starts: [List<Run>]) -> Bool {
  claim result == (keeps_starts(self, fan_starts) and keeps_to_marks(self, fan_starts))

  if fan_starts.size != @gym.building.fans.size or fan_starts.size != @booked.fan_starts.size {
    return false
  }

  for at, runs in fan_starts {
    own = @booked.fan_starts[at]
    stage_count = @gym.building.fans[at].stages.size
    if runs.first_items(own.size) != own { return false }
    if not runs.all(run => run.from < run.until and 1 <= run.stage <= stage_count) { return false }
    step = @gym.building.fans[at].clock_step else continue
    if runs[own.size..].any(run => run.from % step != 0 or run.until % step != 0) { return false }
  }

  true
}

fn Request.accepts(self, schedule: Schedule) -> Bool {
  @allows(schedule.classes) and @allows_starts(schedule.fan_starts) and day.passes(@gym, schedule)
}

pub fn Plan.of(request: Request, take schedule: Schedule) -> Plan? {
  if not request.accepts(schedule) { return none }
  Plan { request, schedule }
}

// Takes the proposal if it keeps every rule, and returns whether it did.
pub fn Plan.adopt(edit self, take proposal: Schedule) -> Bool {
  claim result
    == (@request.allows(old proposal.classes)
      and keeps_starts(@request, old proposal.fan_starts)
      and keeps_to_marks(@request, old proposal.fan_starts)
      and day.passes(@request.gym, old proposal))
  claim @schedule == if result { old proposal } else { old @schedule }

  if not @request.accepts(proposal) { return false }
  @schedule = proposal
  true
}

pub spec fn seated(schedule: Schedule) -> Int { schedule.classes.sum(class => Int(class.people)) }

pub spec fn has_same_rooms(was: [Class], now: [Class]) -> Bool {
  now.size == was.size and every at, class in now { class.room == was[at].room }
}

pub spec fn has_same_people(was: [Class], now: [Class]) -> Bool {
  now.size == was.size and every at, class in now { class.people == was[at].people }
}

// Each class has half of its booking, or as many as it had before.
pub spec fn keeps_halves(request: Request, was: Schedule, now: Schedule) -> Bool {
  was.classes.size == request.booked.classes.size
    and now.classes.size == was.classes.size
    and every at, class in now.classes {
      2 * class.people >= request.booked.classes[at].people
        or class.people >= was.classes[at].people
    }
}

// What holds of every improvement to a plan.
pub spec fn keeps_seats(request: Request, was: Schedule, now: Schedule) -> Bool {
  seated(now) >= seated(was) and keeps_halves(request, was, now)
}

// What holds of every improvement but a room change.
pub spec fn keeps_seats_and_rooms(request: Request, was: Schedule, now: Schedule) -> Bool {
  keeps_seats(request, was, now) and has_same_rooms(was.classes, now.classes)
}

pub fn Plan.places_lost(self) -> Int {
  claim result == seated(@request.booked) - seated(@schedule)
  claim (result == 0)
    == every at, class in @schedule.classes { class.people == @request.booked.classes[at].people }

  @request.booked.classes.sum(class => Int(class.people))
    - @schedule.classes.sum(class => Int(class.people))
}

// Compares two plans for one booking. Any plan seats more than none.
pub fn seats_more(found: Plan?, other: Plan?) -> Bool {
  some(plan) = found else return false
  some(rival) = other else return true
  plan.places_lost() < rival.places_lost()
}

// The first wins a tie.
pub fn better(take first: Plan?, take second: Plan?) -> Plan? {
  if seats_more(second, first) { second } else { first }
}

pub fn loses_no_places(found: Plan?) -> Bool { found is some(plan) and plan.places_lost() == 0 }
