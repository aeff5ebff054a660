// Finds room changes, for one class or for two that swap.
import parallel
import ./breaks
import ./caps
import ./day { Rerun, Schedule }
import ./equations
import ./fan_starts
import ./fans { Run }
import ./halves { Floors }
import ./plan { Plan, Remedy, Request, has_same_people, keeps_seats, may_be_offered, seated }
import ./timetable { Class }
import ./trades

// Classes and rooms go by their positions.
type Change = move(at: Size, room: Size) | swap(Size, Size)

// No room change or swap would let one more person into a capped class, with the rest as it is.
pub spec fn has_no_better_room(plan: Plan) -> Bool {
  every change: Change {
    if is_change(plan.request, plan.schedule.classes, change) { is_no_better(plan, change) }
  }
}

spec fn is_no_better(plan: Plan, change: Change) -> Bool {
  every trial: Schedule {
    if is_offered_after(plan.request, plan.schedule, change, trial) {
      seats_no_more(plan.request, trial)
    }
  }
}

spec fn seats_no_more(request: Request, schedule: Schedule) -> Bool {
  every at in 0..schedule.classes.size { takes_no_more(request, schedule, at) }
}

spec fn takes_no_more(request: Request, schedule: Schedule, at: Int) -> Bool {
  class = schedule.classes.get(at) else return true
  booked = request.booked.classes.get(at) else return false
  class.people >= booked.people or every fuller: Schedule {
    if day.is_resized(schedule, fuller, at, class.people + 1) {
      not equations.stays_within_limit(request.gym, fuller)
    }
  }
}

// No class could go back to its booked room, alone or by a swap that brings both back.
pub spec fn has_no_way_back(plan: Plan) -> Bool {
  every change: Change {
    if is_change(plan.request, plan.schedule.classes, change) { is_no_way_back(plan, change) }
  }
}

spec fn is_no_way_back(plan: Plan, change: Change) -> Bool {
  every trial: Schedule {
    if is_offered_after(plan.request, plan.schedule, change, trial)
        and brings_back(plan.request, change, trial.classes) {
      not equations.stays_within_limit(plan.request.gym, trial)
    }
  }
}

spec fn brings_back(request: Request, change: Change, classes: [Class]) -> Bool {
  match change {
    :move(at, _) => is_as_booked(request, classes, at)
    :swap(a, b) => is_as_booked(request, classes, a) and is_as_booked(request, classes, b)
  }
}

spec fn is_as_booked(request: Request, classes: [Class], at: Int) -> Bool {
  classes.get(at)?.room == request.booked.classes.get(at)?.room
}

// Any class to any other room, or a swap of any two that are in different rooms.
spec fn is_change(request: Request, classes: [Class], change: Change) -> Bool {
  match change {
    :move(at, room) =>
      at < classes.size and room < request.gym.building.rooms.size and room != classes[at].room
    :swap(a, b) => b < a < classes.size and classes[a].room != classes[b].room
  }
}

// `now` is `was` with just this change, and breaks no rule of the timetable.
spec fn is_offered_after(request: Request, was: Schedule, change: Change, now: Schedule) -> Bool {
  now.fan_starts == was.fan_starts
    and is_after(was.classes, change, now.classes)
    and may_be_offered(request, now.classes)
}

spec fn is_after(was: [Class], change: Change, now: [Class]) -> Bool {
  now.size == was.size and every at, class in now {
    class == (Class { ..was[at], room: class.room })
      and class.room == match change {
        :move(mover, room) => if at == mover { room } else { was[at].room }
        :swap(a, b) => was.get(if at == a { b } else if at == b { a } else { at })?.room
      }
  }
}

// Returns every change that keeps to the classes' listed rooms, whether or not those are free.
fn changes(request: Request, classes: [Class]) -> List<Change> {
  claim every change: Change {
    if is_listed(request, classes, change) { result.has(change) }
  }

  var found = List<Change>()
  for at, class in classes {
    for room in 0..request.gym.building.rooms.size {
      invariant every change: Change {
        if change is :move(mover, to)
            and (mover, to) < (at, room)
            and is_listed(request, classes, change) {
          found.has(change)
        }
      }

      if room != class.room and request.allows_room(at, room) { found.push(:move(at, room)) }
    }
  }

  for a, class in classes {
    for b, other in classes[..a] {
      invariant every change: Change {
        if not (change is :swap(first, second) and (first, second) >= (a, b))
            and is_listed(request, classes, change) {
          found.has(change)
        }
      }

      if class.room != other.room
          and request.allows_room(a, other.room)
          and request.allows_room(b, class.room) {
        found.push(:swap(a, b))
      }
    }
  }

  found
}

spec fn is_listed(request: Request, classes: [Class], change: Change) -> Bool {
  is_change(request, classes, change) and match change {
    :move(at, room) => may_use(request, at, room)
    :swap(a, b) => a < classes.size
      and b < classes.size
      and may_use(request, a, classes[b].room)
      and may_use(request, b, classes[a].room)
  }
}

spec fn may_use(request: Request, at: Int, room: Int) -> Bool {
  booked = request.booked.classes.get(at) else return false
  room == booked.room or (not booked.is_fixed and booked.usable_rooms.get(room) == true)
}

fn changed(take classes: List<Class>, change: Change) -> List<Class> {
  claim is_after(old classes, change, result)

  match change {
    :move(at, room) => classes[at].room = room
    :swap(a, b) => (classes[a].room, classes[b].room) = (classes[b].room, classes[a].room)
  }

  classes
}

// Returns the ways to make a change that could be offered, whatever their air is like. The plainest
// come first.
fn versions(
  request: Request,
  schedule: Schedule,
  change: Change,
  remedies: [Remedy],
) -> List<Schedule> {
  claim every version in result { has_same_people(schedule.classes, version.classes) }
  claim every trial: Schedule {
    if is_offered_after(request, schedule, change, trial) { result.has(trial) }
  }

  classes = changed(schedule.classes, change)
  var timetables: List<List<Class>> = if request.allows(classes) { [classes] } else { [] }

  // A break is better than a room change, so the way back is tried with one even if it fits.
  if remedies.has(:breaks)
      and (timetables.is_empty() or leads_back(request, schedule.classes, change)) {
    timetables.append(fitted(request, classes, change).filter(moved => request.allows(moved)))
  }

  var starts: List<List<List<Run>>> = [schedule.fan_starts]
  if remedies.has(:fans) {
    starts.append(fan_starts.boosts(request, schedule.fan_starts, new_rooms(classes, change)))
  }

  timetables.flat_map(timetable => starts.map(runs => Schedule {
    classes: timetable,
    fan_starts: runs,
  }))
}

fn new_rooms(classes: [Class], change: Change) -> List<Size> {
  match change {
    :move(_, room) => [room]
    :swap(a, b) => [classes[a].room, classes[b].room]
  }
}

// Returns moves that may make a change fit. Of two classes that swap, either one takes a new time.
fn fitted(request: Request, classes: [Class], change: Change) -> List<List<Class>> {
  claim every moved in result { has_same_people(classes, moved) }

  match change {
    :move(at, _) => breaks.placements(request, classes, at)
    :swap(a, b) => {
      // If neither was in the other's way, they can change rooms one at a time.
      if classes[a].gap_to(classes[b]) >= request.gym.changeover { return [] }
      [(a, b), (b, a)].flat_map(((mover, other)) => {
        breaks.placements(request, classes, mover)
          .filter_map(placed => breaks.made_way(request, placed, other))
      })
    }
  }
}

// How far a day is over the limit with every class at its floor, and then the places that it's
// likely to lose, in millionths of a place.
pub data Cost { floor_excess: i128, likely_loss: Int }

pub Cost is Ordered

pub fn cost_of(request: Request, schedule: Schedule, floors: Floors) -> Cost {
  Cost {
    floor_excess: floors.excess(request.gym, schedule),
    likely_loss: caps.likely_loss(request.gym, schedule),
  }
}

// Makes the changes that lower the cost most, with every class full, until none helps. Unlike
// `seat_more`, this can cost one class a few places to save more in another.
pub fn arrange(
  request: Request,
  take draft: Schedule,
  floors: Floors,
  remedies: [Remedy],
) -> Schedule {
  var least = cost_of(request, draft, floors)
  while least.likely_loss > 0 {
    all = changes(request, draft.classes)
    costs = parallel.map(all, change => {
      better_version(request, draft, change, least, floors, remedies)?.0 else least
    })

    helpful = List.filled_by(all.size, at => at).filter(at => costs[at] < least)
    if helpful.is_empty() { break }

    // Several classes may want one room, so the best changes go first, and each is tried afresh.
    for at in helpful.sorted_by(at => costs[at]) {
      (cost, version) =
        better_version(request, draft, all[at], least, floors, remedies) else continue
      (draft, least) = (version, cost)
    }
  }

  draft
}

// Returns the version that costs the least, if that's under `to_beat`.
fn better_version(
  request: Request,
  draft: Schedule,
  change: Change,
  to_beat: Cost,
  floors: Floors,
  remedies: [Remedy],
) -> (Cost, Schedule)? {
  var least = to_beat, best: (Cost, Schedule)? = none
  for version in versions(request, draft, change, remedies) {
    likely_loss = caps.likely_loss(request.gym, version)
    if least.floor_excess == 0 and likely_loss >= least.likely_loss { continue }
    cost = Cost { floor_excess: floors.excess(request.gym, version), likely_loss }
    if cost < least { (least, best) = (cost, some((cost, version))) }
  }

  best
}

// Makes the changes that let more people into capped classes, and returns true if there were any.
pub fn seat_more(edit plan: Plan, remedies: [Remedy]) -> Bool {
  claim plan.request == (old plan).request
  claim keeps_seats(plan.request, (old plan).schedule, plan.schedule)
  claim if result { seated(plan.schedule) > seated((old plan).schedule) }
  claim if not result { identical(plan, old plan) and has_no_better_room(plan) }

  if plan.places_lost() == 0 { return false }
  all = changes(plan.request, plan.schedule.classes)
  helps = parallel.map(all, change => fuller_version(plan, change, remedies) is not none)

  var has_changed = false
  for at, change in all {
    invariant has_changed
      or (identical(plan, old plan) and every tried in all[..at] { is_no_better(plan, tried) })

    if not helps[at] { continue }

    // An earlier change may have taken the room.
    fuller = fuller_version(plan, change, remedies) else continue
    if not plan.adopt(fuller) { panic("a room change that's found passes") }
    has_changed = true
    while caps.restore_places(edit plan) {}
  }

  has_changed
}

spec fn is_fuller(was: Schedule, now: Schedule) -> Bool {
  seated(now) > seated(was)
    and now.classes.size == was.classes.size
    and every at, class in now.classes { class.people >= was.classes[at].people }
}

fn fuller_version(plan: Plan, change: Change, remedies: [Remedy]) -> Schedule? {
  claim if result is some(fuller) { is_fuller(plan.schedule, fuller) }
  claim if result is none { is_no_better(plan, change) }

  for version in versions(plan.request, plan.schedule, change, remedies) {
    if with_one_more(plan.request, version) is some(fuller) { return fuller }
  }

  none
}

// Returns a day that passes with one more person in one of the capped classes.
fn with_one_more(request: Request, schedule: Schedule) -> Schedule? {
  claim if result is some(fuller) { is_fuller(schedule, fuller) }
  claim if result is none { seats_no_more(request, schedule) }

  classes = schedule.classes
  in_time_order = List.filled_by(classes.size, at => Size(at)).sorted_by(at => classes[at].start)
  var rerun = Rerun.new(request.gym, schedule)
  for step, at in in_time_order {
    invariant every tried in in_time_order[..step] { takes_no_more(request, schedule, tried) }

    people = classes[at].people + 1
    if people > request.booked.classes[at].people { continue }
    if rerun.passes_with(at, people) { return schedule.with_people(at, people) }
  }

  none
}

// Brings classes back to their booked rooms where the plan can bear it, and returns true if any
// came back.
pub fn undo_changes(edit plan: Plan, remedies: [Remedy]) -> Bool {
  claim plan.request == (old plan).request
  claim keeps_seats(plan.request, (old plan).schedule, plan.schedule)
  claim if not result { identical(plan, old plan) and has_no_way_back(plan) }

  all = changes(plan.request, plan.schedule.classes)
  var has_changed = false
  for at, change in all {
    invariant has_changed
      or (identical(plan, old plan) and every tried in all[..at] {
        if is_change(plan.request, plan.schedule.classes, tried) { is_no_way_back(plan, tried) }
      })

    if go_back(edit plan, change, remedies) {
      has_changed = true

      // This may have made room for a trade, which the next change back could use up.
      _ = trades.make_all(edit plan)
    }
  }

  has_changed
}

fn go_back(edit plan: Plan, change: Change, remedies: [Remedy]) -> Bool {
  claim plan.request == (old plan).request
  claim keeps_seats(plan.request, (old plan).schedule, plan.schedule)
  claim if not result {
    identical(plan, old plan)
      and if is_change(plan.request, plan.schedule.classes, change) { is_no_way_back(plan, change) }
  }

  if not leads_back(plan.request, plan.schedule.classes, change) { return false }
  ways = versions(plan.request, plan.schedule, change, remedies)
  for at, way in ways {
    invariant every tried in ways[..at] {
      if may_be_offered(plan.request, tried.classes)
          and tried.fan_starts == plan.schedule.fan_starts {
        not equations.stays_within_limit(plan.request.gym, tried)
      }
    }

    if plan.adopt(copy way) { return true }
  }

  false
}

fn leads_back(request: Request, classes: [Class], change: Change) -> Bool {
  booked = request.booked.classes
  match change {
    :move(at, room) => classes[at].room != room and room == booked[at].room
    :swap(a, b) => classes[a].room != classes[b].room
      and classes[a].room == booked[b].room
      and classes[b].room == booked[a].room
  }
}
