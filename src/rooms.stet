// Finds room changes, for one class or for two that swap.
import parallel
import ./breaks
import ./caps
import ./day { Rerun, Schedule }
import ./fan_starts
import ./fans { Run }
import ./plan { Plan, Request }
import ./planner { Remedy }
import ./timetable { Class }
import ./trades

// Classes and rooms go by their positions.
type Change = move(at: Size, room: Size) | swap(Size, Size)

// Returns every change that keeps to the classes' listed rooms, whether or not those are free.
fn changes(request: Request, classes: [Class]) -> List<Change> {
  var found = List<Change>()
  for at, class in classes {
    for room in 0..class.usable_rooms.size {
      if room != class.room and request.allows_room(at, room) { found.push(:move(at, room)) }
    }
  }

  for a, class in classes {
    for b, other in classes[..a] {
      if class.room != other.room
          and request.allows_room(a, other.room)
          and request.allows_room(b, class.room) {
        found.push(:swap(a, b))
      }
    }
  }

  found
}

fn changed(take classes: List<Class>, change: Change) -> List<Class> {
  match change {
    :move(at, room) => classes[at].room = room
    :swap(a, b) => (classes[a].room, classes[b].room) = (classes[b].room, classes[a].room)
  }

  classes
}

// Returns the ways to make a change that could be offered, whatever their air is like. The plainest
// come first.
fn versions(
  request: Request,
  schedule: Schedule,
  change: Change,
  remedies: [Remedy],
) -> List<Schedule> {
  classes = changed(schedule.classes, change)
  var timetables: List<List<Class>> = if request.allows(classes) { [classes] } else { [] }

  // A break is better than a room change, so the way back is tried with one even if it fits.
  if remedies.has(:breaks)
      and (timetables.is_empty() or leads_back(request, schedule.classes, change)) {
    timetables.append(fitted(request, classes, change).filter(moved => request.allows(moved)))
  }

  var starts: List<List<List<Run>>> = [schedule.fan_starts]
  if remedies.has(:fans) {
    starts.append(fan_starts.boosts(request, schedule.fan_starts, new_rooms(classes, change)))
  }

  timetables.flat_map(timetable => starts.map(runs => Schedule {
    classes: timetable,
    fan_starts: runs,
  }))
}

fn new_rooms(classes: [Class], change: Change) -> List<Size> {
  match change {
    :move(_, room) => [room]
    :swap(a, b) => [classes[a].room, classes[b].room]
  }
}

// Returns moves that may make a change fit. Of two classes that swap, either one takes a new time.
fn fitted(request: Request, classes: [Class], change: Change) -> List<List<Class>> {
  match change {
    :move(at, _) => breaks.placements(request, classes, at)
    :swap(a, b) => {
      // If neither was in the other's way, they can change rooms one at a time.
      if classes[a].gap_to(classes[b]) >= request.gym.changeover { return [] }
      [(a, b), (b, a)].flat_map(((mover, other)) => {
        breaks.placements(request, classes, mover)
          .filter_map(placed => breaks.made_way(request, placed, other))
      })
    }
  }
}

// Makes the changes that are likely to save the most places, with every class full, until none
// helps. Unlike `seat_more`, this can cost one class a few places to save more in another.
pub fn arrange(request: Request, take draft: Schedule, remedies: [Remedy]) -> Schedule {
  var least = caps.likely_loss(request.gym, draft)
  while least > 0 {
    all = changes(request, draft.classes)
    losses =
      parallel.map(all, change => best_version(request, draft, change, remedies)?.0 else least)
    helpful = List.filled_by(all.size, at => at).filter(at => losses[at] < least)
    if helpful.is_empty() { break }

    // Several classes may want one room, so the best changes go first, and each is tried afresh.
    for at in helpful.sorted_by(at => losses[at]) {
      (loss, version) = best_version(request, draft, all[at], remedies) else continue
      if loss < least { (draft, least) = (version, loss) }
    }
  }

  draft
}

fn best_version(
  request: Request,
  draft: Schedule,
  change: Change,
  remedies: [Remedy],
) -> (Int, Schedule)? {
  versions(request, draft, change, remedies)
    .map(version => (caps.likely_loss(request.gym, version), version))
    .min_by(((loss, _)) => loss)
}

// Makes the changes that let more people into capped classes, and returns true if there were any.
pub fn seat_more(edit plan: Plan, remedies: [Remedy]) -> Bool {
  if plan.places_lost() == 0 { return false }
  all = changes(plan.request, plan.schedule.classes)
  helps = parallel.map(all, change => fuller_version(plan, change, remedies) is not none)

  var has_changed = false
  for at, change in all {
    if not helps[at] { continue }

    // An earlier change may have taken the room.
    fuller = fuller_version(plan, change, remedies) else continue
    if not plan.adopt(fuller) { panic("a room change that's found passes") }
    has_changed = true
    while caps.restore_places(edit plan) {}
  }

  has_changed
}

fn fuller_version(plan: Plan, change: Change, remedies: [Remedy]) -> Schedule? {
  for version in versions(plan.request, plan.schedule, change, remedies) {
    if with_one_more(plan.request, version) is some(fuller) { return fuller }
  }

  none
}

// Returns a day that passes with one more person in one of the capped classes.
fn with_one_more(request: Request, schedule: Schedule) -> Schedule? {
  classes = schedule.classes
  in_time_order = List.filled_by(classes.size, at => Size(at)).sorted_by(at => classes[at].start)
  var rerun = Rerun.new(request.gym, schedule)
  for at in in_time_order {
    people = classes[at].people + 1
    if people > request.booked.classes[at].people { continue }
    rerun.run_until(classes[at].start)
    var trial = copy rerun
    trial.set_people(at, people)
    if trial.passes() { return caps.with_people(schedule, at, people) }
  }

  none
}

// Brings classes back to their booked rooms where the plan can bear it, and returns true if any
// came back.
pub fn undo_changes(edit plan: Plan, remedies: [Remedy]) -> Bool {
  var has_changed = false
  for change in changes(plan.request, plan.schedule.classes) {
    if not leads_back(plan.request, plan.schedule.classes, change) { continue }
    for version in versions(plan.request, plan.schedule, change, remedies) {
      if plan.adopt(copy version) {
        has_changed = true

        // This may have made room for a trade, which the next change back could use up.
        _ = trades.make_all(edit plan)
        break
      }
    }
  }

  has_changed
}

fn leads_back(request: Request, classes: [Class], change: Change) -> Bool {
  booked = request.booked.classes
  match change {
    :move(at, room) => classes[at].room != room and room == booked[at].room
    :swap(a, b) => classes[a].room != classes[b].room
      and classes[a].room == booked[b].room
      and classes[b].room == booked[a].room
  }
}
