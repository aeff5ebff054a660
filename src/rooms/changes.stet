// Lists the room changes, and the versions of each that have moves or fan starts to go with it.
part of rooms

// Returns every change that keeps to the classes' listed rooms, whether or not those are free.
fn changes(request: Request, classes: [Class]) -> List<Change> {
  claim every change: Change {
    if is_listed(request, classes, change) { result.has(change) }
  }

  var found = List<Change>()
  for at, class in classes {
    for room in 0..request.gym.building.rooms.size {
      invariant every change: Change {
        if change is :move(mover, to)
            and (mover, to) < (at, room)
            and is_listed(request, classes, change) {
          found.has(change)
        }
      }

      if room != class.room and request.allows_room(at, room) { found.push(:move(at, room)) }
    }
  }

  for a, class in classes {
    for b, other in classes[..a] {
      invariant every change: Change {
        if not (change is :swap(first, second) and (first, second) >= (a, b))
            and is_listed(request, classes, change) {
          found.has(change)
        }
      }

      if class.room != other.room
          and request.allows_room(a, other.room)
          and request.allows_room(b, class.room) {
        found.push(:swap(a, b))
      }
    }
  }

  found
}

spec fn is_listed(request: Request, classes: [Class], change: Change) -> Bool {
  is_change(request, classes, change) and match change {
    :move(at, room) => may_use(request, at, room)
    :swap(a, b) => a < classes.size
      and b < classes.size
      and may_use(request, a, classes[b].room)
      and may_use(request, b, classes[a].room)
  }
}

spec fn may_use(request: Request, at: Int, room: Int) -> Bool {
  booked = request.booked.classes.get(at) else return false
  room == booked.room or (not booked.is_fixed and booked.usable_rooms.get(room) == true)
}

fn changed(take classes: List<Class>, change: Change) -> List<Class> {
  claim is_after(old classes, change, result)

  match change {
    :move(at, room) => classes[at].room = room
    :swap(a, b) => (classes[a].room, classes[b].room) = (classes[b].room, classes[a].room)
  }

  classes
}

// Returns the ways to make a change that could be offered, whatever their air is like. The plainest
// come first.
fn versions(
  request: Request,
  schedule: Schedule,
  change: Change,
  remedies: [Remedy],
) -> List<Schedule> {
  claim every version in result { has_same_people(schedule.classes, version.classes) }
  claim every trial: Schedule {
    if is_offered_after(request, schedule, change, trial) { result.has(trial) }
  }

  classes = changed(schedule.classes, change)
  var timetables: List<List<Class>> = if request.allows(classes) { [classes] } else { [] }

  // A break is better than a room change, so the way back is tried with one even if it fits.
  if remedies.has(:breaks)
      and (timetables.is_empty() or leads_back(request, schedule.classes, change)) {
    timetables.append(fitted(request, classes, change).filter(moved => request.allows(moved)))
  }

  var starts: List<List<List<Run>>> = [schedule.fan_starts]
  if remedies.has(:fans) {
    starts.append(fan_starts.boosts(request, schedule.fan_starts, new_rooms(classes, change)))
  }

  timetables.flat_map(timetable => starts.map(runs => Schedule {
    classes: timetable,
    fan_starts: runs,
  }))
}

fn new_rooms(classes: [Class], change: Change) -> List<Size> {
  match change {
    :move(_, room) => [room]
    :swap(a, b) => [classes[a].room, classes[b].room]
  }
}

// Returns moves that may make a change fit. Of two classes that swap, either one takes a new time.
fn fitted(request: Request, classes: [Class], change: Change) -> List<List<Class>> {
  claim every moved in result { has_same_people(classes, moved) }

  match change {
    :move(at, _) => breaks.placements(request, classes, at)
    :swap(a, b) => {
      // If neither was in the other's way, they can change rooms one at a time.
      if classes[a].gap_to(classes[b]) >= request.gym.changeover { return [] }
      [(a, b), (b, a)].flat_map(((mover, other)) => {
        breaks.placements(request, classes, mover)
          .filter_map(placed => breaks.made_way(request, placed, other))
      })
    }
  }
}

fn leads_back(request: Request, classes: [Class], change: Change) -> Bool {
  booked = request.booked.classes
  match change {
    :move(at, room) => classes[at].room != room and room == booked[at].room
    :swap(a, b) => classes[a].room != classes[b].room
      and classes[a].room == booked[b].room
      and classes[b].room == booked[a].room
  }
}
