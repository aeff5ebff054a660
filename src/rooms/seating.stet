// Changes rooms in a plan, where that seats more and costs no class a place.
part of rooms

// Makes the changes that let more people into capped classes, and returns true if there were any.
pub fn seat_more(edit plan: Plan, remedies: [Remedy]) -> Bool {
  claim plan.request == (old plan).request
  claim keeps_seats(plan.request, (old plan).schedule, plan.schedule)
  claim if result { seated(plan.schedule) > seated((old plan).schedule) }
  claim if not result { identical(plan, old plan) and has_no_better_room(plan) }

  if plan.places_lost() == 0 { return false }
  all = changes(plan.request, plan.schedule.classes)
  helps = parallel.map(all, change => version_that_seats_more(plan, change, remedies) is not none)

  var has_changed = false
  for at, change in all {
    invariant has_changed
      or (identical(plan, old plan) and every tried in all[..at] { is_no_better(plan, tried) })

    if not helps[at] { continue }

    // An earlier change may have taken the room.
    fuller = version_that_seats_more(plan, change, remedies) else continue
    if not plan.adopt(fuller) { panic("a room change that's found passes") }
    has_changed = true
    while caps.restore_places(edit plan) {}
  }

  has_changed
}

spec fn is_fuller(was: Schedule, now: Schedule) -> Bool {
  seated(now) > seated(was)
    and now.classes.size == was.classes.size
    and every at, class in now.classes { class.people >= was.classes[at].people }
}

fn version_that_seats_more(plan: Plan, change: Change, remedies: [Remedy]) -> Schedule? {
  claim if result is some(fuller) { is_fuller(plan.schedule, fuller) }
  claim if result is none { is_no_better(plan, change) }

  for version in versions(plan.request, plan.schedule, change, remedies) {
    if with_one_more(plan.request, version) is some(fuller) { return fuller }
  }

  none
}

// Returns a day that passes with one more person in one of the capped classes.
fn with_one_more(request: Request, schedule: Schedule) -> Schedule? {
  claim if result is some(fuller) { is_fuller(schedule, fuller) }
  claim if result is none { seats_no_more(request, schedule) }

  classes = schedule.classes
  in_time_order = List.filled_by(classes.size, at => Size(at)).sorted_by(at => classes[at].start)
  var rerun = Rerun.new(request.gym, schedule)
  for step, at in in_time_order {
    invariant every tried in in_time_order[..step] { takes_no_more(request, schedule, tried) }

    people = classes[at].people + 1
    if people > request.booked.classes[at].people { continue }
    if rerun.passes_with(at, people) { return schedule.with_people(at, people) }
  }

  none
}
