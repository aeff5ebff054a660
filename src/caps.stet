// Finds attendance caps.
import ./day { Gym, Schedule }
import ./halves { Floors }
import ./measures
import ./plan { Plan, Request, has_same_rooms, keeps_seats_and_rooms, may_be_offered }

// Takes people out of whichever class has the worst air, until the day passes. That may take more
// than it has to, so follow it with `restore_places`.
pub fn cut_until_passing(request: Request, take draft: Schedule) -> Plan {
  claim result.request == request
  claim has_same_rooms(old draft.classes, result.schedule.classes)

  cut = cut_no_lower(request.gym, draft, :no_floors) else panic("an empty gym passes")
  Plan.of(request, cut) else panic("a draft's timetable is one that's allowed")
}

// Cuts in the same way, and returns none if the day still fails with every class at its floor.
pub fn cut_no_lower(gym: Gym, take draft: Schedule, floors: Floors) -> Schedule? {
  claim if result is some(cut) { has_same_rooms(old draft.classes, cut.classes) }

  loop {
    outcome = day.run(gym, draft)
    if outcome.is_within(gym.limit_ppm) { return draft }

    // The worst air is always in a room with people in it, since mixing only evens air out. Of two
    // classes with the same peak, the later may just have inherited it.
    peaks = measures.class_peaks(gym, outcome, draft.classes)
    worst = try List
      .filled_by(peaks.size, at => at)
      .filter(at => draft.classes[at].people > floors.of_class(at))
      .max_by(at => (peaks[at], -draft.classes[at].start))
    peak = peaks[worst]
    people = draft.classes[worst].people

    // Other classes may share the blame, so cut half of what would be needed if none did.
    over = peak - gym.limit_ppm
    share = if over > 0 { people * over / (peak - gym.outdoor_ppm) } else { 0 }
    draft.classes[worst].people = max(people - max(share / 2, 1), floors.of_class(worst))
  }
}

// One more person in any capped class would put the day over the limit. With sensors, so would any
// larger number that was booked.
pub spec fn has_no_spare_place(plan: Plan) -> Bool {
  every at in 0..plan.schedule.classes.size { is_full(plan, at) }
}

spec fn is_full(plan: Plan, at: Int) -> Bool {
  people = plan.schedule.classes[at].people
  every more in people + 1..plan.request.booked.classes[at].people + 1 {
    if more == people + 1 or plan.request.gym.control is :sensors {
      not day.passes(plan.request.gym, plan.schedule.with_people(at, more))
    }
  }
}

// Offers the capped classes more places, and returns true if any could take them.
pub fn restore_places(edit plan: Plan) -> Bool {
  claim plan.request == (old plan).request
  claim keeps_seats_and_rooms(plan.request, (old plan).schedule, plan.schedule)
  claim if not result {
    plan.schedule == (old plan).schedule and has_no_spare_place(plan)
  }

  if raise_caps(edit plan, reach: 1) { return true }

  // With sensors, a larger class can start a fan sooner or keep it running, and so pass where a
  // smaller one fails. That takes a rerun for every number, so it comes last.
  plan.request.gym.control is :sensors and raise_caps(edit plan, reach: Int.max_value())
}

spec fn is_full_within(plan: Plan, at: Int, reach: Int) -> Bool {
  people = plan.schedule.classes[at].people
  lost = plan.request.booked.classes[at].people - people
  every more in people + 1..people + min(lost, reach) + 1 {
    not day.passes(plan.request.gym, plan.schedule.with_people(at, more))
  }
}

// Raises each cap to the next number within reach that passes, and returns true if any had one.
fn raise_caps(edit plan: Plan, reach: Int) -> Bool {
  claim plan.request == (old plan).request
  claim keeps_seats_and_rooms(plan.request, (old plan).schedule, plan.schedule)
  claim if not result {
    identical(plan, old plan)
      and every at in 0..plan.schedule.classes.size { is_full_within(plan, at, reach) }
  }

  var has_changed = false
  for at in 0..plan.schedule.classes.size {
    if raise_cap(edit plan, at, reach) { has_changed = true }
  }

  has_changed
}

fn raise_cap(edit plan: Plan, at: Size, reach: Int) -> Bool {
  claim plan.request == (old plan).request
  claim keeps_seats_and_rooms(plan.request, (old plan).schedule, plan.schedule)
  claim if not result {
    identical(plan, old plan) and is_full_within(plan, at, reach)
  }

  people = plan.schedule.classes[at].people
  lost = plan.request.booked.classes[at].people - people
  for more in people + 1..people + min(lost, reach) + 1 {
    invariant identical(plan, old plan)
    invariant every tried in people + 1..more {
      not day.passes(plan.request.gym, plan.schedule.with_people(at, tried))
    }

    fuller = plan.schedule.with_people(at, more)
    prove may_be_offered(plan.request, fuller.classes)
    if plan.adopt(fuller) { return true }
  }

  false
}
