// Trades places between two classes, so that the one with the worst air needn't bear a whole cap.
import parallel
import ./caps
import ./day { Gym, Rerun, Schedule }
import ./equations
import ./halves { half_of_booking }
import ./overfull
import ./plan { Plan, keeps_seats_and_rooms }
import ./timetable { Class, People }

// One class gives up `given` places, and another takes `taken`.
data Terms { given: Size, taken: Size }
  where given >= 1 and (taken == given + 1 or taken == given == 1)

// One side of a trade: a class's position in the timetable, and the places that it would have.
data Side { at: Size, people: People }

// The giver loses `given` places and keeps at least half of its booking. The taker gains one more
// than that, or one for one while it has less than half, and stays within its booking.
spec fn is_trade(plan: Plan, giver: Int, taker: Int, given: Int, taken: Int) -> Bool {
  classes = plan.schedule.classes
  booked = plan.request.booked.classes
  0 <= giver < classes.size
    and 0 <= taker < classes.size
    and giver != taker
    and given >= 1
    and 2 * (classes[giver].people - given) >= booked[giver].people
    and classes[taker].people + taken <= booked[taker].people
    and (taken == given + 1
      or (given == 1 and taken == 1 and 2 * classes[taker].people < booked[taker].people))
}

// Every trade would put the day over the limit.
pub spec fn has_no_trade_left(plan: Plan) -> Bool {
  every given: Int {
    every taken: Int { has_none_on(plan, given, taken) }
  }
}

spec fn has_none_on(plan: Plan, given: Int, taken: Int) -> Bool {
  every giver, giving in plan.schedule.classes {
    every taker, taking in plan.schedule.classes {
      if is_trade(plan, giver, taker, given, taken) {
        fails_with(
          plan.request.gym,
          plan.schedule,
          giver,
          giving.people - given,
          taker,
          taking.people + taken,
        )
      }
    }
  }
}

// The day goes over the limit with these numbers in two classes, and the rest as it is.
spec fn fails_with(
  gym: Gym,
  schedule: Schedule,
  a: Int,
  a_people: Int,
  b: Int,
  b_people: Int,
) -> Bool {
  every trial: Schedule {
    if has_sizes(schedule, trial, a, a_people, b, b_people) {
      not equations.stays_within_limit(gym, trial)
    }
  }
}

spec fn has_sizes(
  was: Schedule,
  now: Schedule,
  a: Int,
  a_people: Int,
  b: Int,
  b_people: Int,
) -> Bool {
  now.fan_starts == was.fan_starts
    and now.classes.size == was.classes.size
    and every at, class in now.classes {
      class == (Class { ..was.classes[at], people: class.people })
        and class.people
          == if at == a { a_people } else if at == b { b_people } else { was.classes[at].people }
    }
}

// No fewer are seated, a class that lost places still has half of its booking, and nothing else
// has changed.
spec fn is_fair(was: Schedule, plan: Plan) -> Bool {
  now = plan.schedule
  now.fan_starts == was.fan_starts
    and now.classes.size == was.classes.size
    and now.classes.sum(class => Int(class.people)) >= was.classes.sum(class => Int(class.people))
    and every at, class in now.classes {
      class.start == was.classes[at].start
        and class.room == was.classes[at].room
        and (class.people >= was.classes[at].people
          or 2 * class.people >= plan.request.booked.classes[at].people)
    }
}

// Trades until no trade passes, and hands out any places that this frees. Returns true if there was
// a trade.
pub fn make_all(edit plan: Plan) -> Bool {
  claim plan.request == (old plan).request
  claim keeps_seats_and_rooms(plan.request, (old plan).schedule, plan.schedule)
  claim result or plan.schedule == (old plan).schedule
  claim has_no_trade_left(plan)

  var has_changed = false
  while make_some(edit plan) {
    has_changed = true
    while caps.restore_places(edit plan) {}
  }

  has_changed
}

// Trades that seat more come first, from the smallest up. This can't go on forever, since an even
// trade brings one class nearer to half and takes none below it.
fn make_some(edit plan: Plan) -> Bool {
  claim plan.request == (old plan).request
  claim is_fair((old plan).schedule, plan)
  claim if not result { identical(plan, old plan) and has_no_trade_left(plan) }

  booked = plan.request.booked.classes
  lost = List.filled_by(booked.size, at => booked[at].people - plan.schedule.classes[at].people)
  most_lost = lost.max() else return false
  for given in 1..most_lost {
    invariant identical(plan, old plan)
    invariant every tried in 1..given { has_none_on(plan, tried, tried + 1) }

    if make_on(edit plan, Terms { given, taken: given + 1 }) { return true }
  }

  make_on(edit plan, Terms { given: 1, taken: 1 })
}

fn make_on(edit plan: Plan, terms: Terms) -> Bool {
  claim plan.request == (old plan).request
  claim is_fair((old plan).schedule, plan)
  claim if not result {
    identical(plan, old plan) and has_none_on(plan, terms.given, terms.taken)
  }

  var has_changed = false
  while find(plan, terms) is some((giver, taker)) {
    invariant plan.request == (old plan).request and is_fair((old plan).schedule, plan)
    invariant has_changed or identical(plan, old plan)

    if not plan.adopt(with_both(plan.schedule, giver, taker)) {
      panic("a trade that's found passes")
    }

    has_changed = true
  }

  has_changed
}

fn with_both(take schedule: Schedule, a: Side, b: Side) -> Schedule {
  claim a.at == b.at or has_sizes(old schedule, result, a.at, a.people, b.at, b.people)

  schedule.with_people(a.at, a.people).with_people(b.at, b.people)
}

// Returns the giver and the taker of a trade that passes.
fn find(plan: Plan, terms: Terms) -> (Side, Side)? {
  claim if result is none { has_none_on(plan, terms.given, terms.taken) }
  claim if result is some((giver, taker)) {
    is_trade(plan, giver.at, taker.at, terms.given, terms.taken)
      and giver.people == plan.schedule.classes[giver.at].people - terms.given
      and taker.people == plan.schedule.classes[taker.at].people + terms.taken
  }

  classes = plan.schedule.classes
  in_time_order = List.filled_by(classes.size, at => Size(at)).sorted_by(at => classes[at].start)
  givers = in_time_order.filter_map(at => as_giver(plan, at, terms))
  takers = in_time_order.filter_map(at => as_taker(plan, at, terms))
  prove every at in 0..classes.size { in_time_order.has(at) }
  prove every at in 0..classes.size {
    if as_giver(plan, at, terms) is some(side) { givers.has(side) }
  }

  prove every at in 0..classes.size {
    if as_taker(plan, at, terms) is some(side) { takers.has(side) }
  }

  // Trying the givers and the takers in both orders leaves no trade out.
  prove every giver in 0..classes.size {
    every taker in 0..classes.size {
      if are_ruled_out(plan, givers, takers)
          and are_ruled_out(plan, takers, givers)
          and is_trade(plan, giver, taker, terms.given, terms.taken) {
        fails_with(
          plan.request.gym,
          plan.schedule,
          giver,
          classes[giver].people - terms.given,
          taker,
          classes[taker].people + terms.taken,
        )
      }
    }
  } by {
    giving = Side { at: giver, people: classes[giver].people - terms.given }
    taking = Side { at: taker, people: classes[taker].people + terms.taken }
    prove if as_taker(plan, taker, terms) is not none {
      is_ruled_out(plan.request.gym, plan.schedule, giving, taking)
        and is_ruled_out(plan.request.gym, plan.schedule, taking, giving)
    }
  }

  if givers.is_empty() or takers.is_empty() { return none }
  if find_pair(plan, givers, takers) is some(pair) { return pair }
  (taker, giver) = try find_pair(plan, takers, givers)
  (giver, taker)
}

fn as_giver(plan: Plan, at: Size, terms: Terms) -> Side? {
  people = plan.schedule.classes[at].people - terms.given
  if people < half_of_booking(plan, at) { return none }
  Side { at, people }
}

fn as_taker(plan: Plan, at: Size, terms: Terms) -> Side? {
  class = plan.schedule.classes[at]
  people = class.people + terms.taken
  if people > plan.request.booked.classes[at].people { return none }
  if terms.taken == terms.given and class.people >= half_of_booking(plan, at) { return none }
  if overfull.is_hopeless(plan.request.gym, Class { ..class, people }) { return none }
  Side { at, people }
}

// Returns one of `firsts` and a later one of `seconds` that pass together. Both are in time order,
// so that a trial only has to run from the start of its later class.
fn find_pair(plan: Plan, firsts: [Side], seconds: [Side]) -> (Side, Side)? {
  claim if result is some((first, second)) {
    firsts.has(first) and seconds.has(second) and first.at != second.at
  }

  claim if result is none { are_ruled_out(plan, firsts, seconds) }

  var rerun = Rerun.new(plan.request.gym, plan.schedule), branches = List<Rerun>()
  for first in firsts {
    invariant every branch in branches {
      branch.gym == plan.request.gym and branch.schedule == plan.schedule
    }

    rerun.run_until(plan.schedule.classes[first.at].start)
    branches.push(copy rerun)
  }

  partners = parallel.filled_by(firsts.size, at => find_second(branches[at], firsts[at], seconds))
  for at, first in firsts {
    if partners[at] is some(second) { return (first, second) }
  }

  none
}

spec fn are_ruled_out(plan: Plan, firsts: [Side], seconds: [Side]) -> Bool {
  every first in firsts {
    every second in seconds { is_ruled_out(plan.request.gym, plan.schedule, first, second) }
  }
}

// Either `second` doesn't come after `first`, or the day fails with both.
spec fn is_ruled_out(gym: Gym, schedule: Schedule, first: Side, second: Side) -> Bool {
  earlier = schedule.classes.get(first.at) else return false
  later = schedule.classes.get(second.at) else return false
  (later.start, second.at) <= (earlier.start, first.at)
    or fails_with(gym, schedule, first.at, first.people, second.at, second.people)
}

fn find_second(take rerun: Rerun, first: Side, seconds: [Side]) -> Side? {
  claim if result is some(second) { seconds.has(second) and second.at != first.at }
  claim if result is none {
    every second in seconds {
      is_ruled_out(old rerun.gym, old rerun.schedule, first, second)
    }
  }

  rerun.set_people(first.at, first.people)
  for second in seconds {
    start = rerun.schedule.classes[second.at].start
    if (start, second.at) <= (rerun.schedule.classes[first.at].start, first.at) { continue }
    if rerun.passes_with(second.at, second.people) { return second }
  }

  none
}
