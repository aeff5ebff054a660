// Trades places between two classes, so that the one with the worst air needn't bear a whole cap.
import parallel
import ./caps
import ./day { Rerun }
import ./overfull
import ./plan { Plan }
import ./timetable { Class, People }

// One class gives up `given` places, and another takes `taken`.
data Terms { given: Size, taken: Size }

// One side of a trade: a class's position in the timetable, and the places that it would have.
data Side { at: Size, people: People }

// Trades until no trade passes, and hands out any places that this frees. Returns true if there was
// a trade.
pub fn make_all(edit plan: Plan) -> Bool {
  var has_changed = false
  while make_some(edit plan) {
    has_changed = true
    while caps.restore_places(edit plan) {}
  }

  has_changed
}

// Trades that seat more come first, from the smallest up. This can't go on forever, since an even
// trade brings one class nearer to half and takes none below it.
fn make_some(edit plan: Plan) -> Bool {
  booked = plan.request.booked.classes
  lost = List.filled_by(booked.size, at => booked[at].people - plan.schedule.classes[at].people)
  most_lost = lost.max() else return false
  for given in 1..most_lost {
    if make_on(edit plan, Terms { given, taken: given + 1 }) { return true }
  }

  make_on(edit plan, Terms { given: 1, taken: 1 })
}

fn make_on(edit plan: Plan, terms: Terms) -> Bool {
  var has_changed = false
  while find(plan, terms) is some((giver, taker)) {
    reduced = caps.with_people(plan.schedule, giver.at, giver.people)
    if not plan.adopt(caps.with_people(reduced, taker.at, taker.people)) {
      panic("a trade that's found passes")
    }

    has_changed = true
  }

  has_changed
}

// Returns the giver and the taker of a trade that passes.
fn find(plan: Plan, terms: Terms) -> (Side, Side)? {
  classes = plan.schedule.classes
  in_time_order = List.filled_by(classes.size, at => Size(at)).sorted_by(at => classes[at].start)
  givers = in_time_order.filter_map(at => as_giver(plan, at, terms))
  takers = in_time_order.filter_map(at => as_taker(plan, at, terms))
  if givers.is_empty() or takers.is_empty() { return none }
  if find_pair(plan, givers, takers) is some(pair) { return pair }
  (taker, giver) = try find_pair(plan, takers, givers)
  (giver, taker)
}

fn half_of_booking(plan: Plan, at: Size) -> Int {
  plan.request.booked.classes[at].people.ceil_div(2)
}

fn as_giver(plan: Plan, at: Size, terms: Terms) -> Side? {
  people = plan.schedule.classes[at].people - terms.given
  if people < half_of_booking(plan, at) { return none }
  Side { at, people }
}

fn as_taker(plan: Plan, at: Size, terms: Terms) -> Side? {
  class = plan.schedule.classes[at]
  people = class.people + terms.taken
  if people > plan.request.booked.classes[at].people { return none }
  if terms.taken == terms.given and class.people >= half_of_booking(plan, at) { return none }
  if overfull.is_hopeless(plan.request.gym, Class { ..class, people }) { return none }
  Side { at, people }
}

// Returns one of `firsts` and a later one of `seconds` that pass together. Both are in time order,
// so that a trial only has to run from the start of its later class.
fn find_pair(plan: Plan, firsts: [Side], seconds: [Side]) -> (Side, Side)? {
  var rerun = Rerun.new(plan.request.gym, plan.schedule), branches = List<Rerun>()
  for first in firsts {
    rerun.run_until(plan.schedule.classes[first.at].start)
    branches.push(copy rerun)
  }

  partners = parallel.filled_by(firsts.size, at => find_second(branches[at], firsts[at], seconds))
  for at, first in firsts {
    if partners[at] is some(second) { return (first, second) }
  }

  none
}

fn find_second(take rerun: Rerun, first: Side, seconds: [Side]) -> Side? {
  rerun.set_people(first.at, first.people)
  for second in seconds {
    start = rerun.schedule.classes[second.at].start
    if (start, second.at) <= (rerun.schedule.classes[first.at].start, first.at) { continue }
    rerun.run_until(start)
    var trial = copy rerun
    trial.set_people(second.at, second.people)
    if trial.passes() { return second }
  }

  none
}
