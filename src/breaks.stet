// Finds breaks between classes, by moving the ones that aren't fixed.
import parallel
import ./clock { Minute }
import ./day { Schedule }
import ./equations
import ./plan {
  Plan, Request, has_same_people, has_same_rooms, keeps_seats_and_rooms, may_be_offered,
}
import ./timetable { Class }
import ./trades

// Classes move by multiples of this many minutes.
const grid = 5

// No one class can move, by whole steps and within the rules, so that the day passes with everyone
// in and the rest as it was booked.
pub spec fn has_no_single_move(request: Request) -> Bool {
  every at in 0..request.booked.classes.size {
    every steps: Int {
      if steps != 0 { fails_if_moved(request, at, 5 * steps) }
    }
  }
}

spec fn fails_if_moved(request: Request, at: Int, minutes: Int) -> Bool {
  every trial: Schedule {
    if is_moved(request.booked, trial, at, minutes) and may_be_offered(request, trial.classes) {
      not equations.stays_within_limit(request.gym, trial)
    }
  }
}

spec fn is_moved(was: Schedule, now: Schedule, at: Int, minutes: Int) -> Bool {
  now.fan_starts == was.fan_starts
    and now.classes.size == was.classes.size
    and every other, class in now.classes {
      class == (Class { ..was.classes[other], start: class.start })
        and class.start == was.classes[other].start + if other == at { minutes } else { 0 }
    }
}

// Returns the shortest move of one class that seats everyone, whichever classes it goes past.
pub fn single_move(request: Request) -> Plan? {
  from request

  claim if result is none { has_no_single_move(request) }
  claim if result is some(plan) {
    plan.request == request
      and has_same_rooms(request.booked.classes, plan.schedule.classes)
      and has_same_people(request.booked.classes, plan.schedule.classes)
  }

  for steps in 1..request.max_move / grid + 1 {
    invariant every at in 0..request.booked.classes.size {
      every tried: Int {
        if 0 < tried.abs() < steps { fails_if_moved(request, at, 5 * tried) }
      }
    }

    for at in 0..request.booked.classes.size {
      if passing_move(request, at, steps * grid) is some(plan) { return plan }
      if passing_move(request, at, -steps * grid) is some(plan) { return plan }
    }
  }

  none
}

fn passing_move(request: Request, at: Size, minutes: Int) -> Plan? {
  from request

  claim if result is none { fails_if_moved(request, at, minutes) }
  claim if result is some(plan) {
    plan.request == request and is_moved(request.booked, plan.schedule, at, minutes)
  }

  trial = try moved_alone(request, request.booked, at, minutes)
  if not day.passes(request.gym, trial) { return none }
  Plan.of(request, trial) else panic("the manager's own starts are allowed")
}

// Puts a class this far from its booked time, if that's allowed with the others where they are.
fn moved_alone(request: Request, schedule: Schedule, at: Size, minutes: Int) -> Schedule? {
  start = try Minute.of(request.booked.classes[at].start + minutes)
  var moved = schedule
  moved.classes[at].start = start
  if request.allows(moved.classes) { moved } else { none }
}

// Gives each class in turn the move that helps the air most, until no move helps.
pub fn spread(request: Request, take draft: Schedule) -> Schedule {
  claim has_same_rooms(old draft.classes, result.classes)

  var excess = day.excess(request.gym, draft)
  while move_each(request, edit draft, edit excess, :keeping_order) {}
  draft
}

// Takes each class in turn past others, to the free time that helps the air most. `spread` has
// tried the times that keep the order. One round is all that there's time for in a large club.
pub fn reorder(request: Request, take draft: Schedule) -> Schedule {
  claim has_same_rooms(old draft.classes, result.classes)

  var excess = day.excess(request.gym, draft)
  _ = move_each(request, edit draft, edit excess, :past_others)
  draft
}

type Moves = keeping_order | past_others

// One round, in which each class makes the move that lowers `excess`, the draft's, the most. The
// first wins a tie. Returns true if any class moved.
fn move_each(request: Request, edit draft: Schedule, edit excess: i128, moves: Moves) -> Bool {
  claim has_same_rooms(old draft.classes, draft.classes)

  before = excess
  for at in 0..draft.classes.size {
    if excess == 0 { break }
    trials = match moves {
      :keeping_order => moves_keeping_order(request, draft, at)
      :past_others => moves_past_others(request, draft, at)
    }

    excesses = parallel.map(trials, trial => day.excess(request.gym, trial))
    best = excesses.find_min_by(amount => amount) else continue
    if excesses[best] < excess { (draft, excess) = (copy trials[best], excesses[best]) }
  }

  excess < before
}

// Returns the draft with each move of one class that's allowed, and that pushes others along.
fn moves_keeping_order(request: Request, draft: Schedule, at: Size) -> List<Schedule> {
  claim every trial in result { has_same_rooms(draft.classes, trial.classes) }

  // These are from the class's time in the draft. It may already be `max_move` to one side of its
  // booked time, and so twice that from the furthest time on the other.
  moves_up_to(2 * request.max_move)
    .filter_map(minutes => pushed(request, draft.classes, at, minutes, minutes.sign()))
    .filter(moved => request.allows(moved))
    .map(classes => Schedule { classes, fan_starts: copy draft.fan_starts })
}

// Returns the draft with one class at free times that lie beyond another class.
fn moves_past_others(request: Request, draft: Schedule, at: Size) -> List<Schedule> {
  claim every trial in result { has_same_rooms(draft.classes, trial.classes) }

  booked_start = request.booked.classes[at].start
  free = moves_up_to(request.max_move)
    .filter(minutes => goes_past_another(draft.classes, at, booked_start + minutes))
    .filter_map(minutes => moved_alone(request, draft, at, minutes))

  // A quiet afternoon has many times that are much alike, so those are sampled. The stride is odd,
  // since later and earlier times take turns.
  stride = 1 + 2 * (free.size / 24)
  free.chunks(stride).map(times => copy times[times.size - 1])
}

// Short moves come first, so that they win a tie.
fn moves_up_to(minutes: Int) -> List<Int> {
  List.filled_by(minutes / grid, at => (at + 1) * grid).flat_map(distance => [distance, -distance])
}

fn goes_past_another(classes: [Class], at: Size, start: Int) -> Bool {
  class = classes[at]
  classes.any(other => {
    class.shares_with(other) and min(class.start, start) < other.start < max(class.start, start)
  })
}

// Returns a timetable for each time at which a class could start, nearest first, with the classes
// around it pushed out of its way. Not all of them are allowed.
pub fn placements(request: Request, classes: [Class], at: Size) -> List<List<Class>> {
  claim every placed in result { has_same_people(classes, placed) }

  var found = List<List<Class>>()
  reach = request.max_move / grid
  starts =
    List.filled_by(2 * reach + 1, step => request.booked.classes[at].start + (step - reach) * grid)
  for start in starts.sorted_by(start => (start - classes[at].start).abs()) {
    var placed = copy classes
    placed[at].start = Minute.of(start) else continue
    if made_way(request, placed, at) is some(cleared) { found.push(cleared) }
  }

  found
}

// Pushes the classes on both sides of this one out of its way. One with the same start goes later.
pub fn made_way(request: Request, classes: [Class], at: Size) -> List<Class>? {
  pushed(request, try pushed(request, classes, at, 0, direction: 1), at, 0, direction: -1)
}

// Moves a class, along with each one that it would crowd, in its room or with its instructor, and
// those that they would crowd in turn. Their order stays the same. Returns none if one would leave
// the day.
fn pushed(
  request: Request,
  classes: [Class],
  at: Size,
  minutes: Int,
  direction: Int,
) -> List<Class>? {
  claim if result is some(moved) {
    has_same_rooms(classes, moved) and has_same_people(classes, moved)
  }

  var moved = copy classes
  ahead = List
    .filled_by(classes.size, other => other)
    .filter(other => other != at and (classes[other].start - classes[at].start) * direction >= 0)
    .sorted_by(other => classes[other].start * direction)

  moved[at].start = try Minute.of(classes[at].start + minutes)
  var pushers: List<Size> = [at]
  for next in ahead {
    var shortfall = 0
    for pusher in pushers {
      if not moved[pusher].shares_with(moved[next]) { continue }
      (first, second) = if direction > 0 { (pusher, next) } else { (next, pusher) }
      gap = moved[second].start - moved[first].end()
      shortfall = max(shortfall, request.least_gap(first, second) - gap)
    }

    if shortfall == 0 { continue }
    moved[next].start = try Minute.of(moved[next].start + shortfall.round_up(grid) * direction)
    pushers.push(next)
  }

  moved
}

// Brings each moved class as near to its booked time as the plan can bear, and returns true if any
// came nearer.
pub fn undo_moves(edit plan: Plan) -> Bool {
  proved require trades.has_no_trade_left(plan)

  claim trades.has_no_trade_left(plan)
  claim plan.request == (old plan).request
  claim keeps_seats_and_rooms(plan.request, (old plan).schedule, plan.schedule)
  claim result or plan.schedule == (old plan).schedule

  var has_changed = false
  for at in 0..plan.schedule.classes.size {
    booked = plan.request.booked.classes[at].start
    offset = plan.schedule.classes[at].start - booked
    for distance in 0..offset.abs() by grid {
      var proposal = plan.schedule
      proposal.classes[at].start = booked + distance * offset.sign()

      // Places matter more than short moves.
      prove trades.has_no_trade_left(plan)
      if plan.adopt(proposal) {
        has_changed = true

        // This may have made room for a trade, which the next move back could use up.
        _ = trades.make_all(edit plan)
        break
      }
    }
  }

  has_changed
}
