// Searches for a plan that passes, and that changes little. Running a fan bothers members the
// least, and a cap the most.
import parallel
import ./breaks
import ./caps
import ./day { Schedule }
import ./plan {
  Plan, Remedy, Request, better, has_same_rooms, keeps_halves, loses_no_places, seated, seats_more,
}
import ./rooms
import ./searches/drafting { capped_to_pass, drafts_for }
import ./searches/settling { adjust_caps_and_rooms, is_finished, is_in_booked_rooms, settle }
import ./time_clocks
import ./timetable { People }
import ./trades

// Returns none if no plan was found. There always is one if caps may be used.
pub fn suggest(request: Request, remedies: [Remedy]) -> Plan? {
  from request

  claim if remedies.has(:caps) { result is not none }
  claim if result is some(plan) { plan.request == request }
  claim if result is some(plan) { caps.has_no_spare_place(plan) }
  claim if result is some(plan) { trades.has_no_trade_left(plan) }
  claim if result is some(plan) and remedies.has(:rooms) {
    rooms.has_no_better_room(plan) and rooms.has_no_way_back(plan)
  }

  claim if result is some(plan) and not remedies.has(:rooms) { is_in_booked_rooms(plan) }

  // Nobody is turned away if moving one class would seat everyone.
  claim if remedies.has(:breaks) and not breaks.has_no_single_move(request) {
    seats_everyone(request, result)
  }

  if request.gym.building.fans.any(fan => fan.clock_step is not none) {
    return for_clocks(request, remedies)
  }

  drafts = drafts_for(request, request.booked.classes, remedies)
  in_place = without_room_changes(request, drafts, remedies)
  if not remedies.has(:rooms) { return in_place }
  with_room_changes(request, in_place, drafts, remedies)
}

// Widens the plan that there would be without the clocks. More fan isn't always better air, so if
// that costs places or the whole plan, a search that keeps to the marks may take its place.
fn for_clocks(request: Request, remedies: [Remedy]) -> Plan? {
  from request

  claim if remedies.has(:caps) { result is not none }
  claim if result is some(plan) { is_finished(request, plan, remedies.has(:rooms)) }
  claim if remedies.has(:breaks) and not breaks.has_no_single_move(request) {
    seats_everyone(request, result)
  }

  unclocked = Request { ..copy request, gym: time_clocks.removed_from(request.gym) }
  drafts = drafts_for(unclocked, request.booked.classes, remedies)
  on_marks = drafts.map(draft => time_clocks.widen_added(request, draft))

  // Clocks make no difference to a move, so if one seats everyone, `exact` loses no places.
  proof breaks.clocks_change_no_move(request, unclocked)
  exact = without_room_changes(unclocked, drafts, remedies)
  var in_place = widened(request, exact, all_but_rooms(remedies))
  if seats_more(exact, in_place) {
    in_place = better(in_place, without_room_changes(request, on_marks, remedies))
  }

  if not remedies.has(:rooms) { return in_place }
  exact_moved = with_room_changes(unclocked, exact, drafts, remedies)
  with_widened_room_changes(request, in_place, exact_moved, on_marks, remedies)
}

// Room changes that were worth making in `exact` may not be once both plans are widened.
fn with_widened_room_changes(
  request: Request,
  take in_place: Plan?,
  exact: Plan?,
  drafts: [Schedule],
  remedies: [Remedy],
) -> Plan? {
  from request, in_place
  proved require remedies.has(:rooms)
  proved require if in_place is some(plan) { is_finished(request, plan, false) }

  claim if old in_place is some(before) {
    result is some(plan)
      and seated(plan.schedule) >= seated(before.schedule)
      and (is_in_booked_rooms(plan) or seated(plan.schedule) > seated(before.schedule))
      and keeps_halves(request, before.schedule, plan.schedule)
  }

  claim if result is some(plan) { is_finished(request, plan, true) }

  var moved = widened(request, exact, remedies)
  if moved is some(plan) and not is_worth_keeping(plan, in_place) { moved = none }
  if moved is not none and not seats_more(exact, moved) { return moved }
  better(moved, with_room_changes(request, in_place, drafts, remedies))
}

// Widens a plan's starts, and then changes only the caps and the rooms that the new air calls for.
// Returns none if the day now fails, and caps aren't allowed.
fn widened(request: Request, exact: Plan?, remedies: [Remedy]) -> Plan? {
  from request
  proved require if exact is some(plan) { remedies.has(:rooms) or is_in_booked_rooms(plan) }
  proved require if exact is some(plan) { plan.request.booked == request.booked }

  claim if exact is not none and remedies.has(:caps) { result is not none }
  claim if result is some(plan) { is_finished(request, plan, remedies.has(:rooms)) }

  some(found) = exact else return none
  var plan = try capped_to_pass(request, time_clocks.widen_added(request, found.schedule), remedies)

  // A class only goes back to its room if that needs no move and no other start.
  rooms_alone = remedies.filter(remedy => remedy is :rooms)
  while adjust_caps_and_rooms(edit plan, rooms_alone) {}
  plan
}

// `in_place` is the plan without room changes. Another has to seat more, or as many if it has none
// either, and no class may fall below its floor for that.
fn is_worth_keeping(plan: Plan, in_place: Plan?) -> Bool {
  proved require if in_place is some(before) { plan.request == before.request }

  some(before) = in_place else return true
  gain = before.places_lost() - plan.places_lost()
  keeps_floors(plan, before)
    and (gain > 0 or (gain == 0 and not has_room_changes(plan.request, plan.schedule)))
}

// The fewest that room changes may leave in each class: half of its booking, or what it has without
// them if that's less.
fn floors_of(in_place: Plan) -> List<People> {
  List.filled_by(in_place.schedule.classes.size, at => {
    min(
      in_place.request.booked.classes[at].people.ceil_div(2),
      in_place.schedule.classes[at].people,
    )
  })
}

fn keeps_floors(plan: Plan, in_place: Plan) -> Bool {
  proved require plan.request == in_place.request

  claim result == keeps_halves(plan.request, in_place.schedule, plan.schedule)

  for at, floor in floors_of(in_place) {
    if plan.schedule.classes[at].people < floor { return false }
  }

  true
}

fn all_but_rooms(remedies: [Remedy]) -> List<Remedy> {
  remedies.filter(remedy => remedy is not :rooms)
}

fn without_room_changes(request: Request, drafts: [Schedule], remedies: [Remedy]) -> Plan? {
  from request
  proved require drafts.size > 0
    and every draft in drafts { has_same_rooms(request.booked.classes, draft.classes) }

  claim if remedies.has(:caps) { result is not none }
  claim if result is some(plan) { is_finished(request, plan, false) }
  claim if remedies.has(:breaks) and not breaks.has_no_single_move(request) {
    seats_everyone(request, result)
  }

  tries = parallel.map(drafts, draft => capped_to_pass(request, draft, remedies))
  plans = tries.filter_map(plan => plan)
  var best = copy plans.min_by(plan => plan.places_lost())
  if remedies.has(:breaks) and not loses_no_places(best) {
    best = better(best, reordered(request, drafts[drafts.size - 1], remedies))
  }

  var plan = try best
  settle(edit plan, all_but_rooms(remedies))
  plan
}

// Looks for a plan in which classes go past others. One move is best, if that seats everyone.
fn reordered(request: Request, draft: Schedule, remedies: [Remedy]) -> Plan? {
  from request

  if breaks.single_move(request) is some(plan) { return plan }
  schedule = breaks.reorder(request, draft)
  if schedule == draft { return none }
  capped_to_pass(request, schedule, remedies)
}

// `in_place` is the finished plan without room changes. It stands unless they seat more.
fn with_room_changes(
  request: Request,
  take in_place: Plan?,
  drafts: [Schedule],
  remedies: [Remedy],
) -> Plan? {
  from request, in_place
  proved require remedies.has(:rooms)
  proved require if in_place is some(plan) { is_finished(request, plan, false) }

  claim if old in_place is some(before) {
    result is some(plan)
      and (plan.schedule == before.schedule or seated(plan.schedule) > seated(before.schedule))
      and keeps_halves(request, before.schedule, plan.schedule)
  }

  claim if result is some(plan) { is_finished(request, plan, true) }

  if loses_no_places(in_place) { return in_place }

  // The breaks that suit the booked rooms can get in the way of a swap, so the draft before the
  // last is tried too. It loses a tie.
  no_floors = caps.no_floors(request)
  arranged = drafts.last_items(2).reversed().filter_map(draft => {
    schedule = rooms.arrange(request, draft, no_floors, remedies)
    if schedule == draft { none } else { schedule }
  })

  if best_of(request, arranged, no_floors, in_place, remedies) is some(boldest) {
    if is_worth_keeping(boldest, in_place) { return boldest }
    if in_place is some(before)
        and search_with_floors(request, boldest, before, drafts, remedies) is some(plan)
        and is_worth_keeping(plan, in_place) {
      return plan
    }
  }

  var plan = try in_place
  if not rooms.seat_more(edit plan, remedies) { return plan }
  while rooms.seat_more(edit plan, remedies) {}
  settle(edit plan, remedies)
  plan
}

// Searches again, with floors, after `boldest` took a class below its own. Beginning with that plan
// keeps those of its changes that do no harm. But a move that made one fit can press on a class
// that's at its floor, so plain changes are tried afresh too.
fn search_with_floors(
  request: Request,
  boldest: Plan,
  in_place: Plan,
  drafts: [Schedule],
  remedies: [Remedy],
) -> Plan? {
  from request
  proved require remedies.has(:rooms) and in_place.request == request

  claim if result is some(plan) {
    is_finished(request, plan, true) and seated(plan.schedule) > seated(in_place.schedule)
  }

  floors = floors_of(in_place)
  full = caps.with_all(boldest.schedule, request.booked.classes.map(class => class.people))
  arranged = [
    rooms.arrange(request, full, floors, remedies),
    rooms.arrange(request, drafts.last_items(2)[0], floors, [:rooms]),
  ].filter(schedule => has_room_changes(request, schedule))
  best_of(request, arranged, floors, in_place, remedies)
}

// Finishes the plan that seats the most, and the first wins a tie. Settling is slow, so it's only
// done for a plan that's already ahead of `in_place`.
fn best_of(
  request: Request,
  arranged: [Schedule],
  floors: [People],
  in_place: Plan?,
  remedies: [Remedy],
) -> Plan? {
  from request
  proved require remedies.has(:rooms)
  proved require if in_place is some(before) { before.request == request }

  claim if result is some(plan) { is_finished(request, plan, true) }
  claim if result is some(plan) and in_place is some(before) {
    seated(plan.schedule) > seated(before.schedule)
  }

  tries = parallel.map(arranged, draft => rearranged(request, draft, floors, remedies))
  plans = tries.filter_map(plan => plan)
  var plan = copy try plans.min_by(plan => plan.places_lost())
  if not seats_more(plan, in_place) { return none }
  settle(edit plan, remedies)
  plan
}

// Returns none if the room changes aren't enough with the caps that are allowed.
fn rearranged(request: Request, arranged: Schedule, floors: [People], remedies: [Remedy]) -> Plan? {
  from request

  claim if result is some(plan) { plan.request == request }

  // The new rooms may call for other fans and breaks.
  retuned = try drafts_for(request, arranged.classes, remedies).last()
  is_better = rooms.cost_of(request, retuned, floors) < rooms.cost_of(request, arranged, floors)
  var chosen = if is_better { retuned } else { arranged }
  if remedies.has(:caps) { chosen = try caps.cut_no_lower(request.gym, chosen, floors) }
  var plan = try capped_to_pass(request, chosen, remedies)
  while rooms.seat_more(edit plan, remedies) {}
  plan
}

fn has_room_changes(request: Request, schedule: Schedule) -> Bool {
  schedule.classes.map(class => class.room) != request.booked.classes.map(class => class.room)
}

spec fn seats_everyone(request: Request, found: Plan?) -> Bool {
  found is some(plan) and seated(plan.schedule) >= seated(request.booked)
}
