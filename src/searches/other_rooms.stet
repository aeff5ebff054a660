// The search that tries classes in the other rooms that were listed for them.
import parallel
import ../caps
import ../day { Schedule }
import ../halves { Floors }
import ../plan { Plan, Remedy, Request, keeps_halves, loses_no_places, seated, seats_more }
import ../rooms
import ./drafting { capped_to_pass, drafts_for }
import ./settling { is_finished, settle }

// `in_place` is the finished plan without room changes. It stands unless they seat more.
pub fn search(
  request: Request,
  take in_place: Plan?,
  drafts: [Schedule],
  remedies: [Remedy],
) -> Plan? {
  from request, in_place
  proved require remedies.has(:rooms)
  proved require if in_place is some(plan) { is_finished(request, plan, false) }

  claim if old in_place is some(before) {
    result is some(plan)
      and (plan.schedule == before.schedule or seated(plan.schedule) > seated(before.schedule))
      and keeps_halves(request, before.schedule, plan.schedule)
  }

  claim if result is some(plan) { is_finished(request, plan, true) }

  if loses_no_places(in_place) { return in_place }

  // The breaks that suit the booked rooms can get in the way of a swap, so the draft before the
  // last is tried too. It loses a tie.
  arranged = drafts.last_items(2).reversed().filter_map(draft => {
    schedule = rooms.arrange(request, draft, :no_floors, remedies)
    if schedule == draft { none } else { schedule }
  })

  if best_of(request, arranged, :no_floors, in_place, remedies) is some(boldest) {
    if is_worth_keeping(boldest, in_place) { return boldest }
    if in_place is some(before)
        and search_with_floors(request, boldest, before, drafts, remedies) is some(plan)
        and is_worth_keeping(plan, in_place) {
      return plan
    }
  }

  var plan = try in_place
  if not rooms.seat_more(edit plan, remedies) { return plan }
  while rooms.seat_more(edit plan, remedies) {}
  settle(edit plan, remedies)
  plan
}

// `in_place` is the plan without room changes. Another has to seat more, or as many if it has none
// either, and no class may fall below its floor for that.
pub fn is_worth_keeping(plan: Plan, in_place: Plan?) -> Bool {
  proved require if in_place is some(before) { plan.request == before.request }

  some(before) = in_place else return true
  gain = before.places_lost() - plan.places_lost()
  halves.keeps_floors(plan, before)
    and (gain > 0 or (gain == 0 and not has_room_changes(plan.request, plan.schedule)))
}

// Searches again, with floors, after `boldest` took a class below its own. Beginning with that plan
// keeps those of its changes that do no harm. But a move that made one fit can press on a class
// that's at its floor, so plain changes are tried afresh too.
fn search_with_floors(
  request: Request,
  boldest: Plan,
  in_place: Plan,
  drafts: [Schedule],
  remedies: [Remedy],
) -> Plan? {
  from request
  proved require remedies.has(:rooms) and in_place.request == request

  claim if result is some(plan) {
    is_finished(request, plan, true) and seated(plan.schedule) > seated(in_place.schedule)
  }

  floors = halves.floors_of(in_place)
  full = boldest.schedule.with_class_sizes(request.booked.classes.map(class => class.people))
  arranged = [
    rooms.arrange(request, full, floors, remedies),
    rooms.arrange(request, drafts.last_items(2)[0], floors, [:rooms]),
  ].filter(schedule => has_room_changes(request, schedule))
  best_of(request, arranged, floors, in_place, remedies)
}

// Finishes the plan that seats the most, and the first wins a tie. Settling is slow, so it's only
// done for a plan that's already ahead of `in_place`.
fn best_of(
  request: Request,
  arranged: [Schedule],
  floors: Floors,
  in_place: Plan?,
  remedies: [Remedy],
) -> Plan? {
  from request
  proved require remedies.has(:rooms)
  proved require if in_place is some(before) { before.request == request }

  claim if result is some(plan) { is_finished(request, plan, true) }
  claim if result is some(plan) and in_place is some(before) {
    seated(plan.schedule) > seated(before.schedule)
  }

  tries = parallel.map(arranged, draft => rearranged(request, draft, floors, remedies))
  plans = tries.filter_map(plan => plan)
  var plan = copy try plans.min_by(plan => plan.places_lost())
  if not seats_more(plan, in_place) { return none }
  settle(edit plan, remedies)
  plan
}

// Returns none if the room changes aren't enough with the caps that are allowed.
fn rearranged(request: Request, arranged: Schedule, floors: Floors, remedies: [Remedy]) -> Plan? {
  from request

  claim if result is some(plan) { plan.request == request }

  // The new rooms may call for other fans and breaks.
  retuned = try drafts_for(request, arranged.classes, remedies).last()
  is_better = rooms.cost_of(request, retuned, floors) < rooms.cost_of(request, arranged, floors)
  var chosen = if is_better { retuned } else { arranged }
  if remedies.has(:caps) { chosen = try caps.cut_no_lower(request.gym, chosen, floors) }
  var plan = try capped_to_pass(request, chosen, remedies)
  while rooms.seat_more(edit plan, remedies) {}
  plan
}

fn has_room_changes(request: Request, schedule: Schedule) -> Bool {
  schedule.classes.map(class => class.room) != request.booked.classes.map(class => class.room)
}
