// The search for a gym whose fans have time clocks.
import ../breaks
import ../day { Schedule }
import ../plan {
  Plan, Remedy, Request, all_but_rooms, better, has_same_rooms, keeps_halves, seated, seats_more,
}
import ../time_clocks
import ./booked_rooms { seats_everyone }
import ./drafting { capped_to_pass }
import ./other_rooms
import ./settling { adjust_caps_and_rooms, is_finished, is_in_booked_rooms }

// What the other searches find for a gym with no clocks. `in_place` has no room changes, and `best`
// has any that are allowed and worth keeping.
pub data Unclocked { drafts: List<Schedule>, in_place: Plan?, best: Plan? }

pub spec fn is_found_for(request: Request, found: Unclocked) -> Bool {
  found.drafts.size > 0
    and (every draft in found.drafts { has_same_rooms(request.booked.classes, draft.classes) })
    and if found.in_place is some(plan) {
      plan.request.booked == request.booked and is_in_booked_rooms(plan)
    }
}

// Widens the plan that there would be without the clocks. More fan isn't always better air, so if
// that costs places or the whole plan, a search that keeps to the marks may take its place.
pub fn search(request: Request, unclocked: Unclocked, remedies: [Remedy]) -> Plan? {
  from request
  proved require is_found_for(request, unclocked)

  claim if remedies.has(:caps) and unclocked.in_place is not none { result is not none }
  claim if result is some(plan) { is_finished(request, plan, remedies.has(:rooms)) }
  claim if remedies.has(:breaks)
      and not breaks.has_no_single_move(request)
      and seats_everyone(request, unclocked.in_place) {
    seats_everyone(request, result)
  }

  on_marks = unclocked.drafts.map(draft => time_clocks.widen_added(request, draft))
  var in_place = fitted_to_marks(request, unclocked.in_place, all_but_rooms(remedies))
  if seats_more(unclocked.in_place, in_place) {
    in_place = better(in_place, booked_rooms.search(request, on_marks, remedies))
  }

  if not remedies.has(:rooms) { return in_place }
  with_room_changes(request, in_place, unclocked.best, on_marks, remedies)
}

// Room changes that were worth making in `unclocked` may not be once both plans are widened.
fn with_room_changes(
  request: Request,
  take in_place: Plan?,
  unclocked: Plan?,
  on_marks: [Schedule],
  remedies: [Remedy],
) -> Plan? {
  from request, in_place
  proved require remedies.has(:rooms)
  proved require if in_place is some(plan) { is_finished(request, plan, false) }

  claim if old in_place is some(before) {
    result is some(plan)
      and seated(plan.schedule) >= seated(before.schedule)
      and (is_in_booked_rooms(plan) or seated(plan.schedule) > seated(before.schedule))
      and keeps_halves(request, before.schedule, plan.schedule)
  }

  claim if result is some(plan) { is_finished(request, plan, true) }

  var moved = fitted_to_marks(request, unclocked, remedies)
  if moved is some(plan) and not other_rooms.is_worth_keeping(plan, in_place) { moved = none }
  if moved is not none and not seats_more(unclocked, moved) { return moved }
  better(moved, other_rooms.search(request, in_place, on_marks, remedies))
}

// Widens a plan's starts, and then changes only the caps and the rooms that the new air calls for.
// Returns none if the day now fails, and caps aren't allowed.
fn fitted_to_marks(request: Request, unclocked: Plan?, remedies: [Remedy]) -> Plan? {
  from request
  proved require if unclocked is some(plan) and not remedies.has(:rooms) {
    has_same_rooms(request.booked.classes, plan.schedule.classes)
  }

  claim if unclocked is not none and remedies.has(:caps) { result is not none }
  claim if result is some(plan) { is_finished(request, plan, remedies.has(:rooms)) }

  some(found) = unclocked else return none
  var plan = try capped_to_pass(request, time_clocks.widen_added(request, found.schedule), remedies)

  // A class only goes back to its room if that needs no move and no other start.
  rooms_alone = remedies.filter(remedy => remedy is :rooms)
  while adjust_caps_and_rooms(edit plan, rooms_alone) {}
  plan
}
