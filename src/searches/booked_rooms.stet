// The search that leaves every class in its booked room.
import parallel
import ../breaks
import ../day { Schedule }
import ../plan {
  Plan, Remedy, Request, all_but_rooms, better, has_same_rooms, loses_no_places, seated,
}
import ./drafting { capped_to_pass }
import ./settling { is_finished, settle }

pub spec fn seats_everyone(request: Request, found: Plan?) -> Bool {
  found is some(plan) and seated(plan.schedule) >= seated(request.booked)
}

// Returns the best plan that the drafts lead to. The first wins a tie.
pub fn search(request: Request, drafts: [Schedule], remedies: [Remedy]) -> Plan? {
  from request
  proved require drafts.size > 0
    and every draft in drafts { has_same_rooms(request.booked.classes, draft.classes) }

  claim if remedies.has(:caps) { result is not none }
  claim if result is some(plan) { is_finished(request, plan, false) }
  claim if remedies.has(:breaks) and not breaks.has_no_single_move(request) {
    seats_everyone(request, result)
  }

  tries = parallel.map(drafts, draft => capped_to_pass(request, draft, remedies))
  plans = tries.filter_map(plan => plan)
  var best = copy plans.min_by(plan => plan.places_lost())
  if remedies.has(:breaks) and not loses_no_places(best) {
    best = better(best, reordered(request, drafts[drafts.size - 1], remedies))
  }

  var plan = try best
  settle(edit plan, all_but_rooms(remedies))
  plan
}

// Looks for a plan in which classes go past others. One move is best, if that seats everyone.
fn reordered(request: Request, draft: Schedule, remedies: [Remedy]) -> Plan? {
  from request

  if breaks.single_move(request) is some(plan) { return plan }
  schedule = breaks.reorder(request, draft)
  if schedule == draft { return none }
  capped_to_pass(request, schedule, remedies)
}
