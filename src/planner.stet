// Searches for a plan that passes, and that changes little. Running a fan bothers members the
// least, and a cap the most.
//
// There are three searches, and each goes on from the last: booked_rooms keeps every class in its
// room, other_rooms tries room changes, and clock_marks fits the answer to the fans' time clocks.
import ./breaks
import ./caps
import ./plan { Plan, Remedy, Request }
import ./rooms
import ./searches/booked_rooms { seats_everyone }
import ./searches/clock_marks { Unclocked }
import ./searches/drafting { drafts_for }
import ./searches/other_rooms
import ./searches/settling { is_finished, is_in_booked_rooms }
import ./time_clocks
import ./trades

// Returns none if no plan was found. There always is one if caps may be used.
pub fn suggest(request: Request, remedies: [Remedy]) -> Plan? {
  from request

  claim if remedies.has(:caps) { result is not none }
  claim if result is some(plan) { plan.request == request }
  claim if result is some(plan) { caps.has_no_spare_place(plan) }
  claim if result is some(plan) { trades.has_no_trade_left(plan) }
  claim if result is some(plan) and remedies.has(:rooms) {
    rooms.has_no_better_room(plan) and rooms.has_no_way_back(plan)
  }

  claim if result is some(plan) and not remedies.has(:rooms) { is_in_booked_rooms(plan) }

  // Nobody is turned away if moving one class would seat everyone.
  claim if remedies.has(:breaks) and not breaks.has_no_single_move(request) {
    seats_everyone(request, result)
  }

  if request.gym.building.fans.all(fan => fan.clock_step is none) {
    return search_without_clocks(request, remedies).best
  }

  unclocked = Request { ..copy request, gym: time_clocks.removed_from(request.gym) }

  // Clocks make no difference to a move, so one that seats everyone is found without them.
  proof time_clocks.clocks_change_no_move(request, unclocked)
  clock_marks.search(request, search_without_clocks(unclocked, remedies), remedies)
}

fn search_without_clocks(request: Request, remedies: [Remedy]) -> Unclocked {
  from request

  claim clock_marks.is_found_for(request, result)
  claim if remedies.has(:caps) { result.in_place is not none and result.best is not none }
  claim if remedies.has(:breaks) and not breaks.has_no_single_move(request) {
    seats_everyone(request, result.in_place) and seats_everyone(request, result.best)
  }

  claim if result.best is some(plan) { is_finished(request, plan, remedies.has(:rooms)) }

  drafts = drafts_for(request, request.booked.classes, remedies)
  in_place = booked_rooms.search(request, drafts, remedies)
  best = if remedies.has(:rooms) {
    other_rooms.search(request, in_place, drafts, remedies)
  } else {
    in_place
  }

  Unclocked { drafts, in_place, best }
}
