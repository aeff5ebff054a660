// Searches for a plan that passes, and that changes little. Running a fan bothers members the
// least, and a cap the most.
import ./breaks
import ./caps
import ./day { Schedule }
import ./fan_starts
import ./plan { Plan, Request }
import ./rooms
import ./trades

pub type Remedy = fans | breaks | rooms | caps

// Returns none if no plan was found. There always is one if caps may be used.
pub fn suggest(request: Request, remedies: [Remedy]) -> Plan? {
  from request

  claim if remedies.has(:caps) { result is not none }
  claim if result is some(plan) { plan.request == request }
  claim if result is some(plan) { caps.has_no_spare_place(plan) }
  claim if result is some(plan) { trades.has_no_trade_left(plan) }

  // Each draft goes further than the last, and is only chosen if that saves places.
  var drafts: List<Schedule> = [request.booked]
  if remedies.has(:fans) {
    drafts.push(fan_starts.run_all_day(request.gym, request.booked))
  }

  if remedies.has(:breaks) { drafts.push(breaks.spread(request, drafts[drafts.size - 1])) }
  drafts.dedup()

  plans = drafts.filter_map(draft => complete(request, draft, remedies))
  var best = try plans.min_by(plan => plan.places_lost())
  settle(edit best, may_change_rooms: false)

  // The plan without room changes is finished first, since they have to seat more than it does.
  if remedies.has(:rooms) and rooms.seat_more(edit best) {
    settle(edit best, may_change_rooms: true)
  }

  best
}

// Hands out the places that there are, and takes back the changes that aren't needed for them.
fn settle(edit plan: Plan, may_change_rooms: Bool) {
  // With sensors, any change can make room for another, so go on until there's none.
  while caps.restore_places(edit plan)
    or trades.make_all(edit plan)
    or (may_change_rooms and (rooms.seat_more(edit plan) or rooms.undo_changes(edit plan)))
    or breaks.undo_moves(edit plan)
    or fan_starts.trim(edit plan) {}
}

fn complete(request: Request, draft: Schedule, remedies: [Remedy]) -> Plan? {
  from request

  claim if remedies.has(:caps) { result is not none }
  claim if result is some(plan) { plan.request == request }

  if not remedies.has(:caps) { return Plan.of(request, draft) }
  var plan = caps.cut_until_passing(request, draft)
  while caps.restore_places(edit plan) {}
  _ = trades.make_all(edit plan)
  plan
}
