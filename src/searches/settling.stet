// How every search ends: it makes small changes to its plan until none helps.
import ../breaks
import ../caps
import ../fan_starts
import ../plan { Plan, Remedy, Request, has_same_rooms, keeps_seats }
import ../rooms
import ../trades

// What holds of the plan that any search returns.
pub spec fn is_finished(request: Request, plan: Plan, may_change_rooms: Bool) -> Bool {
  plan.request == request
    and is_settled(plan, may_change_rooms)
    and (may_change_rooms or is_in_booked_rooms(plan))
}

pub spec fn is_settled(plan: Plan, may_change_rooms: Bool) -> Bool {
  caps.has_no_spare_place(plan)
    and trades.has_no_trade_left(plan)
    and if may_change_rooms {
      rooms.has_no_better_room(plan) and rooms.has_no_way_back(plan)
    }
}

pub spec fn is_in_booked_rooms(plan: Plan) -> Bool {
  has_same_rooms(plan.request.booked.classes, plan.schedule.classes)
}

// Hands out the places that there are, and takes back the changes that aren't needed for them.
pub fn settle(edit plan: Plan, remedies: [Remedy]) {
  claim plan.request == (old plan).request and is_settled(plan, remedies.has(:rooms))
  claim keeps_seats(plan.request, (old plan).schedule, plan.schedule)
  claim remedies.has(:rooms) or has_same_rooms((old plan).schedule.classes, plan.schedule.classes)

  // With sensors, any change can make room for another, so go on until there's none.
  while adjust_caps_and_rooms(edit plan, remedies)
    or breaks.undo_moves(edit plan)
    or fan_starts.trim(edit plan) {}
}

// Raises caps, trades places, or changes rooms if that's allowed, and returns true if any of those
// helped. The other remedies may be used to bring a class back to its booked room.
pub fn adjust_caps_and_rooms(edit plan: Plan, remedies: [Remedy]) -> Bool {
  claim plan.request == (old plan).request
  claim keeps_seats(plan.request, (old plan).schedule, plan.schedule)
  claim remedies.has(:rooms) or has_same_rooms((old plan).schedule.classes, plan.schedule.classes)
  claim result or is_settled(plan, remedies.has(:rooms))

  if caps.restore_places(edit plan) or trades.make_all(edit plan) { return true }
  if not remedies.has(:rooms) { return false }

  // New rooms have already been tried with moves and fan starts, which is too slow to repeat here.
  rooms.seat_more(edit plan, [:rooms]) or rooms.undo_changes(edit plan, remedies)
}
