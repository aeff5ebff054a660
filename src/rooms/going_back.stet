// Takes back the room changes that a plan doesn't need.
part of rooms

// Brings classes back to their booked rooms where the plan can bear it, and returns true if any
// came back.
pub fn undo_changes(edit plan: Plan, remedies: [Remedy]) -> Bool {
  claim plan.request == (old plan).request
  claim keeps_seats(plan.request, (old plan).schedule, plan.schedule)
  claim if not result { identical(plan, old plan) and has_no_way_back(plan) }

  all = changes(plan.request, plan.schedule.classes)
  var has_changed = false
  for at, change in all {
    invariant has_changed
      or (identical(plan, old plan) and every tried in all[..at] {
        if is_change(plan.request, plan.schedule.classes, tried) { is_no_way_back(plan, tried) }
      })

    if go_back(edit plan, change, remedies) {
      has_changed = true

      // This may have made room for a trade, which the next change back could use up.
      _ = trades.make_all(edit plan)
    }
  }

  has_changed
}

fn go_back(edit plan: Plan, change: Change, remedies: [Remedy]) -> Bool {
  claim plan.request == (old plan).request
  claim keeps_seats(plan.request, (old plan).schedule, plan.schedule)
  claim if not result {
    identical(plan, old plan)
      and if is_change(plan.request, plan.schedule.classes, change) { is_no_way_back(plan, change) }
  }

  if not leads_back(plan.request, plan.schedule.classes, change) { return false }
  ways = versions(plan.request, plan.schedule, change, remedies)
  for at, way in ways {
    invariant every tried in ways[..at] {
      if may_be_offered(plan.request, tried.classes)
          and tried.fan_starts == plan.schedule.fan_starts {
        not equations.stays_within_limit(plan.request.gym, tried)
      }
    }

    if plan.adopt(copy way) { return true }
  }

  false
}
