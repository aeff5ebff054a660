// Chooses rooms for a draft, before any class is capped.
part of rooms

// How far a day is over the limit with every class at its floor, and then the places that it's
// likely to lose, in millionths of a place.
pub data Cost { floor_excess: i128, likely_loss: Int }

pub Cost is Ordered

pub fn cost_of(request: Request, schedule: Schedule, floors: Floors) -> Cost {
  Cost {
    floor_excess: floors.excess(request.gym, schedule),
    likely_loss: likely_loss(request.gym, schedule),
  }
}

// Estimates the places that caps would cost, in millionths, by cutting each class in proportion to
// how far its air is over the limit. It's 0 just if the day passes.
fn likely_loss(gym: Gym, schedule: Schedule) -> Int {
  peaks = measures.class_peaks(gym, day.run(gym, schedule), schedule.classes)
  var millionths = 0
  for at, class in schedule.classes {
    over = peaks[at] - gym.limit_ppm
    if over <= 0 { continue }
    millionths += (1_000_000 * class.people * over).ceil_div(peaks[at] - gym.outdoor_ppm)
  }

  millionths
}

// Makes the changes that lower the cost most, with every class full, until none helps. Unlike
// `seat_more`, this can cost one class a few places to save more in another.
pub fn arrange(
  request: Request,
  take draft: Schedule,
  floors: Floors,
  remedies: [Remedy],
) -> Schedule {
  var least = cost_of(request, draft, floors)
  while least.likely_loss > 0 {
    all = changes(request, draft.classes)
    costs = parallel.map(all, change => {
      cheapest_version(request, draft, change, least, floors, remedies)?.0 else least
    })

    helpful = List.filled_by(all.size, at => at).filter(at => costs[at] < least)
    if helpful.is_empty() { break }

    // Several classes may want one room, so the best changes go first, and each is tried afresh.
    for at in helpful.sorted_by(at => costs[at]) {
      (cost, version) =
        cheapest_version(request, draft, all[at], least, floors, remedies) else continue
      (draft, least) = (version, cost)
    }
  }

  draft
}

// Returns the version that costs the least, if that's under `to_beat`.
fn cheapest_version(
  request: Request,
  draft: Schedule,
  change: Change,
  to_beat: Cost,
  floors: Floors,
  remedies: [Remedy],
) -> (Cost, Schedule)? {
  var least = to_beat, best: (Cost, Schedule)? = none
  for version in versions(request, draft, change, remedies) {
    millionths = likely_loss(request.gym, version)
    if least.floor_excess == 0 and millionths >= least.likely_loss { continue }
    cost = Cost { floor_excess: floors.excess(request.gym, version), likely_loss: millionths }
    if cost < least { (least, best) = (cost, some((cost, version))) }
  }

  best
}
