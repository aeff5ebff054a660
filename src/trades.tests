import ./day { Schedule }
import ./drawn_gyms
import ./plan { Remedy, Request }
import ./planner
import ./samples { Booking, Sketch }
import ./test_files { request_for }

// Tries every trade that README.md gives under "Who bears a cap", each on a whole day. Returns
// those that pass, as the giver, the taker and the number given.
fn passing_trades(request: Request, schedule: Schedule) -> List<(Int, Int, Int)> {
  var found = List<(Int, Int, Int)>()
  booked = request.booked.classes
  for giver, giving in schedule.classes {
    for taker, taking in schedule.classes {
      if giver == taker { continue }
      for given in 1..=giving.people {
        if 2 * (giving.people - given) < booked[giver].people { break }
        for taken in [given + 1, given] {
          may_be_even = given == 1 and 2 * taking.people < booked[taker].people
          if taken == given and not may_be_even { continue }
          if taking.people + taken > booked[taker].people { continue }
          var trial = copy schedule
          trial.classes[giver].people -= given
          trial.classes[taker].people += taken
          if day.run(request.gym, trial).is_within(request.gym.limit_ppm) {
            found.push((giver, taker, given))
          }
        }
      }
    }
  }

  found
}

test "no plan for any gym file leaves a trade that passes" (seed: u64, remedies: List<Remedy>) {
  set_time_limit(120s)
  request = request_for(drawn_gyms.draw(seed), max_move: 15)
  found = try planner.suggest(request, remedies + [:caps])
  expect passing_trades(request, found.schedule).is_empty()
}

test "no plan with room changes leaves a trade that passes" (seed: u64, remedies: List<Remedy>) {
  set_time_limit(120s)
  request = request_for(drawn_gyms.draw_flexible(seed), max_move: 15)
  found = try planner.suggest(request, remedies + [:rooms, :caps])
  expect passing_trades(request, found.schedule).is_empty()
}

test "trading from any caps leaves no trade, nobody below half and no fewer seated" (
  sketch: Sketch,
  absent: [samples.Turnout],
) {
  request = sketch.request(max_move: 0)
  var draft = request.booked
  for at, count in absent.first_items(draft.classes.size) {
    draft.classes[at].people -= count % (draft.classes[at].people + 1)
  }

  before = caps.cut_until_passing(request, draft)
  var after = copy before
  expect make_all(edit after) == not passing_trades(request, before.schedule).is_empty()
  expect passing_trades(request, after.schedule).is_empty()
  expect after.places_lost() <= before.places_lost()
  for at, class in after.schedule.classes {
    was = before.schedule.classes[at]
    expect class.start == was.start
    expect class.people >= was.people or 2 * class.people >= request.booked.classes[at].people
  }
}

// Each hard person adds 270 ppm to this sealed studio, and each moderate one 180.
fn sealed_studio(limit: samples.Limit, bookings: List<Booking>) -> Request {
  Sketch { door: 0, fan: 0, limit, bookings }.request(max_move: 0)
}

fn traded_from(request: Request, places: [People]) -> List<Int> {
  var schedule = request.booked
  for at, people in places { schedule.classes[at].people = people }
  var plan = Plan.of(request, schedule) else panic("the caps pass")
  _ = make_all(edit plan)
  plan.schedule.classes.map(class => Int(class.people))
}

test "a later class gives to an earlier one too, two for three, down to half rounded up" {
  (booked, expected) = each((4, [3, 2]), (5, [1, 3]))
  bookings: List<Booking> = [Booking { people: 3, effort: :moderate }, Booking { people: booked }]
  expect traded_from(sealed_studio(1480, bookings), [0, 4]) == expected
}

test "even trades stop when the taker reaches half or the giver is down to it" {
  // The studio holds eight.
  (giver, taker, expected) = each((8, 5, [5, 3]), (8, 4, [6, 2]), (13, 9, [7, 1]), (8, 1, [7, 1]))
  request = sealed_studio(2560, [Booking { people: giver }, Booking { people: taker }])
  expect traded_from(request, [8, 0]) == expected
}

test "a class can't trade with itself, or with one that nobody booked" {
  expect traded_from(sealed_studio(2560, []), []).is_empty()
  expect traded_from(sealed_studio(2560, [Booking { people: 6 }]), [4]) == [4]
  expect traded_from(sealed_studio(2560, [Booking { people: 6 }, Booking { people: 0 }]), [4])
    == [4, 0]
}
