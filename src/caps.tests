import ./drawn_gyms
import ./loading
import ./samples { Sketch }
import ./gym_file

test "with timers, every turnout below a cap passes too" (sketch: Sketch) {
  request = Request {
    gym: Sketch { ..sketch, control: :timers }.gym(),
    booked: sketch.schedule(),
    max_move: 0,
  }

  plan = cut_until_passing(request, request.booked)
  for at, class in plan.schedule.classes {
    for people in 0..class.people {
      expect day.passes(request.gym, plan.schedule.with_people(at, people))
    }
  }
}

test "with timers, so does any mix of smaller turnouts, in any gym file" (seed: u64, absent: [u8]) {
  (gym, booked) = loading.load(gym_file.GymFile { ..drawn_gyms.draw(seed), control: :timers })
  request = Request { gym, booked, max_move: 0 }
  var schedule = cut_until_passing(request, booked).schedule
  for at, count in absent.first_items(booked.classes.size) {
    schedule.classes[at].people -= Int(count) % (schedule.classes[at].people + 1)
  }

  expect day.passes(gym, schedule)
}
