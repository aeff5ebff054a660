import ./drawn_gyms
import ./gym_file { GymFile }
import ./samples { Sketch }
import ./test_files { request_for }

test "with timers, every turnout below a cap passes too" (sketch: Sketch) {
  request = Sketch { ..sketch, control: :timers }.request(max_move: 0)
  plan = cut_until_passing(request, request.booked)
  for at, class in plan.schedule.classes {
    for people in 0..class.people {
      expect day.passes(request.gym, plan.schedule.with_people(at, people))
    }
  }
}

test "with timers, any mix of turnouts below the caps passes, in any gym file" (
  seed: u64,
  absent: [u8],
) {
  request = request_for(GymFile { ..drawn_gyms.draw(seed), control: :timers }, max_move: 0)
  var schedule = cut_until_passing(request, request.booked).schedule
  for at, count in absent.first_items(schedule.classes.size) {
    schedule.classes[at].people -= Int(count) % (schedule.classes[at].people + 1)
  }

  expect day.passes(request.gym, schedule)
}
