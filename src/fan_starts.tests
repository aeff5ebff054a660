import ./building { Building }
import ./fans { Control, Controller, Fan }
import ./samples { Booking, Sketch }

// A class in the studio from 10:10 until 10:40, and two fans. Only the second one watches it.
fn watched_class(control: Control) -> Request {
  sketch = Sketch { control, limit: 3000, bookings: [Booking { people: 5 }] }
  var request = sketch.request(max_move: 0)
  edit gym = request.gym
  roof = copy gym.building.fans[0]
  some(controller) = roof.controller else panic("a sketch's fan has a sensor")
  other = Fan { ..roof, controller: Controller { ..controller, rooms: [1] } }
  gym.building = Building.new(gym.building.rooms, gym.building.constant_flows, [
    other,
    roof,
  ]) catch _ {
    panic("a sketch's flows balance")
  }

  request.booked.fan_starts = [[], []]
  request
}

const all_day = Run { from: 600, until: 750, stage: 2 }

test "a start that isn't needed only stays for a capped class that the fan's sensors watch" {
  request = watched_class(each(Control.all))
  var schedule = Schedule { ..request.booked, fan_starts: [[all_day], [all_day]] }
  is_capped = each(false, true)
  if is_capped { schedule.classes[0].people = 4 }
  var plan = try Plan.of(request, schedule)
  while trim(edit plan) {}

  is_kept = is_capped and request.gym.control is :sensors
  expect plan.schedule.fan_starts
    == [[], if is_kept { [Run { from: 610, until: 640, stage: 2 }] } else { [] }]
}

test "a start is slowed to a lower stage if that will do" {
  // A run of five minutes can't be shortened. The class adds 450 ppm with no fan, and 398 in
  // stage 1.
  sketch = Sketch { door: 0, limit: 800, bookings: [Booking { minutes: 5 }] }
  request = sketch.request(max_move: 0)
  fast = Run { from: 610, until: 615, stage: 2 }
  var plan = try Plan.of(request, Schedule { ..request.booked, fan_starts: [[fast]] })
  expect trim(edit plan)
  expect plan.schedule.fan_starts == [[Run { ..fast, stage: 1 }]]
}

test "the manager's own short pause isn't filled in" {
  own: List<Run> = [
    Run { from: 600, until: 605, stage: 1 },
    Run { from: 615, until: 620, stage: 1 },
  ]
  var request = Sketch {}.request(max_move: 0)
  request.booked.fan_starts = [own]
  var plan = try Plan.of(request, Schedule { classes: [], fan_starts: [own + [all_day]] })
  while trim(edit plan) {}
  expect plan.schedule == request.booked
}

test "a pause of 30 minutes isn't short, and a timer only counts while the fan follows it" {
  // The timer runs from 10:30 until 11:30.
  starts: List<Run> = [Run { from: 719, until: 720, stage: 1 }, Run { ..all_day, from: 749 }]
  timed = Sketch { has_timer: true }.gym()
  expect short_pauses(timed, 0, starts) == [(690, 719), (720, 749)]
  expect short_pauses(Gym { ..timed, control: :sensors }, 0, starts) == [(720, 749)]
  expect short_pauses(timed, 0, [Run { ..all_day, from: 720 }]).is_empty()
}

test "a fan on a clock is run all day, and then trimmed, from mark to mark" {
  // The class adds 72 ppm a minute, so it needs the fan from 10:25 until it ends at 10:40.
  sketch = Sketch { door: 0, fan: 900, bookings: [Booking { people: 8 }] }
  (step, from, until) = each((5, 625, 640), (20, 620, 640), (60, 600, 660))
  var request = sketch.request(max_move: 0)
  request.gym = sketch.gym_with_clock(step)
  draft = run_all_day(request.gym, request.booked)
  expect draft.fan_starts == [[Run { from: 600, until: 750.round_up(step), stage: 1 }]]
  var plan = try Plan.of(request, draft)
  while trim(edit plan) {}
  expect plan.schedule.fan_starts == [[Run { from, until, stage: 1 }]]
}
