// These check plans against the rules under "Changeovers" and "Room changes" in README.md. They
// work on the gym file itself and with whole days, apart from the code that makes a plan.
import random
import ./drawn_gyms
import ./gym_file { GymFile, Time }
import ./loading
import ./planner
import ./saving
import ./test_files { passes, request_for, test_file }
import ./timetable { Effort, People }

fn planned(written: GymFile, remedies: [Remedy], max_move: plan.MaxMove = 15) -> GymFile? {
  request = request_for(written, max_move)
  saving.revised(written, try planner.suggest(request, remedies))
}

fn places(file: GymFile) -> Int { file.classes.sum(class => Int(class.people)) }

// Returns none if the classes share neither a room nor an instructor.
fn shared_gap(a: gym_file.Class, b: gym_file.Class) -> Int? {
  if a.room != b.room and (a.instructor is none or a.instructor != b.instructor) { return none }
  max(b.start.minute - a.start.minute - a.minutes, a.start.minute - b.start.minute - b.minutes)
}

fn keeps_rules(written: GymFile, file: GymFile) -> Bool {
  changeover = written.changeover_minutes else 0
  for a, booked in written.classes {
    class = file.classes[a]
    if booked.fixed and (class.room != booked.room or class.start != booked.start) { return false }
    if class.room != booked.room and not (booked.other_rooms else []).has(class.room) {
      return false
    }

    for b in 0..a {
      gap = shared_gap(class, file.classes[b]) else continue
      had = shared_gap(booked, written.classes[b]) else changeover
      if gap < changeover and gap < had { return false }
    }
  }

  true
}

// Returns the file with each one class in another room, and with each two swapped.
fn rearranged(file: GymFile) -> List<GymFile> {
  var found = List<GymFile>()
  for a, class in file.classes {
    for room in file.rooms {
      var moved = copy file
      moved.classes[a].room = copy room.name
      found.push(moved)
    }

    for b, other in file.classes[..a] {
      var swapped = copy file
      swapped.classes[a].room = copy other.room
      swapped.classes[b].room = copy class.room
      found.push(swapped)
    }
  }

  found.filter(trial => trial != file)
}

fn check_plan(written: GymFile, file: GymFile) {
  expect keeps_rules(written, file) and passes(file)
  for trial in rearranged(file) {
    if not keeps_rules(written, trial) { continue }
    var all_go_back = true
    for at, class in trial.classes {
      booked = written.classes[at]
      if class.room != file.classes[at].room and class.room != booked.room { all_go_back = false }
      if class.people == booked.people { continue }
      var fuller = copy trial
      fuller.classes[at].people += 1
      expect not passes(fuller)
    }

    expect not (all_go_back and passes(trial))
  }
}

test "a plan keeps every rule, and leaves no room change that seats more or goes back" (
  seed: u64,
  remedies: List<Remedy>,
) {
  set_time_limit(120s)
  written = drawn_gyms.draw_flexible(seed)
  if planned(written, remedies + [:rooms]) is some(file) { check_plan(written, file) }
}

fn check_halves(written: GymFile, in_place: GymFile, file: GymFile) {
  for at, class in file.classes {
    half = (written.classes[at].people + 1) / 2
    expect class.people >= min(half, in_place.classes[at].people)
  }
}

test "rooms only change if that's allowed, and seats more or makes the only plan" (
  seed: u64,
  without: Set<Remedy>,
) {
  set_time_limit(120s)
  written = drawn_gyms.draw_flexible(seed)
  remedies = Remedy.all.filter(remedy => remedy is not :rooms and not without.has(remedy))
  in_place = planned(written, remedies) else return
  expect keeps_rules(written, in_place)
  expect in_place.classes.map(class => class.room) == written.classes.map(class => class.room)
  file = try planned(written, remedies + [:rooms])
  expect file == in_place or places(file) > places(in_place)
  check_halves(written, in_place, file)
}

test "with clocks, a plan keeps every rule, and only changes rooms to seat more" (
  seed: u64,
  without: Set<Remedy>,
) {
  set_time_limit(120s)
  written = drawn_gyms.draw_clocked(seed)
  remedies = Remedy.all.filter(remedy => remedy is :fans | :rooms or not without.has(remedy))
  in_place = planned(written, remedies.filter(remedy => remedy is not :rooms))
  file = planned(written, remedies) else {
    var unclocked = copy written
    for edit fan in unclocked.fans { fan.clock_step_minutes = none }
    expect in_place is none and planned(unclocked, remedies) is none
    return
  }

  check_plan(written, file)
  some(before) = in_place else return
  has_changes = file.classes.map(class => class.room) != written.classes.map(class => class.room)
  expect places(file) >= places(before) + if has_changes { 1 } else { 0 }
  check_halves(written, before, file)
}

// Two sealed rooms, where each hard person adds 270 ppm to the small one and 90 to the main one.
// A moderate person adds two thirds of that, and there's room for 1,080.
fn two_studios(classes: List<gym_file.Class>) -> GymFile {
  GymFile {
    opens: Time { minute: 600 },
    closes: Time { minute: 720 },
    limit_ppm: 1500,
    rooms: [
      gym_file.Room { name: "Small", volume_m3: 200, sensor_lag_seconds: none },
      gym_file.Room { name: "Main", volume_m3: 600, sensor_lag_seconds: none },
    ],
    classes,
  }
}

fn class_in(room: gym_file.Name, people: People, effort: Effort) -> gym_file.Class {
  gym_file.Class {
    name: "Class",
    room,
    start: Time { minute: 630 },
    minutes: 30,
    people,
    effort,
    other_rooms: ["Small", "Main"],
  }
}

fn outline(file: GymFile?) -> Text {
  classes = (file else panic("there's a plan")).classes
  classes.map(class => "{class.people} at {class.start} in {class.room}").join(", ")
}

test "a swap is made if it costs one class less than it gains the other, and not for a tie" {
  (people, expected) = each(
    (11, "11 at 10:30 in Main, 6 at 10:30 in Small"),
    (10, "4 at 10:30 in Small, 12 at 10:30 in Main"),
  )

  written = two_studios([class_in("Small", people, :hard), class_in("Main", 12, :moderate)])
  expect outline(planned(written, [:rooms, :caps])) == expected
}

test "half of an odd booking is rounded up" {
  written = two_studios([class_in("Small", 12, :hard), class_in("Main", 13, :moderate)])
  expect outline(planned(written, [:rooms, :caps])) == "4 at 10:30 in Small, 13 at 10:30 in Main"
}

test "a class that's moved gives way to one that isn't, so that it keeps half" {
  // The main room has air for 12 hard people in all, and the small one for 4.
  early = gym_file.Class { ..class_in("Small", 12, :hard), start: Time { minute: 600 } }
  late = gym_file.Class { ..class_in("Main", 5, :hard), fixed: true }
  expect outline(planned(two_studios([early, late]), [:rooms, :caps]))
    == "9 at 10:00 in Main, 3 at 10:30 in Main"
}

test "classes still go round three rooms when a swap elsewhere has to be dropped" {
  // On the way round, the second class shares a room with the first, and would be under half.
  written = gym_file.parse(test_file("studios/three_go_round.json"))
  var without_swap = copy written
  for edit class in without_swap.classes[4..] { class.other_rooms = none }
  file = try planned(written, [:fans, :rooms, :caps])
  expect outline(file) == outline(planned(without_swap, [:fans, :rooms, :caps]))
  expect places(file) > places(try planned(written, [:fans, :caps]))
}

// Three studios that are booked for the same half hour, by more than they can hold. The class in
// the loft is fixed, but breathes the air of whichever is next door.
fn crowded(seed: u64) -> GymFile {
  var rng = random.new(seed), file = two_studios([])
  file.rooms.push(gym_file.Room { name: "Loft", volume_m3: 200, sensor_lag_seconds: none })
  file.rooms[0].volume_m3 = 40 + rng.below(200)
  file.classes = file.rooms.map(room => {
    class_in(room.name, 4 + rng.below(20), Effort.all[1 + rng.below(4)])
  })

  file.classes[2].fixed = true
  file.doors = [gym_file.Door { between: ("Small", "Loft"), m3_per_hour: rng.below(400) }]
  if rng.below(2) == 0 {
    file.fans = [gym_file.Fan { ..fan_in_main("North"), clock_step_minutes: 60 }]
  }

  file
}

test "room changes take no class below half, and no place from one that's below it" (
  seeds: [u64; 4],
) {
  set_time_limit(120s)
  for seed in seeds {
    written = crowded(seed)
    in_place = try planned(written, [:fans, :caps])
    check_halves(written, in_place, try planned(written, [:fans, :rooms, :caps]))
  }
}

test "a class that can't move into a gap pushes the one in its new room aside" {
  // The hard class ends at closing, and an instructor keeps it from starting sooner.
  last = Time { minute: 690 }
  hard = gym_file.Class { ..class_in("Small", 10, :hard), start: last, instructor: "Ana" }
  before = gym_file.Class {
    ..class_in("Small", 0, :light),
    start: Time { minute: 660 },
    fixed: true,
    instructor: "Ana",
  }

  gentle = gym_file.Class {
    ..class_in("Main", 2, :light),
    start: Time { minute: 665 },
    other_rooms: none,
  }

  written = GymFile { ..two_studios([hard, before, gentle]), changeover_minutes: 5 }
  expect planned(written, [:rooms]) is none
  expect outline(planned(written, [:rooms, :breaks]))
    == "10 at 11:30 in Main, 0 at 11:00 in Small, 2 at 10:55 in Main"
}

test "a class is pushed aside by one that comes into its room with the same start" {
  opening = Time { minute: 600 }
  hard = gym_file.Class { ..class_in("Small", 20, :hard), start: opening, minutes: 15 }
  gentle = gym_file.Class { ..class_in("Main", 2, :light), start: opening, other_rooms: none }
  expect outline(planned(two_studios([hard, gentle]), [:rooms, :breaks]))
    == "20 at 10:00 in Main, 2 at 10:15 in Main"
}

test "a swap is tried with the move that makes it fit" {
  // These are too long to share a room.
  hard = gym_file.Class { ..class_in("Small", 6, :hard), minutes: 60 }
  gentle = gym_file.Class {
    ..class_in("Main", 6, :light),
    start: Time { minute: 635 },
    minutes: 60,
  }

  after = gym_file.Class {
    ..class_in("Small", 0, :light),
    start: Time { minute: 690 },
    fixed: true,
  }

  written = two_studios([hard, gentle, after])
  expect planned(written, [:rooms]) is none
  expect outline(planned(written, [:rooms, :breaks]))
    == "6 at 10:30 in Main, 6 at 10:30 in Small, 0 at 11:30 in Small"
}

fn fan_in_main(name: gym_file.Name) -> gym_file.Fan {
  ducts: List<gym_file.Duct> = [
    gym_file.Duct { from: "outside", to: "Main", m3_per_hour: 1000 },
    gym_file.Duct { from: "Main", to: "outside", m3_per_hour: 1000 },
  ]

  gym_file.Fan { name, stages: [gym_file.Stage { watts: 100, on_ppm: none, off_ppm: none, ducts }] }
}

test "a room that's only better with both of its fans gets them, if they're allowed" {
  // The sealed room holds 12. The other holds 10 with one fan, and 20 with both.
  var written = two_studios([class_in("Small", 18, :hard)])
  written.rooms[0].volume_m3 = 600
  written.rooms[1].volume_m3 = 50
  written.fans = [fan_in_main("North"), fan_in_main("South")]
  expect outline(planned(written, [:rooms, :caps])) == "12 at 10:30 in Small"
  file = try planned(written, [:rooms, :fans])
  expect outline(file) == "18 at 10:30 in Main"
  expect file.fans.all(fan => fan.starts.size == 1 and fan.starts[0].from.minute >= 630)
}

test "a swap isn't missed because of breaks that suited the booked rooms" {
  written = gym_file.parse(test_file("studios/breaks_in_the_way.json"))
  var by_hand = copy written
  by_hand.classes[0].room = "B"
  by_hand.classes[3].room = "A"
  expect places(try planned(written, Remedy.all, max_move: 30))
    >= places(try planned(by_hand, [:breaks, :caps], max_move: 30))
}

test "a class goes back to its room if a break will do there" {
  first = gym_file.Class { ..class_in("Small", 8, :hard), start: Time { minute: 600 }, fixed: true }
  var written = two_studios([first, class_in("Small", 8, :hard)])
  written.doors = [gym_file.Door { between: ("Small", "outside"), m3_per_hour: 700 }]
  request = request_for(written, max_move: 30)
  var schedule = request.booked
  schedule.classes[1].room = 1
  var plan = try Plan.of(request, schedule)
  expect not undo_changes(edit plan, [:rooms])
  expect undo_changes(edit plan, [:rooms, :breaks])
  expect plan.schedule.classes[1].room == 0 and plan.schedule.classes[1].start > 630
}

test "classes that aren't on together swap too, when neither could share the other's room" {
  early = gym_file.Class { ..class_in("Small", 12, :hard), start: Time { minute: 600 } }
  late = gym_file.Class { ..class_in("Main", 12, :light), start: Time { minute: 660 } }
  expect outline(planned(two_studios([early, late]), [:rooms]))
    == "12 at 10:00 in Main, 12 at 11:00 in Small"
}

test "the likely loss of places is 0 just if the day passes" (seed: u64) {
  (gym, booked) = loading.load(drawn_gyms.draw(seed))
  expect (likely_loss(gym, booked) == 0) == day.passes(gym, booked)
}
