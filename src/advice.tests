import ./day
import ./drawn_gyms
import ./gym_file { GymFile, Time }
import ./loading
import ./measures
import ./plan { Remedy }
import ./planner
import ./saving
import ./samples { Booking, Sketch }
import ./test_files { passes, request_for }

const capped_with_warning = """
  Attendance caps
    Limit "Class 1" at 10:10 in "Studio" to 2, down from 9.

  Careful
    With a turnout of 1 for "Class 1" at 10:10 in "Studio", the fans react differently and the day fails.

  The whole day
  """

test "a cap comes with a warning if a smaller turnout fails" {
  bookings: List<Booking> = [Booking { people: 9 }, Booking { people: 10, gap: 15, minutes: 10 }]
  sketch = Sketch { door: 0, control: :sensors, limit: 1300, bookings }
  request = sketch.request(max_move: 0)
  capped = try Plan.of(request, request.booked.with_people(0, 2))
  expect describe(capped).starts_with(capped_with_warning)
}

test "turnouts that are in a row make a range, and the last item follows an or" {
  expect in_ranges([7]) == "7"
  expect in_ranges([3, 4]) == "3 to 4"
  expect in_ranges([3, 7]) == "3 or 7"
  expect in_ranges([0, 2, 4, 5, 6]) == "0, 2 or 4 to 6"
}

test "a warning names its own class, wherever that's listed" {
  bookings: List<Booking> = [Booking { people: 9 }, Booking { people: 10, gap: 15, minutes: 10 }]
  sketch = Sketch { door: 0, control: :sensors, limit: 1300, bookings }
  var request = sketch.request(max_move: 0)
  request.booked.classes.reverse()
  capped = try Plan.of(request, request.booked.with_people(1, 2))
  expect describe(capped).starts_with(capped_with_warning)
}

test "a class that isn't capped gets a warning if a smaller turnout fails" {
  // The plan counts on the first class to start the fan, and takes all 13 people to do it in time.
  first = Booking { minutes: 20, people: 13, effort: :light }
  bookings: List<Booking> = [first, Booking { minutes: 20, people: 12 }]
  sketch = Sketch { door: 0, control: :sensors, limit: 1400, bookings }
  request = sketch.request(max_move: 30)
  found = try planner.suggest(request, Remedy.all)
  expect found.places_lost() == 0
  expect not day.passes(request.gym, found.schedule.with_people(0, 12))
  expect describe(found).contains("turnout of 0 to 12 for")
}

test "a day that needs no change gets a warning if a smaller turnout fails" {
  bookings: List<Booking> = [Booking { people: 2 }, Booking { people: 10, gap: 15, minutes: 10 }]
  sketch = Sketch { door: 0, control: :sensors, limit: 1300, bookings }
  request = sketch.request(max_move: 0)
  advice = describe(try planner.suggest(request, Remedy.all))
  expect advice.starts_with("Nothing needs to change.") and advice.contains("turnout of 1")
}

test "classes with one name are told apart by their rooms and their booked times" {
  bookings: List<Booking> = [Booking {}, Booking {}, Booking { is_next_door: true }]
  sketch = Sketch { studio: 300, next_door: 300, door: 900, leak: 900, limit: 3000, bookings }
  var request = sketch.request(max_move: 30)
  for edit class in request.booked.classes { class.name = "Spin" }

  // The first class takes the second's time, and leaves its own to the one next door.
  var schedule = request.booked.with_people(0, 4).with_people(2, 5)
  for at in 0..2 { schedule.classes[at].start += 30 }
  changed = try Plan.of(request, schedule)
  expect move_lines(changed) == [
    `Move "Spin" at 10:10 in "Studio" to 10:40, 30 minutes later.`,
    `Move "Spin" at 10:40 in "Studio" to 11:10, 30 minutes later.`,
  ]

  expect cap_lines(changed) == [
    `Limit "Spin" at 10:10 in "Studio" (now at 10:40) to 4, down from 10.`,
    `Limit "Spin" at 10:10 in "Next door" to 5, down from 10.`,
  ]
}

test "a class that changes rooms is named as booked, with where it is now" {
  sketch = Sketch { next_door: 300, limit: 3000, bookings: [Booking {}] }
  var request = sketch.request(max_move: 30)
  request.booked.classes[0].usable_rooms = [true, true]
  var schedule = request.booked.with_people(0, 4)
  schedule.classes[0].room = 1
  (start, now) = each((610, `(now in "Next door")`), (620, `(now at 10:20 in "Next door")`))
  schedule.classes[0].start = start
  changed = try Plan.of(request, schedule)
  expect room_lines(changed) == [`Move "Class 1" at 10:10 in "Studio" to "Next door".`]
  expect cap_lines(changed)
    == ["Limit \"Class 1\" at 10:10 in \"Studio\" {now} to 4, down from 10."]
}

fn time(word: Str) -> Time {
  Time { minute: clock.parse(word.trim_chars(ascii_set(".,"))) else panic("it's a time") }
}

fn number(word: Str) -> Int {
  word.trim_chars(ascii_set(".,")).to_int() else panic("it's whole")
}

// Looks a class up in the timetable as it was booked. Only one may fit the words.
fn named_class(booked: GymFile, words: Str) -> Size {
  fitting = List.filled_by(booked.classes.size, at => at).filter(at => {
    class = booked.classes[at]
    words.contains("\"{class.name}\" at {class.start} in \"{class.room}\"")
  })

  expect fitting.size == 1
  fitting[0]
}

// Edits the file as a manager would, from the printed advice alone.
fn followed(written: GymFile, advice: Str) -> GymFile {
  var file = copy written
  for line in advice.lines() {
    if not line.has('"') or line.starts_with("  With a turnout") { continue }
    if line.starts_with("  Run ") {
      [_, name, rest] = line.split('"').list() else panic("a fan is named")
      ["in", "stage", stage, "from", from, "until", until] =
        rest.words().list() else panic("a start")
      edit fan = file.fans.first_where(fan => fan.name == name) else panic("the fan exists")
      fan.starts.push(gym_file.Run { from: time(from), until: time(until), stage: number(stage) })
      continue
    }

    (subject, some(change)) = line.cut_text(" to ") else panic("a move or a cap")
    at = named_class(written, subject)
    edit class = file.classes[at]
    match (subject.words().first() else "", change.words().list()) {
      ("Move", _) if change.starts_with("\"") => {
        [_, room, "."] = change.split('"').list() else panic("a room is named")
        if not (class.other_rooms else []).has(class.room) {
          class.other_rooms = (class.other_rooms else []) + [copy class.room]
        }

        class.room = gym_file.Name(room)
      }
      ("Move", [to, distance, "minutes", direction]) => {
        sign = if direction == "later." { 1 } else { -1 }
        expect time(to).minute == class.start.minute + sign * number(distance)
        class.start = time(to)
      }
      ("Limit", [cap, "down", "from", booked, ..]) => {
        expect class.people == number(booked)
        was = written.classes[at]
        ending = match (class.start == was.start, class.room == was.room) {
          (true, true) => ""
          (false, true) => " (now at {class.start})"
          (true, false) => " (now in \"{class.room}\")"
          (false, false) => " (now at {class.start} in \"{class.room}\")"
        }

        expect subject.ends_with("at {was.start} in \"{was.room}\"{ending}")
        expect line.contains("can't run") == (number(cap) == 0)
        class.people = number(cap)
      }
      else => panic("that's all the advice there is")
    }
  }

  file
}

test "following the printed advice for any gym file gives the saved file, which passes" (
  seed: u64,
  without: Remedy?,
) {
  set_time_limit(120s)
  written = if each(false, true) { drawn_gyms.draw_flexible(seed) } else { drawn_gyms.draw(seed) }
  request = request_for(written, max_move: 15)
  remedies = Remedy.all.filter(remedy => remedy is :caps or without != remedy)
  found = try planner.suggest(request, remedies)
  revised = followed(written, describe(found))
  expect revised == gym_file.parse(saving.revised(written, found).to_text())
  expect passes(revised)

  for at, class in written.classes {
    move = (revised.classes[at].start.minute - class.start.minute).abs()
    expect move % 5 == 0 and move <= if remedies.has(:breaks) and not class.fixed { 15 } else { 0 }
    if revised.classes[at].people != class.people {
      var fuller = copy revised
      fuller.classes[at].people += 1
      expect not passes(fuller)
    }
  }

  for at, fan in written.fans {
    added = revised.fans[at].starts[fan.starts.size..]
    expect remedies.has(:fans) or added.is_empty()
    expect added.all(run => written.opens.minute <= run.from.minute)
    expect added.all(run => run.until.minute <= written.closes.minute)
    for next in 1..added.size {
      expect added[next].from.minute - added[next - 1].until.minute >= 30
    }
  }
}

test "following the printed advice for fans on clocks gives the saved file, which passes" (
  seed: u64,
) {
  set_time_limit(120s)
  written = drawn_gyms.draw_clocked(seed)
  request = request_for(written, max_move: 15)
  found = try planner.suggest(request, Remedy.all)
  revised = followed(written, describe(found))
  expect revised == gym_file.parse(saving.revised(written, found).to_text())
  expect passes(revised)
}

// Reads words such as "0 to 1, 5 to 9 or 11" as the numbers that they name.
fn named_turnouts(words: Str) -> List<Int> {
  words.replace(" or ", ", ").split(',').list().flat_map(item => {
    (first, last) = item.trim().cut_text(" to ")
    List.filled_by(number(last else first) - number(first) + 1, step => number(first) + step)
  })
}

// Every fan watches every room, and the limit is the day's peak, so a fan that's late often shows.
fn only_just_passing(take file: GymFile) -> GymFile {
  for edit room in file.rooms { room.sensor_lag_seconds = room.sensor_lag_seconds else 600 }
  for edit fan in file.fans {
    if not fan.sensors.is_empty() { fan.sensors = file.rooms.map(room => room.name) }
  }

  (gym, booked) = loading.load(file)
  peaks = day.run(gym, booked).rooms.map(samples => measures.peak_ppm(samples))
  file.limit_ppm = (peaks.max() else panic("there's a room")) + 1
  file
}

test "the warnings for any gym file name all the turnouts that fail, and no others" (seed: u64) {
  set_time_limit(120s)
  drawn = GymFile { ..drawn_gyms.draw(seed), control: :sensors }
  written = if each(false, true) { only_just_passing(drawn) } else { drawn }
  request = request_for(written, max_move: 0)
  found = try planner.suggest(request, Remedy.all)
  revised = saving.revised(written, found)
  var failing = List<(Int, Int)>()
  for at, class in revised.classes {
    var emptier = copy revised
    for turnout in 0..class.people {
      emptier.classes[at].people = turnout
      if not passes(emptier) { failing.push((at, turnout)) }
    }
  }

  var warned = List<(Int, Int)>()
  for line in describe(found).lines() {
    rest = line.cut_text(" turnout of ").1 else continue
    for turnout in named_turnouts(rest.cut_text(" for ").0) {
      warned.push((named_class(written, line), turnout))
    }
  }

  expect warned == failing
}
