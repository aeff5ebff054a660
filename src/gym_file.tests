import ./test_files { evening }

fn refusal(old_text: Str, new_text: Str) -> Text {
  _ = parse(evening.replace(old_text, new_text)) catch e { return e.message }
  "accepted"
}

test "the example is read" {
  file = parse(evening)
  expect file.opens.minute == 960 and file.control == :timers and file.rooms.size == 3
  expect file.classes.map(class => class.fixed) == [false, true, false, false, true]
}

test "a value that doesn't fit is refused, with its line" {
  expect refusal(`"21:30"`, `"25:00"`) == `line 3: "closes": must be a time from 00:00 to 24:00`
  expect refusal(`"volume_m3": 260`, `"volume_m3": 0`)
    == `line 7: "rooms[0].volume_m3": must be 1 to 1000000`
  expect refusal(`"people": 14`, `"people": 14.5`)
    == `line 61: "classes[0].people": must be a whole number`
  expect refusal(`"light"`, `"lazy"`)
    == `line 64: "classes[3].effort": must be resting, light, moderate, hard or all_out`
  expect refusal(`"Stretch"`, `"a\u001b"`)
    == `line 64: "classes[3].name": can't be blank or hold control characters`
}

// If this were skipped, a class that was meant to be fixed could move.
test "a misspelled field is refused" {
  expect refusal(`"fixed"`, `"fxed"`)
    == `"classes[1]": line 62: fxed isn't allowed here. Did you mean fixed?`
}

test "a changeover is from 0 to 120 minutes" {
  (minutes, is_accepted) = each((-1, false), (0, true), (120, true), (121, false))
  expect refusal(`"outdoor_ppm": 420`, "\"changeover_minutes\": {minutes}")
    == if is_accepted { "accepted" } else { `line 4: "changeover_minutes": must be 0 to 120` }
}

test "a class that changes rooms keeps the booked one among its others, once" {
  var class = copy parse(evening).classes[0]
  class.other_rooms = ["Yoga", "Lobby"]
  class.move_to("Cycling")
  expect class.other_rooms == ["Yoga", "Lobby"]
  class.move_to("Yoga")
  class.move_to("Lobby")
  expect class.room == "Lobby" and class.other_rooms == ["Yoga", "Lobby", "Cycling"]
}

test "a file with no instructors, other rooms, changeover or clocks is saved with none" {
  field = each("instructor", "other_rooms", "changeover", "clock_step")
  expect not parse(evening).to_text().contains(field)
}

fn step_refusal(value: Str) -> Text {
  refusal(`"Yoga fan"`, "\"Yoga fan\", \"clock_step_minutes\": {value}")
}

test "a clock's step is one of six" {
  step = each(-5..=121)
  expect step_refusal("{step}")
    == if [5, 10, 15, 20, 30, 60].has(step) {
      "accepted"
    } else {
      `line 46: "fans[1].clock_step_minutes": must be 5, 10, 15, 20, 30 or 60`
    }
}

test "a step that isn't a whole number is refused by name, though other fields may be null" {
  value = each("7.5", `"15"`, "true", "null", "[15]", "99999999999999999999")
  expect step_refusal(value).contains(`"fans[1].clock_step_minutes"`)
  expect refusal(`"on_ppm": 900`, `"on_ppm": null`) == "accepted"
}
