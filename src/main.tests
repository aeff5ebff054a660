// These tests run the real main on a simulated machine.
import csv
import server/scenarios { CommandResult, run_command }
import ./test_files { evening, test_file }

fn with_gym(contents: Str, scene: fn()) {
  scenarios.run(main, autostart: false, files: [("gym.json", contents)], scene)
}

// Runs a command on NAME.json, and expects it to print NAME.txt.
fn check_output(name: Str, command: Str, exit_code: u8 = 0) {
  with_gym(test_file("{name}.json"), () => {
    expect run_command(command) == CommandResult { exit_code, stdout: test_file("{name}.txt") }
  })
}

const readme: Str = embed "../README.md"
const readme_gym: Str = embed "../examples/studio.json"

test "the example in README.md runs as shown" with scenarios {
  expect readme.contains(readme_gym)
  with_gym(readme_gym, () => {
    for (command, exit_code) in [
      ("simulate gym.json", 1),
      ("suggest gym.json --out plan.json", 0),
    ] {
      result = run_command(command)
      shown = result.stdout.lines().map(line => if line.is_empty() { "" } else { "    {line}" })
      expect result.exit_code == exit_code and readme.contains(":\n\n{shown.join("\n")}\n\n")
    }

    expect run_command("simulate plan.json").exit_code == 0
  })
}

test "simulate blames a class that's spoiled by its neighbors" with scenarios {
  with_gym(evening, () => {
    expect run_command("simulate gym.json")
      == CommandResult { exit_code: 1, stdout: test_file("expected/simulate.txt") }
  })
}

test "simulate exits with 1 if the day fails on sensors, and names the rooms" with scenarios {
  check_output("commands/failing_day", "simulate gym.json --control sensors", exit_code: 1)
}

test "simulate exits with 0 if the day passes" with scenarios {
  with_gym(evening.replace(`"limit_ppm": 1500`, `"limit_ppm": 2200`), () => {
    expect run_command("simulate gym.json").exit_code == 1
    result = run_command("simulate gym.json --control sensors")
    expect result.exit_code == 0 and result.stdout.ends_with("Every room stays within the limit.\n")
  })
}

test "unbalanced airflows are refused, with the room named" with scenarios {
  with_gym(evening.replace("1400", "1300"), () => {
    stderr = `freshair: the airflows in "Cycling" don't balance with "Cycling fan" in stage 2: `
      + "1810 m3/h comes in and 1710 goes out\n"
    expect run_command("simulate gym.json") == CommandResult { exit_code: 2, stderr }
  })
}

test "suggest refuses a fan that blows air into a room with no way out" with scenarios {
  with_gym(test_file("commands/unbalanced.json"), () => {
    stderr = `freshair: the airflows in "Yoga" don't balance with "Cycling fan" in stage 1: `
      + "560 m3/h comes in and 360 goes out\n"
    expect run_command("suggest gym.json") == CommandResult { exit_code: 2, stderr }
  })
}

test "a missing file or a wrong option exits with 2" with scenarios {
  with_gym(evening, () => {
    expect run_command("simulate x")
      == CommandResult { exit_code: 2, stderr: "freshair: \"x\": no such file or folder\n" }
    expect run_command("simulate gym.json --control magic").exit_code == 2
  })
}

test "compare sets timers beside sensors" with scenarios {
  with_gym(evening, () => {
    expect run_command("compare gym.json")
      == CommandResult { stdout: test_file("expected/compare.txt") }
  })
}

test "compare prefers the control that passes to the one that uses less energy" with scenarios {
  check_output("commands/only_timers", "compare gym.json")
}

test "compare counts a timer's running outside opening hours" with scenarios {
  check_output("energy/long_timer", "compare gym.json")
}

test "compare counts a start before opening, and a sensor's running after closing" with scenarios {
  check_output("energy/past_closing", "compare gym.json")
}

test "the CSV has a row for each minute, with the air, the sensors and the fans" with scenarios {
  check_output("commands/csv", "simulate gym.json --csv")
}

test "the CSV shows that the air is far ahead of the sensor that starts the fan" with scenarios {
  with_gym(evening, () => {
    output = run_command("simulate gym.json --control sensors --csv").stdout
    rows = csv.rows(output, ',')
    expect rows.size == 1 + 330
    expect rows[0].join(",")
      == "time,Cycling ppm,Cycling sensor,Yoga ppm,Yoga sensor,Lobby ppm,"
        + "Cycling fan stage,Yoga fan stage"
    expect rows[1].join(",") == "16:00,420,420,420,420,420,0,0"
    start = rows.find_where(row => row[6] == "1") else panic("the fan starts")
    expect rows[start - 1][2].to_int() is some(reading) and reading < 900
    expect rows[start][2].to_int() is some(reading) and reading >= 900
    expect rows[start][1].to_int() is some(air) and air > 1300
  })
}

test "suggest lists its changes, and the day that they give" with scenarios {
  with_gym(evening, () => {
    expect run_command("suggest gym.json")
      == CommandResult { stdout: test_file("expected/suggest.txt") }
    expect not run_command("suggest gym.json --max-move 0").stdout.contains("Breaks")
  })
}

test "suggest exits with 1 if the allowed remedies aren't enough" with scenarios {
  with_gym(evening, () => {
    stdout = "No plan was found that keeps the day within the limit without attendance caps.\n"
    expect run_command("suggest gym.json --only fans --only breaks")
      == CommandResult { exit_code: 1, stdout }
  })
}

test "suggest finds no plan without caps for a class that's too large for its fan" with scenarios {
  check_output("commands/no_plan", "suggest gym.json --only fans --only breaks", exit_code: 1)
}

const stretch_warning = "Careful\n"
  + `  With a turnout of 0 to 1 for "Stretch" at 17:15 in "Yoga", `
  + "the fans react differently and the day fails.\n\n"

test "a saved plan reruns to the day that was promised, under the same control" with scenarios {
  (control, warnings) = each(("timers", ""), ("sensors", stretch_warning))
  with_gym(evening, () => {
    promised = run_command("suggest gym.json --control {control} --out plan.json").stdout
    rerun = run_command("simulate plan.json")
    expect rerun.exit_code == 0 and rerun.stdout.starts_with("Fans on {control}")
    expect promised.ends_with(rerun.stdout)
    expect run_command("suggest plan.json").stdout
      == "Nothing needs to change.\n\n{warnings}{rerun.stdout}"
  })
}

test "the gym's own file is never replaced, and a save that fails is reported" with scenarios {
  with_gym(evening, () => {
    stderr = "freshair: --out would replace the gym's own file\n"
    expect run_command("suggest gym.json --only caps --out ./gym.json")
      == CommandResult { exit_code: 2, stderr }
    expect scenarios.read_file("gym.json") == evening
    expect run_command("suggest gym.json --only caps --out nowhere/plan.json").exit_code == 3
  })
}

test "--out can't name the gym's own file when every remedy is allowed" with scenarios {
  gym = test_file("commands/failing_day.json")
  with_gym(gym, () => {
    stderr = "freshair: --out would replace the gym's own file\n"
    expect run_command("suggest gym.json --out ./gym.json")
      == CommandResult { exit_code: 2, stderr }
    expect scenarios.read_file("gym.json") == gym
  })
}

test "one ppm over the limit for a moment is reported, and exactly at it passes" with scenarios {
  // Ten people exhale 540 liters in half an hour, which takes this sealed room to 3,100 ppm.
  (limit, exit_code, air, verdict) = each(
    ("3100", 0, "3100  ok\n", "\nEvery room stays within the limit.\n"),
    ("3099", 1, "3100  1 min over\n", "\nOver the limit: Cellar.\n"),
  )

  with_gym(test_file("cellar.json").replace("3100", limit), () => {
    result = run_command("simulate gym.json")
    expect result.exit_code == exit_code
    expect result.stdout.contains(air) and result.stdout.ends_with(verdict)
  })
}

test "no class moves by more than half an hour, unless that's allowed" with scenarios {
  // A fixed class fills the cellar just before this one, and only a break of 35 minutes clears it.
  later = `{"name": "Late", "room": "Cellar", "start": "9:30", "minutes": 30, "people": 10, "effort": "hard"}`
  gym = test_file("cellar.json")
    .replace(`"closes": "9:30"`, `"closes": "12:00"`)
    .replace(
      `"limit_ppm": 3100`,
      `"limit_ppm": 1860, "doors": [{"between": ["Cellar", "outside"], "m3_per_hour": 600}]`,
    )
    .replace(`"hard"}`, "\"hard\", \"fixed\": true}, {later}")
  with_gym(gym, () => {
    expect run_command("suggest gym.json --only breaks").exit_code == 1
    expect run_command("suggest gym.json --only breaks --max-move 35").stdout
      .contains("35 minutes later")
  })
}

test "a class moves past a fixed one to seat everyone, and no further than it needs to"
    with scenarios {
  options = each("--max-move 120", "--max-move 90", "--max-move 1440 --only breaks")
  with_gym(test_file("breaks/past_fixed.json"), () => {
    expect run_command("suggest gym.json {options}")
      == CommandResult { stdout: test_file("breaks/past_fixed.txt") }
    expect run_command("suggest gym.json --max-move 89 --only breaks").exit_code == 1
  })
}

test "classes go past fixed ones where that takes two moves and a fan start" with scenarios {
  // Each studio is as in past_fixed.json, but the loft has a fan in place of the door.
  with_gym(test_file("breaks/two_studios.json"), () => {
    expect changes("--max-move 120") == [
      `Run "Loft fan" in stage 1 from 17:40 until 19:00.`,
      `Move "Spin" at 17:00 in "Studio" to 18:30, 90 minutes later.`,
      `Move "Boxing" at 17:00 in "Loft" to 18:30, 90 minutes later.`,
    ]
  })
}

test "a class isn't capped if it passes when it's full, even if fewer would fail" with scenarios {
  // Once "Early" is capped, four or five in "Late" let the fan stop, and it starts again too late.
  // Six or more keep it running.
  with_gym(test_file("slow_sensor.json"), () => {
    advice = run_command("suggest gym.json --only caps").stdout
    expect advice.lines().filter(line => line.contains("Limit"))
      == [`  Limit "Early" at 17:00 in "Studio" to 4, down from 6.`]
    expect advice.contains(`With a turnout of 4 to 5 for "Late"`)
  })
}

test "a warning names every turnout that fails" with scenarios {
  check_output("turnouts/scattered", "suggest gym.json")
}

test "suggest trades places between classes" with scenarios {
  (name, command) = each(
    ("downwind", "suggest gym.json --only caps"),
    ("giver_keeps_half", "suggest gym.json --only caps"),
    ("two_for_three", "suggest gym.json --only caps"),
    ("even", "suggest gym.json --only caps"),
    ("cancelled", "suggest gym.json --only caps"),
    ("same_room", "suggest gym.json --only caps"),
    ("sensors", "suggest gym.json --only caps"),
    ("fan_start", "suggest gym.json"),
  )

  check_output("trades/{name}", command)
}

test "a trade that one trim opens is made before the next trim can close it" with scenarios {
  // Starting "Through" later keeps the sprinters' air out of the hall. If "Roof" were trimmed next,
  // it would use that up, and leave the boxers at 8.
  with_gym(test_file("trades/while_trimming.json"), () => {
    advice = run_command("suggest gym.json --only fans --only caps").stdout
    expect advice.lines().filter(line => line.contains("Limit"))
      == [`  Limit "Boxing" at 17:30 in "Hall" to 9, down from 18.`]
  })
}

test "every command refuses an instructor who's in two places" with scenarios {
  command = each("simulate", "compare", "suggest")
  with_gym(test_file("studios/two_places.json"), () => {
    stderr = `freshair: "Pilates" at 17:00 in "Small" and "Dance" at 17:44 in "Main" overlap, `
      + "and \"Coach A\" teaches both\n"
    expect run_command("{command} gym.json") == CommandResult { exit_code: 2, stderr }
  })
}

test "a class isn't moved onto another that has its instructor in another spelling" with scenarios {
  (first, second) =
    each(("Işık", "IŞIK"), ("O'Neil", "O’Neil"), ("Νίκος", "ΝΙΚΟΣ"), ("Ann Lee", "Ann  Lee"))

  gym = test_file("studios/two_spellings.json").replace("Işık", first).replace("IŞIK", second)
  with_gym(gym, () => {
    expect run_command("suggest gym.json --out plan.json")
      == CommandResult { stdout: test_file("studios/two_spellings.txt") }
    saved = gym_file.parse(scenarios.read_file("plan.json") else panic("it's saved")).classes
    expect saved[1].instructor == gym_file.Name(first)
    expect saved[2].instructor == gym_file.Name(second)
  })
}

test "two spellings of an instructor can't be booked to overlap" with scenarios {
  gym = test_file("studios/two_spellings.json")
    .replace("Işık", "Νίκος  O'Neil")
    .replace("IŞIK", "ΝΙΚΟΣ O’NEIL")
    .replace("18:30", "18:15")
  with_gym(gym, () => {
    stderr = `freshair: "HIIT" at 17:45 in "Small" and "Yoga" at 18:15 in "Main" overlap, `
      + "and \"Νίκος  O'Neil\" teaches both\n"
    expect run_command("simulate gym.json") == CommandResult { exit_code: 2, stderr }
  })
}

test "suggest leaves time to change over" with scenarios {
  name = each("short_changeover", "pushed")
  check_output("studios/{name}", "suggest gym.json")
}

test "suggest changes studios before it turns people away" with scenarios {
  (name, command) = each(
    ("fixed", "suggest gym.json --only rooms --only caps"),
    ("move_to_fit", "suggest gym.json"),
    ("fan_start", "suggest gym.json"),
  )

  check_output("studios/{name}", command)
}

test "a swap that would cancel a class isn't made, and one that leaves half still is"
    with scenarios {
  (name, command) = each(
    ("cancelling_swap", "suggest gym.json"),
    ("one_swap_of_two", "suggest gym.json --only rooms --only caps"),
  )

  check_output("studios/{name}", command)
}

test "a swap is saved with the booked rooms still listed, and reruns as promised" with scenarios {
  with_gym(test_file("studios/swap.json"), () => {
    advice = test_file("studios/swap.txt")
    expect run_command("suggest gym.json --only rooms --out plan.json")
      == CommandResult { stdout: advice }
    expect run_command("simulate plan.json") == CommandResult {
      stdout: advice.cut_text("with these changes:\n").1 else panic("it's rerun"),
    }

    saved = gym_file.parse(scenarios.read_file("plan.json") else panic("it's saved")).classes
    expect saved[0].room == "Main" and saved[0].other_rooms == ["Main", "Small"]
    expect saved[1].room == "Small" and saved[1].other_rooms == ["Main", "Small"]
  })
}

const quarter_hour = `"clock_step_minutes": 15`

// Returns the gym in quarter_hour.json, with these fields in place of its fan's clock step.
fn with_fan_fields(fields: Str) -> Text {
  test_file("clocks/quarter_hour.json").replace(quarter_hour, fields)
}

test "every command refuses a step that no clock has" with scenarios {
  command = each("simulate", "compare", "suggest")
  with_gym(with_fan_fields(`"clock_step_minutes": 25`), () => {
    stderr =
      `freshair: line 10: "fans[0].clock_step_minutes": must be 5, 10, 15, 20, 30 or 60` + "\n"
    expect run_command("{command} gym.json") == CommandResult { exit_code: 2, stderr }
  })
}

test "simulate and compare run timers and starts as written, on a mark or not" with scenarios {
  command = each("simulate", "compare")
  runs = `"timer": [{"from": "18:07", "until": "18:22", "stage": 1}], `
    + `"starts": [{"from": "18:26", "until": "18:53", "stage": 1}]`
  with_gym(with_fan_fields(runs), () => {
    clocked = with_fan_fields("{quarter_hour}, {runs}")
    scenarios.write_file("clocked.json", clocked)
    result = run_command("{command} clocked.json")
    expect result.exit_code == 0 and result == run_command("{command} gym.json")
  })
}

test "suggest widens starts to the marks of their fans' clocks" with scenarios {
  name = each("quarter_hour", "one_of_two", "joined", "past_closing", "on_a_mark", "sensors")
  with_gym(test_file("clocks/{name}.json"), () => {
    advice = test_file("clocks/{name}.txt")
    expect run_command("suggest gym.json --out plan.json") == CommandResult { stdout: advice }
    expect run_command("simulate plan.json") == CommandResult {
      stdout: advice.cut_text("with these changes:\n").1 else panic("it's rerun"),
    }
  })
}

test "a widened start is saved with the step, and isn't joined to the manager's own"
    with scenarios {
  own = `"starts": [{"from": "17:58", "until": "18:15", "stage": 1}]`
  with_gym(with_fan_fields("{quarter_hour}, {own}"), () => {
    expect run_command("suggest gym.json --out plan.json").exit_code == 0
    fan = gym_file.parse(scenarios.read_file("plan.json") else panic("it's saved")).fans[0]
    expect fan.clock_step_minutes == 15
    expect fan.starts.map(run => "{run.from}-{run.until}") == ["17:58-18:15", "18:15-19:00"]
  })
}

// Returns the changes that `suggest` lists, once the plan that it saves has been seen to pass.
fn changes(options: Str) -> List<Text> {
  advice = run_command("suggest gym.json --out plan.json {options}").stdout
  expect run_command("simulate plan.json").exit_code == 0
  advice.lines().filter_map(line => copy try line.strip_prefix("  "))
}

test "a start isn't just widened if that would keep a sensor from tripping" with scenarios {
  // With no clock it's 17:37 until 17:55. From 17:30 until 18:00, the second class goes over.
  options = each("--only fans", "--only fans --only caps")
  with_gym(test_file("clocks/sleeping_sensor.json"), () => {
    expect changes(options) == [`Run "Cycling fan" in stage 1 from 17:30 until 18:45.`]
  })
}

test "other starts on a clock's marks are chosen over lower caps" with scenarios {
  check_output("clocks/other_start", "suggest gym.json")
}

test "with a clock, one room change is kept while a swap that cancels a class is dropped"
    with scenarios {
  check_output("clocks/one_change_of_two", "suggest gym.json --only fans --only rooms --only caps")
}

test "a cap is lowered if a widened start brings in stale air, and no other will do"
    with scenarios {
  // With no clock, "Through" waits until 17:50, when "Spin" is over, and the cap is 5.
  with_gym(test_file("clocks/stale_next_door.json"), () => {
    expect changes("--only fans --only caps") == [
      `Run "Through" in stage 1 from 17:00 until 19:00.`,
      `Run "Cycling fan" in stage 2 from 17:15 until 18:00.`,
      `Limit "Sparring" at 17:50 in "Boxing" to 4, down from 9.`,
    ]
  })
}

test "a trade that a widened start opens is made" with scenarios {
  // With no clock, "Spin" is full and "Dance" has 4.
  with_gym(test_file("clocks/trade.json"), () => {
    expect changes("--only fans --only caps") == [
      `Run "Cycling fan" in stage 2 from 17:30 until 19:00.`,
      `Run "Through" in stage 1 from 17:35 until 18:50.`,
      `Limit "Spin" at 17:30 in "Cycling" to 18, down from 19.`,
      `Limit "Dance" at 17:55 in "Hall" to 5, down from 10.`,
    ]
  })
}

test "a place that a widened start frees is given out, and can spare a room change" with scenarios {
  // With no clock, "Flow" can have 19 in the hall, or 20 in the loft.
  options = each("--only fans --only caps", "--only fans --only rooms --only caps")
  with_gym(test_file("clocks/spare_place.json"), () => {
    expect changes(options) == [
      `Run "Cycling fan" in stage 1 from 17:00 until 18:00.`,
      `Run "Through" in stage 1 from 17:30 until 18:10.`,
      `Limit "Flow" at 17:25 in "Hall" to 20, down from 22.`,
    ]
  })
}
