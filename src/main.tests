// These tests run the real main on a simulated machine.
import server/scenarios { CommandResult, run_command }

const evening: Str = embed "../examples/evening.json"

fn with_gym(contents: Str, scene: fn()) {
  scenarios.run(main, autostart: false, files: [("gym.json", contents)], scene)
}

test "simulate blames a class that's spoiled by its neighbors" with scenarios {
  with_gym(evening, () => {
    expect run_command("simulate gym.json") == CommandResult { exit_code: 1, stdout: simulated }
  })
}

const simulated: Str = embed "../test/expected/simulate.txt"

test "simulate exits with 0 if the day passes" with scenarios {
  with_gym(evening.replace(`"limit_ppm": 1500`, `"limit_ppm": 2200`), () => {
    expect run_command("simulate gym.json").exit_code == 1
    result = run_command("simulate gym.json --control sensors")
    expect result.exit_code == 0 and result.stdout.ends_with("Every room stays within the limit.\n")
  })
}

test "unbalanced airflows are refused, with the room named" with scenarios {
  with_gym(evening.replace("1400", "1300"), () => {
    stderr = `freshair: the airflows in "Cycling" don't balance with "Cycling fan" in stage 2: `
      + "1810 m3/h comes in and 1710 goes out\n"
    expect run_command("simulate gym.json") == CommandResult { exit_code: 2, stderr }
  })
}

test "a missing file or a wrong option exits with 2" with scenarios {
  with_gym(evening, () => {
    expect run_command("simulate x")
      == CommandResult { exit_code: 2, stderr: "freshair: \"x\": no such file or folder\n" }
    expect run_command("simulate gym.json --control magic").exit_code == 2
  })
}

const compared: Str = embed "../test/expected/compare.txt"

test "compare sets timers beside sensors" with scenarios {
  with_gym(evening, () => {
    expect run_command("compare gym.json") == CommandResult { stdout: compared }
  })
}
