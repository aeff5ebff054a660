// The command line. This is the only module that reads or writes anything.
import cli
import io
import system
import ./advice
import ./comparison
import ./curves
import ./day
import ./equations
import ./fans { Control }
import ./gym_file { GymFile, Refusal }
import ./loading
import ./meaning { books, describes }
import ./plan { MaxMove, Plan, Remedy, Request }
import ./planner
import ./report
import ./saving

// Only `save` writes a file, and only once it knows that the file isn't the gym's own.
claim never uses files except [files.read, save]

// Follows exhaled carbon dioxide through a gym's studios.
type Command =
  | simulate(file: cli.File, Simulate)  // show the air in each class and room
  | compare(file: cli.File)             // set timers beside sensor control
  | suggest(file: cli.File, Suggest)    // find changes that keep the day within the limit

data Simulate {
  control: Control?,  // what runs the fans, in place of the file's choice
  csv: Bool,          // print every minute's air, sensor readings and fan stages
}

data Suggest {
  control: Control?,       // what runs the fans, in place of the file's choice
  only: List<Remedy>,      // use only this remedy, and any others that are given this way
  max_move: MaxMove = 30,  // move no class by more than N minutes
  out: cli.File?,          // save the gym with the changes made, to rerun or to edit
}

Command is cli.Cli
Suggest is cli.Cli { control as "--control", only as "--only" }
Simulate is cli.Cli { control as "--control" }

const over_limit: u8 = 1
const refused: u8 = 2
const output_lost: u8 = 3

data OutputLost { message: Text }
data Answer { text: Text, exit_code: u8 = 0 }

fn read_gym(file: cli.File, control: Control?) -> GymFile {
  text = io.read_text(file.path()) catch e { fail Refusal { message: "{e}" } }
  written = gym_file.parse(text)
  GymFile { ..written, control: control else written.control }
}

fn simulate_day(file: cli.File, options: Simulate) -> Answer {
  // The exit code says whether the day that was loaded stays within its limit.
  claim if succeeds {
    last loading.load returned loaded
      and (result.exit_code == 0) == equations.stays_within_limit(loaded.0, loaded.1)
  }

  (gym, schedule) = loading.load(read_gym(file, options.control))
  outcome = day.run(gym, schedule)
  Answer {
    text: if options.csv {
      curves.to_csv(gym, outcome)
    } else {
      report.describe_day(gym, schedule)
    },
    exit_code: if outcome.is_within(gym.limit_ppm) { 0 } else { over_limit },
  }
}

fn compare_controls(file: cli.File) -> Answer {
  (gym, schedule) = loading.load(read_gym(file, none))
  Answer { text: comparison.describe(gym, schedule) }
}

fn suggest_changes(file: cli.File, options: Suggest) -> Answer {
  written = read_gym(file, options.control)
  (gym, booked) = loading.load(written)
  request = Request { gym, booked, max_move: options.max_move }
  remedies = if options.only.is_empty() { copy Remedy.all[..] } else { options.only }
  found = planner.suggest(request, remedies) else {
    text = "No plan was found that keeps the day within the limit without attendance caps.\n"
    return Answer { text, exit_code: over_limit }
  }

  if options.out is some(out) { save(written, found, out, file) }
  Answer { text: advice.describe(found) }
}

fn save(written: GymFile, plan: Plan, out: cli.File, original: cli.File) {
  proved require describes(written, plan.request.gym) and books(written, plan.request.booked)

  claim never uses files except [files.read, io.save]
  claim before io.save(path, _, _) {
    path == out.path()
      and last io.is_same_file(first, second) returned false
      and first == path
      and second == original.path()
  }

  // What's saved is the gym with the plan's schedule.
  claim before io.save(_, bytes, _) {
    last GymFile.to_text(file) returned text
      and bytes == text.bytes
      and describes(file, plan.request.gym)
      and books(file, plan.schedule)
  }

  claim if succeeds { io.save returned _ }

  is_original = io.is_same_file(out.path(), original.path()) catch e {
    fail Refusal { message: "{e}" }
  }

  if is_original {
    fail Refusal { message: "--out would replace the gym's own file" }
  }

  text = saving.revised(written, plan).to_text()
  io.save(out.path(), text) catch e { fail OutputLost { message: "{e}" } }
}

fn run(command: Command) -> Answer {
  match command {
    :simulate(file, options) => simulate_day(file, options)
    :compare(file) => compare_controls(file)
    :suggest(file, options) => suggest_changes(file, options)
  }
}

fn complain(exit_code: u8, message: Str) -> u8 {
  io.report(exit_code, "freshair: {system.unquoted_line(message)}")
}

fn main() -> u8 {
  command = cli.read<Command>("freshair") catch e { return cli.report(e) }
  answer = run(command) catch e {
    return match e {
      Refusal(refusal) => complain(refused, refusal.message)
      OutputLost(lost) => complain(output_lost, "the plan wasn't saved: {lost.message}")
    }
  }

  io.with_stdout(print => print(answer.text)) catch e {
    return complain(output_lost, "the output is incomplete: {e}")
  }

  answer.exit_code
}
