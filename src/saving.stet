// Writes a plan as a gym file that can be rerun.
import ./day { Gym, Schedule }
import ./gym_file { GymFile }
import ./loading
import ./meaning { books, describes }
import ./plan { Plan }

// Returns the file that the plan was made from, with the plan's changes.
pub fn revised(written: GymFile, plan: Plan) -> GymFile {
  proved require describes(written, plan.request.gym) and books(written, plan.request.booked)

  claim describes(result, plan.request.gym) and books(result, plan.schedule)

  written.with_schedule(plan.schedule)
}

// A file stands for only one gym and one schedule. So if a saved plan is accepted, it's that plan.
pub proof fn loads_as_saved(file: GymFile, gym: Gym, schedule: Schedule) {
  require describes(file, gym) and books(file, schedule)

  claim if loading.load(file) returns loaded { loaded.0 == gym and loaded.1 == schedule }

  if loading.load(file) returns loaded { meaning.has_one_gym(file, loaded.0, gym) }
}
