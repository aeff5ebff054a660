// Finds the smaller turnouts that a plan has to warn of.
import ./day { Rerun, Schedule }
import ./equations
import ./plan { Plan }
import ./timetable { People }

// With sensors, a smaller class can trip a fan later or not at all, and so leave worse air. Returns
// the turnouts short of a full class that fail, in rising order, when the other classes are full.
pub fn failing_turnouts(plan: Plan, at: Size) -> List<People> {
  claim every turnout in result { turnout < plan.schedule.classes[at].people }
  claim every next in 1..result.size { result[next - 1] < result[next] }

  // With sensors, a turnout is named just if it fails. With timers, none is.
  claim if plan.request.gym.control is :timers { result.is_empty() }
  claim if plan.request.gym.control is :sensors {
    names_those_that_fail(plan, at, result, plan.schedule.classes[at].people)
  }

  var failing = List<People>()
  if plan.request.gym.control is :timers { return failing }
  var rerun = Rerun.new(plan.request.gym, plan.schedule)
  for people in 0..plan.schedule.classes[at].people {
    invariant every turnout in failing { turnout < people }
    invariant names_those_that_fail(plan, at, failing, people)

    if not rerun.passes_with(at, people) { failing.push(people) }
  }

  failing
}

spec fn names_those_that_fail(plan: Plan, at: Int, named: [People], below: Int) -> Bool {
  every turnout in 0..below {
    every trial: Schedule {
      if day.is_resized(plan.schedule, trial, at, turnout) {
        named.has(turnout) == not equations.stays_within_limit(plan.request.gym, trial)
      }
    }
  }
}
