// The rule that a class keeps half of its booking, rounded up. A trade never takes a class below
// that, and nor do room changes. The air itself may, so a class can have less to begin with.
//
// `plan.keeps_halves` states the rule for proofs, and shares nothing with this code.
import ./day { Gym, Schedule }
import ./plan { Plan, keeps_halves }
import ./timetable { People }

pub fn half_of_booking(plan: Plan, at: Size) -> People {
  plan.request.booked.classes[at].people.ceil_div(2)
}

// A class's floor is the fewest people that a search may leave in it.
pub type Floors = no_floors | for_each_class(List<People>)

// The floors for room changes: half of each booking, or what the class has in the plan without them
// if that's less.
pub fn floors_of(in_place: Plan) -> Floors {
  :for_each_class(List.filled_by(in_place.schedule.classes.size, at => floor_of(in_place, at)))
}

fn floor_of(in_place: Plan, at: Size) -> People {
  min(half_of_booking(in_place, at), in_place.schedule.classes[at].people)
}

pub fn keeps_floors(plan: Plan, in_place: Plan) -> Bool {
  proved require plan.request == in_place.request

  claim result == keeps_halves(plan.request, in_place.schedule, plan.schedule)

  for at, class in plan.schedule.classes {
    if class.people < floor_of(in_place, at) { return false }
  }

  true
}

pub fn Floors.of_class(self, at: Size) -> People {
  match self {
    :no_floors => 0
    :for_each_class(people) => people[at]
  }
}

// How far the day is from passing with every class cut to its floor. An empty gym always passes.
pub fn Floors.excess(self, gym: Gym, schedule: Schedule) -> i128 {
  match self {
    :no_floors => 0
    :for_each_class(people) => day.excess(gym, schedule.with_class_sizes(people))
  }
}
