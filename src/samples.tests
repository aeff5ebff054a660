// Small gyms for tests: two studios with a door between them, and a fan in the first.
import ./airflow { Flow, Place, Rate }
import ./building { Building, Room }
import ./day { Gym, Schedule }
import ./fans { ClockStep, Control, Controller, Fan, LagSeconds, Run, Stage, Thresholds }
import ./plan { MaxMove, Request }
import ./timetable { Class, Effort, Hours }

pub type Volume = Int where 40 <= it <= 300
pub type Airflow = Int where 0 <= it <= 900
pub type Gap = Int where 0 <= it <= 15
pub type Minutes = Int where 5 <= it <= 30
pub type Turnout = Int where 0 <= it <= 25
pub type Limit = Int where 800 <= it <= 3000

// `gap` is the time since the last class in the same room ended.
pub data Booking {
  is_next_door: Bool = false,
  gap: Gap = 0,
  minutes: Minutes = 30,
  people: Turnout = 10,
  effort: Effort = :hard,
  is_fixed: Bool = false,
}

// The fan's first stage has a supply and an exhaust in the studio. Its second has twice the supply,
// and exhausts half of that through the room next door.
pub data Sketch {
  studio: Volume = 200,
  next_door: Volume = 100,
  door: Airflow = 100,
  leak: Airflow = 50,
  fan: Airflow = 600,
  has_timer: Bool = false,
  lag: LagSeconds = 300,
  control: Control = :timers,
  limit: Limit = 1500,
  bookings: List<Booking> = [],
}

pub const hours = Hours { opens: 600, closes: 750 }

fn both_ways(a: Place, b: Place, rate: Rate) -> List<Flow> {
  [Flow { from: a, to: b, rate }, Flow { from: b, to: a, rate }]
}

fn Sketch.studio_fan(self) -> Fan {
  low = both_ways(:outside, :room(0), @fan)
  transfer: List<Flow> = [
    Flow { from: :outside, to: :room(0), rate: @fan },
    Flow { from: :room(0), to: :room(1), rate: @fan },
    Flow { from: :room(1), to: :outside, rate: @fan },
  ]

  Fan {
    name: "Roof",
    stages: [Stage { flows: low, watts: 100 }, Stage { flows: low + transfer, watts: 400 }],
    timer: if @has_timer { [Run { from: 630, until: 690, stage: 1 }] } else { [] },
    controller: Controller {
      rooms: [0],
      thresholds: [
        Thresholds { on_ppm: 800, off_ppm: 600 },
        Thresholds { on_ppm: 1200, off_ppm: 1000 },
      ],
    },
  }
}

pub fn Sketch.gym(self) -> Gym {
  building = Building.new(
    [
      Room { name: "Studio", volume: @studio, sensor_lag: @lag },
      Room { name: "Next door", volume: @next_door },
    ],
    both_ways(:room(0), :room(1), @door) + both_ways(:outside, :room(1), @leak),
    [@studio_fan()],
  ) catch _ {
    panic("a sketch's flows balance")
  }

  Gym { building, hours, control: @control, outdoor_ppm: 400, limit_ppm: @limit }
}

pub fn Sketch.gym_with_clock(self, clock_step: ClockStep) -> Gym {
  gym = @gym()
  fan = Fan { ..@studio_fan(), clock_step }
  building = Building.new(gym.building.rooms, gym.building.constant_flows, [fan]) catch _ {
    panic("a sketch's flows balance")
  }

  Gym { ..gym, building }
}

// Leaves out the bookings that don't fit before closing.
pub fn Sketch.schedule(self) -> Schedule {
  var classes = List<Class>(), free_at = [610, 610]
  for Booking { is_next_door, gap, minutes, people, effort, is_fixed } in @bookings {
    room = if is_next_door { 1 } else { 0 }
    start = free_at[room] + gap
    if start + minutes > hours.closes { continue }
    free_at[room] = start + minutes
    classes.push(Class {
      name: "Class {classes.size + 1}",
      room,
      start,
      minutes,
      people,
      effort,
      is_fixed,
    })
  }

  Schedule { classes, fan_starts: [[]] }
}

pub fn Sketch.request(self, max_move: MaxMove = 20) -> Request {
  Request { gym: @gym(), booked: @schedule(), max_move }
}
