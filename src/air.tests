fn Air.run(edit self, minutes: Int, flows: [Flow], exhaled: [Int]) {
  for _ in 0..minutes * steps_per_minute { @step(flows, exhaled) }
}

fn Air.ppm(self, room: Int) -> F64 { F64(@levels[room]) / 1000.0 }

fn fresh_air(rate: airflow.Rate) -> List<Flow> {
  [Flow { from: :outside, to: :room(0), rate }, Flow { from: :room(0), to: :outside, rate }]
}

fn door(a: Size, b: Size, rate: airflow.Rate) -> List<Flow> {
  [Flow { from: :room(a), to: :room(b), rate }, Flow { from: :room(b), to: :room(a), rate }]
}

test "100 liters in a sealed room of 100 cubic meters is 1,000 ppm" {
  var air = Air.new([100])
  air.run(60, [], [100])
  expect air.levels == [1_000_000]
}

test "a ventilated room follows the textbook curve, to within 1% of where it settles" {
  changes_per_hour = each(1, 6, 30)
  rate = 200 * changes_per_hour
  settled = 1200.0 * 1000.0 / F64(rate)
  var air = Air.new([200])
  for minute in 1..=120 {
    air.run(1, fresh_air(rate), [1200])
    exact = settled * (1.0 - (-F64(changes_per_hour * minute) / 60.0).exp())
    expect (air.ppm(0) - exact).abs() < settled / 100.0
  }
}

test "a door evens out two rooms" {
  var air = Air.new([100, 300])
  air.run(60, [], [400, 0])
  air.run(600, door(0, 1, 200), [0, 0])
  expect (air.ppm(0) - 1000.0).abs() < 0.01 and (air.ppm(1) - 1000.0).abs() < 0.01
}

type SmallVolume = Int where 1 <= it <= 50
type Percent = Int where 0 <= it <= 100

test "once people leave, no room gets worse than the worst, or cleaner than outdoors" (
  a: SmallVolume,
  b: SmallVolume,
  door_share: Percent,
  liters: u16,
) {
  // Together, these change the smaller room's air in every step, which is the most that's allowed.
  most = min(a, b) * steps_per_hour
  door_rate = most * door_share / 100
  flows = door(0, 1, door_rate) + fresh_air(most - door_rate)
  var air = Air.new([a, b])
  air.run(1, flows, [0, Int(liters)])
  for _ in 0..20 {
    worst = max(air.levels[0], air.levels[1])
    air.step(flows, [0, 0])
    expect air.levels.all(level => level <= worst) and air.amounts.all(amount => amount >= 0)
  }
}
