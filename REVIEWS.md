# Reviews

## 2027-01-09, of dbc038e
Two bugs, both in `suggest`. No panic, no lost data, and no plan that failed its rerun.

**What I tried**
- About 38,000 random gyms, with clocks, instructors, changeovers, other rooms, both controls and
  mixes of `--only`. A separate script checked moves, rooms, changeovers, pauses, marks, joining and
  widening, and reran each saved plan through `simulate` and `suggest`. Without clocks, each gave the
  same output and saved plan as the build before clocks.
- Files that were cut short, doubled, empty, in UTF-16 or with a byte-order mark. Repeated keys,
  nulls, fractions, bad clock steps, and names in several scripts.
- `--out` to the gym's own file by a symbolic link, a hard link and standard input, and to a full
  disk, a pipe and a folder.
- Clubs of 64 classes, with every room listed, tight limits, downwind rooms and clocks: 4 to 37 s on
  four cores, and 53 s with `--max-move 120`. Smaller clubs with up to 990 people a class: under 20 s.

### Bug 1: a plan puts an instructor in two places if the name has a Turkish i
```json
{"opens": "17:00", "closes": "21:00", "limit_ppm": 1500,
 "rooms": [{"name": "Small", "volume_m3": 500}, {"name": "Main", "volume_m3": 900}],
 "doors": [{"between": ["Small", "outside"], "m3_per_hour": 700}],
 "classes": [
  {"name": "Spin", "room": "Small", "start": "17:00", "minutes": 45, "people": 10, "effort": "hard", "fixed": true},
  {"name": "HIIT", "room": "Small", "start": "17:45", "minutes": 45, "people": 9, "effort": "hard", "instructor": "Işık"},
  {"name": "Yoga", "room": "Main", "start": "18:30", "minutes": 45, "people": 8, "effort": "light", "instructor": "IŞIK", "fixed": true}]}
```
**Right:** "IŞIK" is "Işık" in capitals. README.md says that names which differ only in case are one
instructor, and rule 10 in NOTES.md that no plan puts one in two places. So "HIIT" stays and is capped
at 7, as it is when both are spelled "Işık".

**Seen:** `suggest gym.json` moves "HIIT" to 18:15, with no warning. Işık then teaches in both rooms
from 18:30 to 19:00. `simulate` also accepts overlapping classes for "İpek" and "ipek".

### Bug 2: people are turned away where moving one class past a fixed one would do
```json
{"opens": "17:00", "closes": "21:00", "limit_ppm": 1500,
 "rooms": [{"name": "Studio", "volume_m3": 300}],
 "doors": [{"between": ["Studio", "outside"], "m3_per_hour": 900}],
 "classes": [
  {"name": "Spin", "room": "Studio", "start": "17:00", "minutes": 30, "people": 11, "effort": "hard"},
  {"name": "HIIT", "room": "Studio", "start": "17:30", "minutes": 30, "people": 11, "effort": "hard", "fixed": true}]}
```
**Right:** `suggest gym.json --max-move 120` should move "Spin" and seat everyone. With it at 18:45 or
19:00, `simulate` passes. README.md puts breaks before caps, and NOTES.md lets classes change order.
README.md does say that a better plan may exist, but this one is a single move into an empty studio.

**Seen:** `Limit "HIIT" at 17:30 in "Studio" to 9, down from 11.` It's the same with
`--max-move 1440`. With `--only breaks`, it finds no plan and exits with 1.

### Gaps for the owner to decide
README.md or NOTES.md allows each of these. I saw them all.
- **Three classes going round.** Three sealed rooms of 300, 600 and 900 m3 hold `light` classes of 27,
  9 and 18 for the same hour, under a limit of 1,500. Each lists only the room that fits it. The class
  of 27 is capped at 9, though all 54 people fit if all three change rooms.
- **Two fans that only help together.** In sealed rooms, 11 at `hard` have Cycling (800 m3) from
  18:00, and 16 at `light` have Yoga (400 m3) from 18:45, each fixed and for 45 minutes. One fan sends
  400 m3/h from outside through Cycling and then Yoga, and another gives Yoga 500 of its own. Under a
  limit of 1,500, the first class is capped at 10, and `--only fans` finds no plan. With both fans on,
  the peak is 1,350 with everyone in. It cost one place in 8 of 16,000 such gyms that both fans clear.
- **Starts that aren't the widened ones** (the open question in NOTES.md). That was 214 of the 38,000
  gyms, always where the widened day failed, and none seated fewer for it. A fan without a clock can
  change too, as from 17:20 to 17:05. The advice doesn't say when this has happened.
- **Several classes short at once, under sensors.** Of about 5,300 further plans with no warning, 2
  failed when up to four people missed each class.
- **The CSV can hide a failing day.** Ten at `hard` for the whole of a one-hour day, in a sealed 995 m3,
  reach 1,506 at closing. The highest row is 1,488, so only the exit code shows that it's over 1,500.

## 2027-01-09, of 77df5d4
A second review of the same code. One new bug, in `compare`. No panic and no lost data. Both bugs
above are still there.

**What I tried**
- The figures that `compare`, `simulate` and the rerun in `suggest` print, and the CSV's air and
  stages, against a separate model on 2,000 random gyms. All agreed, but for 25 in which a reading or
  the air was within 0.12 ppm of a threshold or the limit.
- About 10,700 gyms, for moves, room changes and starts that weren't needed. The 5,200 with caps were
  run again with fewer remedies, a smaller `--max-move`, and the file in reverse order.
- About 29,000 more under timers. Where up to ten places were lost, I looked for one start or one
  short move that seats everyone. There was one such gym, which lost one place.
- Timers outside opening hours, a day of one minute, no classes, a limit 1 ppm above outdoors, fields
  of the wrong type, names that look like formulas, other spellings of instructors, and bad options.
- Three runs saving to one file at once, a run that was killed, a gym file that was replaced during a
  run, and one core against four.
- 35 random clubs of 22 to 64 classes, of up to 75 people: 1 to 60 s on four cores. The club of 64 with
  other rooms took 63 s with `--max-move 1440`.

### Bug 3: `compare` says that timers use less energy when they use more
```json
{"opens": "17:00", "closes": "21:00", "limit_ppm": 1500,
 "rooms": [{"name": "Studio", "volume_m3": 300, "sensor_lag_seconds": 120}],
 "fans": [{"name": "Fan", "sensors": ["Studio"], "timer": [{"from": "15:00", "until": "23:00", "stage": 1}],
  "stages": [
   {"watts": 100, "on_ppm": 700, "off_ppm": 550, "ducts": [{"from": "outside", "to": "Studio", "m3_per_hour": 1000}, {"from": "Studio", "to": "outside", "m3_per_hour": 1000}]},
   {"watts": 600, "on_ppm": 1000, "off_ppm": 800, "ducts": [{"from": "outside", "to": "Studio", "m3_per_hour": 2000}, {"from": "Studio", "to": "outside", "m3_per_hour": 2000}]}]}],
 "classes": [{"name": "Spin", "room": "Studio", "start": "18:00", "minutes": 60, "people": 10, "effort": "hard"}]}
```
**Right:** The timer runs the fan for eight hours at 100 W, which is 480 minutes and 0.80 kWh. Sensors
use 0.55 kWh, so they use less. `compare` says just that if the hours are changed to 00:00 and 24:00.
README.md does call the opening hours "the day", but a timer may run outside them, and nothing in
README.md, NOTES.md or the output says that such running is left out of the fan time and the energy.

**Seen:** `compare gym.json` gives the timer 240 minutes and 0.40 kWh, with no warning, and ends with
`Both keep the day within the limit, and timers use less energy.`

### More gaps for the owner to decide
README.md or NOTES.md allows each of these. I saw them all.
- **A room change can cancel a class that was fine, to seat one more.** Small (130 m3) and Main
  (900 m3) are sealed, with a limit of 1,500 and a changeover of 10. For the same hour, 10 at `light`
  have Small and 6 at `all_out` have Main, and each lists the other room. Caps alone seat 3 and 6.
  `suggest` swaps them and seats 10 and 0, so it moves the second class only to say that it can't run.
  The rule that a class keeps half binds only trades. Room changes took a class from full to below
  half in 6 of the 5,200 gyms.
- **A fan that helps in the morning and harms in the evening isn't started.** Cycling (900 m3) and Yoga
  (300 m3) have doors to outside of 600 and 200 m3/h, and a fan sends 200 from outside through Cycling
  and then Yoga. The gym is open from 09:00 to 21:00, with a limit of 1,500 and every class fixed.
  Cycling has 16 at `hard` from 09:00 to 09:45 and 7 at `hard` from 18:00 to 19:00. Yoga has 21 at
  `light` from 19:00 to 19:30. The morning class is capped at 15, and `--only fans` finds no plan,
  though one start from 09:00 until 09:45 seats everyone.
- **More spellings put an instructor in two places.** Bug 1's file does the same with "O'Neil" and
  "O’Neil", with "Ann Lee" typed with one space and with two, and with "Νίκος" and "ΝΙΚΟΣ". The last is
  how Greek is written in capitals, so it could count as part of bug 1.
- **A warning names only the largest turnout that fails.** One said "With a turnout of 21" for a class
  of 22, where every turnout from 5 to 21 failed. It reads as if only that number were a risk.
- **A door that's listed from both sides counts twice.** It can't be told from two doors, and there's
  no warning. For 10 at `hard` for an hour in 300 m3, with a door to outside of 600 m3/h, the peak
  drops from 1,978 to 1,304, and the day passes a limit of 1,500.
- **Allowing more can seat fewer.** Of the 5,200 gyms, 23 seated up to 3 more with `--max-move 15` than
  with 30, and 82 up to 4 more with the classes and fans listed in reverse.
