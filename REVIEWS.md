# Reviews

## 2027-01-09, of dbc038e
Two bugs, both in `suggest`. No panic, no lost data, and no plan that failed its rerun.

**What I tried**
- About 38,000 random gyms, with clocks, instructors, changeovers, other rooms, both controls and
  mixes of `--only`. A separate script checked moves, rooms, changeovers, pauses, marks, joining and
  widening, and reran each saved plan through `simulate` and `suggest`. Without clocks, each gave the
  same output and saved plan as the build before clocks.
- Files that were cut short, doubled, empty, in UTF-16 or with a byte-order mark. Repeated keys,
  nulls, fractions, bad clock steps, and names in several scripts.
- `--out` to the gym's own file by a symbolic link, a hard link and standard input, and to a full
  disk, a pipe and a folder.
- Clubs of 64 classes, with every room listed, tight limits, downwind rooms and clocks: 4 to 37 s on
  four cores, and 53 s with `--max-move 120`. Smaller clubs with up to 990 people a class: under 20 s.

### Bug 1: a plan puts an instructor in two places if the name has a Turkish i
```json
{"opens": "17:00", "closes": "21:00", "limit_ppm": 1500,
 "rooms": [{"name": "Small", "volume_m3": 500}, {"name": "Main", "volume_m3": 900}],
 "doors": [{"between": ["Small", "outside"], "m3_per_hour": 700}],
 "classes": [
  {"name": "Spin", "room": "Small", "start": "17:00", "minutes": 45, "people": 10, "effort": "hard", "fixed": true},
  {"name": "HIIT", "room": "Small", "start": "17:45", "minutes": 45, "people": 9, "effort": "hard", "instructor": "Işık"},
  {"name": "Yoga", "room": "Main", "start": "18:30", "minutes": 45, "people": 8, "effort": "light", "instructor": "IŞIK", "fixed": true}]}
```
**Right:** "IŞIK" is "Işık" in capitals. README.md says that names which differ only in case are one
instructor, and rule 10 in NOTES.md that no plan puts one in two places. So "HIIT" stays and is capped
at 7, as it is when both are spelled "Işık".

**Seen:** `suggest gym.json` moves "HIIT" to 18:15, with no warning. Işık then teaches in both rooms
from 18:30 to 19:00. `simulate` also accepts overlapping classes for "İpek" and "ipek".

### Bug 2: people are turned away where moving one class past a fixed one would do
```json
{"opens": "17:00", "closes": "21:00", "limit_ppm": 1500,
 "rooms": [{"name": "Studio", "volume_m3": 300}],
 "doors": [{"between": ["Studio", "outside"], "m3_per_hour": 900}],
 "classes": [
  {"name": "Spin", "room": "Studio", "start": "17:00", "minutes": 30, "people": 11, "effort": "hard"},
  {"name": "HIIT", "room": "Studio", "start": "17:30", "minutes": 30, "people": 11, "effort": "hard", "fixed": true}]}
```
**Right:** `suggest gym.json --max-move 120` should move "Spin" and seat everyone. With it at 18:45 or
19:00, `simulate` passes. README.md puts breaks before caps, and NOTES.md lets classes change order.
README.md does say that a better plan may exist, but this one is a single move into an empty studio.

**Seen:** `Limit "HIIT" at 17:30 in "Studio" to 9, down from 11.` It's the same with
`--max-move 1440`. With `--only breaks`, it finds no plan and exits with 1.

### Gaps for the owner to decide
README.md or NOTES.md allows each of these. I saw them all.
- **Three classes going round.** Three sealed rooms of 300, 600 and 900 m3 hold `light` classes of 27,
  9 and 18 for the same hour, under a limit of 1,500. Each lists only the room that fits it. The class
  of 27 is capped at 9, though all 54 people fit if all three change rooms.
- **Two fans that only help together.** In sealed rooms, 11 at `hard` have Cycling (800 m3) from
  18:00, and 16 at `light` have Yoga (400 m3) from 18:45, each fixed and for 45 minutes. One fan sends
  400 m3/h from outside through Cycling and then Yoga, and another gives Yoga 500 of its own. Under a
  limit of 1,500, the first class is capped at 10, and `--only fans` finds no plan. With both fans on,
  the peak is 1,350 with everyone in. It cost one place in 8 of 16,000 such gyms that both fans clear.
- **Starts that aren't the widened ones** (the open question in NOTES.md). That was 214 of the 38,000
  gyms, always where the widened day failed, and none seated fewer for it. A fan without a clock can
  change too, as from 17:20 to 17:05. The advice doesn't say when this has happened.
- **Several classes short at once, under sensors.** Of about 5,300 further plans with no warning, 2
  failed when up to four people missed each class.
- **The CSV can hide a failing day.** Ten at `hard` for the whole of a one-hour day, in a sealed 995 m3,
  reach 1,506 at closing. The highest row is 1,488, so only the exit code shows that it's over 1,500.
