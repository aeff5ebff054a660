#!/usr/bin/env python3
"""Runs each command on a large club, and on the ends of every range. Prints how long each takes."""
import json
import os
import subprocess
import time


def both_ways(a, b, rate):
    return [{"from": a, "to": b, "m3_per_hour": rate}, {"from": b, "to": a, "m3_per_hour": rate}]


def clock(minute):
    return f"{minute // 60}:{minute % 60:02}"


def large_club(room_count=8, classes_per_room=8):
    """A row of studios that are open for 17 hours, with a rush in the morning and the evening."""
    names = [f"Studio {n}" for n in range(room_count)]
    starts = [420 + 50 * n if n < 3 else 840 + 50 * n for n in range(classes_per_room)]
    return {
        "opens": "6:00", "closes": "23:00", "limit_ppm": 1500,
        "rooms": [{"name": name, "volume_m3": 200 + 30 * n, "sensor_lag_seconds": 300}
                  for n, name in enumerate(names)],
        "doors": [{"between": pair, "m3_per_hour": 150} for pair in zip(names, names[1:])],
        "fans": [{"name": name, "sensors": [name], "stages": [
            {"watts": 200, "on_ppm": 900, "off_ppm": 700, "ducts": both_ways("outside", name, 700)},
            {"watts": 600, "on_ppm": 1200, "off_ppm": 950, "ducts": both_ways("outside", name, 1500)},
        ]} for name in names],
        "classes": [{"name": f"Class {n}.{k}", "room": name, "start": clock(start), "minutes": 45,
                     "people": 12 + (5 * n + 7 * k) % 14, "fixed": (n + k) % 4 == 0,
                     "effort": ["light", "moderate", "hard"][(n + k) % 3]}
                    for n, name in enumerate(names) for k, start in enumerate(starts)],
    }


def flexible_club(room_count=8):
    """The same club, where a class may use the studio on either side, and instructors go round."""
    gym = large_club(room_count) | {"changeover_minutes": 10}
    for at, booked in enumerate(gym["classes"]):
        room, slot = divmod(at, 8)
        booked["other_rooms"] = [f"Studio {(room + step) % room_count}" for step in [1, -1]]
        booked["instructor"] = f"Coach {(room + slot) % 8}"
    return gym


def clocked_club():
    """Half of that club, with its fans on time clocks of four different steps."""
    gym = flexible_club(4)
    for fan, step in zip(gym["fans"], [15, 20, 30, 60]):
        fan["clock_step_minutes"] = step
    return gym


def tempting_club():
    """The club with clocks, and two sealed rooms whose swap would seat one more and cancel a class."""
    gym = clocked_club()
    for name, room, volume, people, effort, other in [("Yoga", "Small", 130, 10, "light", "Main"),
                                                      ("HIIT", "Main", 900, 6, "all_out", "Small")]:
        gym["rooms"].append({"name": room, "volume_m3": volume})
        gym["classes"].append({"name": name, "room": room, "start": "18:00", "minutes": 60,
                               "people": people, "effort": effort, "other_rooms": [other]})
    return gym


def extremes():
    """The most people, all day, in the smallest sealed room and in the largest and windiest."""
    return {
        "opens": "0:00", "closes": "24:00", "outdoor_ppm": 0, "limit_ppm": 1000000,
        "rooms": [{"name": "Cupboard", "volume_m3": 1, "sensor_lag_seconds": 3600},
                  {"name": "Hangar", "volume_m3": 1000000}],
        "fans": [{"name": "Gale", "sensors": ["Cupboard"], "stages": [
            {"watts": 1000000, "on_ppm": 1000000, "off_ppm": 0,
             "ducts": both_ways("outside", "Hangar", 1000000)}]}],
        "classes": [{"name": "Crush", "room": room, "start": "0:00", "minutes": 1440,
                     "people": 1000, "effort": "all_out"} for room in ["Cupboard", "Hangar"]],
    }


def downwind():
    """The most people, all day, in two halls that share their air, so that hundreds trade."""
    stops = ["outside", "Upwind", "Downwind", "outside"]
    return {
        "opens": "0:00", "closes": "24:00", "limit_ppm": 1500,
        "rooms": [{"name": name, "volume_m3": 20000} for name in stops[1:3]],
        "ducts": [{"from": a, "to": b, "m3_per_hour": 100000} for a, b in zip(stops, stops[1:])],
        "classes": [{"name": "Crush", "room": room, "start": "0:00", "minutes": 1440,
                     "people": 1000, "effort": effort}
                    for room, effort in [("Upwind", "hard"), ("Downwind", "moderate")]],
    }


def run(arguments, exit_code):
    began = time.monotonic()
    result = subprocess.run([os.environ["PROGRAM"], *arguments.split()], capture_output=True)
    assert result.returncode == exit_code, (arguments, result.returncode, result.stderr)
    print(f"{time.monotonic() - began:5.1f} s  {arguments}")


def write_gym(gym):
    with open("gym.json", "w") as file:
        json.dump(gym, file)


def suggested(gym, options=""):
    """Returns the plan that's saved for this gym, once it has been seen to pass and keep the rules."""
    write_gym(gym)
    run(f"suggest gym.json --out plan.json {options}", 0)
    run("simulate plan.json", 0)
    with open("plan.json") as file:
        plan = json.load(file)
    os.remove("plan.json")
    for fan, planned in zip(gym.get("fans", []), plan["fans"], strict=True):
        marks = {clock(at).zfill(5) for at in range(0, 1441, fan.get("clock_step_minutes", 1))}
        assert all({start["from"], start["until"]} <= marks for start in planned["starts"])
    for booked, planned in zip(gym["classes"], plan["classes"], strict=True):
        assert isinstance(planned["people"], int) and planned["people"] <= booked["people"]
        assert not booked.get("fixed") or planned["start"] == booked["start"].zfill(5)
        others = [] if booked.get("fixed") else booked.get("other_rooms", [])
        assert planned["room"] in [booked["room"], *others]
        assert planned.get("instructor") == booked.get("instructor")
    return plan


def run_every_command(gym):
    """Returns the plans for timers and for sensors."""
    write_gym(gym)
    run("simulate gym.json", 1)
    run("simulate gym.json --csv", 1)
    run("compare gym.json", 0)
    return [suggested(gym, f"--control {control}") for control in ["timers", "sensors"]]


def check_hundreds_trade():
    """The halls have air for 1,000 hard people, and two of them make room for three moderate ones."""
    for plan in run_every_command(downwind()):
        assert [planned["people"] for planned in plan["classes"]] == [500, 750]


def check_dropped_swap():
    """The swap that would cancel a class is dropped, and the club's own room changes are made."""
    gym = tempting_club()
    classes = suggested(gym)["classes"]
    assert [(planned["room"], planned["people"]) for planned in classes[-2:]] == [("Small", 3), ("Main", 6)]
    assert any(booked["room"] != planned["room"] for booked, planned in zip(gym["classes"], classes))


for make_gym in [large_club, flexible_club, clocked_club, extremes]:
    run_every_command(make_gym())
check_hundreds_trade()
check_dropped_swap()
