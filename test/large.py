#!/usr/bin/env python3
"""Runs the built program, $PROGRAM, on a car far larger than a real one, and on extreme numbers."""
import json
import os
import resource
import subprocess


def run(car, groups, *options):
    for name, value in [("car.json", car), ("release.json", {"groups": groups})]:
        with open(name, "w") as file:
            json.dump(value, file)
    command = [os.environ["PROGRAM"], "car.json", "release.json", *options]
    return subprocess.run(command, capture_output=True, text=True, timeout=120)


def change(unit, size):
    return {"unit": unit, "from": {"version": "1", "bytes": size}, "to": {"version": "2", "bytes": size}}


def large_car(count):
    """Each of the first tenth of the units is the gateway to ten more, and groups are pairs."""
    lines = [{"name": "line-0", "bytes_per_second": 2_000_000}]
    lines += [
        {"name": f"line-{i + 1}", "bytes_per_second": 60_000, "gateway": f"unit-{i}"}
        for i in range(count // 10)
    ]
    units = [
        {"name": f"unit-{i}", "line": f"line-{i // 10}", "version": "1", "has_spare": i % 3 == 0,
         "bytes_per_second": 50_000, "joules_per_mb": 50, "restart_seconds": 1 + i % 9}
        for i in range(count)
    ]
    groups = [
        {"name": f"group-{i}", "changes": [change(f"unit-{u}", 1_000_000) for u in (i, count - 1 - i)]}
        for i in range(count // 2)
    ]
    battery = {"charge_wh": 2000, "start_wh": 300, "awake_watts": 90}
    return {"parked_seconds": 8 * 3600, "battery": battery, "lines": lines, "units": units}, groups


def extreme_car(rate):
    battery = {"charge_wh": 10**9, "start_wh": 0, "awake_watts": 10**6}
    units = [
        {"name": f"unit-{i}", "line": "line", "version": "1", "has_spare": False,
         "bytes_per_second": rate, "joules_per_mb": 10**6, "restart_seconds": 1 if i == 0 else 10**9}
        for i in range(50)
    ]
    changes = [change(unit["name"], 10**12) for unit in units]
    groups = [{"name": "one", "changes": changes[:1]}, {"name": "rest", "changes": changes[1:]}]
    lines = [{"name": "line", "bytes_per_second": rate}]
    return {"parked_seconds": 10**9, "battery": battery, "lines": lines, "units": units}, groups


def crowded_car(sizes, parked_seconds):
    """Each unit is a group of its own, and they all share a line that carries 1,000 bytes a second."""
    lines = [{"name": "line", "bytes_per_second": 1000}]
    units = [
        {"name": f"unit-{i}", "line": "line", "version": "1", "has_spare": True,
         "bytes_per_second": 1000, "joules_per_mb": 50, "restart_seconds": 1}
        for i in range(len(sizes))
    ]
    groups = [{"name": f"group-{i}", "changes": [change(f"unit-{i}", size)]} for i, size in enumerate(sizes)]
    battery = {"charge_wh": 10**5, "start_wh": 300, "awake_watts": 90}
    return {"parked_seconds": parked_seconds, "battery": battery, "lines": lines, "units": units}, groups


def waiting_car(count, seconds):
    """One group loads for that long, and the rest wait all the while, since they never fit."""
    return crowded_car([1000 * seconds] + [2000 * seconds] * (count - 1), 2 * seconds)


def sharing_car(count, seconds):
    """All the groups load at once, for that long."""
    return crowded_car([1000 * seconds // count] * count, 10**6)


def holding_car(count, seconds):
    """The same, but a tenth of the units are gateways, which are soon held for the rest."""
    car, groups = sharing_car(count, seconds)
    gateways = count // 10
    for i in range(gateways):
        car["lines"].append({"name": f"line-{i}", "bytes_per_second": 1000, "gateway": f"unit-{i}"})
        groups[i]["changes"] = [change(f"unit-{i}", 1)]
    for i in range(gateways, count):
        car["units"][i]["line"] = f"line-{i % gateways}"
    return car, groups


def half_changed_car(count):
    """Half the units are in half-changed pairs, which load ahead for a minute while the rest wait."""
    car, groups = crowded_car([1] * count, 30 * count + 90)
    pairs = count // 4
    for i in range(pairs):
        car["units"][2 * i]["version"] = "2"
        car["units"][2 * i + 1]["restart_seconds"] = 10**6
    mixed = [
        {"name": f"pair-{i}", "changes": [change(f"unit-{u}", 60_000 // pairs) for u in (2 * i, 2 * i + 1)]}
        for i in range(pairs)
    ]
    return car, groups[2 * pairs:] + mixed


def cpu_seconds(car, groups, exit_code, *options):
    before = resource.getrusage(resource.RUSAGE_CHILDREN)
    result = run(car, groups, *options)
    after = resource.getrusage(resource.RUSAGE_CHILDREN)
    assert result.returncode == exit_code, (result.returncode, result.stderr)
    return after.ru_utime + after.ru_stime - before.ru_utime - before.ru_stime


def expect(result, exit_code, last_line):
    assert result.returncode == exit_code, (result.returncode, result.stderr, result.stdout[-500:])
    assert result.stdout.splitlines()[-1] == last_line, result.stdout[-500:]


def check_large_car_is_updated():
    expect(run(*large_car(1000)), 0, "Ready to drive. Every group is up to date.")


def check_extreme_numbers():
    expect(run(*extreme_car(1)), 1, "Ready to drive. Still to be updated: one, rest.")
    expect(run(*extreme_car(10**12)), 1, "Ready to drive. Still to be updated: rest.")


def check_many_groups_are_skipped():
    """The first 100 groups hold all the gateways, so the rest load through skipped units."""
    for count in (100, 500):
        names = [f"group-{i}" for i in range(count)]
        result = run(*large_car(1000), *(f"--skip={name}" for name in reversed(names)))
        expect(result, 0, f"Ready to drive. Every other group is up to date. Skipped: {', '.join(names)}.")
        assert result.stdout.count(": installed\n") == 500 - count


def check_night_of_waiting_is_quick():
    night = cpu_seconds(*waiting_car(1000, 8 * 3600), 1)
    assert night < 10, f"a night with 999 groups waiting took {night:.1f} s"


def check_work_grows_with_the_car():
    """Whatever the groups are doing, a second's work grows with the car and not with its square.

    Ten times the car should take about 10 times as long, and the square would make that 100.
    """
    for make, seconds, exit_code in [(waiting_car, 7200, 1), (sharing_car, 900, 0), (holding_car, 900, 0)]:
        small, large = (cpu_seconds(*make(count, seconds), exit_code) for count in (100, 1000))
        assert large < 35 * small, f"{make.__name__}: ten times the car took {large / small:.0f} times as long"


def check_loading_ahead_grows_with_the_car():
    """Every unit loads ahead at once."""
    small, large = (cpu_seconds(*crowded_car([10**9] * count, 1830), 1, "--save", "next.json") for count in (100, 1000))
    assert large < 35 * small, f"loading ahead: ten times the car took {large / small:.0f} times as long"
    with open("next.json") as saved:
        assert [unit["spare"]["loaded"] for unit in json.load(saved)["units"]] == [1800] * 1000


def check_half_changed_groups_load_first():
    result = run(*half_changed_car(1000), "--save", "next.json")
    starts = [line for line in result.stdout.splitlines() if ": started" in line]
    assert result.returncode == 3 and len(starts) == 500 and starts[0].startswith("0:01:00"), starts[:1]


check_large_car_is_updated()
check_extreme_numbers()
check_many_groups_are_skipped()
check_night_of_waiting_is_quick()
check_work_grows_with_the_car()
check_loading_ahead_grows_with_the_car()
check_half_changed_groups_load_first()
