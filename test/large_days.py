#!/usr/bin/env python3
"""Runs days far larger than a farm's through the built program, $PROGRAM."""
import json
import os
import re
import subprocess
from decimal import Decimal

PROGRAM = os.environ["PROGRAM"]


def write_day(lots, tanks, litres, spring, grams_per_hour):
    day = {
        "opens": "2027-01-06T00:00:00Z",
        "limits": {"pulp_within": "12h", "ferment_at_least": "16h", "ferment_at_most": "24h"},
        "water": {"reservoir_litres": litres, "litres": litres, "spring_litres_per_hour": spring},
        "pulper": {"grams_per_hour": grams_per_hour, "litres_per_tonne": 1000},
        "washer": {"grams_per_hour": grams_per_hour, "litres_per_tonne": 2000},
        "tanks": [{"name": f"T{i}", "grams": grams} for i, grams in enumerate(tanks)],
        "beds": [{"name": "Patio", "grams": 10**12}],
        "lots": [
            {"name": f"L{i}", "variety": f"V{i % 7}", "grams": grams, "picked": "00:00"}
            for i, grams in enumerate(lots)
        ],
    }
    with open("day.json", "w") as file:
        json.dump(day, file)


def plan():
    return subprocess.check_output([PROGRAM, "plan", "day.json"], text=True)


def rehearse():
    """Confirms every open task each ten minutes. The spring is halved at noon."""
    worker = subprocess.Popen(
        [PROGRAM, "rehearse", "day.json"], stdin=subprocess.PIPE, stdout=subprocess.PIPE, text=True
    )
    replies = []
    for minute in range(10, 10 * 1440, 10):
        if minute == 720:
            replies.append("spring 2000")
        # The worker's answer to "over" marks the end of what it has to say.
        lines = [f"at {minute // 60 % 24:02}:{minute % 60:02}", *replies, "over"]
        worker.stdin.write("\n".join(lines) + "\n")
        worker.stdin.flush()
        replies = []
        while "Not understood" not in (line := worker.stdout.readline()):
            assert line and "Refused" not in line, line
            replies += re.findall(r"Then type: (.*)", line)
            if line.startswith("Final record"):
                record = worker.stdout.read()
                assert worker.wait() == 0
                return record
    raise AssertionError("the day didn't end")


def type_all(lines):
    done = subprocess.run(
        [PROGRAM, "rehearse", "day.json"], input="\n".join(lines), capture_output=True, text=True
    )
    assert done.returncode == 3 and "Refused" not in done.stdout, done.stderr
    return done.stdout


def weights(count):
    return [20_000 + i * 7919 % 400_000 + (3_000_000 if i % 50 == 0 else 0) for i in range(count)]


def write_day_at_the_limits(lots, tanks):
    write_day(lots, tanks, litres=10**9, spring=10**9, grams_per_hour=10**12)


def write_huge_day(tanks):
    write_day(weights(2000), tanks, litres=20_000, spring=5000, grams_per_hour=60_000_000)


def write_busy_day(lots):
    write_day(lots, [2_000_000] * 40, litres=20_000, spring=4000, grams_per_hour=12_000_000)


def the_heaviest_lots_are_planned():
    write_day_at_the_limits(lots=[10**12] * 3, tanks=[10**12 - 5] * 3)
    assert plan().count("not enough drying space") == 2


def thousands_of_lots_are_planned():
    write_huge_day(tanks=[2_000_000] * 300)
    assert "not enough water" in plan()


def held_lots_are_retried_with_hundreds_of_tank_sizes():
    write_huge_day(tanks=[10_000 + i * 6000 for i in range(300)])
    assert "not enough water" in plan()


def a_busy_day_runs_to_its_end_and_traces_every_gram():
    write_busy_day(lots=weights(300))
    record = rehearse()
    traces = re.findall(r"^L\d+: .*\n((?:  .*\n)+)", record, re.M)
    kilos = [re.findall(r"^  ([\d.]+) kg", trace, re.M) for trace in traces]
    assert [sum(map(Decimal, portions)) * 1000 for portions in kilos] == weights(300)
    assert "shared with" in record and "OVERLONG" in record


def the_heaviest_lot_can_be_typed():
    write_day_at_the_limits(lots=[10**12], tanks=[10**12] * 3)
    shown = type_all(["lot New, V0, 1000000000, 00:00", "withdraw New", "weigh L0 1000000000"])
    assert "Added 1000000000 kg" in shown and "1000000000 kg not pulped: withdrawn" in shown


def hundreds_of_lots_are_added_and_changed():
    write_busy_day(lots=weights(1))
    added = [f"lot New {i}, v{i % 7}, {grams / 1000}, 00:00" for i, grams in enumerate(weights(200))]
    changes = ["weigh new {} 50.001", "withdraw new {}", "restore new {}"]
    shown = type_all(added + [change.format(i) for change in changes for i in range(0, 200, 10)])
    assert shown.count("\n  added ") == 200 and shown.count(": 50.001 kg of ") == 20
    assert shown.count("Restored") == 20 and "withdrawn" not in shown


def varieties_are_corrected_among_thousands_of_lots():
    write_huge_day(tanks=[2_000_000] * 300)
    shown = type_all([f"variety l{i}, v3" for i in range(1999, 1994, -1)])
    assert shown.count(" is V3 (was V") == 5 and shown.count("\n  corrected ") == 5


the_heaviest_lots_are_planned()
thousands_of_lots_are_planned()
held_lots_are_retried_with_hundreds_of_tank_sizes()
a_busy_day_runs_to_its_end_and_traces_every_gram()
the_heaviest_lot_can_be_typed()
hundreds_of_lots_are_added_and_changed()
varieties_are_corrected_among_thousands_of_lots()
