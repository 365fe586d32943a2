#!/usr/bin/env python3
"""Runs days far larger than a farm's through the built program, $PROGRAM."""
import json
import os
import re
import subprocess
from decimal import Decimal

PROGRAM = os.environ["PROGRAM"]


def write_day(lots, tanks, litres, spring, grams_per_hour):
    day = {
        "opens": "2027-01-06T00:00:00Z",
        "limits": {"pulp_within": "12h", "ferment_at_least": "16h", "ferment_at_most": "24h"},
        "water": {"reservoir_litres": litres, "litres": litres, "spring_litres_per_hour": spring},
        "pulper": {"grams_per_hour": grams_per_hour, "litres_per_tonne": 1000},
        "washer": {"grams_per_hour": grams_per_hour, "litres_per_tonne": 2000},
        "tanks": [{"name": f"T{i}", "grams": grams} for i, grams in enumerate(tanks)],
        "beds": [{"name": "Patio", "grams": 10**12}],
        "lots": [
            {"name": f"L{i}", "variety": f"V{i % 7}", "grams": grams, "picked": "00:00"}
            for i, grams in enumerate(lots)
        ],
    }
    with open("day.json", "w") as file:
        json.dump(day, file)


def plan():
    return subprocess.check_output([PROGRAM, "plan", "day.json"], text=True)


def rehearse():
    """Confirms every open task each ten minutes. The spring is halved at noon."""
    worker = subprocess.Popen(
        [PROGRAM, "rehearse", "day.json"], stdin=subprocess.PIPE, stdout=subprocess.PIPE, text=True
    )
    replies = []
    for minute in range(10, 10 * 1440, 10):
        if minute == 720:
            replies.append("spring 2000")
        # The worker's answer to "over" marks the end of what it has to say.
        lines = [f"at {minute // 60 % 24:02}:{minute % 60:02}", *replies, "over"]
        worker.stdin.write("\n".join(lines) + "\n")
        worker.stdin.flush()
        replies = []
        while "Not understood" not in (line := worker.stdout.readline()):
            assert line and "Refused" not in line, line
            replies += re.findall(r"Then type: (.*)", line)
            if line.startswith("Final record"):
                record = worker.stdout.read()
                assert worker.wait() == 0
                return record
    raise AssertionError("the day didn't end")


def type_all(lines):
    done = subprocess.run(
        [PROGRAM, "rehearse", "day.json"], input="\n".join(lines), capture_output=True, text=True
    )
    assert done.returncode == 3 and "Refused" not in done.stdout, done.stderr
    return done.stdout


def weights(count):
    return [20_000 + i * 7919 % 400_000 + (3_000_000 if i % 50 == 0 else 0) for i in range(count)]


write_day([10**12] * 3, [10**12 - 5] * 3, 10**9, 10**9, 10**12)
assert plan().count("not enough drying space") == 2

write_day(weights(2000), [2_000_000] * 300, 20_000, 5000, 60_000_000)
assert "not enough water" in plan()

write_day(weights(2000), [10_000 + i * 6000 for i in range(300)], 20_000, 5000, 60_000_000)
assert "not enough water" in plan()

write_day(weights(300), [2_000_000] * 40, 20_000, 4000, 12_000_000)
record = rehearse()
traces = re.findall(r"^L\d+: .*\n((?:  .*\n)+)", record, re.M)
totals = [sum(map(Decimal, re.findall(r"^  ([\d.]+) kg", trace, re.M))) * 1000 for trace in traces]
assert totals == weights(300)
assert "shared with" in record and "OVERLONG" in record

write_day([10**12], [10**12] * 3, 10**9, 10**9, 10**12)
shown = type_all(["lot New, V0, 1000000000, 00:00", "withdraw New", "weigh L0 1000000000"])
assert "Added 1000000000 kg" in shown and "1000000000 kg not pulped: withdrawn" in shown

write_day(weights(1), [2_000_000] * 40, 20_000, 4000, 12_000_000)
added = [f"lot New {i}, v{i % 7}, {grams / 1000}, 00:00" for i, grams in enumerate(weights(200))]
changes = ["weigh new {} 50.001", "withdraw new {}", "restore new {}"]
shown = type_all(added + [change.format(i) for change in changes for i in range(0, 200, 10)])
assert shown.count("\n  added ") == 200 and shown.count(": 50.001 kg of ") == 20
assert shown.count("Restored") == 20 and "withdrawn" not in shown

write_day(weights(2000), [2_000_000] * 300, 20_000, 5000, 60_000_000)
shown = type_all([f"variety l{i}, v3" for i in range(1999, 1994, -1)])
assert shown.count(" is V3 (was V") == 5 and shown.count("\n  corrected ") == 5
