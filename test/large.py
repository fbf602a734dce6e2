#!/usr/bin/env python3
# Runs the built program on the largest inputs, and prints its timings. To run one scene alone:
#   PROGRAM=tmp/clubscore test/large.py the_largest_log_is_read_to_its_end
import random
import subprocess
import time

import harness
from harness import PROGRAM, qso, run_scenes, scene, wait_for, write

BANDS = [1825, 3525, 7025, 14025, 21025, 28025]
MAX_LOG_BYTES = 32 * 1024 * 1024

# These rules list two thirds of the regions, and leave out 160m and the first hour.
LISTED = {f"R{n}" for n in range(20000)}
RULES = "from 2027-01-09 0100\nbands 80m 40m 20m 15m 10m\nmultiply per-band\n" + "".join(
    f"regions {region}\n" for region in sorted(LISTED)
)
SUFFIXES = "suffixes P M QRP\n"


def rules_option(rules):
    if rules is None:
        return []
    with open("rules.txt", "w") as file:
        file.write(rules)
    return ["--rules", "rules.txt"]


def watching(rules=None):
    """Nobody reads what this watcher prints."""
    return harness.watching("--settle=100ms", *rules_option(rules), stdout=subprocess.PIPE)


def count(rules=None, exit_code=0):
    """Returns what `count` prints, with one space between its words."""
    counted = subprocess.run([PROGRAM, "count", "logs", *rules_option(rules)], capture_output=True, timeout=60)
    assert counted.returncode == exit_code, counted.stderr
    return b" ".join(counted.stdout.split())


def in_order(logs):
    """A contact is (minute, kHz, call, region)."""
    return sorted((contact for name in sorted(logs) for contact in logs[name]), key=lambda contact: contact[0])


def fresh_count(logs, station=lambda call: call):
    regions = {}
    for _, khz, call, region in in_order(logs):
        regions.setdefault((khz, station(call)), region)
    return len(regions) * len(set(regions.values()))


def fresh_count_by_rules(logs):
    regions = {}
    for minute, khz, call, region in in_order(logs):
        if minute >= 60 and khz != 1825 and region in LISTED:
            regions.setdefault((khz, call), (khz, region))
    return len(regions) * len(set(regions.values()))


def fresh_count_by_station(logs):
    return fresh_count(logs, lambda call: call.split("/")[0])


def save(logs, name):
    write(name, "".join(qso(minute, call, region, khz=khz) for minute, khz, call, region in logs[name]))


@scene
def a_club_with_200000_contacts_is_followed_through_edits_and_changes_of_rules():
    """That's about ten times the largest entry in a real contest. Each restart has the same OUT."""
    rng = random.Random(1)
    logs = {}
    for n in range(20):
        logs[f"op{n:02}.log"] = [
            (i * 1400 // 10000, rng.choice(BANDS), f"K{rng.randrange(60000)}A", f"R{rng.randrange(30000)}")
            for i in range(10000)
        ]
        save(logs, f"op{n:02}.log")

    def timed(what, model, changed=None):
        """Saves the log that's changed, if any, and waits for the model's score."""
        expected = model(logs)
        if changed:
            save(logs, changed)
        began = time.monotonic()
        print(f"  {what}: ", end="", flush=True)
        wait_for(lambda now: now["score"] == expected, seconds=60)
        print(f"{time.monotonic() - began:.2f} s")

    with watching() as watcher:
        timed("start", fresh_count)
        logs["op03.log"] = [(t, khz, call + "B", region) for t, khz, call, region in logs["op03.log"]]
        timed("every call in a log corrected", fresh_count, "op03.log")
        del logs["op07.log"][:5000]
        timed("half a log deleted", fresh_count, "op07.log")
        logs["op00.log"].append((1439, 7025, "N1NEW", "NEW"))
        timed("one contact added", fresh_count, "op00.log")
        with open(f"/proc/{watcher.pid}/status") as status:
            print(" ", *[line for line in status if line.startswith("VmHWM")], end="")

    assert count().startswith(b"Score: %d " % fresh_count(logs))

    with watching(RULES):
        timed("restart under rules", fresh_count_by_rules)
        logs["op00.log"].append((1439, 7025, "N2NEW", "R1"))
        timed("one contact added under rules", fresh_count_by_rules, "op00.log")

    # Every contact in half of the logs now signs portable.
    for name in sorted(logs)[::2]:
        logs[name] = [(t, khz, call + "/M/P", region) for t, khz, call, region in logs[name]]
        save(logs, name)

    with watching(SUFFIXES):
        timed("restart under suffixes", fresh_count_by_station)
        logs["op00.log"].append((1439, 7025, "N3NEW/QRP", "R1"))
        timed("one contact added under suffixes", fresh_count_by_station, "op00.log")


def write_400000_contacts(size):
    lines = "".join(qso(720, f"K{n}A", khz=7025).rstrip().ljust(79) + "\n" for n in range(400000))
    write("ann.log", lines.rjust(size))


@scene
def the_largest_log_is_read_to_its_end():
    write_400000_contacts(MAX_LOG_BYTES)
    assert count().startswith(b"Score: 400000 ")


@scene
def a_log_with_one_byte_more_is_refused():
    write_400000_contacts(MAX_LOG_BYTES + 1)
    assert count(exit_code=1) == b""


@scene
def every_contact_in_the_largest_log_is_excluded():
    write_400000_contacts(MAX_LOG_BYTES)
    assert b"ann.log 0 0 0 400000" in count(RULES)


@scene
def a_call_with_millions_of_endings_is_shortened_in_one_pass():
    call = "1" * 8_000_000 + "K"  # Its letter is far from its start.
    write("ann.log", qso(720, call) + qso(720, call + "/P" * 8_000_000))
    assert b"ann.log 1 1 0 0" in count(SUFFIXES)


@scene
def a_header_with_millions_of_tags_is_searched_for_a_joined_contact_in_one_pass():
    headers = ["QSO:" * 2_000_000, "QSO:1" * 2_000_000, "QSO: " * 2_000_000 + "1 2 3 4 5 6 7 8"]
    write("ann.log", "".join(f"SOAPBOX: {tags}\n" for tags in headers))
    printed = count()
    assert printed.count(b"joined") == 1 and b"line 3 isn't" in printed, printed


run_scenes()
