#!/usr/bin/env python3
# Runs $PROGRAM on 200,000 contacts, about ten times the largest entry in a real contest, while
# nobody reads what it prints. It starts in an empty folder, and prints its timings.
import json
import os
import random
import subprocess
import time

BANDS = [1825, 3525, 7025, 14025, 21025, 28025]
LISTED = {f"R{n}" for n in range(20000)}
rng = random.Random(1)


def contact(minute):
    return minute, rng.choice(BANDS), f"K{rng.randrange(60000)}A", f"R{rng.randrange(30000)}"


def save(name):
    with open(f"logs/{name}", "w") as file:
        for minute, khz, call, region in logs[name]:
            clock = f"{minute // 60:02}{minute % 60:02}"
            file.write(f"QSO: {khz} CW 2027-01-09 {clock} W1AW 599 CT {call} 599 {region}\n")


def fresh_count(station=lambda call: call):
    regions = {}
    for _, khz, call, region in sorted((c for n in sorted(logs) for c in logs[n]), key=lambda c: c[0]):
        regions.setdefault((khz, station(call)), region)
    return len(regions) * len(set(regions.values()))


# The rules list two thirds of the regions, and leave out 160m and the first hour.
def fresh_count_by_rules():
    regions = {}
    for minute, khz, call, region in sorted((c for n in sorted(logs) for c in logs[n]), key=lambda c: c[0]):
        if minute >= 60 and khz != 1825 and region in LISTED:
            regions.setdefault((khz, call), (khz, region))
    return len(regions) * len(set(regions.values()))


def published():
    try:
        with open("out/score.json") as file:
            return json.load(file)["score"]
    except FileNotFoundError:
        return None


def timed(what, action, count=fresh_count):
    expected = count()
    action()
    began = time.monotonic()
    while published() != expected:
        assert time.monotonic() < began + 60, (what, published(), expected)
        time.sleep(0.01)
    print(f"{what}: {time.monotonic() - began:.2f} s")


logs = {f"op{n:02}.log": [contact(i * 1400 // 10000) for i in range(10000)] for n in range(20)}
os.mkdir("logs")
for name in logs:
    save(name)

command = [os.environ["PROGRAM"], "watch", "logs", "out", "--settle=100ms"]
watcher = subprocess.Popen(command, stdout=subprocess.PIPE)
try:
    timed("start", lambda: None)
    logs["op03.log"] = [(t, khz, call + "B", region) for t, khz, call, region in logs["op03.log"]]
    timed("every call in a log corrected", lambda: save("op03.log"))
    del logs["op07.log"][:5000]
    timed("half a log deleted", lambda: save("op07.log"))
    logs["op00.log"].append((1439, 7025, "N1NEW", "NEW"))
    timed("one contact added", lambda: save("op00.log"))
    with open(f"/proc/{watcher.pid}/status") as status:
        print(*[line for line in status if line.startswith("VmHWM")], end="")
finally:
    watcher.kill()
    watcher.wait()

counted = subprocess.run([os.environ["PROGRAM"], "count", "logs"], capture_output=True, check=True)
assert counted.stdout.split()[1] == str(fresh_count()).encode()

# The same output folder is used again, under rules.
with open("rules.txt", "w") as file:
    file.write("from 2027-01-09 0100\nbands 80m 40m 20m 15m 10m\nmultiply per-band\n")
    file.writelines(f"regions {region}\n" for region in sorted(LISTED))
watcher = subprocess.Popen(command + ["--rules", "rules.txt"], stdout=subprocess.PIPE)
try:
    timed("restart under rules", lambda: None, fresh_count_by_rules)
    logs["op00.log"].append((1439, 7025, "N2NEW", "R1"))
    timed("one contact added under rules", lambda: save("op00.log"), fresh_count_by_rules)
finally:
    watcher.kill()
    watcher.wait()

# And again under suffixes, with every contact in half of the logs now signing portable.
for name in sorted(logs)[::2]:
    logs[name] = [(t, khz, call + "/M/P", region) for t, khz, call, region in logs[name]]
    save(name)
with open("suffixes.txt", "w") as file:
    file.write("suffixes P M QRP\n")


def fresh_count_by_station():
    return fresh_count(lambda call: call.split("/")[0])


watcher = subprocess.Popen(command + ["--rules", "suffixes.txt"], stdout=subprocess.PIPE)
try:
    timed("restart under suffixes", lambda: None, fresh_count_by_station)
    logs["op00.log"].append((1439, 7025, "N3NEW/QRP", "R1"))
    timed("one contact added under suffixes", lambda: save("op00.log"), fresh_count_by_station)
finally:
    watcher.kill()
    watcher.wait()

# The largest log that's allowed is read to its end, and one byte more is refused.
os.mkdir("largest")
lines = "".join(f"QSO: 7025 CW 2027-01-09 1200 W1AW 599 CT K{n}A 599 MA".ljust(79) + "\n" for n in range(400000))
for extra, exit_code, start in [(0, 0, [b"Score:", b"400000"]), (1, 1, [])]:
    with open("largest/ann.log", "w") as file:
        file.write(lines.rjust(32 * 1024 * 1024 + extra))
    counted = subprocess.run([os.environ["PROGRAM"], "count", "largest"], capture_output=True)
    assert (counted.returncode, counted.stdout.split()[:2]) == (exit_code, start), counted.stderr

# Every contact in such a log is excluded.
with open("largest/ann.log", "w") as file:
    file.write(lines)
counted = subprocess.run([os.environ["PROGRAM"], "count", "--rules", "rules.txt", "largest"], capture_output=True)
assert b"ann.log 0 0 0 400000" in b" ".join(counted.stdout.split()), counted.stderr

# A call with millions of endings, and its letter far from its start, is shortened in one pass.
call = "1" * 8_000_000 + "K"
with open("largest/ann.log", "w") as file:
    for signed in [call, call + "/P" * 8_000_000]:
        file.write(f"QSO: 7025 CW 2027-01-09 1200 W1AW 599 CT {signed} 599 MA\n")
counted = subprocess.run([os.environ["PROGRAM"], "count", "--rules", "suffixes.txt", "largest"], capture_output=True, timeout=60)
assert b"ann.log 1 1 0 0" in b" ".join(counted.stdout.split()), counted.stderr

# So is a header with millions of tags searched for a joined contact.
with open("largest/ann.log", "w") as file:
    for tags in ["QSO:" * 2_000_000, "QSO:1" * 2_000_000, "QSO: " * 2_000_000 + "1 2 3 4 5 6 7 8"]:
        file.write(f"SOAPBOX: {tags}\n")
counted = subprocess.run([os.environ["PROGRAM"], "count", "largest"], capture_output=True, timeout=60)
assert counted.stdout.count(b"joined") == 1 and b"line 3 isn't" in counted.stdout, counted.stderr
