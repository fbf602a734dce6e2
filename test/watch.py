#!/usr/bin/env python3
# Runs the built watcher, $PROGRAM, against real writers. It starts in an empty folder.
import json
import os
import pty
import select
import shutil
import signal
import subprocess
import termios
import threading
import time

SETTLE = 0.1


def qso(minute, call, region="MA", tag="QSO"):
    clock = f"{minute // 60:02}{minute % 60:02}"
    return f"{tag}: 14025 CW 2027-01-09 {clock} W1AW 599 CT {call} 599 {region}\n"


def write(name, text, mode="w"):
    with open(f"logs/{name}", mode) as file:
        file.write(text)


def board():
    try:
        with open("out/score.json") as file:
            return json.load(file)
    except FileNotFoundError:
        return {"score": None, "contacts": None, "warnings": []}


def wait_for(test):
    deadline = time.monotonic() + 20
    while not test(board()):
        assert time.monotonic() < deadline, board()
        time.sleep(0.01)


def wait_for_contacts(count):
    wait_for(lambda now: now["contacts"] == count and not now["warnings"])


def wait_for_hold(words, count):
    wait_for(lambda now: any(words in each["message"] for each in now["warnings"]))
    assert board()["contacts"] == count, board()


def start(poll="1h", terminal=None, through=()):
    command = [*through, os.environ["PROGRAM"], "watch", "logs", "out", f"--settle={SETTLE}s", f"--poll={poll}"]
    with open("printed", "a") as printed:
        return subprocess.Popen(command, stdout=terminal or printed, stderr=terminal)


def stop(watcher):
    watcher.kill()
    watcher.wait()


def rewrite_over_and_over(number):
    """Logs 30 contacts, and fixes a region after each, in a way that depends on the operator."""
    name, lines = f"op{number}.log", []
    for n in range(30):
        lines.append(qso(n, f"N{number}X{n}", "ME"))
        write(name, lines[-1], "a")
        lines[-1] = qso(n, f"N{number}X{n}")
        if number == 0:
            write(".draft", "".join(lines))
            os.rename("logs/.draft", f"logs/{name}")
        elif number == 1:
            os.remove(f"logs/{name}")
            write(name, "".join(lines))
        else:
            write(name, "")
            for index, line in enumerate(lines):
                write(name, line, "a")
                if n % 10 == 9 and index == n // 2:
                    time.sleep(3 * SETTLE)
        time.sleep(0.02 * number)


a, b, c, d = (qso(n, f"K{n}A") for n in range(4))
os.mkdir("logs")
write("ann.log", a + b + c)
watcher = start()
try:
    wait_for_contacts(3)

    # A writer stalls while overwriting in place. The file looks whole, but has lost K1A.
    inserted = qso(0, "K9A")
    with open("logs/ann.log", "r+") as file:
        file.write(a + inserted)
        file.flush()
        wait_for_hold("open for writing", 3)

        # A new watcher has seen no events, so only the kernel can tell it about the writer.
        stop(watcher)
        os.remove("out/score.json")
        watcher = start()
        wait_for_hold("open for writing", 3)
        file.write(b + c)
    wait_for_contacts(4)

    # A writer dies halfway.
    write("ann.log", a + inserted)
    wait_for_hold("cut short", 4)
    write("ann.log", a + inserted + b + c)
    wait_for_contacts(4)

    # Several operators rewrite at once, and nothing is ever withdrawn.
    operators = [threading.Thread(target=rewrite_over_and_over, args=(n,)) for n in range(4)]
    for operator in operators:
        operator.start()
    for operator in operators:
        operator.join()
    wait_for(lambda now: now["score"] == 124 and not now["warnings"])
    with open("printed") as printed:
        assert not [line for line in printed if "removed" in line or " on 20m\n" in line]

    # A program that never closes its log strikes out a contact, and carries on.
    with open("logs/ann.log", "w") as file:
        file.write(a + inserted + "X-" + b + c + d)
        file.flush()
        wait_for(lambda now: [need["call"] for need in now["needed_again"]] == ["K1A"])

    # Both folders go missing, and the logs are brought back.
    stop(watcher)
    watcher = start(poll="200ms")
    time.sleep(0.5)
    shutil.copytree("logs", "backup")
    shutil.rmtree("logs")
    wait_for_hold("can't be read", 124)
    os.rename("out", "old-out")
    wait_for_hold("can't be read", 124)
    os.rename("backup", "logs")
    write("ann.log", b, "a")
    wait_for_contacts(125)

    # Something far too large to be a log is given a log's name.
    with open("logs/debug.log", "w") as file:
        file.truncate(1 << 40)
    wait_for_hold("too large", 125)
    os.remove("logs/debug.log")
    wait_for_contacts(125)

    # Another is seen while it's still empty. Neither leaves anything behind on the board.
    write("trace.log", "")
    wait_for(lambda now: "trace.log" in [row["log"] for row in now["logs"]])
    os.truncate("logs/trace.log", 1 << 40)
    wait_for_hold("too large", 125)
    os.remove("logs/trace.log")
    wait_for_contacts(125)
    assert [row["log"] for row in board()["logs"]] == sorted(os.listdir("logs")), board()

    # Someone has paused the watcher's terminal when it has something to complain of.
    stop(watcher)
    screen, terminal = pty.openpty()
    termios.tcflow(terminal, termios.TCOOFF)
    watcher = start(poll="200ms", terminal=terminal)
    time.sleep(0.5)
    os.rename("logs", "backup")
    wait_for_hold("can't be read", 125)
    os.rename("backup", "logs")
    write("ann.log", qso(9, "K8A"), "a")
    wait_for_contacts(126)

    # A link takes the place of the board's last file, and publishing goes on once it's removed.
    os.remove("out/score.txt")
    os.symlink("worked.txt", "out/score.txt")
    write("ann.log", qso(10, "K7A"), "a")
    wait_for_contacts(127)
    time.sleep(0.5)
    os.remove("out/score.txt")
    write("ann.log", qso(11, "K6A"), "a")
    wait_for_contacts(128)

    # The complaints have waited for it.
    termios.tcflow(terminal, termios.TCOON)
    shown = b""
    while b"clubscore: can't read the logs" not in shown or b"out/score.txt" not in shown:
        assert select.select([screen], [], [], 20)[0], shown
        shown += os.read(screen, 4096)

    # Linux won't say who has another user's log open, unless it's asked by root with this capability.
    no_lease = ["setpriv", "--bounding-set=-lease"]
    if os.geteuid() != 0 or subprocess.run(" ".join(no_lease) + " true", shell=True).returncode != 0:
        print("another user's log wasn't tried, since that takes root and setpriv")
    else:
        stop(watcher)
        write("cy.log", qso(0, "W0A") + qso(1, "W1A") + qso(2, "W2A"))
        os.chown("logs/cy.log", 1001, -1)
        watcher = start(through=no_lease)
        wait_for_contacts(131)

        # A finished edit is touched or cut by name, which looks just like a stalled writer's write.
        # The watcher is paused, so that the edit can't settle in between.
        struck = qso(0, "W0A", tag="X-QSO")
        for count, text, by_name in [
            (131, struck + qso(1, "W1A") + qso(2, "W2A"), "touch -c -m logs/cy.log"),
            (130, struck + qso(2, "W2A"), None),
        ]:
            watcher.send_signal(signal.SIGSTOP)
            write("cy.log", text, "r+")
            if by_name:
                subprocess.run(by_name.split(), check=True)
            else:
                os.truncate("logs/cy.log", len(text))
            watcher.send_signal(signal.SIGCONT)
            wait_for_hold("may still have it open for writing. If none does", count)
            subprocess.run(": >> logs/cy.log", shell=True, check=True)
            wait_for_contacts(count - 1)
finally:
    stop(watcher)
