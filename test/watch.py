#!/usr/bin/env python3
# Runs the built watcher against real writers. To run one scene alone:
#   PROGRAM=tmp/clubscore test/watch.py a_writer_dies_halfway
import contextlib
import os
import pty
import select
import shutil
import signal
import subprocess
import termios
import threading
import time

import harness
from harness import board, qso, run_scenes, scene, wait_for, write

SETTLE = 0.1
a, b, c, d = (qso(n, f"K{n}A") for n in range(4))


@contextlib.contextmanager
def watching(poll="1h", terminal=None, through=()):
    """The watcher prints to the terminal if there is one, and otherwise to the file `printed`."""
    with open("printed", "a") as printed:
        streams = {"stdout": terminal or printed, "stderr": terminal}
        with harness.watching(f"--settle={SETTLE}s", f"--poll={poll}", through=through, **streams) as watcher:
            yield watcher


@contextlib.contextmanager
def watching_three_contacts(**options):
    """Starts with a, b and c accepted in ann.log."""
    write("ann.log", a + b + c)
    with watching(**options) as watcher:
        wait_for_contacts(3)
        yield watcher


def wait_for_contacts(count):
    wait_for(lambda now: now["contacts"] == count and not now["warnings"])


def wait_for_hold(words, count):
    wait_for(lambda now: any(words in each["message"] for each in now["warnings"]))
    assert board()["contacts"] == count, board()


def read(path):
    with open(path) as file:
        return file.read()


def assert_nothing_was_withdrawn():
    printed = read("printed")
    assert "removed" not in printed and " on 20m\n" not in printed, printed


@scene
def a_writer_stalls_while_overwriting_in_place():
    with watching_three_contacts():
        # The file looks whole, but has lost b.
        file = open("logs/ann.log", "r+")
        file.write(a + qso(0, "K9A"))
        file.flush()
        wait_for_hold("open for writing", 3)

    # A new watcher has seen no events, so only the kernel can tell it about the writer.
    os.remove("out/score.json")
    with watching():
        wait_for_hold("open for writing", 3)
        file.write(b + c)
        file.close()
        wait_for_contacts(4)
        assert_nothing_was_withdrawn()


@scene
def a_writer_dies_halfway():
    with watching_three_contacts():
        write("ann.log", a + b)
        wait_for_hold("cut short", 3)
        write("ann.log", a + b + c)
        wait_for_contacts(3)
        assert_nothing_was_withdrawn()


def rewrite_over_and_over(number, contacts):
    """Logs contacts, and fixes a region after each, in a way that depends on the operator."""
    name, lines = f"op{number}.log", []
    for n in range(contacts):
        lines.append(qso(n, f"N{number}X{n}", "ME"))
        write(name, lines[-1], "a")
        lines[-1] = qso(n, f"N{number}X{n}")
        if number == 0:
            write(".draft", "".join(lines))
            os.rename("logs/.draft", f"logs/{name}")
        elif number == 1:
            os.remove(f"logs/{name}")
            write(name, "".join(lines))
        else:
            write(name, "")
            for index, line in enumerate(lines):
                write(name, line, "a")
                if n % 10 == 9 and index == n // 2:
                    time.sleep(3 * SETTLE)
        time.sleep(0.02 * number)


@scene
def several_operators_rewrite_at_once():
    contacts_each = 30
    operators = [threading.Thread(target=rewrite_over_and_over, args=(n, contacts_each)) for n in range(4)]
    with watching_three_contacts():
        for operator in operators:
            operator.start()
        for operator in operators:
            operator.join()
        wait_for(lambda now: now["score"] == 3 + len(operators) * contacts_each and not now["warnings"])
        assert_nothing_was_withdrawn()


@scene
def a_program_that_never_closes_its_log_strikes_out_a_contact_and_logs_on():
    with watching_three_contacts(), open("logs/ann.log", "w") as file:
        file.write(a + "X-" + b + c + d)
        file.flush()
        wait_for(lambda now: [need["call"] for need in now["needed_again"]] == ["K1A"])


@scene
def both_folders_go_missing_and_the_logs_are_brought_back():
    with watching_three_contacts(poll="200ms"):
        shutil.copytree("logs", "backup")
        shutil.rmtree("logs")
        wait_for_hold("can't be read", 3)
        os.rename("out", "old-out")
        wait_for_hold("can't be read", 3)
        os.rename("backup", "logs")
        write("ann.log", d, "a")
        wait_for_contacts(4)


@scene
def files_that_are_far_too_large_to_be_logs_leave_nothing_behind():
    with watching_three_contacts(poll="200ms"):
        with open("logs/debug.log", "w") as file:
            file.truncate(1 << 40)
        wait_for_hold("too large", 3)
        os.remove("logs/debug.log")
        wait_for_contacts(3)

        # This one is seen while it's still empty.
        write("trace.log", "")
        wait_for(lambda now: "trace.log" in [row["log"] for row in now["logs"]])
        os.truncate("logs/trace.log", 1 << 40)
        wait_for_hold("too large", 3)
        os.remove("logs/trace.log")
        wait_for_contacts(3)
        assert [row["log"] for row in board()["logs"]] == ["ann.log"], board()


@scene
def complaints_wait_for_a_paused_terminal_and_the_score_does_not():
    screen, terminal = pty.openpty()
    termios.tcflow(terminal, termios.TCOOFF)
    with watching_three_contacts(poll="200ms", terminal=terminal):
        os.rename("logs", "backup")
        wait_for_hold("can't be read", 3)
        os.rename("backup", "logs")
        write("ann.log", d, "a")
        wait_for_contacts(4)

        # A link takes the place of the board's last file, and publishing goes on once it's removed.
        wait_for(lambda _: (text := read("out/score.txt")).startswith("Score: 4 ") and "Warnings" not in text)
        os.remove("out/score.txt")
        os.symlink("worked.txt", "out/score.txt")
        write("ann.log", qso(10, "K7A"), "a")
        wait_for_contacts(5)
        time.sleep(0.5)
        os.remove("out/score.txt")
        write("ann.log", qso(11, "K6A"), "a")
        wait_for_contacts(6)

        termios.tcflow(terminal, termios.TCOON)
        shown = b""
        while b"clubscore: can't read the logs" not in shown or b"out/score.txt" not in shown:
            assert select.select([screen], [], [], 20)[0], shown
            shown += os.read(screen, 4096)


@scene
def a_finished_edit_to_another_users_log_is_held_until_it_is_opened_and_closed():
    # Linux won't say who has another user's log open, unless it's asked by root with this capability.
    no_lease = ["setpriv", "--bounding-set=-lease"]
    if os.geteuid() != 0 or subprocess.run(" ".join(no_lease) + " true", shell=True).returncode != 0:
        print("another user's log wasn't tried, since that takes root and setpriv")
        return

    def touch(_text):
        subprocess.run(["touch", "-c", "-m", "logs/ann.log"], check=True)

    def cut_to_length(text):
        os.truncate("logs/ann.log", len(text))

    write("ann.log", "")
    os.chown("logs/ann.log", 1001, -1)
    with watching_three_contacts(through=no_lease) as watcher:
        # Each edit is then changed by name, which looks just like a stalled writer's write.
        for count, text, by_name in [(3, "X-" + a + b + c, touch), (2, "X-" + a + c, cut_to_length)]:
            # The watcher is paused, so that the edit can't settle in between.
            watcher.send_signal(signal.SIGSTOP)
            write("ann.log", text, "r+")
            by_name(text)
            watcher.send_signal(signal.SIGCONT)
            wait_for_hold("may still have it open for writing. If none does", count)
            subprocess.run(": >> logs/ann.log", shell=True, check=True)
            wait_for_contacts(count - 1)


run_scenes()
