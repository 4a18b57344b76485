#!/usr/bin/env python3
"""Takes 20,000 samples through the built program, $PROGRAM, on a pseudo-terminal.

Half are typed as the largest range, and the rest are pasted as a column. A made-up instrument
drifts, carries traces over, writes <0.05 for a clean cup, and flattens out or writes OVER above its
range. The batch starts at a dilution of 2, which is too much for some samples and too little for
others. They're rerun until each has a result, and that's compared with what was really in the soil.
That's done once with "Duplicate result" at first, and once at mean. Then the folder is opened
again, with readings typed into its largest cup list, and with that list's last sample changed.
"""
import csv
import fcntl
import os
import pty
import select
import struct
import subprocess
import termios
import time
from decimal import Decimal

RANGE = 10_000
SAMPLES = 2 * RANGE
TRACE = 0.0004  # the share of each cup that's carried into the next
TOP = 2000
DOWN = "\x1b[B"
END = "\x1b[F"

keyboard, terminal = pty.openpty()
fcntl.ioctl(terminal, termios.TIOCSWINSZ, struct.pack("4H", 24, 80, 0, 0))
program = subprocess.Popen([os.environ["PROGRAM"], "lab"], stdin=terminal, stdout=terminal)
os.close(terminal)
screen = bytearray()


def wait_until(is_done):
    deadline = time.monotonic() + 60
    while not is_done():
        assert time.monotonic() < deadline, screen[-2000:]
        if select.select([keyboard], [], [], 0.02)[0]:
            try:
                screen.extend(os.read(keyboard, 65536))
            except OSError:
                pass  # On Linux, this is how a read says that the program has closed the terminal.


def press(keys):
    left = keys.encode()
    while left:
        left = left[os.write(keyboard, left) :]


def press_for_report(keys, run, suffix):
    path = f"lab/runs/run-{run:03}-{suffix}"
    press(keys)
    wait_until(lambda: os.path.exists(path))
    with open(path, encoding="utf-8-sig", newline="") as file:
        return list(csv.DictReader(file))


def true_value(cup):
    if cup["kind"] in ("check", "blank"):
        return 50 if cup["kind"] == "check" else 0
    number = int(cup["sample"][1:])
    if number % 101 == 0:
        return 9000 if number % 2 else 150_000
    return 900 if number % 7 == 0 else 1 if number % 3 == 0 else 20 + number % 50


def dilution(cup):
    return int(cup["dilution"] or 1)


def in_cup(cup):
    return true_value(cup) / dilution(cup)


def highest_fair_result(cup):
    """The default rules allow a drift of 10%, and before a faint sample, anything below 100."""
    richest_before = 100 if in_cup(cup) <= 5 else TOP
    return (in_cup(cup) + richest_before * TRACE) * 1.1 * dilution(cup)


def measure(run, cups):
    """Every 400 cups, the instrument drifts up to 20% high and back."""
    previous = 0
    with open(f"lab/readings/{run:03}.csv", "w") as file:
        file.write("id,reading\n")
        for at, cup in enumerate(cups):
            gain = 1 + max(0, 0.2 - abs(at % 400 - 350) * 0.004)
            reading = (in_cup(cup) + previous * TRACE) * gain
            if reading > TOP:
                reading = TOP + (reading - TOP) / 100
            cell = "<0.05" if reading < 0.05 else "OVER" if reading > 2500 else f"{reading:.4f}"
            file.write(f"{cup['id']},{cell}\n")
            previous = in_cup(cup)


def trusted_duplicates(rows):
    """Returns the readings of the duplicates that are between two checks that passed."""
    trusted, stretch, opened_well = {}, {}, False
    for cup in rows:
        if cup["kind"] == "duplicate":
            stretch[cup["sample"]] = cup["reading"]
        elif cup["kind"] == "check":
            if opened_well and cup["verdict"] == "passed":
                trusted.update(stretch)
            stretch, opened_well = {}, cup["verdict"] == "passed"
    return trusted


def take_batch_through(rule, last_run):
    """Returns the number of the run that finished the batch."""
    press("3" + END + f"\r{rule}\r")
    column = "".join(f"N{number}\r" for number in range(RANGE + 1, SAMPLES + 1))
    press(f"1aAsh Farm\rN1..N{RANGE},\x1b[200~{column}\x1b[201~\r")
    press("D2\r")
    waiting = {f"N{number}" for number in range(1, SAMPLES + 1)}
    dilutions = dict.fromkeys(waiting, 2)
    reasons = set()
    means = 0
    run = last_run
    while waiting:
        run += 1
        assert run <= last_run + 10, f"{len(waiting)} samples are still being rerun"
        cups = press_for_report("1sy", run, "cups.csv")
        assert sorted(cup["sample"] for cup in cups if cup["kind"] == "sample") == sorted(waiting)
        assert all(cup["id"].startswith(f"ZN-R{run}-T") for cup in cups)
        assert all(dilution(cup) == dilutions[cup["sample"]] for cup in cups if cup["sample"])
        measure(run, cups)
        rows = press_for_report("l\ry", run, "results.csv")
        duplicates = trusted_duplicates(rows) if rule == "mean" else {}
        for cup in rows:
            if cup["result"]:
                assert true_value(cup) <= float(cup["result"]) <= highest_fair_result(cup), cup
                amount = Decimal(cup["reading"])
                if cup["sample"] in duplicates:
                    amount = (amount + Decimal(duplicates[cup["sample"]])) / 2
                    means += 1
                assert Decimal(cup["result"]) == amount * dilution(cup), cup
                waiting.remove(cup["sample"])
        reruns = press_for_report("", run, "rerun.csv")
        assert {cup["sample"] for cup in reruns} == waiting
        dilutions = {cup["sample"]: dilution(cup) for cup in reruns}
        reasons |= {cup["reason"] for cup in reruns}

    assert {"check failed", "carry-over", "over range", "too dilute"} <= reasons, reasons
    assert (means > 1000) == (rule == "mean"), means
    return run


def reopen_with(old, new):
    """Edits run 1's cup list. With no terminal, the program stops once it has loaded the folder."""
    with open("lab/runs/run-001-cups.csv", "r+b") as file:
        cups = file.read()
        assert old in cups
        file.seek(0)
        file.write(cups.replace(old, new))
    command = [os.environ["PROGRAM"], "lab"]
    return subprocess.run(command, input=b"", capture_output=True, start_new_session=True).stderr


try:
    wait_until(lambda: b"Nothing" in screen)
    press("3" + DOWN * 10 + "\rzn\r" + DOWN * 2 + f"\r{TOP}\r")
    take_batch_through("mean", take_batch_through("first", 0))
    press("q")
    wait_until(lambda: program.poll() is not None)
    assert program.returncode == 0
    assert b"can't use the terminal" in reopen_with(b",,2\r\n", b",20.5,2\r\n")
    assert b"run-001-cups.csv doesn't match" in reopen_with(b",N20000,", b",N20001,")
finally:
    program.kill()
