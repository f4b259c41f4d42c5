#!/usr/bin/env python3
# Runs the built program with 250 ms added to each sync, beside a scanner that's never idle.
import os
import subprocess
import threading
import time

PROGRAM = os.environ["PROGRAM"]
SLOW = "strace -f --seccomp-bpf -o /dev/null -e trace=fsync -e inject=fsync:delay_exit=250000".split()


def run(*words, fed=""):
    done = subprocess.run(
        SLOW + [PROGRAM, *words], input=fed, capture_output=True, text=True, timeout=5
    )
    assert done.returncode == 0 and done.stderr == "", done
    return done.stdout


def feed(scanner, stop):
    number = 0
    while not stop.wait(0.2):
        number += 1
        print(f"A{number}", file=scanner.stdin, flush=True)
    scanner.stdin.close()


if subprocess.run(" ".join(SLOW + ["true"]), shell=True, capture_output=True).returncode != 0:
    with open(os.environ["SKIP_FILE"], "w") as reason:
        reason.write("it needs strace, to slow the disk")
    raise SystemExit

run("init", "records")
scanner = subprocess.Popen(
    SLOW + [PROGRAM, "scan", "records", "T1"], stdin=subprocess.PIPE, stdout=subprocess.PIPE, text=True
)
stop = threading.Event()
threading.Thread(target=feed, args=(scanner, stop)).start()
try:
    assert any(line == "counted 5 A5\n" for line in scanner.stdout)
    for tray in ["T2", "T3", "T4"]:
        assert "counted 1 A1 DUPLICATE: seen in tray T1" in run("scan", "records", tray, fed="A1\n")
        assert f"tray {tray} is closed" in run("close", "records", tray, "1")
        assert f"tray {tray} is closed" in run("status", "records")
finally:
    stop.set()
    scanner.wait(30)
assert scanner.returncode == 0
