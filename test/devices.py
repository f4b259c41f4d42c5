#!/usr/bin/env python3
# Runs the built program on a real terminal device and a named pipe, with real signals and locks.
import itertools
import os
import shutil
import signal
import subprocess
import tty

PROGRAM = os.environ["PROGRAM"]
started = []


def run(*words, fed=""):
    return subprocess.run([PROGRAM, *words], input=fed, capture_output=True, text=True, timeout=30)


def launch(tray, device, is_stdin):
    words = [PROGRAM, "scan", "records", tray] + ([] if is_stdin else ["--scanner", device])
    stdin = os.open(device, os.O_RDONLY | os.O_NOCTTY) if is_stdin else None
    recorder = subprocess.Popen(
        words, stdin=stdin, stdout=subprocess.PIPE, stderr=subprocess.STDOUT, text=True
    )
    started.append(recorder)
    return recorder


def start(tray, device, is_stdin=False):
    recorder = launch(tray, device, is_stdin)
    wait_for(recorder, "feed")
    return recorder


def wait_for(recorder, text):
    for line in recorder.stdout:
        if text in line:
            return
    raise SystemExit(f"the recorder ended without printing {text!r}")


def serial_port_with_a_crash():
    scanner, port = os.openpty()
    tty.setraw(port)
    device = os.ttyname(port)

    recorder = start("T1", device)
    os.write(scanner, b"JAM\rA1\rA2\rNOREAD\rA4\r")
    wait_for(recorder, "counted 4 A4")
    assert "that scanner is in use" in run("scan", "records", "T9", "--scanner", device).stderr
    assert "that tray is in use" in run("close", "records", "T1", "4").stderr
    recorder.kill()
    recorder.wait()

    recorder = start("T1", device)
    os.write(scanner, b"JAM\rA2\rA3\rA4\rA5\r")
    wait_for(recorder, "counted 5 A5")
    recorder.send_signal(signal.SIGINT)
    wait_for(recorder, "tray T1 is open: 5 envelopes, 5 readable")
    assert recorder.wait() == -signal.SIGINT
    assert run("close", "records", "T1", "5").returncode == 0


def named_pipe():
    os.mkfifo("belt")
    recorder = start("T2", "belt")
    with open("belt", "w") as belt:
        belt.write("JAM\nB1\nA3\n")
    wait_for(recorder, "counted 2 A3 DUPLICATE: seen in tray T1")
    assert recorder.wait() == 0


# Someone clears what look like stale locks, and resumes the tray while its recorder still runs.
def removed_lock():
    os.mkfifo("other-belt")
    recorder = start("T3", "other-belt")
    with open("other-belt", "w", buffering=1) as belt:
        belt.write("JAM\nC1\nC2\nC3\n")
        wait_for(recorder, "counted 3 C3")
        shutil.rmtree("records/locks")
        assert run("scan", "records", "T3", fed="C2\nC3\nC4\n").returncode == 0
        belt.write("C4\n")
    assert recorder.stdout.read() == "intake: another run changed this tray, so start `scan` again\n"
    assert recorder.wait() == 2
    assert run("list", "records", "T3").stdout == "1 C1\n2 C2\n3 C3\n4 C4\n"


# However two recorders reach a device, the second is refused until the first has ended.
def one_recorder_for_each_device():
    _scanner, port = os.openpty()
    os.mkfifo("shared-belt")
    _writer = os.open("shared-belt", os.O_RDWR)
    for device, link in [(os.ttyname(port), "port-link"), ("shared-belt", "belt-link")]:
        os.symlink(device, link)
        routes = [(device, False), (link, False), (device, True)]
        for first, second in itertools.product(routes, routes):
            recorder = start("T4", *first)
            rival = launch("T5", *second)
            assert rival.stdout.readline() == "intake: that scanner is in use\n", (first, second)
            assert rival.wait() == 1
            recorder.kill()
            recorder.wait()


# Another run died in a sync, so the next one replaces the file under this recorder.
def unfinished_sync():
    scanner, port = os.openpty()
    recorder = start("T6", os.ttyname(port))
    inode = os.stat("records/journal").st_ino
    open(f"records/syncing.{inode}", "w").close()
    assert run("scan", "records", "T7", fed="D1\n").returncode == 0
    assert os.stat("records/journal").st_ino != inode
    os.write(scanner, b"JAM\nD1\n")
    wait_for(recorder, "counted 1 D1 DUPLICATE: seen in tray T7")
    assert run("list", "records", "T6").stdout == "1 D1\n"
    assert sorted(os.listdir("records")) == ["journal", "locks"]


# A recorder dies with scans still in the device. The operator forgets JAM at first, and then
# feeds the whole tray again.
def scans_left_waiting():
    scanner, port = os.openpty()
    tty.setraw(port)
    os.mkfifo("live-belt")
    belt = os.open("live-belt", os.O_RDWR)
    for tray, writer, device, is_stdin in [
        ("W1", scanner, os.ttyname(port), False),
        ("W2", scanner, os.ttyname(port), True),
        ("W3", belt, "live-belt", False),
    ]:
        envelopes = [f"{tray}-{letter}\r".encode() for letter in "ABCD"]
        os.write(writer, b"".join(envelopes[:2]))
        recorder = start(tray, device, is_stdin)
        wait_for(recorder, "not counting: send JAM first")
        os.write(writer, b"".join(envelopes + [b"JAM\r"] + envelopes))
        wait_for(recorder, f"counted 4 {tray}-D")
        recorder.kill()
        recorder.wait()
        receipt = run("close", "records", tray, "4").stdout
        assert receipt == f"tray {tray} is closed: 4 envelopes, 4 readable and 0 unreadable\n"


# A file, a named pipe or a device that's no terminal is a script's, if it's on standard input.
def other_standard_input():
    with open("scans", "w") as scans:
        scans.write("S1\n")
    os.mkfifo("script-belt")
    writer = os.open("script-belt", os.O_RDWR)
    os.write(writer, b"S2\n")
    for tray, device, second_line in [
        ("S1", "scans", "counted 1 S1\n"),
        ("S2", "script-belt", "counted 1 S2\n"),
        ("S3", os.devnull, "tray S3 is open: 0 envelopes, 0 readable and 0 unreadable\n"),
    ]:
        assert start(tray, device, is_stdin=True).stdout.readline() == second_line


def give_up(*_):
    raise SystemExit("timed out")


signal.signal(signal.SIGALRM, give_up)
signal.alarm(60)
try:
    assert run("init", "records").returncode == 0
    serial_port_with_a_crash()
    named_pipe()
    removed_lock()
    one_recorder_for_each_device()
    unfinished_sync()
    scans_left_waiting()
    other_standard_input()
finally:
    for process in started:
        process.kill()
