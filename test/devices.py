#!/usr/bin/env python3
# Runs the built program on a real terminal device and a named pipe, with real signals and locks.
import itertools
import os
import shutil
import signal
import subprocess
import tty

PROGRAM = os.environ["PROGRAM"]
started = []


def run(*words, fed=""):
    return subprocess.run([PROGRAM, *words], input=fed, capture_output=True, text=True, timeout=30)


def launch(tray, device, is_stdin):
    words = [PROGRAM, "scan", "records", tray] + ([] if is_stdin else ["--scanner", device])
    stdin = os.open(device, os.O_RDONLY | os.O_NOCTTY) if is_stdin else None
    recorder = subprocess.Popen(
        words, stdin=stdin, stdout=subprocess.PIPE, stderr=subprocess.STDOUT, text=True
    )
    started.append(recorder)
    return recorder


def start(tray, device, is_stdin=False):
    recorder = launch(tray, device, is_stdin)
    wait_for(recorder, "feed")
    return recorder


def wait_for(recorder, text):
    for line in recorder.stdout:
        if text in line:
            return
    raise SystemExit(f"the recorder ended without printing {text!r}")


def serial_port_with_a_crash():
    scanner, port = os.openpty()
    tty.setraw(port)
    device = os.ttyname(port)

    recorder = start("T1", device)
    os.write(scanner, b"A1\rA2\rNOREAD\rA4\r")
    wait_for(recorder, "counted 4 A4")
    assert "that scanner is in use" in run("scan", "records", "T9", "--scanner", device).stderr
    assert "that tray is in use" in run("close", "records", "T1", "4").stderr
    recorder.kill()
    recorder.wait()

    recorder = start("T1", device)
    os.write(scanner, b"A2\rA3\rA4\rA5\r")
    wait_for(recorder, "counted 5 A5")
    recorder.send_signal(signal.SIGINT)
    wait_for(recorder, "tray T1 is open: 5 envelopes, 5 readable")
    assert recorder.wait() == -signal.SIGINT
    assert run("close", "records", "T1", "5").returncode == 0


def named_pipe():
    os.mkfifo("belt")
    recorder = start("T2", "belt")
    with open("belt", "w") as belt:
        belt.write("B1\nA3\n")
    wait_for(recorder, "counted 2 A3 DUPLICATE: seen in tray T1")
    assert recorder.wait() == 0


# Someone clears what look like stale locks, and resumes the tray while its recorder still runs.
def removed_lock():
    os.mkfifo("other-belt")
    recorder = start("T3", "other-belt")
    with open("other-belt", "w", buffering=1) as belt:
        belt.write("C1\nC2\nC3\n")
        wait_for(recorder, "counted 3 C3")
        shutil.rmtree("records/locks")
        assert run("scan", "records", "T3", fed="C2\nC3\nC4\n").returncode == 0
        belt.write("C4\n")
    assert recorder.stdout.read() == "intake: another run changed this tray, so start `scan` again\n"
    assert recorder.wait() == 2
    assert run("list", "records", "T3").stdout == "1 C1\n2 C2\n3 C3\n4 C4\n"


# However two recorders reach a device, the second is refused until the first has ended.
def one_recorder_for_each_device():
    _scanner, port = os.openpty()
    os.mkfifo("shared-belt")
    _writer = os.open("shared-belt", os.O_RDWR)
    for device, link in [(os.ttyname(port), "port-link"), ("shared-belt", "belt-link")]:
        os.symlink(device, link)
        routes = [(device, False), (link, False), (device, True)]
        for first, second in itertools.product(routes, routes):
            recorder = start("T4", *first)
            rival = launch("T5", *second)
            assert rival.stdout.readline() == "intake: that scanner is in use\n", (first, second)
            assert rival.wait() == 1
            recorder.kill()
            recorder.wait()


# Another run died in a sync, so the next one replaces the file under this recorder.
def unfinished_sync():
    scanner, port = os.openpty()
    recorder = start("T6", os.ttyname(port))
    inode = os.stat("records/journal").st_ino
    open(f"records/syncing.{inode}", "w").close()
    assert run("scan", "records", "T7", fed="D1\n").returncode == 0
    assert os.stat("records/journal").st_ino != inode
    os.write(scanner, b"D1\n")
    wait_for(recorder, "counted 1 D1 DUPLICATE: seen in tray T7")
    assert run("list", "records", "T6").stdout == "1 D1\n"
    assert sorted(os.listdir("records")) == ["journal", "locks"]


def give_up(*_):
    raise SystemExit("timed out")


signal.signal(signal.SIGALRM, give_up)
signal.alarm(60)
try:
    assert run("init", "records").returncode == 0
    serial_port_with_a_crash()
    named_pipe()
    removed_lock()
    one_recorder_for_each_device()
    unfinished_sync()
finally:
    for process in started:
        process.kill()
