#!/usr/bin/env python3
"""Runs the built wrapper, $PROGRAM, with --wait."""
import contextlib
import fcntl
import json
import os
import signal
import subprocess
import time

PROGRAM = os.environ["PROGRAM"]
PATIENCE = 120  # seconds
GAVE_UP = (124, b"", b"label-pacer: gave up waiting, and nothing was sent\n")
HOUR = 3_600_000_000  # microseconds
started = []


def set_up(burst, interval_us=1000):
    """Leaves a bucket that has been filling since the boot."""
    bucket = {"limit": {"interval": interval_us, "burst": burst}, "empty_at": 0}
    folder = os.environ["LABEL_PACER_DIR"] = f"bench{len(os.listdir())}"
    os.mkdir(folder)
    with open(f"{folder}/line.json", "w") as file:
        json.dump({"boot": "an earlier boot", "bucket": bucket, "waiting": []}, file)
    return folder


def start(*arguments, **options):
    pipes = {"stdin": subprocess.PIPE, "stdout": subprocess.PIPE, "stderr": subprocess.PIPE}
    started.append(subprocess.Popen([PROGRAM, "run", *arguments], **{**pipes, **options}))
    return started[-1]


def outcome(job, data=None):
    output, error = job.communicate(data, timeout=PATIENCE)
    return job.returncode, output, error


def wait_until(condition):
    deadline = time.monotonic() + PATIENCE
    while not condition():
        assert time.monotonic() < deadline
        time.sleep(0.005)


def is_in_line(job):
    rows = subprocess.check_output([PROGRAM, "status"]).splitlines()[2:]
    return job.pid in [int(row.split()[1]) for row in rows]


def hold_printer(labels=1):
    """Starts a job that runs until its input is closed."""
    holder = start(str(labels), "sh", "-c", "echo; cat")
    assert holder.stdout.readline() == b"\n"
    return holder


@contextlib.contextmanager
def lock(folder):
    descriptor = os.open(folder, os.O_RDONLY)
    fcntl.flock(descriptor, fcntl.LOCK_EX)
    yield
    os.close(descriptor)


def assert_gives_up_on_time(seconds, labels):
    before = time.monotonic()
    assert outcome(start("--wait", f"{seconds}s", str(labels), "echo", "sent")) == GAVE_UP
    assert seconds <= time.monotonic() - before < seconds + 1


def test_job_that_can_go_does():
    set_up(5, interval_us=200_000)
    label = b"^XA^FDa^FS^PQ5^XZ\n"
    assert outcome(start("--wait", "0s", "5", "cat"), label) == (0, label, b"")
    job = start("--wait", "24h", "5", "--", "echo", "--wait", "1s")
    assert outcome(job) == (0, b"--wait 1s\n", b"")


def test_refusals():
    set_up(5)
    for wait, labels, reason in [
        ("25h", "1", b"--wait"),
        ("0s", "6", b"6 labels are too many at once"),
    ]:
        code, output, error = outcome(start("--wait", wait, labels, "echo", "sent"))
        assert (code, output) == (125, b"") and reason in error


def test_gives_up_on_time():
    set_up(9000, interval_us=24 * HOUR)
    assert_gives_up_on_time(0.3, 9000)
    with lock(set_up(5)):
        assert_gives_up_on_time(0, 1)
        assert_gives_up_on_time(1.2, 1)


def test_started_command_outlasts_the_time():
    set_up(5)
    job = start("--wait", "200ms", "1", "sh", "-c", "sleep 1.5; cat; exit 3")
    assert outcome(job, b"slow\n") == (3, b"slow\n", b"")


def test_job_that_gives_up_reads_nothing_and_pays_nothing():
    set_up(5, interval_us=2_000_000)
    holder = hold_printer(2)
    script = 'echo unread | { "$PROGRAM" run --wait 300ms 3 wc -l; echo $?; cat; }'
    done = subprocess.run(["sh", "-c", script], capture_output=True, timeout=PATIENCE)
    assert (done.stdout, done.stderr) == (b"124\nunread\n", GAVE_UP[2])
    outcome(holder)
    assert outcome(start("--wait", "0s", "3", "echo", "sent")) == (0, b"sent\n", b"")


def test_crowd_that_gives_up_holds_nobody_up():
    # The bucket has 100 labels or so, and won't have the crowd's million for a long while.
    uptime_us = time.clock_gettime_ns(time.CLOCK_BOOTTIME) // 1000
    set_up(1_000_000, interval_us=min(uptime_us // 100, 24 * HOUR))
    for _ in range(5):
        crowd = [start("--wait", "0s", "1000000", "echo", "sent") for _ in range(10)]
        small = start("--wait", "0s", "1", "echo", "sent")
        crowd += [start("--wait", "0s", "1000000", "echo", "sent") for _ in range(10)]
        assert outcome(small) == (0, b"sent\n", b"")
        assert [outcome(job) for job in crowd] == [GAVE_UP] * len(crowd)


def test_job_leaves_the_line_though_its_message_is_blocked():
    set_up(5)
    holder = hold_printer()
    reader, writer = os.pipe()
    os.write(writer, bytes(fcntl.fcntl(writer, fcntl.F_GETPIPE_SZ)))
    job = start("--wait", "1s", "1", "echo", "sent", stderr=writer)
    os.close(writer)
    wait_until(lambda: is_in_line(job))
    wait_until(lambda: not is_in_line(job))
    outcome(holder)
    assert outcome(start("1", "echo", "sent")) == (0, b"sent\n", b"")
    with open(reader, "rb") as error:
        assert error.read().lstrip(b"\0") == GAVE_UP[2]
    assert outcome(job) == (124, b"", None)


def test_time_runs_on_while_a_job_is_suspended():
    def as_shell_job():
        os.setpgrp()
        signal.signal(signal.SIGTSTP, signal.SIG_DFL)

    for is_free in [False, True]:
        set_up(5)
        holder = hold_printer()
        job = start("--wait", "2s", "1", "echo", "sent", preexec_fn=as_shell_job)
        wait_until(lambda: is_in_line(job))
        job.send_signal(signal.SIGTSTP)
        time.sleep(2)
        if is_free:
            outcome(holder)
        resumed = time.monotonic()
        job.send_signal(signal.SIGCONT)
        assert outcome(job) == ((0, b"sent\n", b"") if is_free else GAVE_UP)
        assert is_free or time.monotonic() - resumed < 1


for name, test in list(globals().items()):
    if name.startswith("test_"):
        try:
            test()
        finally:
            while started:
                leftover = started.pop()
                leftover.kill()
                leftover.wait()
