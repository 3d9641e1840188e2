#!/usr/bin/env python3
"""Tests `run --wait`, which gives up after a time."""
import signal
import subprocess
import time

from bench import (
    GAVE_UP, PATIENCE, PIPES, as_shell_job, hold_printer, lock, outcome, pids_in_line, run_tests,
    set_up_idle, start, uptime_us, wait_until,
)

HOUR = 3_600_000_000  # microseconds


def start_with_wait(wait, labels, *command, **options):
    return start("run", "--wait", wait, str(labels), *command, **{**PIPES, **options})


def assert_gives_up_on_time(seconds, labels):
    before = time.monotonic()
    assert outcome(start_with_wait(f"{seconds}s", labels, "echo", "sent")) == GAVE_UP
    assert seconds <= time.monotonic() - before < seconds + 1


def test_job_that_can_go_does():
    set_up_idle(5, interval_us=200_000)
    label = b"^XA^FDa^FS^PQ5^XZ\n"
    assert outcome(start_with_wait("0s", 5, "cat"), label) == (0, label, b"")
    job = start_with_wait("24h", 5, "--", "echo", "--wait", "1s")
    assert outcome(job) == (0, b"--wait 1s\n", b"")


def test_refusals():
    set_up_idle(5)
    for wait, labels, reason in [
        ("25h", 1, b"--wait"),
        ("0s", 6, b"6 labels are too many at once"),
    ]:
        code, output, error = outcome(start_with_wait(wait, labels, "echo", "sent"))
        assert (code, output) == (125, b"") and reason in error


def test_gives_up_on_time():
    set_up_idle(9000, interval_us=24 * HOUR)
    assert_gives_up_on_time(0.3, 9000)
    set_up_idle(5)
    with lock():
        assert_gives_up_on_time(0, 1)
        assert_gives_up_on_time(1.2, 1)


def test_started_command_outlasts_the_time():
    set_up_idle(5)
    job = start_with_wait("200ms", 1, "sh", "-c", "sleep 1.5; cat; exit 3")
    assert outcome(job, b"slow\n") == (3, b"slow\n", b"")


def test_job_that_gives_up_reads_nothing_and_pays_nothing():
    set_up_idle(5, interval_us=2_000_000)
    holder = hold_printer(2)
    script = 'echo unread | { "$PROGRAM" run --wait 300ms 3 wc -l; echo $?; cat; }'
    done = subprocess.run(["sh", "-c", script], capture_output=True, timeout=PATIENCE)
    assert (done.stdout, done.stderr) == (b"124\nunread\n", GAVE_UP[2])
    outcome(holder)
    assert outcome(start_with_wait("0s", 3, "echo", "sent")) == (0, b"sent\n", b"")


def test_crowd_that_gives_up_holds_nobody_up():
    # The bucket has 100 labels or so, and won't have the crowd's million for a long while.
    set_up_idle(1_000_000, interval_us=min(uptime_us() // 100, 24 * HOUR))
    for _ in range(5):
        crowd = [start_with_wait("0s", 1000000, "echo", "sent") for _ in range(10)]
        small = start_with_wait("0s", 1, "echo", "sent")
        crowd += [start_with_wait("0s", 1000000, "echo", "sent") for _ in range(10)]
        assert outcome(small) == (0, b"sent\n", b"")
        assert [outcome(job) for job in crowd] == [GAVE_UP] * len(crowd)


def test_time_runs_on_while_a_job_is_suspended():
    for is_free in [False, True]:
        set_up_idle(5)
        holder = hold_printer()
        job = start_with_wait("2s", 1, "echo", "sent", preexec_fn=as_shell_job)
        wait_until(lambda: job.pid in pids_in_line())
        job.send_signal(signal.SIGTSTP)
        time.sleep(2)
        if is_free:
            outcome(holder)
        resumed = time.monotonic()
        job.send_signal(signal.SIGCONT)
        assert outcome(job) == ((0, b"sent\n", b"") if is_free else GAVE_UP)
        assert is_free or time.monotonic() - resumed < 1


run_tests(globals())
