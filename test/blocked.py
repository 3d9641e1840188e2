#!/usr/bin/env python3
"""Tests wrappers whose standard error nobody is reading."""
import fcntl
import os
import resource
import subprocess
import time

from bench import (
    GAVE_UP, PATIENCE, PIPES, STOP_SIGNALS, as_foreground_job, hold_printer, line_file, lock,
    outcome, pids_in_line, run_tests, set_limit, set_up, set_up_idle, start, start_feed, start_job,
    stopped_at, wait_for_line_of, wait_until,
)

TOO_MANY = (
    b"label-pacer: 10 labels are too many at once, "
    b"so split them into batches of up to 5, or use `label-pacer feed`\n"
)


def blocked(starter, *arguments, **options):
    """Starts a wrapper by `starter`, with a full pipe as its standard error."""
    reader, writer = os.pipe()
    os.write(writer, bytes(fcntl.fcntl(writer, fcntl.F_GETPIPE_SZ)))
    job = starter(*arguments, stderr=writer, **options)
    os.close(writer)
    job.stderr = open(reader, "rb")
    return job


def read_at_last(job):
    """Unblocks its message, and returns its exit code and that message."""
    code, _, error = outcome(job)
    return code, error.lstrip(b"\0")


def test_refused_waiter_and_piece_leave_the_line():
    set_up("1ms", 10)
    holder = hold_printer()
    job = blocked(start_job, 10, "true")
    feed = blocked(start_feed, b"^XA^PQ10^XZ", "true")
    wait_for_line_of(3)
    set_limit("1ms", 5)
    holder.stdin.close()
    wait_for_line_of(0)
    assert start_job(1, "true").wait(1) == 0
    assert read_at_last(job) == (125, TOO_MANY)
    no_longer_fits = b"label-pacer: the burst is now 5, so a piece of 10 no longer fits\n"
    assert read_at_last(feed) == (125, no_longer_fits + stopped_at(1, 1))


def test_job_that_gave_up_leaves_the_line():
    set_up_idle(5)
    holder = hold_printer()
    job = blocked(start, "run", "--wait", "1s", "1", "echo", "sent", stdout=subprocess.PIPE)
    wait_until(lambda: job.pid in pids_in_line())
    wait_until(lambda: job.pid not in pids_in_line())
    outcome(holder)
    assert outcome(start_job(1, "echo", "sent", **PIPES)) == (0, b"sent\n", b"")
    code, output, error = outcome(job)
    assert (code, output, error.lstrip(b"\0")) == GAVE_UP


def test_job_behind_one_that_gave_up_moves_up():
    set_up("1ms", 10)
    holder = hold_printer()
    ahead = [start_job(1, "true") for _ in range(20)]
    wait_for_line_of(21)
    job = blocked(start, "run", "--wait", "2s", "1", "true")
    wait_for_line_of(22)
    behind = start_job(1, "true")
    wait_for_line_of(23)
    wait_for_line_of(22)
    holder.stdin.close()
    assert [other.wait(PATIENCE) for other in ahead] == [0] * 20
    assert behind.wait(1) == 0
    assert read_at_last(job) == (124, GAVE_UP[2])


def test_job_that_gave_up_without_the_lock_holds_nobody_up():
    set_up("1ms", 10)
    holder = hold_printer()
    job = blocked(start, "run", "--wait", "1s", "1", "true")
    wait_for_line_of(2)
    with lock():
        holder.stdin.close()
        time.sleep(2.5)
    assert start_job(1, "true").wait(1) == 0
    assert read_at_last(job) == (124, b"")


def test_job_that_was_refused_without_the_lock_holds_nobody_up():
    set_up("1ms", 10)
    holder = hold_printer()
    job = blocked(start, "run", "--wait", "1s", "10", "true")
    wait_for_line_of(2)
    with lock():
        subprocess.run("sed -i 's/burst\":10/burst\":5/' $LABEL_PACER_DIR/line.json", shell=True)
        holder.stdin.close()
        time.sleep(2.5)
    assert start_job(1, "true").wait(1) == 0
    assert read_at_last(job) == (125, b"")


def test_report_of_a_long_wait_for_the_lock_holds_nobody_up():
    set_up("1ms", 10)
    holder = hold_printer()
    job = blocked(start_job, 1, "true")
    wait_for_line_of(2)
    script = "exec ls /proc/self/fd >&2"
    behind = start_job(1, "sh", "-c", script, stderr=subprocess.PIPE)
    wait_for_line_of(3)
    with lock():
        holder.stdin.close()
        report = behind.stderr.readline()
        assert report == b"label-pacer: still waiting for the lock on the printer's folder\n"
        time.sleep(1)
    assert behind.wait(1) == 0
    assert read_at_last(job) == (0, b"")

    # Reporting leaves the command's descriptors as they were.
    unwrapped = subprocess.run(["sh", "-c", script], capture_output=True)
    assert read_at_last(behind) == (0, unwrapped.stderr)


def test_job_whose_command_cannot_start_frees_the_printer():
    set_up("1ms", 10)
    with open("vanishes", "w"):
        os.chmod("vanishes", 0o755)
    holder = hold_printer()
    job = blocked(start_job, 1, "./vanishes")
    wait_for_line_of(2)
    os.remove("vanishes")
    holder.stdin.close()
    assert start_job(1, "true").wait(PATIENCE) == 0
    message = b"label-pacer: can't run ./vanishes: no such file or folder\n"
    assert read_at_last(job) == (127, message)


def test_job_whose_save_failed_leaves_once_it_can_save():
    set_up("1ms", 10)
    holder = hold_printer()
    job = blocked(start_job, 1, "true")
    wait_for_line_of(2)
    usual = resource.getrlimit(resource.RLIMIT_FSIZE)
    resource.prlimit(job.pid, resource.RLIMIT_FSIZE, (0, usual[1]))
    holder.stdin.close()
    time.sleep(1.5)
    resource.prlimit(job.pid, resource.RLIMIT_FSIZE, usual)
    assert start_job(1, "true").wait(PATIENCE) == 0
    code, message = read_at_last(job)
    assert code == 125 and b"line.json" in message


def test_stopped_batch_names_its_label_however_late_that_is_read():
    set_up("1ms", 10)
    hold_printer()
    heeding = {"preexec_fn": as_foreground_job}
    feeds = [blocked(start_feed, b"^XA^XZ", "true", **heeding) for _ in STOP_SIGNALS]
    wait_for_line_of(4)
    for feed, stop in zip(feeds, STOP_SIGNALS):
        feed.send_signal(stop)
    wait_for_line_of(1)
    time.sleep(6.5)  # Stet gives up on a log line 5s after a signal to stop.
    expected = [(-stop, stopped_at(1, 1)) for stop in STOP_SIGNALS]
    assert [read_at_last(feed) for feed in feeds] == expected


def test_setup_that_replaces_a_damaged_file_frees_the_lock():
    set_up("1ms", 10)
    os.truncate(line_file(), 0)
    setup = blocked(start, "setup", "--interval", "1ms", "--burst", "5")
    wait_until(lambda: os.path.getsize(line_file()) > 0)
    assert start_job(1, "true").wait(PATIENCE) == 0
    assert read_at_last(setup) == (0, b"label-pacer: replacing the damaged line.json\n")


run_tests(globals())
