#!/usr/bin/env python3
"""Runs the built wrapper, $PROGRAM, with a standard error that nobody is reading."""
import contextlib
import fcntl
import os
import resource
import signal
import subprocess
import time

PROGRAM = os.environ["PROGRAM"]
PATIENCE = 120  # seconds
GAVE_UP = b"label-pacer: gave up waiting, and nothing was sent\n"
TOO_MANY = (
    b"label-pacer: 10 labels are too many at once, "
    b"so split them into batches of up to 5, or use `label-pacer feed`\n"
)
started = []


def set_burst(burst):
    subprocess.run([PROGRAM, "setup", "--interval", "1ms", "--burst", str(burst)], check=True)


def start(*arguments, data=b"", **options):
    started.append(subprocess.Popen([PROGRAM, *arguments], stdin=subprocess.PIPE, **options))
    if data:
        started[-1].stdin.write(data)
        started[-1].stdin.close()
    return started[-1]


def start_blocked(*arguments, **options):
    """Its standard error is a full pipe."""
    reader, writer = os.pipe()
    os.write(writer, bytes(fcntl.fcntl(writer, fcntl.F_GETPIPE_SZ)))
    job = start(*arguments, stderr=writer, **options)
    os.close(writer)
    job.stderr = open(reader, "rb")
    return job


def outcome(job):
    """Reads its message at last."""
    message = job.stderr.read().lstrip(b"\0")
    return job.wait(PATIENCE), message


def wait_until(condition):
    deadline = time.monotonic() + PATIENCE
    while not condition():
        assert time.monotonic() < deadline
        time.sleep(0.005)


def wait_for_line_of(count):
    wait_until(lambda: len(subprocess.check_output([PROGRAM, "status"]).splitlines()[2:]) == count)


def hold_printer():
    """Starts a job that runs until its input is closed."""
    holder = start("run", "1", "sh", "-c", "echo; cat", stdout=subprocess.PIPE)
    assert holder.stdout.readline() == b"\n"
    return holder


@contextlib.contextmanager
def lock():
    descriptor = os.open(os.environ["LABEL_PACER_DIR"], os.O_RDONLY)
    fcntl.flock(descriptor, fcntl.LOCK_EX)
    yield
    os.close(descriptor)


def test_refused_waiter_and_piece_leave_the_line():
    holder = hold_printer()
    job = start_blocked("run", "10", "true")
    feed = start_blocked("feed", "true", data=b"^XA^PQ10^XZ")
    wait_for_line_of(3)
    set_burst(5)
    holder.stdin.close()
    wait_for_line_of(0)
    assert start("run", "1", "true").wait(1) == 0
    assert outcome(job) == (125, TOO_MANY)
    assert outcome(feed) == (
        125,
        b"label-pacer: the burst is now 5, so a piece of 10 no longer fits\n"
        b"label-pacer: stopped at label 1 of 1, so check the printer and go on with --from 1\n",
    )


def test_job_behind_one_that_gave_up_moves_up():
    holder = hold_printer()
    ahead = [start("run", "1", "true") for _ in range(20)]
    wait_for_line_of(21)
    job = start_blocked("run", "--wait", "2s", "1", "true")
    wait_for_line_of(22)
    behind = start("run", "1", "true")
    wait_for_line_of(23)
    wait_for_line_of(22)
    holder.stdin.close()
    assert [other.wait(PATIENCE) for other in ahead] == [0] * 20
    assert behind.wait(1) == 0
    assert outcome(job) == (124, GAVE_UP)


def test_job_that_gave_up_without_the_lock_holds_nobody_up():
    holder = hold_printer()
    job = start_blocked("run", "--wait", "1s", "1", "true")
    wait_for_line_of(2)
    with lock():
        holder.stdin.close()
        time.sleep(2.5)
    assert start("run", "1", "true").wait(1) == 0
    assert outcome(job) == (124, b"")


def test_job_that_was_refused_without_the_lock_holds_nobody_up():
    holder = hold_printer()
    job = start_blocked("run", "--wait", "1s", "10", "true")
    wait_for_line_of(2)
    with lock():
        subprocess.run("sed -i 's/burst\":10/burst\":5/' $LABEL_PACER_DIR/line.json", shell=True)
        holder.stdin.close()
        time.sleep(2.5)
    assert start("run", "1", "true").wait(1) == 0
    assert outcome(job) == (125, b"")


def test_report_of_a_long_wait_for_the_lock_holds_nobody_up():
    holder = hold_printer()
    job = start_blocked("run", "1", "true")
    wait_for_line_of(2)
    script = "exec ls /proc/self/fd >&2"
    behind = start("run", "1", "sh", "-c", script, stderr=subprocess.PIPE)
    wait_for_line_of(3)
    with lock():
        holder.stdin.close()
        report = behind.stderr.readline()
        assert report == b"label-pacer: still waiting for the lock on the printer's folder\n"
        time.sleep(1)
    assert behind.wait(1) == 0
    assert outcome(job) == (0, b"")

    # Reporting leaves the command's descriptors as they were.
    assert outcome(behind) == (0, subprocess.run(["sh", "-c", script], capture_output=True).stderr)


def test_job_whose_command_cannot_start_frees_the_printer():
    with open("vanishes", "w"):
        os.chmod("vanishes", 0o755)
    holder = hold_printer()
    job = start_blocked("run", "1", "./vanishes")
    wait_for_line_of(2)
    os.remove("vanishes")
    holder.stdin.close()
    assert start("run", "1", "true").wait(PATIENCE) == 0
    assert outcome(job) == (127, b"label-pacer: can't run ./vanishes: no such file or folder\n")


def test_job_whose_save_failed_leaves_once_it_can_save():
    holder = hold_printer()
    job = start_blocked("run", "1", "true")
    wait_for_line_of(2)
    usual = resource.getrlimit(resource.RLIMIT_FSIZE)
    resource.prlimit(job.pid, resource.RLIMIT_FSIZE, (0, usual[1]))
    holder.stdin.close()
    time.sleep(1.5)
    resource.prlimit(job.pid, resource.RLIMIT_FSIZE, usual)
    assert start("run", "1", "true").wait(PATIENCE) == 0
    code, message = outcome(job)
    assert code == 125 and b"line.json" in message


def test_stopped_batch_names_its_label_however_late_that_is_read():
    def heed_signals():
        for stop in stops:
            signal.signal(stop, signal.SIG_DFL)

    stops = [signal.SIGINT, signal.SIGTERM, signal.SIGHUP]
    hold_printer()
    feeds = [start_blocked("feed", "true", data=b"^XA^XZ", preexec_fn=heed_signals) for _ in stops]
    wait_for_line_of(4)
    for feed, stop in zip(feeds, stops):
        feed.send_signal(stop)
    wait_for_line_of(1)
    time.sleep(6.5)  # Stet gives up on a log line 5s after a signal to stop.
    message = b"label-pacer: stopped at label 1 of 1, so check the printer and go on with --from 1\n"
    assert [outcome(feed) for feed in feeds] == [(-stop, message) for stop in stops]


def test_setup_that_replaces_a_damaged_file_frees_the_lock():
    path = os.environ["LABEL_PACER_DIR"] + "/line.json"
    os.truncate(path, 0)
    setup = start_blocked("setup", "--interval", "1ms", "--burst", "5")
    wait_until(lambda: os.path.getsize(path) > 0)
    assert start("run", "1", "true").wait(PATIENCE) == 0
    assert outcome(setup) == (0, b"label-pacer: replacing the damaged line.json\n")


for name, test in list(globals().items()):
    if name.startswith("test_"):
        try:
            os.environ["LABEL_PACER_DIR"] = name
            set_burst(10)
            test()
        finally:
            while started:
                leftover = started.pop()
                leftover.kill()
                leftover.wait()
