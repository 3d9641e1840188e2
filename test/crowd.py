#!/usr/bin/env python3
"""Tests the pace, the order and the lock among many wrappers, with some killed or suspended."""
import contextlib
import json
import os
import random
import signal
import time

from bench import (
    PATIENCE, as_shell_job, hold_printer, is_suspended, line_file, lock, pids_in_line, run_tests,
    set_limit, set_up, start, start_job, status, the_lookout, uptime_us, wait_until,
)


def queue(labels, *command, **options):
    """Starts a wrapper, and waits until it's in line."""
    process = start_job(labels, *command, **options)
    wait_until(lambda: process.pid in pids_in_line())
    return process


@contextlib.contextmanager
def editing_line():
    """Gives the saved line as JSON, and writes it back."""
    with open(line_file()) as file:
        line = json.load(file)
    yield line
    with open(line_file(), "w") as file:
        json.dump(line, file)


def test_pace_holds_through_kills():
    interval_ns, burst = 10_000_000, 8
    set_up("10ms", burst)
    time.sleep(0.2)
    rng = random.Random(1)
    survivors = []
    for _ in range(200):
        labels = rng.randint(1, burst)
        process = start_job(labels, "sh", "-c", f"echo {labels} $(date +%s%N) >> printed")
        if rng.random() < 0.3:
            time.sleep(rng.random() * 0.006)  # About when it takes the lock and saves.
            process.kill()  # It's left as a zombie.
        else:
            survivors.append(process)

    assert [process.wait(PATIENCE) for process in survivors] == [0] * len(survivors)
    printed = [tuple(map(int, row.split())) for row in open("printed")]
    assert len(printed) >= len(survivors)

    # Each job's labels reached the printer at the time that it printed.
    for first, (_, since) in enumerate(printed):
        total = 0
        for labels, at in printed[first:]:
            total += labels
            assert total <= burst + (at - since) // interval_ns


def test_jobs_run_alone_and_in_order():
    set_up("1ms", 50)
    holder = hold_printer()
    jobs = [
        queue(50 if n % 3 == 0 else 1, "sh", "-c", f"echo {n} >> ran; sleep 0.06; echo {n} >> ran")
        for n in range(12)
    ]
    assert pids_in_line() == [process.pid for process in [holder, *jobs]]
    holder.stdin.close()
    assert [job.wait(PATIENCE) for job in jobs] == [0] * 12
    assert open("ran").read().split() == [str(n) for n in range(12) for _ in range(2)]


def test_reused_number_does_not_block():
    set_up("1ms", 5)
    holder = hold_printer()
    os.kill(the_lookout(holder), signal.SIGKILL)  # It would take the job off the line.
    holder.kill()
    holder.wait()
    with editing_line() as line:
        job = line["running"]
        job["process"] = {"pid": 1, "started": job["process"]["started"] + 100}
    assert start_job(1, "true").wait(PATIENCE) == 0


def test_restart_is_noticed():
    before = uptime_us()
    set_up("1ms", 5)
    with editing_line() as line, open("/proc/sys/kernel/random/boot_id") as boot_id:
        assert line["boot"] == boot_id.read().strip()
        assert before <= line["bucket"]["empty_at"] <= uptime_us()

    # The holder stands for a process of this boot with the number and start time of an old job.
    holder = hold_printer()
    with editing_line() as line:
        line["boot"] = "00000000-0000-4000-8000-000000000000"
    assert start_job(1, "true").wait(PATIENCE) == 0
    assert holder.poll() is None


def test_suspended_waiter_is_passed_over():
    set_up("1ms", 5)
    holder = hold_printer()
    sleeper, other = queue(1, "true"), queue(1, "true")
    with lock():  # Unlike Ctrl-Z, SIGSTOP can catch it holding the lock.
        sleeper.send_signal(signal.SIGSTOP)
        wait_until(lambda: "true (suspended)" in status())
    holder.stdin.close()
    assert other.wait(PATIENCE) == 0
    sleeper.send_signal(signal.SIGCONT)
    assert sleeper.wait(PATIENCE) == 0


def test_ctrl_z_leaves_the_lock_free():
    waiters = []
    for _ in range(30):
        for waiter in waiters:
            waiter.kill()
        set_up("1h", 5)
        waiters = [start_job(1, "true", preexec_fn=as_shell_job) for _ in range(20)]
        for waiter in reversed(waiters):  # The last are still joining the line.
            waiter.send_signal(signal.SIGTSTP)
        wait_until(lambda: all(map(is_suspended, waiters)))

        # Others can set the limit and print meanwhile.
        set_limit("1ms", 5)
        assert start_job(1, "true").wait(PATIENCE) == 0

    # They carry on when they're resumed.
    for waiter in waiters:
        waiter.send_signal(signal.SIGCONT)
    assert [waiter.wait(PATIENCE) for waiter in waiters] == [0] * len(waiters)


def test_setup_and_jobs_wait_for_the_lock():
    set_up("1ms", 5)
    with lock():
        setup = start("setup", "--interval", "1ms", "--burst", "9")
        job = start_job(1, "true")
        time.sleep(0.5)
        assert [setup.poll(), job.poll()] == [None, None]
        assert status().endswith("of 5 labels available, and one more every 1ms\nnobody is in line\n")
    assert [setup.wait(PATIENCE), job.wait(PATIENCE)] == [0, 0]


def test_sleepers_leave_the_lock_free():
    set_up("1h", 5)
    waiters = [queue(1, "true"), queue(1, "true")]
    with lock():
        assert [waiter.poll() for waiter in waiters] == [None, None]


run_tests(globals())
