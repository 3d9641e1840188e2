#!/usr/bin/env python3
"""Tests when a command counts as having ended, and the lookout that sees that."""
import os
import signal
import subprocess
import time

from bench import (
    PATIENCE, PIPES, PROGRAM, adopt_orphans, as_shell_job, empty_at, hold_printer, lock, lookouts,
    outcome, pids_in_line, run_tests, set_up, start_feed, start_job, status, the_lookout, uptime_us,
    wait_until,
)


def test_end_is_seen_however_it_comes():
    set_up("1ms", 5)
    endings = [
        lambda job: job.stdin.close(),
        lambda job: job.kill(),  # It's left as a zombie.
        lambda job: os.killpg(job.pid, signal.SIGKILL),
        lambda job: os.killpg(job.pid, signal.SIGHUP),
    ]
    for end in endings:
        job = hold_printer(5, "echo; cat; exit 3", preexec_fn=as_shell_job)
        the_lookout(job)
        os.killpg(job.pid, signal.SIGTSTP)
        time.sleep(0.1)
        assert status().startswith("0 of 5") and pids_in_line() == [job.pid]
        os.killpg(job.pid, signal.SIGCONT)

        before = uptime_us()
        end(job)
        wait_until(lambda: not lookouts(job))
        assert before <= empty_at() <= uptime_us()
        wait_until(lambda: status().startswith("5 of 5"))


# Replaces itself from its second thread, again and again, until the file "done" is there.
HOP = """
#include <pthread.h>
#include <stdlib.h>
#include <unistd.h>
void *hop(void *_) { execl("./hop", "hop", NULL); exit(9); }
int main(void) {
  pthread_t thread;
  if (access("done", F_OK) == 0) return 0;
  pthread_create(&thread, NULL, hop, NULL);
  pause();
}
"""


def test_command_that_execs_from_another_thread_keeps_the_printer():
    subprocess.run(["cc", "-pthread", "-o", "hop", "-xc", "-"], input=HOP, text=True, check=True)
    set_up("1ms", 10)
    for end in [lambda job: job.kill(), lambda job: open("done", "w").close()]:
        job = hold_printer(1, "echo; exec ./hop")
        enough = time.monotonic() + 4
        while time.monotonic() < enough:
            other = subprocess.run([PROGRAM, "run", "--wait", "0s", "1", "true"], capture_output=True)
            assert other.returncode == 124
        assert status().startswith("9 of 10")
        end(job)  # It's left as a zombie.
        assert start_job(1, "true").wait(PATIENCE) == 0


def test_end_is_not_put_off_by_a_held_lock():
    set_up("1ms", 5)
    job = hold_printer(5)
    the_lookout(job)
    with lock():
        before = uptime_us()
        outcome(job)
        time.sleep(2)
        released = uptime_us()
    wait_until(lambda: not lookouts(job))
    assert before <= empty_at() < released


def test_unseen_end_counts_from_the_next_job():
    set_up("1ms", 5)
    job = hold_printer(5)
    os.kill(the_lookout(job), signal.SIGKILL)
    job.kill()
    job.wait()
    time.sleep(0.1)
    assert status() == "0 of 5 labels available, and one more every 1ms\nnobody is in line\n"

    before = uptime_us()
    assert start_job(1, "true").wait(PATIENCE) == 0
    assert empty_at() >= before + 1000
    wait_until(lambda: status().startswith("5 of 5"))


def test_lookout_holds_none_of_the_callers_streams():
    set_up("1ms", 5)
    reader, writer = os.pipe()
    script = f"echo; exec >&- 2>&- {writer}>&-; read _"
    job = start_job(1, "bash", "-c", script, pass_fds=[writer], **PIPES)
    os.close(writer)

    # Each stream ends when the command closes it, though the lookout is still there.
    assert [job.stdout.read(), job.stderr.read(), os.read(reader, 1)] == [b"\n", b"", b""]
    assert os.readlink(f"/proc/{the_lookout(job)}/fd/0") == "/dev/null"
    os.close(reader)


def test_command_that_adopts_orphans_has_no_extra_child():
    set_up("1ms", 5)
    script = 'read -r children < /proc/$$/task/$$/children; echo "[$children]"'
    job = start_job(1, "sh", "-c", script, preexec_fn=adopt_orphans, **PIPES)
    assert outcome(job) == (0, b"[]\n", b"") and not lookouts(job)


def test_lookout_finds_any_folder():
    for folder in ["relative", "-", "--dash", "a b=c", os.fsdecode(b"\xff"), "relative/../up"]:
        set_up("1ms", 5, folder)
        environment = {**os.environ, "LABEL_PACER_DIR": folder}
        assert start_job(5, "sh", "-c", "cd /; sleep 0.01", env=environment).wait(PATIENCE) == 0
        wait_until(lambda: status().startswith("5 of 5"))


def test_feed_that_adopts_orphans_collects_its_lookouts():
    set_up("1ms", 2)
    script = "cat /proc/$PPID/task/*/children | wc -w"
    feed = start_feed(b"^XA^XZ" * 60, "sh", "-c", script, preexec_fn=adopt_orphans)
    code, output, _ = outcome(feed)

    # A few may still be waiting for the lock, but not one for each piece.
    assert code == 0 and min(map(int, output.split()[30:])) < 15


run_tests(globals())
