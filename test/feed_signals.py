#!/usr/bin/env python3
"""Tests what signals do to a batch, whether they stop, kill or suspend `feed` or its piece."""
import contextlib
import fcntl
import itertools
import os
import pty
import signal
import subprocess
import termios
import time

from bench import (
    PATIENCE, STOP_SIGNALS, as_foreground_job, as_shell_job, empty_at, hold_printer, is_suspended,
    outcome, pids_in_line, run_feed, run_tests, set_up, set_up_idle, start_feed, start_job, status,
    stopped_at, wait_for_line_of, wait_until,
)

THREE = b"^XAa^XZ^XAb^XZ^XAc^XZ"


def with_signal(number, action):
    return {"preexec_fn": lambda: signal.signal(number, action)}


def test_stop_signal_calls_off_a_waiting_piece():
    set_up("1ms", 2)
    holder = hold_printer()
    for stop, send in itertools.product(STOP_SIGNALS, [os.killpg, os.kill]):
        feed = start_feed(b"^XAa^XZ^XAb^XZ", "cat", preexec_fn=as_foreground_job)
        wait_for_line_of(2)
        send(feed.pid, stop)
        assert outcome(feed) == (-stop, b"", stopped_at(1, 2))
        assert pids_in_line() == [holder.pid]


def test_stop_signal_leaves_a_running_piece_to_its_command():
    set_up("1ms", 2)

    # The command dies of it, or catches it and then fails or succeeds.
    traps = [("-", 1), ("'exit 3'", 1), ("'exit 0'", 2)]
    for stop, (trap, number) in itertools.product(STOP_SIGNALS, traps):
        script = f"exec 2> /dev/null; trap {trap} {stop.value}; echo; while :; do sleep 0.01; done"
        feed = start_feed(b"^XAa^XZ^XAb^XZ", "sh", "-c", script, preexec_fn=as_foreground_job)
        assert feed.stdout.readline() == b"\n"
        os.killpg(feed.pid, stop)
        assert outcome(feed) == (-stop, b"", stopped_at(number, 2))


def test_sigterm_stops_a_batch_after_its_running_piece():
    set_up_idle(2)
    command = ["sh", "-c", "kill -TERM $PPID; sleep 0.3; cat; echo"]
    assert run_feed(THREE, *command) == (-signal.SIGTERM, b"^XAa^XZ\n", stopped_at(2, 3))
    assert run_feed(THREE, "--from", "3", *command) == (0, b"^XAc^XZ\n", b"")


def test_sighup_stops_a_batch_unless_it_is_ignored():
    heeding, ignoring = (with_signal(signal.SIGHUP, it) for it in [signal.SIG_DFL, signal.SIG_IGN])
    set_up_idle(2)
    script = "kill -HUP $PPID; sleep 0.3; cat; echo; exit 7"
    result = run_feed(THREE, "--from", "2", "sh", "-c", script, **heeding)
    assert result == (-signal.SIGHUP, b"^XAb^XZ\n", stopped_at(2, 3))

    result = run_feed(THREE, "sh", "-c", "kill -HUP $PPID $$; cat; echo", **ignoring)
    assert result == (0, b"^XAa^XZ\n^XAb^XZ\n^XAc^XZ\n", b"")


def test_feed_waits_for_its_piece_though_its_terminal_has_gone():
    def as_session_leader():
        os.setsid()
        fcntl.ioctl(2, termios.TIOCSCTTY, 0)
        signal.signal(signal.SIGHUP, signal.SIG_DFL)

    set_up("1ms", 2)
    window, terminal = pty.openpty()
    script = "echo; sleep 0.5; cat >> sent"
    options = {"stderr": terminal, "preexec_fn": as_session_leader}
    feed = start_feed(b"^XAa^XZ^XAb^XZ", "sh", "-c", script, **options)
    assert feed.stdout.readline() == b"\n"
    os.close(terminal)
    os.close(window)
    assert feed.wait(PATIENCE) == -signal.SIGHUP
    assert open("sent").read() == "^XAa^XZ"


def test_ctrl_c_ends_a_shell_loop_around_feed():
    set_up("1ms", 2)
    with open("two.zpl", "w") as file:
        file.write("^XAa^XZ^XAb^XZ")
    script = 'for n in 1 2; do "$PROGRAM" feed sh -c "cat; kill -INT 0" < two.zpl; done; echo went on'
    options = {"capture_output": True, "preexec_fn": as_foreground_job, "timeout": PATIENCE}
    for _ in range(50):  # Either the signal or the piece's end may be noticed first.
        done = subprocess.run(["bash", "-c", script], **options)
        assert (done.returncode, done.stdout) == (-signal.SIGINT, b"^XAa^XZ")
        assert done.stderr == stopped_at(1, 2)


def test_feed_only_dies_of_a_ctrl_c_that_stopped_its_batch():
    set_up("1ms", 2)
    for script, expected in [
        ("trap '' INT; kill -INT 0", (0, b"", b"")),
        ("kill -INT $$", (130, b"", stopped_at(1, 1))),
        ("exit 130", (130, b"", stopped_at(1, 1))),
    ]:
        feed = start_feed(b"^XA^XZ", "sh", "-c", script, preexec_fn=as_foreground_job)
        assert outcome(feed) == expected


def test_batch_goes_on_through_a_signal_that_its_caller_ignores():
    def as_background_job():
        as_shell_job()
        signal.signal(stop, signal.SIG_IGN)

    set_up("1ms", 2)
    for stop in STOP_SIGNALS:
        holder = hold_printer()
        feed = start_feed(b"^XAa^XZ^XAb^XZ", "cat", preexec_fn=as_background_job)
        wait_for_line_of(2)
        os.killpg(feed.pid, stop)
        holder.stdin.close()
        assert outcome(feed) == (0, b"^XAa^XZ^XAb^XZ", b"")


def test_signal_just_after_the_last_piece_changes_nothing():
    set_up_idle(1)
    label = b"^XA" + bytes(32 << 20) + b"^XZ"  # Freeing this takes a while.
    for pause_us in range(0, 3000, 100):
        process = start_feed(label, "sh", "-c", "echo $$")
        piece = int(process.stdout.readline())
        while os.path.exists(f"/proc/{piece}"):
            pass
        time.sleep(pause_us / 1e6)
        process.terminate()
        assert process.wait(PATIENCE) == 0


def test_waiting_piece_leaves_when_feed_is_killed():
    set_up("1h", 5)
    paid_until = empty_at()
    for ending in [signal.SIGKILL, signal.SIGQUIT]:
        feed = start_feed(b"^XA^XZ", "cat", preexec_fn=as_foreground_job)
        wait_until(pids_in_line)
        feed.send_signal(ending)
        code, output, error = outcome(feed)
        assert (code, output) == (-ending, b"") and b"label-pacer:" not in error
        assert error == b"" or ending == signal.SIGQUIT  # At that, Stet lists what it waited for.
        wait_until(lambda: not pids_in_line())
        assert empty_at() == paid_until


def test_running_piece_is_whole_though_feed_is_killed():
    set_up_idle(1)
    label = b"^XA" + bytes(5 << 20) + b"^XZ"
    os.mkfifo("killed")
    for ending in [signal.SIGKILL, signal.SIGQUIT]:
        script = "echo; read _ < killed; cat"
        process = start_feed(label * 2, "sh", "-c", script, preexec_fn=as_foreground_job)
        assert process.stdout.readline() == b"\n"
        process.send_signal(ending)
        assert process.wait(PATIENCE) == -ending
        assert "\nrunning " in status()
        with open("killed", "w") as killed:
            killed.write("\n")
        assert process.stdout.read() == label


def test_killed_waiting_piece_stops_its_batch():
    set_up("1h", 5)
    feed = start_feed(b"^XA^XZ" * 5, "--from", "2", "cat")
    wait_until(pids_in_line)
    assert status().splitlines()[2].split()[2::2] == ["2", "cat"]
    os.kill(pids_in_line()[0], signal.SIGTERM)
    assert outcome(feed) == (143, b"", stopped_at(2, 5))


def test_killed_command_stops_the_batch():
    set_up_idle(1)
    script = 'piece=$(cat); echo "$piece|"; case $piece in *c*) kill -TERM $$;; esac'
    result = run_feed(b"^XAa^PQ9^XZ^XAb^XZ^XAc^XZ^XAd^XZ", "--from", "2", "sh", "-c", script)
    assert result == (143, b"^XAb^XZ|\n^XAc^XZ|\n", stopped_at(3, 4))


def test_suspended_batch_is_passed_over():
    set_up("1ms", 2)
    for is_killed in [False, True]:
        holder = hold_printer()
        feed = start_feed(b"^XAa^XZ^XAb^XZ", "cat", preexec_fn=as_shell_job)
        wait_for_line_of(2)
        os.killpg(feed.pid, signal.SIGTSTP)
        wait_until(lambda: is_suspended(feed) and "cat (suspended)" in status())
        holder.stdin.close()
        assert start_job(1, "true").wait(PATIENCE) == 0
        if is_killed:
            feed.kill()
            feed.wait()
        with contextlib.suppress(ProcessLookupError):
            os.killpg(feed.pid, signal.SIGCONT)
        assert outcome(feed) == ((-9, b"", b"") if is_killed else (0, b"^XAa^XZ^XAb^XZ", b""))


run_tests(globals())
