#!/usr/bin/env python3
"""Tests that a wrapper inside the running job is refused, since it would wait for itself."""
import itertools
import os
import subprocess

from bench import (
    PATIENCE, PIPES, PROGRAM, outcome, pids_in_line, run_feed, run_tests, set_up, start, start_job,
    started, stopped_at, wait_until,
)

JOB = [PROGRAM, "run", "1"]
OTHER_JOB = [PROGRAM, "--dir", "other", "run", "1"]
FORK = ["sh", "-c", '"$@"; exit $?', "sh"]  # What follows this is a process of its own.
INSIDE = b"label-pacer: this is inside a job that has the printer, and can't wait for it\n"


def set_up_two_printers():
    set_up("1ms", 5, folder="other")
    set_up("1ms", 5, folder="bench")


def run_job(*command):
    return outcome(start_job(1, *command, **PIPES), b"^XA^XZ")


def assert_refused_inside_job(*wrapper):
    assert run_job(*wrapper, "echo", "sent") == (125, b"", INSIDE)


def test_command_that_calls_the_wrapper_again_is_refused():
    set_up("1ms", 5)
    assert_refused_inside_job(*JOB)
    assert_refused_inside_job(*FORK, *JOB)
    assert_refused_inside_job(PROGRAM, "feed")
    assert run_feed(b"^XA^XZ", *JOB, "echo", "sent") == (125, b"", INSIDE + stopped_at(1, 1))


def test_command_may_print_on_another_printer():
    set_up_two_printers()
    assert run_job(*OTHER_JOB, "echo", "sent") == (0, b"sent\n", b"")


def test_piece_is_only_refused_where_it_would_wait_for_itself():
    set_up_two_printers()
    script = """
        "$PROGRAM" run 1 "$PROGRAM" run 1 echo sent; echo $?
        "$PROGRAM" run 1 env -i "$PROGRAM" --dir bench run 1 echo sent; echo $?
        "$PROGRAM" --dir other run 1 echo sent; echo $?
        "$PROGRAM" run 1 echo sent; echo $?
    """
    feed = start("--dir", "other", "feed", "sh", "-c", script, **PIPES)
    assert outcome(feed, b"^XA^XZ") == (0, b"125\n125\n125\nsent\n0\n", INSIDE * 3)


def test_job_on_another_printer_in_between_hides_nothing():
    set_up_two_printers()
    assert_refused_inside_job(*FORK, *OTHER_JOB, *FORK, *JOB)

    # Both lines are free afterward.
    assert run_job(*FORK, *OTHER_JOB, "echo", "sent") == (0, b"sent\n", b"")


def test_wrapper_is_refused_though_its_variables_were_dropped():
    set_up_two_printers()
    as_by_sudo = ["env", "-i", PROGRAM, "--dir", "bench", "run", "1"]
    assert_refused_inside_job(*as_by_sudo)
    assert_refused_inside_job(*FORK, *as_by_sudo)


def test_orphan_whose_output_the_job_waits_for_is_refused():
    set_up_two_printers()
    os.mkfifo("orphaned")
    with open("detach", "w") as detach:
        detach.write('(read _ < orphaned; "$@"; echo $?) &')
    as_orphan = ["sh", "-c", '{ sh detach "$@"; echo > orphaned; } | cat', "sh"]
    assert run_job(*as_orphan, *OTHER_JOB, *FORK, *JOB, "echo", "sent") == (0, b"125\n", INSIDE)


def test_what_a_job_leaves_in_the_background_may_print_once_that_has_ended():
    set_up("1ms", 5)
    os.mkfifo("ended")
    job = start_job(1, "sh", "-c", '(read _ < ended; "$PROGRAM" run 1 true; echo $?) &', **PIPES)
    assert job.wait(PATIENCE) == 0
    open("ended", "w").close()
    assert outcome(job) == (0, b"0\n", b"")


def test_print_that_a_script_started_before_it_became_the_wrapper_waits_its_turn():
    set_up("1ms", 5)
    os.mkfifo("begun")
    script = """
        (read _ < begun; "$PROGRAM" run 1 true; echo $?) &
        exec "$PROGRAM" run 1 sh -c 'echo > begun; sleep 1'
    """
    done = subprocess.run(["sh", "-c", script], capture_output=True, timeout=PATIENCE)
    assert (done.returncode, done.stdout) == (0, b"0\n")


def test_wrapper_is_refused_just_if_the_running_command_started_it():
    set_up_two_printers()
    os.mkfifo("begun")
    with open("helper", "w") as helper:
        helper.write('read _ < begun; $1 "$PROGRAM" --dir bench run 1 true; echo $? > code')

    # Each way to start the helper. An orphan that has also lost its variables can't be traced.
    starts = [
        "sh helper &",
        "sh helper 'env -i' &",
        "sh -c 'sh helper; exit' &",
        "sh -c 'sh helper env\\ -i; exit' &",
        "(sh helper &);",
    ]

    # One process goes through all of these stages, and any of them may start the helper. The cases
    # are repeated, since it matters where in a tick of the kernel's clock each stage falls.
    chains = [[JOB], [OTHER_JOB, JOB], [JOB, OTHER_JOB]]
    for _, starting, chain in itertools.product(range(3), starts, chains):
        for stage in range(len(chain) + 1):
            script = ["sh", "-c", f'{starting} exec "$@"', "sh"]
            words = itertools.chain(*chain[:stage], script, *chain[stage:], ["cat"])
            open("code", "w").close()
            process = subprocess.Popen(
                words, stdin=subprocess.PIPE, stdout=subprocess.PIPE, stderr=subprocess.DEVNULL
            )
            started.append(process)
            os.write(process.stdin.fileno(), b"!")
            assert process.stdout.read(1) == b"!"  # So the command is running.

            open("begun", "w").close()
            wait_until(lambda: os.path.getsize("code") > 0 or len(pids_in_line()) == 2)
            outcome(process)
            wait_until(lambda: os.path.getsize("code") > 0)
            expected = 125 if JOB in chain[:stage] else 0
            assert int(open("code").read()) == expected, (starting, chain, stage)


run_tests(globals())
