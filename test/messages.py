#!/usr/bin/env python3
"""Tests the exact words and exit codes of refusals, and what `status` shows."""
import os

from bench import (
    PATIENCE, PIPES, hold_printer, line_file, outcome, run_tests, set_up_idle, start, start_job,
    status, stopped_at, wait_for_line_of,
)


def answer(*arguments, data=b""):
    return outcome(start("--dir", "bench", *arguments, **PIPES), data)


def refusal(message, code=125):
    return code, b"", f"label-pacer: {message}\n".encode()


def test_damaged_file_is_refused_until_setup_replaces_it():
    set_up_idle(5, folder="bench")
    os.truncate(line_file(), len('{"boot": "an earlier boot", "buck'))
    damaged = refusal("bench/line.json is damaged, so run `label-pacer setup` again")
    assert answer("run", "1", "echo", "sent") == damaged

    replacing = b"label-pacer: replacing the damaged line.json\n"
    assert answer("setup", "--interval", "45s", "--burst", "1") == (0, b"", replacing)
    assert status() == "0 of 1 label available, and one more every 45s\nnobody is in line\n"


def test_what_run_and_setup_refuse():
    not_set_up = refusal("no limit is set in bench, so run `label-pacer setup`")
    assert answer("run", "1", "echo", "sent") == not_set_up

    set_up_idle(5, folder="bench")
    missing = refusal("can't run no-such-command: no such file or folder", 127)
    assert answer("run", "1", "no-such-command") == missing
    open("not-executable", "w").close()
    assert answer("run", "1", "./not-executable")[:2] == (126, b"")
    assert answer("run", "1", "--") == refusal("a command has to follow the number of labels")
    too_long = refusal("--interval has to be from 1us to 24h")
    assert answer("setup", "--interval", "25h", "--burst", "5") == too_long


def test_what_feed_refuses():
    set_up_idle(5, folder="bench")
    two = b"^XAa^XZ^XAb^XZ"
    for options, data, message in [
        ([], b"text\n", "the input has no label, which would start with ^XA"),
        (["--piece", "6"], two, "--piece has to be from 1 to the burst, which is 5"),
        (["--from", "3"], two, "--from has to be a label's number, from 1 to 2"),
    ]:
        assert answer("feed", *options, "cat", data=data) == refusal(message)


def test_batch_stops_at_a_piece_that_no_longer_fits():
    set_up_idle(5, folder="bench")
    data = b"^XAa^XZ^XAb^PQ2^XZ^XAc^PQ2^XZ^XAd^XZ^XAe^XZ"
    script = """cat; echo '|'; "$PROGRAM" setup --interval 1ms --burst 2"""
    assert answer("feed", "--piece", "3", "sh", "-c", script, data=data) == (
        125,
        b"^XAa^XZ^XAb^PQ2^XZ|\n",
        b"label-pacer: the burst is now 2, so a piece of 3 no longer fits\n" + stopped_at(3, 5),
    )


def test_status_shows_the_line_in_the_order_that_it_prints():
    set_up_idle(10)
    holder = hold_printer(4)
    with open("printed", "w") as printed:
        big = start_job(10, "echo", "big", stdout=printed)
        wait_for_line_of(2)
        small = start_job(1, "printf", "small\\n", stdout=printed)
        wait_for_line_of(3)

    heading, *rows = status().splitlines()
    assert heading == "6 of 10 labels available, and one more every 1ms"
    assert [(place, labels, program) for place, _, labels, _, program in map(str.split, rows)] == [
        ("PLACE", "LABELS", "PROGRAM"),
        ("running", "4", "sh"),
        ("1", "10", "echo"),
        ("2", "1", "printf"),
    ]

    holder.stdin.close()
    assert [big.wait(PATIENCE), small.wait(PATIENCE)] == [0, 0]
    assert open("printed").read() == "big\nsmall\n"


run_tests(globals())
