#!/usr/bin/env python3
"""Tests what `feed` sends, and what it refuses."""
import os
import random
import re
import signal
import time

from bench import (
    PATIENCE, PIPES, as_foreground_job, outcome, run_tests, set_up_idle, start, start_feed, status,
    stopped_at,
)

LARGEST = 256 << 20
FIVE = b"~SD20\n" + b"".join(b"^XA^FD%c^FS^XZ\n" % letter for letter in b"abcde")
THREE = b"^XAa^XZ^XAb^XZ^XAc^XZ"
SHOW = ["sh", "-c", "cat; echo '|'"]


def feed(data, *arguments, **options):
    return outcome(start("feed", *arguments, **PIPES, **options), data)


def with_signal(number, action):
    return {"preexec_fn": lambda: signal.signal(number, action)}


def test_pieces_have_half_the_burst():
    set_up_idle(5)
    pieces = [b"~SD20\n^XA^FDa^FS^XZ\n^XA^FDb^FS^XZ", b"\n^XA^FDc^FS^XZ\n^XA^FDd^FS^XZ"]
    assert feed(FIVE, *SHOW) == (0, b"|\n".join([*pieces, b"\n^XA^FDe^FS^XZ\n", b""]), b"")


def test_pieces_go_by_copies():
    set_up_idle(6)
    pieces = [
        b"^XAa^PQ2^XZ^PQ9^XAb^PQ,4^XZ",
        b"^xac^pq6,0,1,Y^xz",
        b"^XAd^PQ0^XZ^XAe^PQ002^PQ1^XZ",
        b"^XAf^XZ^XZ",
    ]
    expected = (0, b"|\n".join(pieces) + b"|\n", b"")
    assert feed(b"".join(pieces), "--piece", "3", "--", *SHOW) == expected


def test_copies_count_past_blanks():
    set_up_idle(10)
    refusal = b"label-pacer: label 2 has more copies than the burst, which is 10\n"
    assert feed(b"^XA^FDa^FS^PQ 10^XZ\n^XA^FDb^FS^PQ\r\n50^XZ\n", *SHOW) == (125, b"", refusal)

    set_up_idle(12)
    pieces = [
        b"^XAa^PQ 3^XZ",
        b"^XAb^PQ\t2 ,9^XZ^XAc^PQ ,4^XZ^XAd^PQ +6^XZ",
        b"^XAe^pq\n1\n2^XZ",
        b"^XAf^PQ ^XZ",
    ]
    assert feed(b"".join(pieces), "--piece", "4", *SHOW) == (0, b"|\n".join(pieces) + b"|\n", b"")


def test_copies_are_paced():
    set_up_idle(4, interval_us=100_000)
    code, output, _ = feed(b"^XA^PQ2^XZ" * 6, "sh", "-c", "cat > /dev/null; date +%s%N")
    times = [int(word) for word in output.split()]
    assert code == 0 and len(times) == 6 and times[-1] - times[0] >= 800_000_000


def test_failed_batch_goes_on_from_the_label_that_it_names():
    set_up_idle(4)
    script = 'piece=$(cat); echo "$piece|"; case $piece in *FDd*) exit 7;; esac'
    sent = b"~SD20\n^XA^FDa^FS^XZ\n^XA^FDb^FS^XZ|\n\n^XA^FDc^FS^XZ\n^XA^FDd^FS^XZ|\n"
    assert feed(FIVE, "sh", "-c", script) == (7, sent, stopped_at(3, 5))
    assert feed(FIVE, "--from", "4", *SHOW) == (0, b"\n^XA^FDd^FS^XZ\n^XA^FDe^FS^XZ\n|\n", b"")


def test_bad_labels_are_named():
    set_up_idle(4)
    for data, name in [
        (b"^XA^FDa^FS^XZ\n^XA^FDb^FS^XZ\n^XA^FDcut sh", b"label 3"),
        (b"^XA^FDa^FS^PQ4^XZ\n^XA^FDb^FS^PQ5^XZ\n", b"label 2"),
    ]:
        code, output, error = feed(data, *SHOW)
        assert (code, output) == (125, b"") and name in error


def test_killed_command_stops_the_batch():
    set_up_idle(1)
    script = 'piece=$(cat); echo "$piece|"; case $piece in *c*) kill -TERM $$;; esac'
    result = feed(b"^XAa^PQ9^XZ^XAb^XZ^XAc^XZ^XAd^XZ", "--from", "2", "sh", "-c", script)
    assert result == (143, b"^XAb^XZ|\n^XAc^XZ|\n", stopped_at(3, 4))


def test_sigterm_stops_a_batch_after_its_running_piece():
    set_up_idle(2)
    command = ["sh", "-c", "kill -TERM $PPID; sleep 0.3; cat; echo"]
    assert feed(THREE, *command) == (-signal.SIGTERM, b"^XAa^XZ\n", stopped_at(2, 3))
    assert feed(THREE, "--from", "3", *command) == (0, b"^XAc^XZ\n", b"")


def test_sighup_stops_a_batch_unless_it_is_ignored():
    heeding, ignoring = (with_signal(signal.SIGHUP, it) for it in [signal.SIG_DFL, signal.SIG_IGN])
    set_up_idle(2)
    script = "kill -HUP $PPID; sleep 0.3; cat; echo; exit 7"
    result = feed(THREE, "--from", "2", "sh", "-c", script, **heeding)
    assert result == (-signal.SIGHUP, b"^XAb^XZ\n", stopped_at(2, 3))

    result = feed(THREE, "sh", "-c", "kill -HUP $PPID $$; cat; echo", **ignoring)
    assert result == (0, b"^XAa^XZ\n^XAb^XZ\n^XAc^XZ\n", b"")


def test_signal_just_after_the_last_piece_changes_nothing():
    set_up_idle(1)
    label = b"^XA" + bytes(32 << 20) + b"^XZ"  # Freeing this takes a while.
    for pause_us in range(0, 3000, 100):
        process = start_feed(label, "sh", "-c", "echo $$")
        piece = int(process.stdout.readline())
        while os.path.exists(f"/proc/{piece}"):
            pass
        time.sleep(pause_us / 1e6)
        process.terminate()
        assert process.wait(PATIENCE) == 0


def test_only_the_exit_status_counts():
    set_up_idle(1)
    large = b"^XA" + bytes(1 << 20) + b"^XZ"
    assert feed(large * 2, "sh", "-c", "echo jam >&2") == (0, b"", b"jam\njam\n")


def test_any_bytes_are_cut_as_a_regular_expression_cuts_them():
    set_up_idle(40, interval_us=1)
    rng = random.Random(1)
    marks = [b"^XA", b"^xa", b"^XZ", b"^xZ", b"^PQ0", b"^pq7,", b"^PQ12 ", b"^PQ", b"^", b"^X"]
    marks += [b"^PQ 9", b"^pq\r\n1\t5", b"^PQ\f8", b" "]
    data = b"".join(rng.choice([*marks, b"\xff" + rng.randbytes(9)]) for _ in range(1500)) + b"^XA^XZ"
    ends, held = [], 0
    for label in re.finditer(rb"(?is)\^XA.*?\^XZ", data):
        numbers = re.findall(rb"(?i)\^PQ([0-9 \t\r\n]*)", label[0])
        copies = max([1, *(int(b"".join([b"0", *number.split()])) for number in numbers)])
        if not ends or held + copies > 20:
            ends.append(0)
            held = 0
        ends[-1], held = label.end(), held + copies

    expected = b"".join(data[start:end] + b"|\n" for start, end in zip([0, *ends], ends))
    assert feed(data, *SHOW) == (0, expected, b"")


def test_running_piece_is_whole_though_feed_is_killed():
    set_up_idle(1)
    label = b"^XA" + bytes(5 << 20) + b"^XZ"
    os.mkfifo("killed")
    for ending in [signal.SIGKILL, signal.SIGQUIT]:
        script = "echo; read _ < killed; cat"
        process = start_feed(label * 2, "sh", "-c", script, preexec_fn=as_foreground_job)
        assert process.stdout.readline() == b"\n"
        process.send_signal(ending)
        assert process.wait(PATIENCE) == -ending
        assert "\nrunning " in status()
        with open("killed", "w") as killed:
            killed.write("\n")
        assert process.stdout.read() == label


def test_largest_input():
    set_up_idle(1_000_000, interval_us=1)
    one_label = b"^XA" + b"^" * (LARGEST - 6) + b"^XZ"
    assert feed(one_label, "wc", "-c") == (0, b"%d\n" % LARGEST, b"")
    too_large = b"label-pacer: the input is too large, at over 256 MiB\n"
    assert feed(one_label + b"\n", "wc", "-c") == (125, b"", too_large)

    most = LARGEST // 6
    most_labels = (b"^XA^XZ" * most).ljust(LARGEST)
    result = feed(most_labels, "--from", str(most - 500_000), "wc", "-c")
    assert result == (0, b"3000000\n10\n", b"")


run_tests(globals())
