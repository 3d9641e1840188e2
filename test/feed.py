#!/usr/bin/env python3
"""Tests what `feed` sends, and what it refuses."""
import random
import re

from bench import (
    PATIENCE, run_feed, run_tests, set_up, set_up_idle, start, start_feed, start_job, stopped_at,
)

LARGEST = 256 << 20
FIVE = b"~SD20\n" + b"".join(b"^XA^FD%c^FS^XZ\n" % letter for letter in b"abcde")
SHOW = ["sh", "-c", "cat; echo '|'"]


def test_pieces_have_half_the_burst():
    set_up_idle(5)
    pieces = [b"~SD20\n^XA^FDa^FS^XZ\n^XA^FDb^FS^XZ", b"\n^XA^FDc^FS^XZ\n^XA^FDd^FS^XZ"]
    assert run_feed(FIVE, *SHOW) == (0, b"|\n".join([*pieces, b"\n^XA^FDe^FS^XZ\n", b""]), b"")


def test_pieces_go_by_copies():
    set_up_idle(6)
    pieces = [
        b"^XAa^PQ2^XZ^PQ9^XAb^PQ,4^XZ",
        b"^xac^pq6,0,1,Y^xz",
        b"^XAd^PQ0^XZ^XAe^PQ002^PQ1^XZ",
        b"^XAf^XZ^XZ",
    ]
    expected = (0, b"|\n".join(pieces) + b"|\n", b"")
    assert run_feed(b"".join(pieces), "--piece", "3", "--", *SHOW) == expected


def test_copies_count_past_blanks():
    set_up_idle(10)
    refusal = b"label-pacer: label 2 has more copies than the burst, which is 10\n"
    assert run_feed(b"^XA^FDa^FS^PQ 10^XZ\n^XA^FDb^FS^PQ\r\n50^XZ\n", *SHOW) == (125, b"", refusal)

    set_up_idle(12)
    pieces = [
        b"^XAa^PQ 3^XZ",
        b"^XAb^PQ\t2 ,9^XZ^XAc^PQ ,4^XZ^XAd^PQ +6^XZ",
        b"^XAe^pq\n1\n2^XZ",
        b"^XAf^PQ ^XZ",
    ]
    expected = (0, b"|\n".join(pieces) + b"|\n", b"")
    assert run_feed(b"".join(pieces), "--piece", "4", *SHOW) == expected


def test_copies_are_paced():
    set_up_idle(4, interval_us=100_000)
    code, output, _ = run_feed(b"^XA^PQ2^XZ" * 6, "sh", "-c", "cat > /dev/null; date +%s%N")
    times = [int(word) for word in output.split()]
    assert code == 0 and len(times) == 6 and times[-1] - times[0] >= 800_000_000


def test_batches_and_reprints_share_the_printer():
    interval_ns, burst = 20_000_000, 6
    set_up("20ms", burst)
    script = 'echo "$0 $(date +%s%N) $(cat)" >> log; sleep 0.01; echo ended >> log'
    batches = {name: "".join(f"^XA{n}^PQ{n % 3 + 1}^XZ" for n in range(12)) for name in "abc"}
    feeds = [start_feed(data.encode(), "sh", "-c", script, name) for name, data in batches.items()]
    reprint = f"echo ^XA^PQ4^XZ | {{ {script}; }}"
    reprints = [start_job(4, "sh", "-c", reprint, "reprint") for _ in range(5)]
    assert [process.wait(PATIENCE) for process in feeds + reprints] == [0] * 8

    rows = open("log").read().splitlines()
    assert rows[1::2] == ["ended"] * (len(rows) // 2)
    jobs = [row.split() for row in rows[::2]]
    for name, data in batches.items():
        assert "".join(piece for sender, _, piece in jobs if sender == name) == data
    for first, (_, since, _) in enumerate(jobs):
        total = 0
        for _, at, piece in jobs[first:]:
            total += sum(int(rest[0]) for rest in piece.split("^PQ")[1:])
            assert total <= burst + (int(at) - int(since)) // interval_ns


def test_failed_batch_goes_on_from_the_label_that_it_names():
    set_up_idle(4)
    script = 'piece=$(cat); echo "$piece|"; case $piece in *FDd*) exit 7;; esac'
    sent = b"~SD20\n^XA^FDa^FS^XZ\n^XA^FDb^FS^XZ|\n\n^XA^FDc^FS^XZ\n^XA^FDd^FS^XZ|\n"
    assert run_feed(FIVE, "sh", "-c", script) == (7, sent, stopped_at(3, 5))
    assert run_feed(FIVE, "--from", "4", *SHOW) == (0, b"\n^XA^FDd^FS^XZ\n^XA^FDe^FS^XZ\n|\n", b"")


def test_bad_labels_are_named():
    set_up_idle(4)
    for data, name in [
        (b"^XA^FDa^FS^XZ\n^XA^FDb^FS^XZ\n^XA^FDcut sh", b"label 3"),
        (b"^XA^FDa^FS^PQ4^XZ\n^XA^FDb^FS^PQ5^XZ\n", b"label 2"),
    ]:
        code, output, error = run_feed(data, *SHOW)
        assert (code, output) == (125, b"") and name in error


def test_only_the_exit_status_counts():
    set_up_idle(1)
    large = b"^XA" + bytes(1 << 20) + b"^XZ"
    assert run_feed(large * 2, "sh", "-c", "echo jam >&2") == (0, b"", b"jam\njam\n")


def test_any_bytes_are_cut_as_a_regular_expression_cuts_them():
    set_up_idle(40, interval_us=1)
    rng = random.Random(1)
    marks = [b"^XA", b"^xa", b"^XZ", b"^xZ", b"^PQ0", b"^pq7,", b"^PQ12 ", b"^PQ", b"^", b"^X"]
    marks += [b"^PQ 9", b"^pq\r\n1\t5", b"^PQ\f8", b" "]
    data = b"".join(rng.choice([*marks, b"\xff" + rng.randbytes(9)]) for _ in range(1500)) + b"^XA^XZ"
    ends, held = [], 0
    for label in re.finditer(rb"(?is)\^XA.*?\^XZ", data):
        numbers = re.findall(rb"(?i)\^PQ([0-9 \t\r\n]*)", label[0])
        copies = max([1, *(int(b"".join([b"0", *number.split()])) for number in numbers)])
        if not ends or held + copies > 20:
            ends.append(0)
            held = 0
        ends[-1], held = label.end(), held + copies

    expected = b"".join(data[start:end] + b"|\n" for start, end in zip([0, *ends], ends))
    assert run_feed(data, *SHOW) == (0, expected, b"")


def test_largest_input():
    set_up_idle(1_000_000, interval_us=1)
    one_label = b"^XA" + b"^" * (LARGEST - 6) + b"^XZ"
    assert run_feed(one_label, "wc", "-c") == (0, b"%d\n" % LARGEST, b"")
    too_large = b"label-pacer: the input is too large, at over 256 MiB\n"
    assert run_feed(one_label + b"\n", "wc", "-c") == (125, b"", too_large)

    most = LARGEST // 6
    most_labels = (b"^XA^XZ" * most).ljust(LARGEST)
    result = run_feed(most_labels, "--from", str(most - 500_000), "wc", "-c")
    assert result == (0, b"3000000\n10\n", b"")


run_tests(globals())
