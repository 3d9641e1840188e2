// What `feed` and its pieces send, and what they refuse.
import exec
import server/scenarios { HostProcess, run_command, set_disk_fault, start_command, wait }
import ../launch { Launcher }
import ../machine { Proc }
import ./bench {
  FakeLauncher, FakeProc, batch_of, idle_with, pieces_sent, queue, refusal, running_job_variable,
  seconds_let_go, start_feed, status, stopped_at, with_printer,
}

with Proc = FakeProc {}, Launcher = FakeLauncher {}

// Starts a piece's wrapper as `feed` does, and gives it the first `sent` bytes of its label.
fn start_piece(copies: Int, sent: Int = 6) -> HostProcess {
  piece = start_command("piece --size 6 {copies} lp")
  piece.type_text("^XA^XZ"[..sent])
  wait(100ms)
  piece
}

test "a piece waits for its copies, and is its command's input" with scenarios {
  with_printer(() => {
    piece = start_piece(3)
    expect status().ends_with("4000001       3   0s  lp\n")
    expect piece.wait_for_exit(1m) == 0
    expect piece.stdout().starts_with("^XA^XZ30")
  })
}

test "a piece that's called off leaves at once, and costs nothing" with scenarios {
  with_printer(() => {
    wait(2s)
    piece = start_piece(5, sent: each(0, 3, 6))
    piece.close_input()
    expect piece.wait_for_exit(10ms) == 130
    expect piece.stdout() == "" and piece.stderr() == ""
    expect status() == idle_with(2)
  })
}

test "a batch goes in pieces, each when the bucket has its copies" with scenarios {
  with_printer(() => {
    job = start_feed("--from 2 -- lp", batch_of(4) + "^XAe^PQ4^XZ")
    expect status().ends_with("2   0s  lp\n")
    expect job.wait_for_exit(1m) == 0 and job.stderr() == ""
    expect pieces_sent(job) == [("^XAb^XZ^XAc^XZ", 2), ("^XAd^XZ", 3), ("^XAe^PQ4^XZ", 7)]
  })
}

test "a batch that can't be fed is refused, and costs no labels" with scenarios {
  with_printer(() => {
    wait(1m)
    (arguments, input, message) = each(
      ("lp", "text", "the input has no label, which would start with ^XA"),
      ("lp", "^XA^XZ^XA", "label 2 has no ^XZ, so the input may have been cut short"),
      ("lp", "^XA^XZ^XA^PQ6^XZ", "label 2 has more copies than the burst, which is 5"),
      ("--piece 6 lp", "^XA^XZ", "--piece has to be from 1 to the burst, which is 5"),
      ("--from 0 lp", "^XA^XZ", "--from has to be a label's number, from 1 to 1"),
      ("--from 2 lp", "^XA^XZ", "--from has to be a label's number, from 1 to 1"),
    )

    expect run_command("feed {arguments}", input) == refusal(message)
    expect run_command("feed {each("--piece 0 lp", "--", "")}", "^XA^XZ").exit_code == 125
    expect status() == idle_with(5)
  })
}

test "what run refuses at once, feed does before its input has ended" with scenarios {
  with_printer(() => {
    wait(1m)
    _ = queue("1 lp 30")
    wait(1s)
    (prefix, program) = each(("", "lq"), ("--dir other", "lp"), (running_job_variable()[..], "lp"))
    refused = run_command("{prefix} run 1 {program}")
    job = start_command("{prefix} feed {program}")
    expect job.wait_for_exit(1s) == refused.exit_code and job.stderr() == refused.stderr
  })
}

test "a slow producer holds nobody up, and the pieces go by the burst at its end" with scenarios {
  with_printer(() => {
    job = start_command("feed lp")
    job.type_text(batch_of(4))
    wait(1m)
    expect status() == idle_with(5)
    expect run_command("setup --interval 1s --burst 8").exit_code == 0
    job.close_input()
    expect job.wait_for_exit(1m) == 0
    expect pieces_sent(job) == [(batch_of(4), 64)]
  })
}

test "two batches and a reprint take turns" with scenarios {
  with_printer(() => {
    wait(1m)
    (first, second) = (start_feed("lp 10", batch_of(4)), start_feed("lp 10", batch_of(4)))
    expect seconds_let_go([queue("1 lp 10")], 0) == [80]
    expect first.wait_for_exit(1m) == 0 and second.wait_for_exit(1m) == 0
    expect pieces_sent(first).map(piece => piece.1) == [60, 90]
    expect pieces_sent(second).map(piece => piece.1) == [70, 100]
  })
}

test "a batch stops at a piece that no longer fits the burst" with scenarios {
  with_printer(() => {
    job = start_feed("--piece 4 lp", batch_of(9))
    wait(5s)
    expect run_command("setup --interval 1s --burst 3").exit_code == 0
    expect job.wait_for_exit(1m) == 125
    expect pieces_sent(job) == [(batch_of(4), 4)]
    expect job.stderr()
      == "label-pacer: the burst is now 3, so a piece of 4 no longer fits\n" + stopped_at(5, 9)
  })
}

test "a batch stops if a piece can't be started or kept" with scenarios {
  with_printer(() => {
    job = start_feed("lp 10", batch_of(5))
    wait(5s)
    if each(false, true) {
      exec.Exec.spawn.answer_next(:failed(:too_many))
    } else {
      set_disk_fault(:full)
    }

    expect job.wait_for_exit(1m) == 125
    expect pieces_sent(job) == [(batch_of(2), 2)]
    expect job.stderr().lines().size == 2 and job.stderr().ends_with(stopped_at(3, 5))
  })
}
