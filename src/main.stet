// label-pacer makes unrelated print commands share one speed limit. This file picks the command to
// run, and has the claims about the whole program, which Stet only accepts here.
import cli
import exec
import io
import sockets
import ./ctrl_z
import ./exit { pacer_failed }
import ./failure
import ./feed
import ./handover
import ./launch { Launcher }
import ./leaving
import ./line { Line, ProcessId }
import ./lookout
import ./machine
import ./options { Options }
import ./say
import ./setup
import ./status
import ./store
import ./turn
import ./wrapper

fn main() -> u8 {
  options = cli.read<Options>("label-pacer") catch e {
    return if cli.report(e) == 0 { 0 } else { pacer_failed }
  }

  folder = options.folder() catch e { return failure.refuse("{e}") }

  failure.exit_code_of(folder, () => match options.action {
    :setup(how) => setup.run(folder, how.limit())
    :run(labels, command, how) => wrapper.run(folder, labels, command.texts(), how)
    :piece(copies, command, piece) => wrapper.run_piece(folder, piece.size, copies, command.texts())
    :feed(program, arguments, how) => feed.run(folder, [program] + arguments.texts(), how)
    :status => status.show(folder)
    :lookout(pid, started, how) => lookout.run(folder, ProcessId { pid, started }, how)
  })
}

// No command is started until its job has been let go.
claim before Launcher.replace(_, launched) {
  last turn.wait_for_turn(_, job, _) returned _ and job == launched
}

claim never uses programs except [
  Launcher.replace,
  exec.check_exists,
  ctrl_z.suspend,
  say.write_until_canceled,
  lookout.post,
  lookout.detach,
  feed.send,
  feed.collect_orphans,
]

// The line is only changed by these three, whose claims say that they hold the lock.
claim never uses store.save except [store.ask, store.drop_job, store.set_up]

claim never uses files except [
  files.read,
  io.make_folders,
  store.lock,
  store.save,
  exec.replace,
  exec.run,
  exec.start_detached,
  handover.receive,
]

// Unless the next job finds it gone, a job is only dropped by a lookout that has seen it end, or by
// itself if it isn't going to start its command.
claim never uses store.drop_job except [lookout.watch, leaving.leave]
claim before Launcher.replace(_, _) { leaving.leave never called }

// Nobody can be suspended by Ctrl-Z while they hold the lock, and so hold everybody else up. Of
// the two that catch signals, the first claims to catch Ctrl-Z, and the second never to lock.
claim before io.lock(_) inside sockets.receive_signals { true }
claim never uses sockets.receive_signals except [ctrl_z.put_off, feed.send_batch]

// A message blocks until it's read. So once a job has asked to go, it logs nothing until it has
// seen that it has no place in the line.
claim before Log.line(_) {
  after Line.ask(_, _, _, _, _) returned _ { has_seen_no_place() }
}

// The other write that blocks is only for `feed`, which never has a place itself.
claim never uses io.print_error except [feed.send_batch]

spec fn has_seen_no_place() -> Bool {
  store.load failed store.Unusable(_)
    or (last store.load(_) returned line
      and last machine.this_process() returned own
      and line.running?.process != own
      and every job in line.waiting { job.process != own })
}
