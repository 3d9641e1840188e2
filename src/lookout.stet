// A wrapper becomes its command, and so can't see that end. A lookout does, so that the bucket
// refills from then even if no job is waiting.
import error
import exec { Exec, any_argument }
import ./line { Pid, ProcessId }
import ./locking
import ./machine
import ./options { Lookout }
import ./store
import ./timing

// This is about how late an end can be noticed.
const look_every = 20ms

// In a session of its own, it's spared by Ctrl-C and by a kill of the job's group. It gets none of
// the caller's streams.
const apart = exec.Start { group: :new_session, input: :discard, output: :discard, error: :discard }

// Leaves a lookout for this process. A go-between starts it and exits, so that it's no child of the
// command's. If it can't be started, the job still prints, and the next one finds its end.
pub fn post(folder: Path, own: ProcessId) {
  command: Command =
    "/proc/self/exe --dir={any_argument(folder)} lookout --detach {own.pid} {own.started}"
  report = exec.run(command, exec.Start { ..apart, output: :pipe }) catch _ { return }
  if report.output_if_ok()?.trim().to_int() is some(number)
      and Pid.of(number) is some(lookout)
      and machine.parent_of(lookout) == own.pid {
    dismiss(lookout)
  }
}

// A process that adopts orphans, as a container's first does, gets its own lookout back as a child.
// A command that waited for all its children would then never end, so it goes without one.
fn dismiss(lookout: Pid) {
  _ = Exec.adopt_orphans()  // It does already, but `take_adopted` has to be told.
  if Exec.take_adopted(lookout) is :ok(child) { _ = exec.stop(child, :kill, 0s) }
}

// The go-between's work. It prints the lookout's number.
fn detach(folder: Path, process: ProcessId) {
  command: Command =
    "/proc/self/exe --dir={any_argument(folder)} lookout {process.pid} {process.started}"
  :started(lookout) =
    exec.start_detached(command, apart) else fail error.other("the lookout couldn't be started")
  Console.print("{Exec.pid(lookout)}")
}

// Waits for the process to end, and puts that on record.
fn watch(folder: Path, process: ProcessId) {
  // The end is never taken as earlier than it was.
  claim before machine.now() { machine.health_of(process) returned :gone }
  claim before store.drop_job(printer, ended, seen) {
    printer == folder and ended == process and machine.now() returned seen
  }

  while machine.health_of(process) is not :gone { timing.sleep(look_every) }

  // The clock is read at once, since the lock may take a while.
  seen = machine.now()
  locking.when_free(() => store.drop_job(folder, process, seen))
}

// The `lookout` command, which is run first as the go-between and then as the lookout itself.
pub fn run(folder: Path, process: ProcessId, how: Lookout) {
  if how.detach { detach(folder, process) } else { watch(folder, process) }
}
