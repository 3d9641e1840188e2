// A wrapper becomes its command, and so can't see that end. A lookout does, so that the bucket
// refills from then even if no job is waiting.
import error
import tasks
import ./ctrl_z
import ./line { ProcessId }
import ./machine
import ./store
import ./turn

// This is about how late an end can be noticed.
const look_every = 20ms

// Waits for the process to end, and puts that on record.
pub fn watch(folder: Path, process: ProcessId) {
  // The end is never taken as earlier than it was.
  claim before machine.now() { machine.health_of(process) returned :gone }
  claim before store.record_end(printer, ended, seen) {
    printer == folder and ended == process and machine.now() returned seen
  }

  while machine.health_of(process) is not :gone {
    if tasks.sleep(look_every) is not :woke { fail error.other("the wait was interrupted") }
  }

  // The clock is read at once, since the lock may take a while.
  seen = machine.now()
  ctrl_z.put_off(signals => {
    turn.retry_while_busy(signals, () => store.record_end(folder, process, seen))
  })
}
