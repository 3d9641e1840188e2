// How a job that has failed gets out of the line before it exits, for `say.while_leaving`.
import sockets { SignalQueue }
import ./ctrl_z
import ./locking
import ./machine
import ./store

// Only returns false if this process surely has neither a place nor the printer.
pub fn may_be_in_line(folder: Path) -> Bool {
  own = machine.this_process() catch _ { return true }
  line = store.load(folder) catch e { return e is not store.Unusable(_) }
  line.running?.process == own or line.waiting.any(job => job.process == own)
}

// Gives up this process's place, or the printer, just as its end would.
fn leave(folder: Path) {
  claim before store.drop_job(printer, dropped, _) {
    printer == folder and last machine.this_process() returned dropped
  }

  store.drop_job(folder, machine.this_process(), machine.now())
}

// Leaves the line as soon as that can be saved, and then sleeps until it's canceled. It only
// returns if it can't get the lock.
pub fn stay_out_of_line(signals: SignalQueue, folder: Path) {
  while locking.retry_briefly(signals, () => may_be_in_line(folder), () => leave(folder)) {
    ctrl_z.sleep(signals, forever)
  }
}
