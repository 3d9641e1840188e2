// A job that a wrapper is inside can't end until that wrapper does. So if it has the printer,
// waiting for it would block the line for good.
import error
import ./launch
import ./line { Pid }
import ./machine
import ./store

fn is_inside_running_job(folder: Path, pid: Pid) -> Bool {
  line = store.load(folder)
  outer = line.running else return false

  // The file still shows a job that has ended until its lookout has saved that, or for longer if it
  // has none, as after a restart.
  if line.boot != machine.now().boot or machine.health_of(outer.process) is :gone { return false }

  // sudo and `env -i` drop the job's variable, and a process whose parent ends gets a new one.
  launch.is_part_of(outer) or machine.descends_from(pid, outer)
}

pub fn refuse_if_inside_running_job(folder: Path, pid: Pid) {
  if is_inside_running_job(folder, pid) {
    fail error.other("this is inside a job that has the printer, and can't wait for it")
  }
}
