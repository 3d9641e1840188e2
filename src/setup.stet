// The `setup` command, which takes the lock but no turn.
import ./bucket { Limit }
import ./ctrl_z
import ./say
import ./store
import ./turn

pub fn run(folder: Path, limit: Limit) {
  ctrl_z.put_off(signals => turn.retry_while_busy(signals, () => {
    was_damaged = store.set_up(folder, limit)
    if was_damaged { say.outside_line("replacing the damaged line.json") }
  }))
}
