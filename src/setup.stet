// The `setup` command, which takes the lock but no turn.
import ./bucket { Limit }
import ./ctrl_z
import ./store
import ./turn

pub fn run(folder: Path, limit: Limit) {
  ctrl_z.put_off(signals => turn.retry_while_busy(signals, () => store.set_up(folder, limit)))
}
