// The `setup` command, which takes the lock but no turn.
import ./bucket { Limit }
import ./locking
import ./say
import ./store

pub fn run(folder: Path, limit: Limit) {
  locking.when_free(() => {
    was_damaged = store.set_up(folder, limit)
    if was_damaged { say.outside_line("replacing the damaged line.json") }
  })
}
