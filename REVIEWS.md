# Reviews

## 2027-01-06, of 9d48415

### Bug: a job that has given up holds up the line while its message is blocked
Input. The `--wait` job's standard error is a full pipe, and another job joins behind it before it gives up:

    label-pacer setup --interval 1ms --burst 10
    label-pacer run 1 sleep 3 & sleep 0.2
    for n in $(seq 20); do label-pacer run 1 true & done; sleep 0.5
    { head -c 65536 /dev/zero; label-pacer run --wait 1s 1 true; } 2>&1 | sleep 30 &
    sleep 0.2; time label-pacer run 1 true

The right answer is about 3s, as it is with `head -c 0`. The ticket and rule 9 of NOTES.md say that a job that gives up holds nobody up. NOTES.md only makes an exception for one that couldn't get the lock, and here the lock is free.

The last job took 22s. The same happens if standard error is a terminal that's paused by Ctrl-S. There the printer stood idle for 0.7s, 5.7s and 20s, with 0, 5 and 20 jobs waiting ahead of the one that gave up. Meanwhile `status` showed no command running, labels in the bucket, and the delayed job first in line. Newcomers were held up too, and a `run --wait 2s` gave up with 124. Nothing was lost or rushed, and the line moved on by itself.

### For the owner to decide
README.md or NOTES.md names each of these, so they aren't counted as bugs. I saw each one happen.

Labels may be lost, spoiled or printed twice:
- **Killing a hung job can leave it printing.** With `run 1 sh -c 'a | b'`, killing the PID that `status` shows leaves `a` and `b` running. Their output came in the middle of the next job's.
- **`feed` can miscount without a warning.** `^PQ 50`, or `^PQ` with a line break before the 50, pays for one copy. Binary `^GFB` data that has `^XZ` in it is cut between two pieces.
- **`--from` leaves out what came before the label,** such as a `~DG` logo that later labels use. That matters if the printer was switched off to clear the jam.
- **`feed` doesn't say where to go on after SIGTERM or SIGHUP,** as when its terminal is closed. After Ctrl-C, the piece that it names may have been sent in full (2 times in 400).
- **`setup` on a damaged line.json forgets the running command,** and the next job overlapped it.
- **A suspended `--wait` job may print long after its time,** when it's resumed.
- **Ctrl-C doesn't end a shell loop around `feed` if the last piece survives it,** so the next file is printed.

The line may stand still, or a job may give up at a free printer:
- **The last look doesn't go past a waiter,** which differs from the ticket. With 2 labels in the bucket, no command running and a batch of 10 waiting, `run --wait 0s 1` gave 124. This is the open question in NOTES.md.
- **A job that gives up while the lock is held and its standard error is blocked** keeps its place, and stops the line until its message is read.
- **Wrappers can wait for each other until one is killed,** as in `label-pacer feed cat | label-pacer run 10 wc -c`, or with jobs on two printers that each wrap one on the other.

### What else was tried, and was right
- `--wait` at and past its limits, 200 `--wait 0s` jobs in a row, and up to 600 waiters at once, each of which gave up within 0.85s of its time.
- Odd arguments, variables, PATHs and folder names, each signal ignored or blocked, closed streams and low resource limits. Beyond what NOTES.md lists, the only difference found was that an empty PATH doesn't search the current folder.
- `feed` with one label of 256 MiB (under 2s), a byte more, input that's nonblocking or partly read, and `feed` piped into `feed`.
- Ctrl-C at 400 random moments and at a pseudo-terminal, 854 presses of Ctrl-Z during batches, and 400 kills around a save. What was sent was always the start of the batch, and the line stayed usable.
- A line.json that's empty, cut short or out of range, a folder that's reached through a link, and a burst that's lowered under a waiter.

Not tried: a real reboot or printer, a full disk, several user accounts, and a /proc that hides processes.
