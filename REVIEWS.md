# Reviews

## 2027-01-06, of 9d48415

### Bug: a job that has given up holds up the line while its message is blocked
Input. The `--wait` job's standard error is a full pipe, and another job joins behind it before it gives up:

    label-pacer setup --interval 1ms --burst 10
    label-pacer run 1 sleep 3 & sleep 0.2
    for n in $(seq 20); do label-pacer run 1 true & done; sleep 0.5
    { head -c 65536 /dev/zero; label-pacer run --wait 1s 1 true; } 2>&1 | sleep 30 &
    sleep 0.2; time label-pacer run 1 true

The right answer is about 3s, as it is with `head -c 0`. The ticket and rule 9 of NOTES.md say that a job that gives up holds nobody up. NOTES.md only makes an exception for one that couldn't get the lock, and here the lock is free.

The last job took 22s. The same happens if standard error is a terminal that's paused by Ctrl-S. There the printer stood idle for 0.7s, 5.7s and 20s, with 0, 5 and 20 jobs waiting ahead of the one that gave up. Meanwhile `status` showed no command running, labels in the bucket, and the delayed job first in line. Newcomers were held up too, and a `run --wait 2s` gave up with 124. Nothing was lost or rushed, and the line moved on by itself.

### For the owner to decide
README.md or NOTES.md names each of these, so they aren't counted as bugs. I saw each one happen.

Labels may be lost, spoiled or printed twice:
- **Killing a hung job can leave it printing.** With `run 1 sh -c 'a | b'`, killing the PID that `status` shows leaves `a` and `b` running. Their output came in the middle of the next job's.
- **`feed` can miscount without a warning.** `^PQ 50`, or `^PQ` with a line break before the 50, pays for one copy. Binary `^GFB` data that has `^XZ` in it is cut between two pieces.
- **`--from` leaves out what came before the label,** such as a `~DG` logo that later labels use. That matters if the printer was switched off to clear the jam.
- **`feed` doesn't say where to go on after SIGTERM or SIGHUP,** as when its terminal is closed. After Ctrl-C, the piece that it names may have been sent in full (2 times in 400).
- **`setup` on a damaged line.json forgets the running command,** and the next job overlapped it.
- **A suspended `--wait` job may print long after its time,** when it's resumed.
- **Ctrl-C doesn't end a shell loop around `feed` if the last piece survives it,** so the next file is printed.

The line may stand still, or a job may give up at a free printer:
- **The last look doesn't go past a waiter,** which differs from the ticket. With 2 labels in the bucket, no command running and a batch of 10 waiting, `run --wait 0s 1` gave 124. This is the open question in NOTES.md.
- **A job that gives up while the lock is held and its standard error is blocked** keeps its place, and stops the line until its message is read.
- **Wrappers can wait for each other until one is killed,** as in `label-pacer feed cat | label-pacer run 10 wc -c`, or with jobs on two printers that each wrap one on the other.

### What else was tried, and was right
- `--wait` at and past its limits, 200 `--wait 0s` jobs in a row, and up to 600 waiters at once, each of which gave up within 0.85s of its time.
- Odd arguments, variables, PATHs and folder names, each signal ignored or blocked, closed streams and low resource limits. Beyond what NOTES.md lists, the only difference found was that an empty PATH doesn't search the current folder.
- `feed` with one label of 256 MiB (under 2s), a byte more, input that's nonblocking or partly read, and `feed` piped into `feed`.
- Ctrl-C at 400 random moments and at a pseudo-terminal, 854 presses of Ctrl-Z during batches, and 400 kills around a save. What was sent was always the start of the batch, and the line stayed usable.
- A line.json that's empty, cut short or out of range, a folder that's reached through a link, and a burst that's lowered under a waiter.

Not tried: a real reboot or printer, a full disk, several user accounts, and a /proc that hides processes.

## 2027-01-06, a second look, of 6e4d505
The code is the same as in the review above, whose bug and list still stand.

### Bug 1: a command that's still running can be taken for ended, and the next job overlaps it
Input. A command with several threads, where one that isn't the first calls `exec`. A launcher that's written in Go does that without meaning to. It's rare for one `exec`, so this command does 20,000 of them, all as the same process:

    cat > hop.c <<'END'
    #include <pthread.h>
    #include <stdio.h>
    #include <stdlib.h>
    #include <unistd.h>
    char left[20];
    void *hop(void *_) { execl("./hop", "hop", left, NULL); exit(9); }
    int main(int argc, char **argv) {
      pthread_t thread;
      if (atoi(argv[1]) == 0) return puts("first ends") < 0;
      sprintf(left, "%d", atoi(argv[1]) - 1);
      pthread_create(&thread, NULL, hop, NULL);
      pause();
    }
    END
    gcc -pthread -o hop hop.c
    label-pacer setup --interval 1ms --burst 10
    label-pacer run 1 ./hop 20000 & sleep 0.1
    label-pacer run 1 echo second starts; wait

The right answer is `first ends` and then `second starts`. Rule 5 of NOTES.md says that commands run one at a time, and NOTES.md also says that a command's end is never taken as earlier than it was. Its exceptions are a damaged file and a hidden process, and this is neither.

`second starts` came first in 10 runs of 10, with no warning. With 6,000 `exec`s it did in 3 runs of 5, and in none of 5 when the first thread made them.

It also happens with just one `exec`, on a busy machine. line.json dropped the running job, and later jobs ran alongside it:
- 5 times in 45,530 jobs, for a C launcher that calls `exec` from its second thread.
- Once in 121,235 jobs, for a Go launcher that waits for two goroutines and then calls `syscall.Exec` from `main`. It was off its first thread in 22% of them.

So a bench will seldom see it.

### Bug 2: a waiter that has been refused stops the line for as long as its message is blocked
Input. The burst is lowered below a waiter's batch, and that waiter's standard error is a full pipe:

    label-pacer setup --interval 1ms --burst 10
    label-pacer run 1 sleep 1 & sleep 0.2
    { head -c 65536 /dev/zero; label-pacer run 10 true; } 2>&1 | sleep 30 &
    sleep 0.2; label-pacer setup --interval 1ms --burst 5
    time label-pacer run 1 true

The right answer is under a second, as it is with `head -c 0`. NOTES.md says that such a waiter is refused at once, and it can't print, so nobody should wait for it.

The last job took 30s, which is until the pipe closed. Meanwhile `status` showed no command running, 5 of 5 labels available, and the refused job of 10 first in line. Unlike the earlier review's bug, this needs no `--wait`, the job stays in the line, and the line doesn't move on by itself. Nothing was lost or rushed.

### For the owner to decide
I saw each of these, and don't count them as bugs.
- **Putting back an older copy of line.json hands out its labels again.** At a burst of 10 and 200ms, two batches of 10 went within 130ms. NOTES.md names only a missing or damaged file.
- **Moving or removing the folder and running `setup` forgets the running command,** as it does for a damaged file. A job that was already waiting then overlapped it.
- **Ctrl-\ ends `feed` without saying where to go on,** like SIGTERM. It prints a list of Stet's functions instead.
- **At the limit on processes, a wrapper can exit with 102,** which README.md doesn't list among its own codes. It says why, and nothing is sent. I saw this by making the start of its thread fail.

### What else was tried, and was right
- A full disk, I/O errors, no free descriptors and a failed lock, injected with strace at one call after another in `run` and `feed`. Either all was sent or the failure was reported, and the line stayed usable. Only errors that I don't expect of a real pipe, or of /proc at startup, made `feed` hang.
- Another job's save taking 3s, while a `--wait 200ms` job gave up in 0.9s.
- Eight callers mixing `run`, `--wait`, `feed` and `setup` for 150s, with kills and Ctrl-Z. None of the 1,813 commands overlapped, and their labels never went over the pace.
- A batch of 6,000 pieces with 64 descriptors, which came out whole with no growth in memory. Waits of 150s, input that took 70s to come, and the program's file replaced during a batch.
- A real terminal: a piece that reads /dev/tty, Ctrl-Z and `fg`, `stty tostop`, and closing it under `nohup`. Fourteen signals sent to a waiter.
- The command's descriptors, limits and process settings against an unwrapped one, reopening /dev/stdin in a piece, a deleted current folder, and `umask 077`.
- The wrapper's own options among the command's arguments, odd numbers and times, and escape codes in a name that `status` shows. A line.json that's a link out of its folder is refused.

Not tried: a real reboot, printer or full disk, several user accounts, and a /proc that hides processes.
