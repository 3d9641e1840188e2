# label-pacer

Makes unrelated print commands share one speed limit, on Linux. Put it in front of each command that feeds a label printer, and say how many labels are coming. The commands then run one at a time, in the order that they joined the line, and no faster than the printer can take their labels. There's no daemon, and nothing keeps running once the jobs have ended.

Build it with `stet build`, and install tmp/main as `label-pacer`, or use `stet release` for one to ship.

## Using it
Set the limit once. This printer takes 10 labels at once, and then one every half second.

    export LABEL_PACER_DIR=/tmp/bench
    label-pacer setup --interval 500ms --burst 10

Then wrap each print command. Here `cat` and `sleep` stand in for something like `lp -d zebra`.

    echo '^XA^FDhello^FS^XZ' | label-pacer run 1 cat
    label-pacer run 2 sleep 3 &
    sleep 0.1; label-pacer run 10 true &
    sleep 1; label-pacer status

which shows the bucket and the line:

    0 of 10 labels available, and one more every 500ms
    PLACE     PID  LABELS  AGE  PROGRAM
    running  4310       2   1s  sleep
    1        4312      10   1s  true

- When its turn comes, the wrapper becomes the command, which so has your input, output, signals and exit status. The wrapper's own codes are 124 if it gives up waiting, 125 if it refuses or fails, 126 if the command can't be run, and 127 if it isn't found. At the limit on processes, a wrapper can also exit with 102, having sent nothing.
- **A batch that's larger than the burst is refused,** so use `feed`, or split it.
- **A command's labels count until it has ended,** since it may send them at any moment. A job pays when it goes. While its command runs or is suspended, the bucket fills no higher than the burst less its labels, or not at all if a lowered burst leaves no room. It fills to the burst again from the command's end, even if that failed or was killed.
- **So a command that stays running while the printer prints costs time.** At the limit above, one that sends 10 labels and waits 5s for them to come out leaves the bucket empty, and the next 10 wait another 5s. That's half the printer's speed. To keep full speed, use batches of up to half the burst, or a command that ends as soon as it has sent.
- **Wrap only the command that prints.** Two wrappers for one printer in a pipeline can wait for each other until one is killed.
- To cancel a job, or to end one that has hung, kill the PID that `status` shows. If its command is a pipeline, as in `sh -c 'a | b'`, that leaves the rest of the pipeline printing.
- Each printer has a folder: `--dir`, or else `$LABEL_PACER_DIR`, or else /var/lib/label-pacer. For several users, give it to a group that they share, with mode 2775, and run `setup` under `umask 002`.
- The callers have to be on one machine, and see each other in /proc, so not in separate containers or under `hidepid`.

## Giving up after a time
`label-pacer run --wait TIME LABELS [--] COMMAND...` waits as usual until TIME has passed, which is from `0s` to `24h` and counts from when `run` starts. It then takes one last look, and goes if no command is running, nobody who's awake is waiting ahead of it, and the bucket has its labels. So `--wait 0s` means print now or not at all.

Otherwise it gives up within a second, with its input unread and nothing paid. It exits with 124, and says:

    label-pacer: gave up waiting, and nothing was sent

If that message is blocked, as by a full pipe, the job leaves the line and then waits to write it. If it can't get the lock to leave, it exits without the message. A job that's refused does the same.

A command that has started has no time limit, and may exit with 124 itself. `feed` doesn't take the option.

## Feeding a large batch
`label-pacer feed [--piece N] [--from N] [--] COMMAND...` reads a ZPL file of up to 256 MiB from standard input, and then runs the command once for each piece of it, with just that piece as its input.

    printf '^XA^FD%s^FS^XZ\n' $(seq 12) | label-pacer feed cat

- **A label runs from `^XA` to the next `^XZ`.** Bytes outside labels go with the next label, or else the last. It costs one copy, or the largest number that follows a `^PQ` in it, with 0 counting as 1.
- **After `^PQ`, spaces, tabs, carriage returns and line feeds are skipped,** both before and among the digits, so `^PQ 1 2` costs 12. Any other byte ends the number. So `^PQ+6` costs one copy, whatever the printer makes of it. The bytes are sent unchanged.
- **Only those three marks are interpreted,** in upper or lower case. So binary graphics, a changed caret or a block that prints nothing can be miscounted.
- A piece has as many labels as come to at most `--piece` copies, which is half the burst by default. A label with more than that goes alone.
- Each piece is an ordinary job, which joins the back of the line once the one before has ended. So a reprint waits for one piece at most.
- `feed` exits with 125, and sends nothing, if the input is too large, has no label or ends inside one, if a label that's to be sent has more copies than the burst, or if `--piece` or `--from` is out of range.

If a piece fails, is killed or no longer fits the burst, or `feed` gets SIGINT (Ctrl-C), SIGTERM or SIGHUP, no later piece is sent. `feed` names the first label that isn't known to have been sent:

    label-pacer: stopped at label 41 of 120, so check the printer and go on with --from 41

It then exits with the piece's status, or 128 plus the signal, or 125 for the burst.

The piece at which a batch stopped may have been sent in full. `--from` leaves out all that came before its label, such as a logo that later labels use.

At one of those three signals, `feed` waits for a running piece, without passing the signal on. It then dies of the signal, or of any one if it got several, whatever the piece's status, and even if its terminal has gone. So Ctrl-C also ends a shell loop around it. A batch that was all sent exits with 0 even then, so that loop goes on. A signal that the caller ignores, as under `nohup`, does nothing.

Labels are numbered from 1 at the start of the input, whatever their copies. SIGKILL and Ctrl-\ end `feed` at once, and it names no label. A waiting piece leaves the line, and a running one carries on with all its input.

## How it works
The folder's line.json holds the limit, the bucket, the line and the kernel's boot id. A wrapper locks the folder, decides, replaces the file whole, and unlocks before it sleeps. Time is measured from the boot, so the date plays no part. A job is known by its process number and start time, and is dropped once /proc no longer shows it. After a restart the line is empty, and the bucket fills from nothing, starting when the machine came up.

Just before it becomes the command, a wrapper leaves a *lookout*, which `ps` shows as `/proc/self/exe --dir=FOLDER lookout PID STARTED`. It has a session of its own and none of your streams. It looks for the command's end every 20ms, puts that time on record and exits, so that an idle bench refills. If nothing saw the end, as when the lookout was killed too, the command counts as ending when the next job finds it gone.

`feed` starts a wrapper for each piece, which `ps` shows as `/proc/self/exe --dir=FOLDER piece …` until it becomes the command. That wrapper copies the piece from a pipe to a file with no name in the printer's folder, and gives up its wait if the pipe closes. `feed` keeps the whole input in memory, with 8 bytes more for each label.

## What's proved, and what's tested
The proofs take the clock, /proc and each job's number of labels as true. They say what happens if a call to the system succeeds, and rely on Stet's own claims about locks, saves and JSON. They don't say that a wait ends, or how soon.

Proved of the decision that's made each time a job asks to go (src/line.stet and src/promises.stet):
- **The pace.** Under one limit, and through any restarts, jobs are let go with no more than the burst, plus one label for each interval that the machine was up.
- The printer gets no more than that either, so long as each command sends no more labels than it paid for, and none after the time that's recorded as its end. If the burst was lowered below a batch that's already running, that batch's size takes the burst's place.
- While a command runs, the bucket holds no more than the burst less its labels, or nothing if there's no room. Its end neither gives labels nor takes any, and the bucket fills to the burst from then on. `status` works out the same count that a job would find.
- **Changing the limit makes no labels.** A different limit starts with an empty bucket, even straight after a restart. So however often it's changed, each label beyond the first burst costs the interval that's in force when it goes.
- **The order.** A job that asks is let go exactly when no command is running, everybody ahead of it is dead or suspended, and the bucket has its labels. No job gets the printer in any other way.
- Live waiters keep their order, and a newcomer goes behind them. A change of limit keeps the running job and the waiters. While a waiter is alive and awake, and hasn't been refused or given up, only those ahead of it can go or take labels, so later ones can't take what a big batch is waiting for.
- **Time limits.** All of that holds with `--wait` too. A job that asks before its time is up isn't told to give up, and one that asks later is never told to wait. One that's told to give up, or is refused as too large, pays nothing and loses its place at once. That those behind it soon notice is only tested.

Proved of the program around it (src/store.stet, src/machine.stet, src/turn.stet, src/lookout.stet, src/ctrl_z.stet and src/main.stet):
- No command is started until its job has been let go, and line.json has been saved with it as the running one.
- `run` only gives up under `--wait`, and only once that time has passed. Such a job was never let go, and its command was never started. If it can't get the lock, it gives up without asking.
- Once a job has asked to go, it logs nothing until it has found itself neither waiting nor running, or the file missing or damaged. Until then it writes any message in a way that can be called off, and that this holds nobody up is only tested.
- Each decision uses the saved line, the job's own time limit, a look in /proc for every job in that line, and the time since the boot, which is read last. A job only counts as dead if that look reports it as missing, ended or replaced by another process.
- A job saves just the line that the decision left, and gets no answer until any change is saved. A saved line reads back the same.
- `setup` saves the line that it found, with the limit set on it. It only starts a new line, with an empty bucket, if the file is missing or damaged.
- A lookout only records the end of a process that it found gone, with a time that it read afterward. It saves the line with just that end added. A job that has recorded its own end, to leave the line, never starts its command.
- Only a job, `setup` and a lookout save the file. Each holds an exclusive lock from before it reads until after it saves, and catches Ctrl-Z meanwhile.

Proved of feeding (src/zpl.stet, src/batch.stet, src/feed.stet and src/main.stet):
- In an input that's accepted, the labels and their copies are just those that `^XA`, `^XZ` and `^PQ` give. None that's to be sent has more copies than the burst that it was checked against.
- A piece has whole labels, just their bytes and the sum of their copies, and as many labels as fit. The pieces, joined in order, are exactly the input from the chosen label up to any stop, or to its end.
- `feed` starts each piece's wrapper once, in order, and only after the one before has exited with 0. It writes that wrapper nothing but the piece.
- A batch only succeeds if every piece did. Otherwise it stops at the first label of the first piece that didn't. That the message gives the right number for `--from` is only tested.
- While it sends, `feed` catches each of SIGINT, SIGTERM and SIGHUP unless /proc shows it as ignored, and never Ctrl-\. It only asks to die of a signal that it has noticed, and only if the batch didn't succeed. That it does die then is only tested.
- A piece's wrapper waits and starts its command by the same code as `run`, so the rules above hold for it. That it's given the right printer, command and number of copies, and that all the piece's bytes reach the command, is only tested.

Only tested, on a simulated machine:
- That the lock keeps callers apart, `setup` among them, and that waiters wake up and get their turn.
- That a lookout is left for the right job, and an end is taken as at most 100ms late.
- Kills, power cuts and disk failures during a save, changes of the date, and a file from an earlier boot.
- Reading the command line, and what `status` prints.
- Reading /proc, where a missing or forbidden entry counts as a dead job, and any other error doesn't. An entry whose thread was removed during the read is read again.
- That `--wait` gives up within a second and refuses what `run` does, even while the lock is held, and spares a command that has started.
- That any mix of jobs that were refused or gave up, and haven't exited, delays the one behind by less than a second.
- For `feed`: which inputs are refused, its messages and exit codes, batches that take turns, and any mix of those three signals, a kill or a disk failure partway.

Only tested, with the built program:
- That the boot id and the clock are the kernel's.
- Zombies, a command that calls `exec` from its second thread, suspended waiters, a reused process number, and 200 callers at once with some killed.
- That Ctrl-Z leaves the lock free.
- That a lookout outlives a kill of the job's group, is no child of the command, holds none of its streams, and exits.
- That a wrapper is refused as being inside a running job just when it is.
- Passing on arguments, input, variables, signal settings and exit status.
- That a job that gives up leaves its input unread, and that a crowd of them holds nobody up.
- That a blocked message holds nobody up, and comes once it's read, unless the job couldn't get the lock. That covers a refusal, giving up, a command that can't start, a failed save, `setup` and a batch that a signal has stopped.
- For `feed`: the largest input, several batches among reprints, Ctrl-Z, that Ctrl-C ends a shell loop, a closed terminal, ignored signals, a signal just after the last piece, and that killing it stops a waiting piece and spares a running one.

Checked at run time: the ranges of the numbers on the command line and in line.json, and any arithmetic or index that the compiler couldn't prove safe.

A real reboot, and callers under different user accounts, haven't been tried.
