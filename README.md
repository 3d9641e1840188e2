# label-pacer

Makes unrelated print commands share one speed limit, on Linux. Put it in front of each command that feeds a label printer, and say how many labels are coming. The commands then run one at a time, in the order that they came, and no faster than the printer can take them. There's no daemon.

Build it with `stet build`, and install tmp/main as `label-pacer`, or use `stet release` for one to ship.

## Using it
Set the limit once. This printer takes 10 labels at once, and then one every half second.

    export LABEL_PACER_DIR=/tmp/bench
    label-pacer setup --interval 500ms --burst 10

Then wrap each print command. Here `cat` and `sleep` stand in for something like `lp -d zebra`.

    echo '^XA^FDhello^FS^XZ' | label-pacer run 1 cat
    label-pacer run 2 sleep 3 &
    sleep 0.1; label-pacer run 10 true &
    sleep 1; label-pacer status

which shows the bucket and the line:

    0 of 10 labels available, and one more every 500ms
    PLACE     PID  LABELS  AGE  PROGRAM
    running  4310       2   1s  sleep
    1        4312      10   1s  true

- When its turn comes, the wrapper becomes the command, which so has your input, output, signals and exit status. The wrapper's own codes are 125 if it refuses or fails, 126 if the command can't be run, and 127 if it isn't found.
- **A batch that's larger than the burst is refused,** so split it.
- To cancel a job, or to end one that has hung, kill the PID that `status` shows.
- Each printer has a folder: `--dir`, or else `$LABEL_PACER_DIR`, or else /var/lib/label-pacer. For several users, give it to a group that they share, with mode 2775, and run `setup` under `umask 002`.
- The callers have to be on one machine, and see each other in /proc, so not in separate containers or under `hidepid`.

## How it works
The folder's line.json holds the limit, the bucket, the line and the kernel's boot id. A wrapper locks the folder, decides, replaces the file whole, and unlocks before it sleeps. Time is measured from the boot, so the date plays no part. A job is known by its process number and start time, and is dropped once /proc no longer shows it. After a restart the line is empty, and the bucket fills from nothing, starting when the machine came up.

## What's proved, and what's tested
Proved of the decision, given what the clock and /proc say (src/line.stet and src/promises.stet):
- Under one limit, any run of requests, with any restarts among them, gets no more than the burst plus one label for each interval that the machine was up.
- A job goes exactly when no command is still running, everybody ahead of it is dead or suspended, and the bucket has its labels.
- Live waiters keep their order, and a newcomer goes behind them. Only a job that goes takes labels, so those behind a big batch can't take what it's waiting for, unless it's suspended.

Proved of the program: no command is started until the decision has let its job go, and a line that shows it as running has been saved.

Only tested:
- On a simulated machine: that the lock keeps callers apart, and that waiters wake up; kills, power cuts and disk failures during a save; changes of the date and of the limit; and a file from an earlier boot.
- With the built program: reading /proc, including zombies, suspended waiters and a reused process number; 200 callers at once, with some killed; and passing on arguments, input and exit status.

A real reboot, and callers under different user accounts, haven't been tried.
