# label-pacer

At a packing bench, a shipping script, a returns tool and a person reprinting by hand may all send to one label printer, which drops jobs when it's rushed. None of them knows what the others have just sent. label-pacer is a Linux program that makes them share one speed limit. You put it in front of each print command, as a *wrapper*, and say how many labels are coming. It waits until the printer can take them, and then runs the command.

You describe the printer with two numbers. The *burst* is how many labels it can take at once, and the *interval* is the time that it needs for each label after that. label-pacer keeps count in a *bucket*, which gains one label every interval and holds no more than the burst. Each wrapped command is a *job*, and pays for its labels from the bucket. A job that can't go yet waits in the *line*, from which jobs go one at a time, in the order that they joined. There's no daemon, and nothing keeps running once the jobs have ended.

## Trying it
From the top of this project, these commands build the program, and give it a scratch folder for a printer:

    stet build
    bench=$(mktemp -d)
    cp tmp/main "$bench/label-pacer"
    export PATH="$bench:$PATH" LABEL_PACER_DIR="$bench/printer"

Set the limit once with `setup`, and then wrap each print command with `run`. This printer takes 4 labels at once, and then one every second. Here `echo` stands in for a print command such as `lp -d zebra`.

    label-pacer setup --interval 1s --burst 4
    sleep 4
    label-pacer status
    label-pacer run 4 echo 'The shipping script prints 4 labels.'
    label-pacer run 2 echo 'The returns tool prints 2 labels.'
    label-pacer status

That prints:

    4 of 4 labels available, and one more every 1s
    nobody is in line
    The shipping script prints 4 labels.
    The returns tool prints 2 labels.
    0 of 4 labels available, and one more every 1s
    nobody is in line

The bucket starts empty, and fills during the `sleep`. The first job goes at once and takes all that's in it, so the second waits two seconds for its labels.

While jobs run or wait, `status` lists them:

    sleep 4; label-pacer run 4 sleep 3 &
    sleep 0.2; label-pacer run 2 true &
    sleep 1.3; label-pacer status; wait

Your process numbers will differ from these:

    0 of 4 labels available, and one more every 1s
    PLACE     PID  LABELS  AGE  PROGRAM
    running  4310       4   1s  sleep
    1        4312       2   1s  true

For a real bench, make the program with `stet release`, and install out/main as `label-pacer`.

## The fine points of running jobs
- When its turn comes, the wrapper becomes the command, so the command has your input, output, signals and exit status. The wrapper's own codes are 124 if it gives up waiting, 125 if it refuses or fails, 126 if the command can't be run, and 127 if it isn't found. At the limit on processes, a wrapper can also exit with 102, having sent nothing.
- **A batch that's larger than the burst is refused,** so use `feed`, which is described below, or split it.
- **A command's labels count until it has ended,** since it may send them at any moment. A job pays when it goes. While its command runs or is suspended, the bucket fills no higher than the burst less its labels, or not at all if a lowered burst leaves no room. It fills to the burst again from the command's end, even if that failed or was killed.
- **So a command that stays running while the printer prints costs time.** At the limit above, one that sends 4 labels and waits 4s for them to come out leaves the bucket empty, and the next 4 wait another 4s. That's half the printer's speed. To keep full speed, use batches of up to half the burst, or a command that ends as soon as it has sent.
- **Wrap only the command that prints.** Two wrappers for one printer in a pipeline can wait for each other until one is killed.
- To cancel a job, or to end one that has hung, kill the PID that `status` shows. If its command is a pipeline, as in `sh -c 'a | b'`, that leaves the rest of the pipeline printing.
- To change the limit, run `setup` again. A different limit empties the bucket and keeps the line, and the same one changes nothing.
- Each printer has a folder, which is `--dir`, or else `$LABEL_PACER_DIR`, or else /var/lib/label-pacer. For several users, give it to a group that they share, with mode 2775, and run `setup` under `umask 002`.
- The callers have to be on one machine, and see each other in /proc, so they can't be in separate containers or under `hidepid`.

NOTES.md has the rules for rarer cases.

## Giving up after a time
`label-pacer run --wait TIME LABELS [--] COMMAND...` waits as usual until TIME has passed, which is from `0s` to `24h` and counts from when `run` starts. The job then takes one last look, and goes if no command is running, nobody who's awake is waiting ahead of it, and the bucket has its labels. So `--wait 0s` means print now or not at all.

Otherwise it gives up within a second, with its input unread and nothing paid. It exits with 124, and says:

    label-pacer: gave up waiting, and nothing was sent

If that message is blocked, as by a full pipe, the job leaves the line and then waits to write it. If it can't get the lock to leave, it exits without the message. A job that's refused does the same.

A command that has started has no time limit, and may exit with 124 itself. `feed` doesn't take the option.

## Feeding a large batch
`label-pacer feed [--piece N] [--from N] [--] COMMAND...` sends a batch that's too large to go at once. It reads a file of up to 256 MiB in ZPL, the language of Zebra's printers, from standard input. It cuts that into *pieces* of whole labels, and runs the command once for each, with just that piece as its input. With the burst of 4 above, these five labels go in three pieces:

    printf '^XA^FD%s^FS^XZ' a b c d e | label-pacer feed sh -c 'cat; echo'

That prints:

    ^XA^FDa^FS^XZ^XA^FDb^FS^XZ
    ^XA^FDc^FS^XZ^XA^FDd^FS^XZ
    ^XA^FDe^FS^XZ

- **A label runs from `^XA` to the next `^XZ`.** Bytes outside labels go with the next label, or else the last. It costs one copy, or the largest number that follows a `^PQ` in it, with 0 counting as 1.
- **After `^PQ`, spaces, tabs, carriage returns and line feeds are skipped,** both before and among the digits, so `^PQ 1 2` costs 12. Any other byte ends the number. So `^PQ+6` costs one copy, whatever the printer makes of it. The bytes are sent unchanged.
- **Only those three marks are interpreted,** in upper or lower case. So binary graphics, a changed caret or a block that prints nothing can be miscounted.
- A piece has as many labels as come to at most `--piece` copies, which is half the burst by default. A label with more than that goes alone.
- Each piece is an ordinary job, which joins the back of the line once the one before has ended. So a reprint waits for one piece at most.
- `feed` exits with 125, and sends nothing, if the input is too large, has no label or ends inside one, if a label that's to be sent has more copies than the burst, or if `--piece` or `--from` is out of range.

### When a batch stops
If a piece fails, is killed or no longer fits the burst, or `feed` gets SIGINT (Ctrl-C), SIGTERM or SIGHUP, no later piece is sent. `feed` names the first label that isn't known to have been sent:

    label-pacer: stopped at label 41 of 120, so check the printer and go on with --from 41

It then exits with the piece's status, or 128 plus the signal, or 125 for the burst.

The piece at which a batch stopped may have been sent in full. `--from` leaves out all that came before its label, such as a logo that later labels use.

At one of those three signals, `feed` waits for a running piece, without passing the signal on. It then dies of the signal, or of any one if it got several, whatever the piece's status, and even if its terminal has gone. So Ctrl-C also ends a shell loop around it. A batch that was all sent exits with 0 even then, so that loop goes on. A signal that the caller ignores, as under `nohup`, does nothing.

Labels are numbered from 1 at the start of the input, whatever their copies. SIGKILL and Ctrl-\ end `feed` at once, and it names no label. A waiting piece leaves the line, and a running one carries on with all its input.

## How it works
The folder's line.json holds the limit, the bucket, the line and the kernel's boot id. A wrapper locks the folder, decides, replaces the file whole, and unlocks before it sleeps. Time is measured from the boot, so the date plays no part. A job is known by its process number and start time, and is dropped once /proc no longer shows it. After a restart the line is empty, and the bucket fills from nothing, starting when the machine came up.

Just before it becomes the command, a wrapper leaves a *lookout*, which `ps` shows as `/proc/self/exe --dir=FOLDER lookout PID STARTED`. It has a session of its own and none of your streams. It looks for the command's end every 20ms, puts that time on record and exits, so that an idle bench refills. If nothing saw the end, as when the lookout was killed too, the command counts as ending when the next job finds it gone.

`feed` starts a wrapper for each piece, which `ps` shows as `/proc/self/exe --dir=FOLDER piece …` until it becomes the command. That wrapper copies the piece from a pipe to a file with no name in the printer's folder, and gives up its wait if the pipe closes. `feed` keeps the whole input in memory, with 8 bytes more for each label.

## Finding your way in the code
- src/main.stet picks the command, and has the claims about the whole program. The options are in options.stet, and failure.stet gives each failure its message and exit code.
- wrapper.stet takes a job from the command line to its command, and turn.stet does its waiting. The other commands are in setup.stet, status.stet, lookout.stet and feed.stet.
- line.stet and bucket.stet decide who goes, and promises.stet proves what that adds up to. zpl.stet and batch.stet find the labels and cut the pieces.
- store.stet reads and saves line.json, locking.stet waits for its lock, and machine.stet reads /proc. Before you add a message, read the top of say.stet.
- The tests in src/scenes run the whole program on a simulated machine, and the scripts in test/ run the built one.

To check everything, run `stet prove --thorough`, and then `stet test --thorough --scripts`.

## What's proved, and what's only tested
What's proved holds for every input, and what's tested has held in the cases that were tried. The proofs take the clock, /proc and each job's number of labels as true. They say what happens if a call to the system succeeds, and rely on Stet's own claims about locks, saves and JSON. They don't say that a wait ends, or how soon.

### The printer is never rushed
It's proved that under one limit, and through any restarts, jobs are let go with no more than the burst, plus one label for each interval that the machine was up. The date plays no part in that. The printer gets no more either, so long as each command sends no more labels than it paid for, and none after the time that's recorded as its end. If the burst was lowered below a batch that's already running, that batch's size takes the burst's place.

It's also proved that the bucket leaves room for a running command's labels, and that a lookout records no end until it has found the command gone. Changing the limit makes no labels, however often it's done, and `setup` only starts a new line if the file is missing or damaged.

It's only tested that the clock and the boot id really are the kernel's, that the pace holds through kills, power cuts and disk failures, and that each job gets a lookout which notices its end within 100ms.

### Nobody jumps the queue
It's proved that a job that asks is let go exactly when no command is running, everybody ahead of it is dead or suspended, and the bucket has its labels. Waiters keep their order, even through a change of limit, and a newcomer goes behind them. So until a waiter dies, is suspended, is refused or gives up, no later job can take the labels that it's waiting for, with or without `--wait`.

It's only tested that waiters wake up and ask again, and so that a big batch does get its turn.

### Commands run one at a time
It's proved that no command starts until its job has been let go and saved as the running one, and that no job is let go while another is running. Unless line.json is lost or replaced, a job counts as running until it's found gone, or the machine restarts, or it leaves without starting its command. Every change to line.json is made under the lock, and what's saved reads back the same.

It's only tested that the lock keeps callers apart, and that /proc is read correctly, even for a command that calls `exec` from its second thread.

### A killed job doesn't hold up the line
It's proved that each decision looks in /proc for every job in the line, and drops those that it finds gone. That includes a job whose number now belongs to another process. It's also proved that a wrapper catches Ctrl-Z whenever it takes the lock.

It's only tested that the line then moves on, after a kill during a save, with zombies, and among 200 callers at once. That Ctrl-Z leaves the lock free, and that a wrapper is refused just when it's inside the running job, is only tested too.

### A job that's refused or gives up costs nothing
It's proved that `run` only gives up under `--wait`, once that time has passed, and that it then has paid nothing and never started its command. A job that asks after its time is never told to wait. One that's told to give up, or that its batch is too large, pays nothing and loses its place at once. After a job has asked to go, it logs nothing until it has seen that it's out of the line, or that the file is missing or damaged.

It's only tested that a job gives up within a second, even while the lock is held, and leaves its input unread. That those behind it move up within a second, and that a blocked message doesn't hold them up, is only tested too.

### Your command behaves as it does without the wrapper
This is only tested. The tests cover its arguments, input, variables, signal settings and exit status, and that `--wait` spares a command that has started. They also check that a lookout is no child of the command, holds none of its streams, and exits.

### A batch is sent whole and in order
It's proved that in an input that `feed` accepts, the labels and their copies are just those that `^XA`, `^XZ` and `^PQ` give. Each piece has as many whole labels as fit, and counts all their copies. The pieces, joined in order, are exactly the input from the chosen label up to any stop, or to its end. `feed` starts each piece's wrapper once, and only after the one before has succeeded, and writes it nothing but the piece. That wrapper is an ordinary job, so the proofs above hold for it.

It's only tested that the wrapper is given the right printer, command and number of copies, and that all the piece's bytes reach the command. The same goes for which inputs are refused, for the largest input, and for batches that take turns with reprints.

### A batch that stops says where to go on
It's proved that a batch only succeeds if every piece did, and otherwise stops at the first label of the first piece that didn't. While it sends, `feed` catches each of SIGINT, SIGTERM and SIGHUP unless /proc shows it as ignored. It only asks to die of one that it has noticed, and only if the batch didn't succeed.

It's only tested that the message gives the right number for `--from`, and that `feed` then does die of the signal, which ends a shell loop. The same goes for what a closed terminal, Ctrl-Z or a kill does to a batch.

### Everything else
Reading the command line, the words of each message and what `status` prints are only tested. The ranges of the numbers on the command line and in line.json are checked on every run, as is any arithmetic or index that the compiler couldn't prove safe. A real printer, a real reboot and callers under different user accounts haven't been tried.
