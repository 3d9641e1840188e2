# Notes
A job is one call of `run`, or one piece of a batch that `feed` sends. Each rule about jobs holds for both kinds.

## Rules that must always hold
1. **The printer is never rushed.** In any stretch of time under one limit, all jobs together are let go with no more than the burst, plus one label for each interval that has passed. Changing the clock or restarting the machine gives nobody extra labels. The printer gets no more than that either, whenever each command sends its labels between its start and its end.
2. **Nobody jumps the queue,** so a big batch gets its turn however many small ones keep coming. Not even the last look of `run --wait` goes past a waiter who's awake.
3. **Commands run one at a time, and only once their labels are on record.** A command keeps the printer until it has really ended, and no time limit touches it, since cutting a print short is worse than a wait.
4. **A killed job never holds up the line,** even if its process number is reused, or it died while saving.
5. **A job that has been refused or has given up has run nothing, has paid nothing and holds nobody up,** whether or not its message is read. The others go within a second of when they would if it weren't blocked, however long the line.
6. **My command behaves as it does without the wrapper,** with the same arguments, input, output and exit status.
7. **The pieces that `feed` sends, joined in order, are exactly my input from the chosen label until the batch ends or stops.** No label is lost, repeated or divided between pieces, and each piece pays for all of its copies.
8. **When Ctrl-C, SIGTERM or SIGHUP stops a batch that has begun, `feed` names the first label that isn't known to have been sent.**

## Other rules that a user would notice

### Where the pace and the order can fail
- If the burst is lowered, a command that's already running carries on, and may still send its whole batch.
- If line.json is missing or damaged, jobs are refused until `setup` is run again. That replaces the file even though a command may be running. The new line doesn't know of that command, so it leaves no room for its labels, and the next job may overlap it.
- Replacing the printer's folder forgets the running command in the same way.
- Putting back an older line.json hands out its labels again.
- A process that /proc hides counts as dead. Jobs are still let go at the pace then, but the order doesn't hold, commands may overlap, and a hidden command's labels stop counting before it has ended.

### The limit and the line
- An interval is from 1us to 24h, and a batch or a burst is from 1 to 1,000,000 labels.
- A waiter whose batch no longer fits a lowered burst is refused at once. A command that's missing or isn't executable is refused before it joins the line.
- Labels aren't given back if the command fails or is killed, since some may have printed.
- Wrappers that start at almost the same moment join the line in whichever order they get the lock.
- A suspended waiter (Ctrl-Z) keeps its place, but others go past it until it's resumed. A suspended command keeps the printer.
- Ctrl-Z is put off while a wrapper holds the lock, and may have to be pressed again if it comes in the very instant that the job is let go. SIGSTOP and SIGTTIN can't be put off, and a wrapper that they catch holding the lock holds everybody up until it's resumed or killed. The others say so after 10 seconds, unless their standard error is blocked.
- `status` shows a job's program and not its arguments, which may hold a customer's address. AGE is the time since it joined the line.

### Giving up, and blocked messages
- If somebody else holds the lock, the last look of `run --wait` tries for it for 700ms. The job then gives up, though the printer may be free, or is refused if line.json calls for that.
- The time of `--wait` runs on while the job or the machine is suspended. A job that's resumed too late takes its last look then, and may go.
- Giving up can take over a second if the disk stalls in the job's own save.
- A job that fails for any other reason also gives up its place or the printer while its message is blocked. One whose save failed does so once it can save, and one that drops its message exits with its usual code. One that has run out of descriptors keeps its place until its message is read.

### What a command gets, and when it ends
- A command gets the variable `LABEL_PACER_JOB`, which lists its job and those that it's inside. Variables that begin with `STET_` and ambient capabilities (as from systemd's `AmbientCapabilities=`) aren't passed on. If the caller ignores SIGXFSZ or SIGCHLD, the command doesn't, and a standard stream that the caller closed is open again.
- A piece's command starts with no signals blocked. If the caller of `feed` ignores SIGPIPE, as systemd has a service do, each piece is started through /bin/sh so that its command does too. That shell may add variables such as PWD, and drop those whose names it doesn't allow.
- A job ends when its own process does, even if that leaves others running in the background, or its parent never collects it. Replacing itself with another program, from any of its threads, isn't an end.
- A command's end is never taken as earlier than it was, and on an unloaded machine at most 100ms later. If the lock is held then, the lookout stays until it's free, and a waiter that gets it first takes the end as that moment.
- A job prints even if its lookout can't be started. Nothing sees its end then, or if the job is killed before it has a lookout, or the lookout can't save, or an older label-pacer started the command. `status` shows the bucket as held down until the next job finds that end, since neither `status` nor `setup` records one.
- A wrapper that adopts orphans, as a container's first process does, goes without a lookout, which would be its command's child. A caller that adopts orphans gets the lookout as a child.

### Wrappers inside jobs
- A wrapper inside a running job on the same printer is refused, where it would wait for itself, even with jobs on other printers in between. It's inside if its `LABEL_PACER_JOB` lists that job, or if it descends from that job's command. What a script started before it became the wrapper, by `exec`, isn't inside. So that the two can be told apart, a command starts up to 10ms late.
- A job that hangs stops the line until it's killed. That includes one that waits for a wrapper behind it, as in `b < <(label-pacer run 1 a)`, or for a nested wrapper that has lost both its parent and its variables.
- A job may wait for a second printer. If a job on A wraps one on B while another on B wraps one on A, both lines stand still until one is killed.

### Feeding
- `feed` refuses a missing command, a folder that isn't set up and a call from inside the running job before it reads its input. The rest is judged by the burst as it is once the input has ended, which also fixes the size of the pieces.
- A second `^XA` inside a label starts nothing, and `^XZ` or `^PQ` outside one counts for nothing.
- The file that holds a piece is private, and is whole even if `feed` is killed. If the folder's disk has no room for it, the batch stops with 125. A piece that's killed just as it makes that file can leave an empty `tmp-…` in the folder, which is safe to remove.
- Whatever stops a batch once it has begun, such as a damaged line.json or a command that has gone missing, gives `run`'s exit code for that, and the line that says where to go on. `feed` can't tell whether the command left its own last line unfinished.
- After SIGINT, SIGTERM or SIGHUP, a waiting piece leaves the line. If a running piece then fails, `feed` names its first label, and if it succeeds, the next. Sending the signal again doesn't cut short the wait for that piece, or for a blocked standard error. One that's sent to a piece alone is an ordinary kill. While `feed` is still reading or checking its input, any of the three just ends it, with nothing sent.
- A piece counts as running from its last look at `feed`, an instant before its command starts. One that's called off between paying and then doesn't get its labels back.
