# Notes

## Open questions
None.

## Rules that must always hold
1. **The printer is never rushed.** In any stretch of time under one limit, all callers together are let go with no more than the burst, plus one label for each interval that has passed. The printer gets no more than that either, whenever each command sends its labels between its start and its end. The limits of that are below: a lowered burst, a damaged file and a hidden process.
2. **Changing the clock or restarting the machine gives nobody extra labels.**
3. **A killed job never holds up the line,** even if its process number is reused, or it died while saving.
4. **Nobody jumps the queue,** so a big batch gets its turn however many small ones keep coming. Not even the last look of `run --wait` goes past a waiter who's awake.
5. **Commands run one at a time, and only once their labels are on record.** A command keeps the printer until it has really ended.
6. **My command behaves as it does without the wrapper:** the same arguments, input, output and exit status. One accepted limit is that a piece's command starts with no signals blocked.
7. **The pieces that `feed` sends, joined in order, are exactly my input from the chosen label until the batch ends or stops.** No label is lost, repeated or divided between pieces, and each piece pays for all of its copies.
8. **Feeding never rushes the printer, jumps the queue or overlaps another command.** Each piece is an ordinary job, under all of these rules.
9. **A job that has been refused or has given up has run nothing, has paid nothing and holds nobody up,** whether or not its message is read. The others go within a second of when they would if it weren't blocked, however long the line.
10. **The time limit never touches a command that has started.**
11. **When Ctrl-C, SIGTERM or SIGHUP stops a batch that has begun, `feed` names the first label that isn't known to have been sent.**

## Other rules that a user would notice
- Wrappers that start at almost the same moment join the line in whichever order they get the lock.
- The bucket starts empty after the first `setup`, and after one that changes the limit. Repeating the same limit changes nothing.
- An interval is from 1us to 24h, and a batch or a burst is from 1 to 1,000,000 labels.
- A command that declares more labels than the burst is refused at once, and so is a waiter whose batch no longer fits a lowered burst. One that's already running carries on, and may still send its whole batch.
- If somebody else holds the lock, the last look of `run --wait` tries for it for 700ms. The job then gives up, though the printer may be free, or is refused if line.json calls for that.
- The time of `--wait` runs on while the job or the machine is suspended. A job that's resumed too late takes its last look then, and may go.
- Giving up can take over a second if the disk stalls in the job's own save.
- A blocked standard error puts off a wrapper's message and its exit, but the job gives up its place or the printer meanwhile, whatever it failed for. One whose save fails does so once it can save. One that can't get the lock to leave drops the message, and exits with its usual code. One that has run out of descriptors keeps its place until its message is read.
- A running command has no time limit, since cutting a print short is worse than a wait. A job that hangs stops the line until it's killed. That includes one that waits for a wrapper behind it, as in `label-pacer run 1 a | label-pacer run 1 b` or `b < <(label-pacer run 1 a)`, or for a nested wrapper that has lost both its parent and its variables.
- A job may wait for a second printer. If a job on A wraps one on B while another on B wraps one on A, both lines stand still until one is killed.
- Labels aren't given back if the command fails or is killed, since some may have printed. A command that's missing or isn't executable is refused before it joins the line.
- A job ends when its own process does, even if that leaves others running in the background, or its parent never collects it. Replacing itself with another program, from any of its threads, isn't an end.
- A command's end is never taken as earlier than it was, and on an unloaded machine at most 100ms later. If the lock is held then, the lookout stays until it's free, and a waiter that gets it first takes the end as that moment.
- A job prints even if its lookout can't be started. Then, or if the job is killed before it has one, or the lookout is killed or can't save, or an older label-pacer started the command, the end counts from when the next job finds it. Until then `status` shows the bucket as held down. Neither `status` nor `setup` records an end.
- A wrapper that adopts orphans, as a container's first process does, goes without a lookout, which would be its command's child. A caller that adopts orphans gets the lookout as it does any other.
- A suspended waiter (Ctrl-Z) keeps its place, but others go past it until it's resumed. A suspended command keeps the printer. Ctrl-Z is put off while a wrapper holds the lock, and may have to be pressed again if it comes in the very instant that the job is let go. SIGSTOP and SIGTTIN can't be put off, and a wrapper that they catch holding it holds everybody up until it's resumed or killed. The others say so after 10 seconds, unless their standard error is blocked.
- A command gets the variable `LABEL_PACER_JOB`, which lists its job and those that it's inside. Variables that begin with `STET_` and ambient capabilities (as from systemd's `AmbientCapabilities=`) aren't passed on. If the caller ignores SIGXFSZ or SIGCHLD, the command doesn't, and a standard stream that the caller closed is open again.
- A wrapper inside a running job on the same printer is refused, where it would wait for itself, even with jobs on other printers in between. It's inside if its `LABEL_PACER_JOB` lists that job, or if it descends from that job's command. What a script started before it became the wrapper, by `exec`, isn't inside. So that the two can be told apart, a command starts up to 10ms late.
- If line.json is missing or damaged, jobs are refused until `setup` is run again. That replaces the file even though a command may be running. The new line doesn't know of that command, so it leaves no room for its labels, and the next job may overlap it.
- Replacing the printer's folder forgets the running command in the same way.
- Putting back an older line.json hands out its labels again.
- A process that /proc hides counts as dead. Jobs are still let go at the pace then, but the order doesn't hold, commands may overlap, and a hidden command's labels stop counting before it has ended.
- `status` shows a job's program and not its arguments, which may hold a customer's address. AGE is the time since it joined the line.
- `feed` refuses a missing command, a folder that isn't set up and a call from inside the running job before it reads its input. The rest is judged by the burst as it is once the input has ended, which also fixes the size of the pieces.
- A second `^XA` inside a label starts nothing, and `^XZ` or `^PQ` outside one counts for nothing.
- A piece reaches its command as a private file with no name, on the disk of the printer's folder, so that it's whole even if `feed` is killed. If there's no room for it, the batch stops with 125. A piece that's killed just as it makes that file can leave an empty `tmp-…` in the folder, which is safe to remove.
- Whatever stops a batch once it has begun, such as a damaged line.json or a command that has gone missing, gives `run`'s exit code for that, and the line that says where to go on. `feed` can't tell whether the command left its own last line unfinished.
- After SIGINT, SIGTERM or SIGHUP, a waiting piece leaves the line, and `feed` waits for a running one to end. If that fails, `feed` names its first label, and if it succeeds, the next. Sending the signal again doesn't cut that wait short, or the wait for a blocked standard error. One that's sent to a piece alone is an ordinary kill. While `feed` is still reading or checking its input, any of the three just ends it, with nothing sent.
- A piece counts as running from its last look at `feed`, an instant before its command starts. One that's called off between paying and then doesn't get its labels back.
- If the caller of `feed` ignores SIGPIPE, as systemd has a service do, each piece is started through /bin/sh so that its command does too. That shell may add variables such as PWD, and drop those whose names it doesn't allow.
