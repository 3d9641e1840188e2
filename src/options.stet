// The command line. The comments on these types are the text of `--help`.
import cli
import settings
import ./bucket { Interval, Labels, Limit }
import ./launch { Words }
import ./line { Deadline, Pid }
import ./machine
import ./timing

// Makes print commands share one speed limit.
pub data Options {
  dir: cli.File?,  // the printer's folder (else $LABEL_PACER_DIR, or /var/lib/label-pacer)
  action: Action,
}

pub type Action =
  | setup(Setup)  // set the limit that every caller shares
  | run(labels: Labels, command: cli.Rest, Run)  // wait for a turn, and then run the command
  | feed(program: Text, arguments: cli.Rest, Feed)  // send the input's ZPL labels in paced pieces
  | status  // show the bucket and the line
  | lookout(pid: Pid, started: Int, Lookout)  // record when a job ends (`run` starts this itself)
  | piece(copies: Labels, command: cli.Rest, Piece)  // run a piece (`feed` starts this itself)

pub data Setup {
  interval: Duration,  // the time that the printer needs for each label, such as 500ms
  burst: Labels,       // how many labels it can take at once
}

pub data Run {
  wait: Duration?,  // give up, with 124, if the command can't start within this time
}

pub data Feed {
  piece: Labels?,  // the most copies in a piece (else half the burst)
  from: Int = 1,   // the first label to send
}

pub data Lookout {
  detach: Bool,  // leave that to another process, and exit at once
}

pub data Piece {
  size: Size,  // how many bytes to read
}

pub Options is cli.Cli { dir as "--dir FOLDER", action as "COMMAND" }
Setup is cli.Cli { interval as "--interval TIME", burst as "--burst LABELS" }
Run is cli.Cli { wait as "--wait TIME" }
Feed is cli.Cli { piece as "--piece N", from as "--from N" }

pub fn Options.folder(self) -> Path {
  @dir?.path() else settings.path("LABEL_PACER_DIR") else "/var/lib/label-pacer"
}

// What's wrong with a command line whose types are right.
pub type Mistake = interval | wait | no_command

pub fn Setup.limit(self) -> Limit {
  interval = Interval.of(@interval.micros()) else fail Mistake.interval
  Limit { interval, burst: @burst }
}

// The job's time counts from this call.
pub fn Run.deadline(self) -> Deadline {
  claim if succeeds {
    if @wait is some(length) {
      last machine.now() returned start
        and result is :at(end)
        and end == start.uptime + length.micros()
    } else {
      result is :endless
    }
  }

  wait = @wait else return :endless
  if not (0s <= wait <= 24h) { fail Mistake.wait }
  timing.deadline_in(wait)
}

// The print command, from the words that follow the number of labels.
pub fn command_in(rest: [Text]) -> Words {
  Words.of(copy if rest.first() == "--" { rest[1..] } else { rest }) else fail Mistake.no_command
}
