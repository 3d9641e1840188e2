// label-pacer makes unrelated print commands share one speed limit.
import cli
import error
import io
import settings
import system
import ./bucket { Interval, Labels, Limit }
import ./machine
import ./report
import ./store

// Makes print commands share one speed limit.
data Options {
  dir: cli.File?,  // the printer's folder (else $LABEL_PACER_DIR, or /var/lib/label-pacer)
  action: Action,
}

type Action =
  | setup(Setup)  // set the limit that every caller shares
  | status        // show the bucket and the line

data Setup {
  interval: Duration,  // the time that the printer needs for each label, such as 500ms
  burst: Labels,       // how many labels it can take at once
}

Options is cli.Cli { dir as "--dir FOLDER", action as "COMMAND" }
Setup is cli.Cli { interval as "--interval TIME", burst as "--burst LABELS" }

// As with env and timeout, our own failures use a code that print commands seldom do.
const pacer_failed: u8 = 125

fn complain(exit_code: u8, message: Str) -> u8 {
  io.report(exit_code, "label-pacer: {system.unquoted_line(message)}")
}

fn set_up(folder: Path, options: Setup) -> u8 {
  interval = Interval.of(options.interval.micros())
    else return complain(pacer_failed, "--interval has to be from 1us to 24h")
  store.set_up(folder, Limit { interval, burst: options.burst })
  0
}

fn show_status(folder: Path) -> u8 {
  var line = store.load(folder)
  now = machine.now()
  line.catch_up(now, machine.census(line.jobs()))
  io.write_stdout(report.status(line, now))
  0
}

fn main() -> u8 {
  options = cli.read<Options>("label-pacer") catch e {
    return if cli.report(e) == 0 { 0 } else { pacer_failed }
  }

  folder: Path = (options.dir?.path()
      else settings.path("LABEL_PACER_DIR")
      else "/var/lib/label-pacer") catch e {
    return complain(pacer_failed, "{e}")
  }

  match options.action {
    :setup(setup) => set_up(folder, setup)
    :status => show_status(folder)
  } catch e {
    message = match e {
      store.Unusable(:not_set_up) => "no limit is set in {folder}, so run `label-pacer setup`"
      store.Unusable(:damaged) => "{folder}/line.json is damaged, so run `label-pacer setup` again"
      io.Error(cause) => "{cause}"
      error.Error(cause) => "{cause}"
    }

    complain(pacer_failed, message)
  }
}
