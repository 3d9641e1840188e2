// Each way that a command can fail, with its message and its exit code.
import error
import io
import ./batch
import ./exit { gave_up, called_off, pacer_failed }
import ./handover { CalledOff, NoLongerFits }
import ./launch
import ./options
import ./say
import ./store
import ./turn
import ./zpl

// Runs one of the program's commands, and returns its exit code once any failure has been reported.
pub fn exit_code_of(
  folder: Path,
  command: fn() fails io.Error | error.Error | options.Mistake | store.Unusable  // in any command
    | launch.Failure | turn.TooLarge | turn.GaveUp | NoLongerFits | CalledOff  // in a job
      | zpl.TooLarge | zpl.Unfinished | batch.Refusal,  // in `feed`
) -> u8 {
  command() catch e {
    var exit_code = pacer_failed
    message = match e {
      options.Mistake(:interval) => return refuse("--interval has to be from 1us to 24h")
      options.Mistake(:wait) => return refuse("--wait has to be from 0s to 24h")
      options.Mistake(:no_command) => return refuse("a command has to follow the number of labels")
      zpl.TooLarge(_) =>
        return refuse("the input is too large, at over {zpl.max_input_bytes >> 20} MiB")
      store.Unusable(:not_set_up) => "no limit is set in {folder}, so run `label-pacer setup`"
      store.Unusable(:damaged) => "{folder}/line.json is damaged, so run `label-pacer setup` again"
      launch.Failure(:cannot_run(program, reason)) => {
        exit_code = if reason is :missing { exit.not_found } else { exit.cannot_run }
        "can't run {program}: {reason}"
      }
      launch.Failure(:not_checked(program)) => "couldn't look for {program}"
      launch.Failure(:not_started(program)) => "{program} wasn't started"
      turn.TooLarge(job) => "{job.labels} labels are too many at once, so split them into batches of up to {job.burst}, or use `label-pacer feed`"
      turn.GaveUp(_) => {
        exit_code = gave_up
        "gave up waiting, and nothing was sent"
      }
      NoLongerFits(piece) =>
        "the burst is now {piece.burst}, so a piece of {piece.copies} no longer fits"
      CalledOff(_) => return called_off
      zpl.Unfinished(label) =>
        "label {label.number} has no ^XZ, so the input may have been cut short"
      batch.Refusal(:no_label) => "the input has no label, which would start with ^XA"
      batch.Refusal(:no_such_label(total)) => "--from has to be a label's number, from 1 to {total}"
      batch.Refusal(:piece_too_large(burst)) =>
        "--piece has to be from 1 to the burst, which is {burst}"
      batch.Refusal(:label_too_large(number, burst)) =>
        "label {number} has more copies than the burst, which is {burst}"
      io.Error(cause) => "{cause}"
      error.Error(cause) => "{cause}"
    }

    say.while_leaving(folder, message)
    return exit_code
  }

  0
}

// For a failure that can only come before a job has asked to go, so there's no place to leave.
pub fn refuse(message: Str) -> u8 {
  say.outside_line(message)
  pacer_failed
}
