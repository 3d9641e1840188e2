// The wrapper's own exit codes and messages.
import exec { Exec }
import io
import net { Net }
import system
import unix { Stderr }

// As with env and timeout, our own failures use a code that print commands seldom do.
pub const pacer_failed: u8 = 125

// As with timeout, the time was up.
pub const gave_up: u8 = 124

// As in a shell, the command can't be run, or isn't there.
pub const cannot_run: u8 = 126
pub const not_found: u8 = 127

// What a shell reports for Ctrl-C.
pub const interrupted: u8 = 130

fn line_of(message: Str) -> LogLine { "label-pacer: {system.unquoted_line(message)}" }

// This blocks the whole program for as long as standard error is full.
pub fn complain(exit_code: u8, message: Str) -> u8 { io.report(exit_code, line_of(message)) }

// Like `complain`, for a program that catches signals to stop. After one of those, `complain` would
// drop a message that stayed blocked for 5s.
pub fn insist(exit_code: u8, message: Str) -> u8 {
  claim result == exit_code

  io.print_error("{line_of(message)}")
  exit_code
}

// This only blocks its own task. Each call keeps a descriptor, since closing that would close
// standard error.
pub fn say_until_canceled(message: Str) {
  text = "{line_of(message)}\n"
  match Exec.standard_stream(:error) {
    :ok(stream) => _ = Net.write(stream, text)
    :failed(_) => _ = Stderr.write(text)  // The message may be about having no descriptor left.
  }
}
