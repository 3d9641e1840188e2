// The wrapper's own exit codes and messages.
import io
import system

// As with env and timeout, our own failures use a code that print commands seldom do.
pub const pacer_failed: u8 = 125

// As with timeout, the time was up.
pub const gave_up: u8 = 124

// What a shell reports for Ctrl-C.
pub const interrupted: u8 = 130

pub fn complain(exit_code: u8, message: Str) -> u8 {
  io.report(exit_code, "label-pacer: {system.unquoted_line(message)}")
}
