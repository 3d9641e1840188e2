// The wrapper's own exit codes.

// As with env and timeout, our own failures use a code that print commands seldom do.
pub const pacer_failed: u8 = 125

// As with timeout, the time was up.
pub const gave_up: u8 = 124

// As in a shell, the command can't be run, or isn't there.
pub const cannot_run: u8 = 126
pub const not_found: u8 = 127

// What a shell reports for Ctrl-C.
pub const interrupted: u8 = 130
