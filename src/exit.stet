// The wrapper's own exit codes.

// As with env and timeout, our own failures use a code that print commands seldom do.
pub const pacer_failed: u8 = 125

// As with timeout, the time was up.
pub const gave_up: u8 = 124

// As in a shell, the command can't be run, or isn't there.
pub const cannot_run: u8 = 126
pub const not_found: u8 = 127

// A piece's wrapper was called off by `feed`. It's what a shell reports for Ctrl-C.
pub const called_off: u8 = 130
