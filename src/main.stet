// label-pacer makes unrelated print commands share one speed limit.
import cli

// Makes print commands share one speed limit.
data Options {}

Options is cli.Cli

fn main() -> u8 {
  _ = cli.read<Options>("label-pacer") catch e { return cli.report(e) }
  0
}
