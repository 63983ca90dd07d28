// Converts shipping temperature logs into shelf life used up.
import cli

// Converts shipping temperature logs into shelf life used up.
data Options {}

Options is cli.Cli

fn main() -> u8 {
  _ = cli.read<Options>("shelflife") catch e { return cli.report(e) }
  0
}
