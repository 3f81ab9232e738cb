// cavejoin FROM INTO MATCH...
//
// Folds one cave's survey into another on the archive at ARCHIVE_URL.
import cli
import io
import system
import ./archive { Archive, Trouble }
import ./notes { Name }
import ./plan { Refusal }
import ./report
import ./request { Match, Request }
import ./session

// Folds the cave FROM into the cave INTO, on the archive at ARCHIVE_URL. Each MATCH, such as
// B7=A12, says that B7 in FROM is the same station as A12 in INTO.
data Options { from: Name, into: Name, matches: List<Match> }
  where from != into, "FROM and INTO have to be different caves",
    not matches.is_empty(), "it takes at least one MATCH to connect the caves"

Options is cli.Cli { from as "FROM", into as "INTO", matches as "MATCH" }

table Failure | exit_code: u8 {
  refused     | 1
  bad_setting | 2
  stopped     | 3
}

fn complain(failure: Failure, message: Str) -> u8 {
  io.report(failure.exit_code, "cavejoin: {system.unquoted_line(message)}")
}

fn main() -> u8 {
  options = cli.read<Options>("cavejoin") catch e { return cli.report(e) }
  request = Request(options.from, options.into, options.matches)
  server = archive.from_settings() catch e { return complain(:bad_setting, "{e}") }

  outcome = session.run(server, request) catch e {
    return match e {
      Refusal(refusal) => complain(:refused, refusal.reason)
      Trouble(:stop(reason) | :try_again(reason)) => complain(:stopped, reason)
    }
  }

  io.write_stdout(report.summary(outcome, request)) catch e {
    return complain(:stopped, "the report was lost, so run the command again to see it: {e}")
  }

  0
}
