// cavejoin [--undo] [--dry-run] FROM INTO MATCH...
//
// Folds one cave's survey into another on the archive at ARCHIVE_URL, or takes it back out.
import cli
import io
import system
import web
import ./archive { Archive, Trouble }
import ./meanwhile { LostAliases, Overtaken }
import ./notes { Name }
import ./plan { Plan }
import ./refusals { Refusal }
import ./report
import ./request { Action, Match, Request }
import ./session { Session }

// Nothing reaches the archive except by the calls that a session's claims describe.
claim never uses network except [Archive.read, Archive.write]
claim never uses network except [web.Client.request]
claim never uses Archive.write except [Session.attempt]

// Other ways of printing end the program at a closed pipe, before it can say how the join stands.
claim never uses Stdout except [io.write_stdout, cli.read, cli.report]

// Every plan is for just the caves and the matches on the command line, and only undoes the join
// if that says to.
claim before plan.make(_, request, action) {
  any cli.read<Options>(_, _, _, _, _) returned options {
    (action == :undo) == options.undo
      and request.from == options.from
      and request.into == options.into
      and every pair: Match { request.matches.has(pair) == options.matches.has(pair) }
  }
}

// A command line that asks for a dry run never leads to a write.
claim before Archive.write(_, _, _) {
  any cli.read<Options>(_, _, _, _, _) returned options { not options.dry_run }
}

// Folds the cave FROM into the cave INTO, on the archive at ARCHIVE_URL. Each MATCH, such as
// B7=A12, says that B7 in FROM is the same station as A12 in INTO.
data Options {
  from: Name,
  into: Name,
  matches: List<Match>,
  undo: Bool,     // take back the join that has these caves and matches
  dry_run: Bool,  // print the report, but change nothing
}
  where from != into, "FROM and INTO have to be different caves",
    not matches.is_empty(), "it takes at least one MATCH to connect the caves"

Options is cli.Cli { from as "FROM", into as "INTO", matches as "MATCH" }

table Failure | exit_code: u8 {
  refused     | 1
  bad_setting | 2
  stopped     | 3
}

fn complain(failure: Failure, message: Str) -> u8 {
  io.report(failure.exit_code, "cavejoin: {system.unquoted_line(message)}")
}

// A later run can't know of this one's collisions, so they're reported even if it ends early, and
// go to standard error if the output fails.
fn print_collisions(work: Session) {
  if work.collisions.is_empty() { return }
  text = report.collisions(work.collisions)
  io.write_stdout(text) catch _ { io.print_error(text.trim_end()) }
}

fn give_up(work: Session, failure: Failure, reason: Str) -> u8 {
  exit_code = complain(failure, reason)
  if not work.has_sent_write { return io.report(exit_code, "This run changed nothing.") }
  match work.action {
    :join => io.report(
      exit_code,
      "The join may be partly done, but no passage has come apart. Run it again to finish it.",
    )
    :undo => io.report(exit_code, "The undo may be partly done. Run it again to finish it.")
  }
}

// This run may have the only copy of the record.
fn ask_to_restore(lost: LostAliases, action: Action) -> u8 {
  exit_code = complain(
    :refused,
    "{lost.name} was removed or spoiled during the {action.name}, so passages may have come apart. "
      + "Don't run the command again until you've put it back as it was:",
  )
  io.print_error(lost.record.printable().trim_end())
  exit_code
}

fn main() -> u8 {
  // A join or an undo only exits with 0 once its plan has no write left.
  claim result != 0
    or not (any cli.read<Options>(_, _, _, _, _) returned options { not options.dry_run })
    or last Plan.next_write returned none

  options = cli.read<Options>("cavejoin") catch e { return cli.report(e) }
  request = Request(options.from, options.into, options.matches)
  server = archive.from_settings() catch e { return complain(:bad_setting, "{e}") }

  action: Action = if options.undo { :undo } else { :join }
  var work = Session(server, request, action, is_dry_run: options.dry_run)
  outcome = work.run() catch e {
    print_collisions(work)
    return match e {
      LostAliases(lost) => ask_to_restore(lost, action)
      Overtaken(overtaken) => complain(:refused, overtaken.reason)
      Refusal(refusal) => give_up(work, :refused, refusal.reason)
      Trouble(:stop(reason) | :try_again(reason)) => give_up(work, :stopped, reason)
    }
  }

  io.write_stdout(report.summary(outcome, request, work.collisions)) catch e {
    print_collisions(work)
    return complain(:stopped, "the report was lost, so run the command again to see it: {e}")
  }

  0
}
