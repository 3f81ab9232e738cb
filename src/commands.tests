// The ways in which the scenes run the command, and what they expect of each.
import server/scenarios { CommandResult, Peers, run_command }
import ./fake_archive { FakeArchive }
import ./model

with scenarios
with Peers = FakeArchive {}

// Runs a command that has to succeed, and returns its report.
pub fn report_of(arguments: Str) -> Text {
  run = run_command(arguments)
  expect run.stderr == "" and run.exit_code == 0
  run.stdout
}

// Runs some commands, each of which has to succeed.
pub fn run_all(commands: [Str]) {
  for command in commands { _ = report_of(command) }
}

// Checks that the command is refused, in a dry run too, and writes nothing. Returns the reason.
pub fn refusal_of(arguments: Str) -> Text {
  writes = copy Peers.writes
  run = run_command(arguments)
  expect run.exit_code == 1 and run.stdout == ""
  expect run_command("--dry-run {arguments}") == run and Peers.writes == writes
  run.stderr.trim_prefix("cavejoin: ").trim_suffix("\nThis run changed nothing.\n")
}

// Runs a finished join again, which has to write nothing, and returns the length that it gives.
pub fn repeated_length(arguments: Str) -> Text {
  writes = copy Peers.writes
  run = run_command(arguments)
  expect run.exit_code == 0 and Peers.writes == writes
  expect run_command("--dry-run {arguments}") == run
  (_, rest) = run.stdout.cut_text("\nCombined length: ")
  (rest else panic("the report has a length")).trim_suffix("\nCollisions: none\n")
}

// The archive fails once the run has made this many writes, if a number is given.
pub fn failing_after(writes: Int?, run: fn() -> CommandResult) -> CommandResult {
  Peers.limit_writes(writes.map(count => Peers.writes.size + count))
  ending = run()
  Peers.limit_writes(none)
  ending
}

// Leaves a join or an undo unfinished. With two writes, it stops just before its second trip.
pub fn stop_after(writes: Int, arguments: Str) {
  expect failing_after(writes, () => run_command(arguments)).exit_code == 3
}

// Runs the command. After some writes it's held up, while other members run what `others` does.
pub fn run_overtaken(arguments: Str, after_writes: Int, others: fn()) -> CommandResult {
  start = copy Peers.documents
  stop_after(after_writes, arguments)
  others()
  overtaken = copy Peers.documents

  Peers.replace_all(start)
  Peers.overtake(Peers.writes.size + after_writes, overtaken)
  run = run_command(arguments)
  expect Peers.documents == overtaken
  run
}

// Hides a record from some runs, so that they go ahead as a release that didn't check it would
// have.
pub fn overlooking(record_name: Str, runs: fn()) {
  record = copy Peers.documents[record_name]
  Peers.remove(record_name)
  runs()
  Peers.save(record_name, record)
}

// The archive may have gained documents since, such as a record.
pub fn expect_unchanged(before: model.Shelf) {
  expect before.all((name, text) => Peers.documents[name] == text)
}
