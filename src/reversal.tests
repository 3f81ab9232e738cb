import ./helpers { badger, request_for, trip }
import ./notebooks { Notebook }
import ./trips { stations_in }

fn reversal_for(matches: Str, stations: [Station]) -> Reversal? {
  var aliases = Aliases.of_matches(request_for(matches))
  aliases.name_all(stations)
  Reversal.of("badger", aliases)
}

fn sample() -> Reversal {
  reversal_for("A4=A2 A5=badger_X", [badger("A1"), badger("A2")]) else panic("nothing is merged")
}

fn restored(text: Str) -> Text {
  sample().restore(trip("t", text)).notes.written().utf8_lossy()
}

test restored {
  "*cave otter\nbadger_A2 A2 1 0 ; badger_A2" => "*cave badger\nA2 A4 1 0 ; badger_A2"
  "*cave otter\nX1 badger_A9 1 0"             => "*cave badger\nX1 badger_A9 1 0"
  "*cave badger\nbadger_A1 A2 1 0"            => "*cave badger\nA1 A2 1 0"
  "*cave badger\nbadger_X badger_A9 1 0"      => "*cave badger\nA5 badger_A9 1 0"
}

test "a trip of the old cave only has to be restored if it uses a new name" {
  expect sample().has_restored(trip("t", "*cave badger\nA2 badger_A9 1 0"))
  expect not sample().has_restored(trip("t", "*cave badger\nA2 badger_A1 1 0"))
  expect not sample().has_restored(trip("t", "*cave otter\n"))
}

test "a new station that keeps its name is the same in both caves" {
  var reversal = sample()
  expect reversal.meaning(badger("X1")) == badger("X1")
  reversal.add("X1", old_name: "X1")
  expect reversal.meaning(badger("X1")) == helpers.otter("X1")
}

test "a new station that gets another name is known by both in the old cave" {
  var reversal = sample()
  reversal.add("badger_A9", old_name: "A9")
  written = each(badger("A9"), badger("badger_A9"), helpers.otter("badger_A9"))
  expect reversal.meaning(written) == helpers.otter("badger_A9")
  expect reversal.old_name(written) == "A9"
}

test "aliases that merge two stations of one cave can't be reversed" {
  expect reversal_for(each("A1=A2 A4=A2", "A4=A1 A4=A2"), []) is none
}

test "a trip that's converted and then restored is as it was" (notebook: Notebook) {
  text = Notebook { ..notebook, cave: :badger }.text()
  original = trip("t", text)
  reversal = reversal_for("a=b b=c", stations_in([original])) else panic("nothing is merged")
  expect reversal.restore(original.converted(reversal.aliases)).notes.written() == text.bytes
}
