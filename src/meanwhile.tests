import ./helpers { request_for }
import ./join_plan { adding, after_next_write, after_writes, two_caves }

test "a record may gain aliases or finish between two reads, but can't go missing" {
  request = request_for("A3=A1")
  grown = adding(after_writes(1), "new.trip", "*cave badger\nA3 A4 1 0\n")
  republished = after_next_write(grown)

  expect check_aliases_kept(two_caves(), after_writes(1), request) succeeds
  expect check_aliases_kept(after_writes(1), republished, request) succeeds
  expect check_aliases_kept(after_writes(1), after_writes(3), request) succeeds
  expect check_aliases_kept(republished, after_writes(1), request) fails LostAliases { .. }
  expect check_aliases_kept(after_writes(1), two_caves(), request) fails LostAliases { .. }
}
