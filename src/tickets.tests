// How the worker learns whether a sheet came out: by its ticket, in an answer or in a hello.
import ./bench { desk, funded, hall, kiosk, under_way }
import ./lines { cleared, empty, hello, jammed, print, printed }

test "a repeated or borrowed ticket counts for nothing" {
  var bench = under_way()
  expect bench.say(hall, hello("hall")).sheets() == "3: #2 job 1 copy 2 1/2"
  _ = bench.say(desk, printed(1))
  expect bench.say(desk, printed(each(1, 2, 99))).refusal() == :wrong_ticket
  expect bench.say(desk, jammed(1)).refusal() == :wrong_ticket
  expect bench.say(desk, printed(3)).sheets() == "2: #4 job 1 5/-"
}

test "trouble with no ticket leaves the sheet that's on its way to be answered" {
  var bench = under_way()
  expect bench.say(desk, jammed()).json() == ""
  expect bench.say(desk, printed(1)).json() == ""
  expect bench.say(desk, cleared()).sheets() == "2: #2 job 1 3/4"
}

test "a printer that comes back says whether its unanswered sheet came out" {
  var bench = under_way()
  if each(true, false) { bench.disconnect(desk) }
  expect bench.say(8, hello("desk")).sheets() == "8: #2 job 1 1/2"
  expect bench.account("ann").spent == 0
  expect bench.say(desk, printed(1)).refusal() == :out_of_order

  expect bench.say(9, hello("desk", 2)).sheets() == "9: #3 job 1 3/4"
  expect bench.account("ann").spent == 2
}

test "a printer that remembers some other ticket hasn't printed its unanswered sheet" {
  var bench = under_way()
  _ = bench.say(desk, printed(1))
  last_printed = each(-2, 0, 1, 3, Int.max_value())
  expect bench.say(8, hello("desk", last_printed)).sheets().ends_with("job 1 3/4")
  expect bench.account("ann").spent == 2
}

test "a ticket from an earlier folder can't be mistaken for a sheet that was lost" {
  var bench = funded()
  line = hello("desk", each(1, 2))
  _ = bench.say(desk, line)
  _ = bench.say(kiosk, print("ann", 6))
  for connection in 8..=10 {
    expect bench.say(connection, line).sheets().ends_with("job 1 1/-")
  }

  expect bench.account("ann").spent == 0
}

test "a late hello on an old connection doesn't spoil the new one's sheet" {
  var bench = under_way()
  _ = bench.say(9, hello("desk"))
  expect bench.say(8, hello("desk")).refusal() == :out_of_order
}

test "a printer has to match the config, and say hello once" {
  var bench = under_way()
  expect bench.say(9, hello("cellar")).refusal() == :unknown_printer
  expect bench.say(9, hello("desk", 0, `"empty_trays":["7"]`)).refusal() == :unknown_tray
  expect bench.say(desk, empty("7", 1)).refusal() == :unknown_tray
  expect bench.say(desk, hello("desk")).refusal() == :out_of_order
}
