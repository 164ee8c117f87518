// What the log tells whoever looks after the printers.
import ./bench { desk, funded, half_printed_at_desk, hall, kiosk, without_ability }
import ./lines { cleared, empty, hello, print, printed }

test "the operator is told of each jam and empty tray, even those that a hello reports" {
  var bench = funded()
  _ = bench.say(hall, hello("hall", 0, `"jammed":true,"empty_trays":["1"]`))
  _ = bench.say(hall, empty("2"))
  bench.disconnect(hall)
  expect bench.log == [
    "printer hall is online",
    "printer hall is jammed",
    "printer hall needs a4 in tray 1",
    "printer hall needs a3 in tray 2",
    "printer hall is offline",
  ]
}

test "staff are told once that a printer is held, and again after a restart" {
  notice = "printer desk is held for an unfinished copy of job 1 by ann"
  var bench = half_printed_at_desk()
  bench.restart(without_ability("desk", :two_sides))
  expect bench.log.is_empty()  // Desk has yet to answer for its sheet.
  _ = bench.say(desk, hello("desk", 2))
  _ = bench.say(kiosk, print("bo", 1))
  expect bench.log == ["printer desk is online", notice]

  bench.restart(without_ability("desk", :two_sides))
  expect bench.log == [notice]
  bench.restart()
  expect bench.log.is_empty()
}

test "staff are told of each printer that's held for the same copy" {
  var bench = funded()
  _ = bench.say(kiosk, print("ann", 8, `"two_sided":true`))
  _ = bench.say(desk, hello("desk"))
  _ = bench.say(desk, printed(1))

  bench.restart(without_ability("desk", :two_sides))
  _ = bench.say(desk, hello("desk", 1))
  expect bench.say(hall, hello("hall")).sheets() == "3: #3 job 1 3/4"

  bench.restart(without_ability("hall", :two_sides, without_ability("desk", :two_sides)))
  _ = bench.say(desk, hello("desk", 1))
  _ = bench.say(hall, hello("hall", 3))
  _ = bench.say(kiosk, print("bo", 1))
  _ = bench.say(hall, cleared())
  expect bench.log.filter(notice => notice.contains("held")) == [
    "printer desk is held for an unfinished copy of job 1 by ann",
    "printer hall is held for an unfinished copy of job 1 by ann",
  ]
}
