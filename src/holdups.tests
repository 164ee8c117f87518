// What a job's report says is holding it up.
import ./bench { desk, funded, hall, kiosk, under_way, with_desk_held, without_ability }
import ./lines { about_job, cleared, empty, hello, jammed, print, printed, refilled }
import ./samples

test "a member's status says what's holding a copy up" {
  var bench = under_way()
  expect bench.holdups(1) == "printing: "
  _ = bench.say(desk, printed(1))
  _ = bench.say(desk, jammed(2))
  expect bench.holdups(1) == "printing: desk jammed"

  bench.disconnect(desk)
  expect bench.holdups(1) == "printing: desk offline"
  _ = bench.say(9, hello("desk", 1, `"empty_trays":["1","2"]`))
  expect bench.holdups(1) == "printing: desk out_of_paper"
}

test "a member isn't told of trouble at a printer that has none of their work" {
  var bench = under_way()
  _ = bench.say(kiosk, print("bo", 6, `"color":true`))
  for ticket in 1..=3 { _ = bench.say(desk, printed(ticket)) }  // Ann's second copy is begun.
  expect bench.say(hall, hello("hall")).sheets() == "3: #5 job 2 1/- color"
  _ = bench.say(desk, printed(4))
  _ = bench.say(desk, jammed(6))

  expect bench.holdups(1) == "printing: desk jammed"
  expect bench.holdups(2) == "printing: "
}

test "a printing job isn't told of an empty tray while its sheet is on its way" {
  var bench = under_way()
  _ = bench.say(desk, empty("1"))
  _ = bench.say(desk, empty("2"))
  expect bench.holdups(1) == "printing: "
}

test "a waiting job is told of the trouble at the only printer that suits it" {
  var bench = funded()
  _ = bench.say(kiosk, print("bo", 1, `"color":true`))
  expect bench.holdups(1) == "waiting: hall offline"
  _ = bench.say(hall, hello("hall", 0, `"empty_trays":["1"]`))
  expect bench.holdups(1) == "waiting: hall out_of_paper"
  _ = bench.say(hall, jammed())
  expect bench.holdups(1) == "waiting: hall jammed"

  _ = bench.say(hall, cleared())
  _ = bench.say(kiosk, print("ann", 6, `"pages":"1-2"`, paper: "a3"))
  _ = bench.say(hall, printed(1))
  expect bench.holdups(1) == "waiting: hall out_of_paper"  // It's busy too.
  _ = bench.say(hall, refilled("1"))
  expect bench.holdups(1) == "waiting: "
  _ = bench.say(hall, empty("2", 2))
  expect bench.holdups(1) == "waiting: hall out_of_paper"
}

test "a held printer's first trouble counts, and holdups are in the config's order" {
  var reordered = without_ability("desk", :two_sides)
  desk_printer = reordered.printers.swap_remove("desk") else panic("desk is in the config")
  reordered.printers["desk"] = desk_printer
  var bench = with_desk_held()
  bench.restart(reordered)
  _ = bench.say(kiosk, print("bo", 1))
  expect bench.holdups(1) == "waiting: hall offline, desk offline"
  _ = bench.say(desk, hello("desk", 2, `"jammed":true,"empty_trays":["1","2"]`))
  expect bench.holdups(1) == "waiting: hall offline, desk jammed"
  _ = bench.say(desk, cleared())
  expect bench.holdups(2) == "waiting: hall offline, desk held"
}

test "a resume's answer doesn't call a printer held that's about to go on with the job" {
  var bench = with_desk_held()
  _ = bench.say(kiosk, about_job("pause", "ann", 1))
  is_restored = each(true, false)
  config = if is_restored { samples.three_printers() } else { without_ability("desk", :two_sides) }
  bench.restart(config)
  _ = bench.say(desk, hello("desk", 2))
  answer = bench.say(kiosk, about_job("resume", "ann", 1)).json()
  expect answer.contains(`"holdups":[]`) == is_restored
  expect answer.contains(`"type":"sheet"`) == is_restored
}
