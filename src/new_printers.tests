// A printer that has never confirmed a sheet, and may be a retired one under a new name.
import ./bench { Bench, at_two_printers, desk, funded, hall, kiosk, without_printers }
import ./lines { about_job, hello, print, printed, unprintable }
import ./samples
import ./site { Site }

const front = 4

// The sample config without these printers, and with a new one, front, that's just like desk.
fn with_front_instead_of(retired: [Str]) -> Site {
  var config = samples.three_printers()
  config.printers["front"] = config.printers["desk"]
  without_printers(retired, config)
}

// Desk and hall were retired with a page out of Ann's jobs 1 and 2. Bo's job 3 is waiting.
fn with_two_copies_left() -> Bench {
  var bench = funded()
  for _ in 0..2 { _ = bench.say(kiosk, print("ann", 2)) }
  _ = bench.say(desk, hello("desk"))
  _ = bench.say(hall, hello("hall"))
  _ = bench.say(kiosk, print("bo", 1))
  _ = bench.say(hall, printed(2))
  _ = bench.say(desk, printed(1))
  bench.restart(with_front_instead_of(["desk", "hall"]))
  bench
}

test "a printer that has confirmed a sheet before leaves a retired one's copy until its turn" {
  var bench = funded()
  _ = bench.say(kiosk, print("ann", 1, `"color":true`))
  expect bench.print_all(hall, hello("hall")) == ["3: #1 job 1 1/- color"]
  bench.disconnect(hall)
  _ = bench.say(kiosk, print("ann", 3))
  _ = bench.say(kiosk, print("bo", 1))
  _ = bench.say(desk, hello("desk"))
  _ = bench.say(desk, printed(2))

  bench.restart(with_front_instead_of(["desk"]))
  expect bench.print_all(hall, hello("hall", 1))
    == ["3: #4 job 3 1/-", "3: #5 job 2 2/-", "3: #6 job 2 3/-"]
}

test "a new printer takes the half-printed copy, and not another that its job had handed back" {
  var bench = at_two_printers()
  _ = bench.say(kiosk, print("bo", 1))
  _ = bench.say(desk, printed(1))

  bench.restart(with_front_instead_of(["desk", "hall"]))
  expect bench.say(front, hello("front")).sheets() == "4: #4 job 1 2/-"
  expect bench.say(front, printed(4)).sheets() == "4: #5 job 2 1/-"
}

test "a new printer takes the lowest-numbered job's copy that it can, as its member's turn" {
  var bench = with_two_copies_left()
  if each(true, false) {
    expect bench.print_all(front, hello("front"))
      == ["4: #5 job 1 2/-", "4: #6 job 3 1/-", "4: #7 job 2 2/-"]
  } else {
    _ = bench.say(kiosk, about_job("pause", "ann", 1))
    expect bench.print_all(front, hello("front")) == ["4: #5 job 2 2/-", "4: #6 job 3 1/-"]
  }
}

test "a member doesn't get two turns in a row at a new printer, even if the first printed nothing" {
  var bench = with_two_copies_left()
  expect bench.say(front, hello("front")).sheets() == "4: #5 job 1 2/-"
  expect bench.say(front, unprintable(5, "torn")).sheets() == "4: #6 job 3 1/-"
}

test "a new printer that's left out of the config for a while takes the same copy again" {
  var bench = with_two_copies_left()
  _ = bench.say(front, hello("front"))
  bench.restart(with_front_instead_of(["desk", "hall", "front"]))

  bench.restart(with_front_instead_of(["desk", "hall"]))
  expect bench.say(front, hello("front")).sheets() == "4: #6 job 1 2/-"
}
