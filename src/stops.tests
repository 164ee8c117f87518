// Jobs that stop early, because they're canceled or can't be printed.
import ./bench { at_two_printers, desk, funded, hall, kiosk, under_way }
import ./job { Failure }
import ./lines { about_job, cleared, empty, hello, jammed, print, printed, unprintable }

// Cancels

test "a cancel returns all but the sheet that's on its way, which is paid for if it comes out" {
  var bench = under_way()
  for _ in 0..2 {
    expect bench.say(kiosk, about_job("cancel", "ann", 1)).sheets() == ""
  }

  expect bench.standing(1) == (:canceling, 0, 2, 8)

  if each(true, false) {
    expect bench.say(desk, printed(1)).sheets() == ""
    expect bench.standing(1) == (:canceled, 2, 0, 8)
    expect bench.account("ann").available() == 98
  } else {
    _ = bench.say(desk, jammed(1))
    expect bench.say(desk, cleared()).sheets() == ""
    expect bench.standing(1) == (:canceled, 0, 0, 10)
    expect bench.account("ann").available() == 100
  }
}

test "canceling a copy that's waiting for paper frees its printer" {
  var bench = funded()
  _ = bench.say(hall, hello("hall"))
  _ = bench.say(kiosk, print("ann", 6, paper: "a3"))
  _ = bench.say(hall, printed(1))
  _ = bench.say(hall, empty("2", 2))
  expect bench.say(kiosk, print("bo", 6)).sheets() == ""
  expect bench.say(kiosk, about_job("cancel", "ann", 1)).sheets() == "3: #3 job 2 1/-"
  expect bench.standing(1) == (:canceled, 2, 0, 10)
}

test "a member can cancel only their own job, and a finished one stays finished" {
  var bench = under_way()
  expect bench.say(kiosk, about_job("cancel", "bo", 1)).refusal() == :unknown_job
  expect bench.say(kiosk, about_job("cancel", "ann", 2)).refusal() == :unknown_job
  for ticket in 1..=6 { _ = bench.say(desk, printed(ticket)) }
  _ = bench.say(kiosk, about_job("cancel", "ann", 1))
  expect bench.standing(1) == (:done, 10, 0, 0)
}

// Failures

test "an unprintable sheet stops its job at every printer, and a cancel leaves it failing" {
  var bench = at_two_printers()
  expect bench.say(desk, unprintable(2, "no such file")).refusal() == :wrong_ticket
  expect bench.say(desk, unprintable(1, "")).refusal() == :malformed
  expect bench.say(desk, unprintable(1, "no such file")).sheets() == ""
  expect bench.standing(1) == (:failing, 0, 1, 5)
  expect bench.say(kiosk, about_job("cancel", "ann", 1))
    .json()
    .ends_with(`"holdups":[],"failure":{"printer":"desk","reason":"no such file"}}`)
  expect bench.standing(1) == (:failing, 0, 1, 5)

  expect bench.say(hall, printed(2)).sheets() == ""
  expect bench.standing(1) == (:failed, 1, 0, 5)
  expect bench.account("ann").available() == 99
}

test "only a printer can say unprintable, once, and with at most 200 bytes" {
  var bench = at_two_printers()
  expect bench.say(kiosk, unprintable(1, "x")).refusal() == :out_of_order
  expect bench.say(desk, unprintable(1, "é".repeat(100) + "x")).refusal() == :malformed
  expect bench.say(desk, unprintable(1, "é".repeat(100))).json() == ""
  expect bench.say(desk, each(unprintable(1, "x"), printed(1))).refusal() == :wrong_ticket
}

test "a second failure leaves the first one's reason" {
  var bench = at_two_printers()
  _ = bench.say(hall, unprintable(2, "first"))
  _ = bench.say(desk, unprintable(1, "second"))
  expect bench.standing(1) == (:failed, 0, 0, 6)
  expect bench.report(1).failure == Failure { printer: "hall", reason: "first" }
}

test "a job that was canceled first doesn't fail" {
  var bench = funded()
  _ = bench.say(kiosk, print("ann", 2))
  _ = bench.say(desk, hello("desk"))
  _ = bench.say(kiosk, about_job("cancel", "ann", 1))
  expect bench.say(desk, unprintable(1, "no such file")).json() == ""
  expect bench.standing(1) == (:canceled, 0, 0, 2)
  expect not bench.say(kiosk, about_job("cancel", "ann", 1)).json().contains("failure")
}

test "a cancel or a failure returns each sheet's own cost" {
  var bench = funded()
  _ = bench.say(kiosk, print("ann", 6, `"two_sided":true,"color_pages":"3-4"`))
  expect bench.standing(1) == (:waiting, 0, 12, 0)
  expect bench.say(hall, hello("hall")).sheets() == "3: #1 job 1 1/2"
  expect bench.say(hall, printed(1)).sheets() == "3: #2 job 1 3/4 color"

  if each(true, false) {
    _ = bench.say(kiosk, about_job("cancel", "ann", 1))
    expect bench.standing(1) == (:canceling, 2, 8, 2)
    _ = bench.say(hall, printed(2))
    expect bench.standing(1) == (:canceled, 10, 0, 2)
  } else {
    _ = bench.say(hall, unprintable(2, "torn"))
    expect bench.standing(1) == (:failed, 2, 0, 10)
  }
}
