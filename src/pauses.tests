// Pausing and resuming a job.
import ./bench {
  at_two_printers, desk, funded, hall, kiosk, under_way, with_desk_held, without_printers,
}
import ./lines { about_job, cleared, empty, hello, jammed, print, printed, unprintable }
import ./protocol

// Between copies

test "a paused job makes way for others, and goes on from its next copy" {
  var bench = funded()
  _ = bench.say(kiosk, print("ann", 1, `"copies":3`))
  _ = bench.say(kiosk, print("bo", 1, `"copies":2`))
  expect bench.say(desk, hello("desk")).sheets() == "2: #1 job 1 1/-"
  expect bench.say(kiosk, about_job("pause", "ann", 1)).state() == :pausing
  expect bench.standing(1) == (:pausing, 0, 3, 0)

  expect bench.print_all(desk, printed(1)) == ["2: #2 job 2 1/-", "2: #3 job 2 copy 2 1/-"]
  expect bench.standing(1) == (:paused, 1, 2, 0) and bench.spooler.books.job(1).finished == 1

  expect bench.say(kiosk, about_job("resume", "ann", 1)).sheets() == "2: #4 job 1 copy 2 1/-"
  expect bench.print_all(desk, printed(4)) == ["2: #5 job 1 copy 3 1/-"]
  expect bench.standing(1) == (:done, 3, 0, 0)
}

test "a job is pausing until every printer has answered, and then names no holdups" {
  var bench = funded()
  _ = bench.say(kiosk, print("ann", 1, `"copies":3`))
  _ = bench.say(desk, hello("desk"))
  _ = bench.say(hall, hello("hall"))
  _ = bench.say(kiosk, about_job("pause", "ann", 1))
  expect bench.say(desk, printed(1)).json() == "" and bench.holdups(1) == "pausing: "
  expect bench.say(hall, jammed(2)).json() == ""
  expect bench.standing(1) == (:paused, 1, 2, 0) and bench.holdups(1) == "paused: "
  expect bench.say(hall, cleared()).json() == ""

  expect bench.say(kiosk, about_job("resume", "ann", 1)).sheets()
    == "2: #3 job 1 copy 2 1/-, 3: #4 job 1 copy 3 1/-"
}

test "a paused job is open until it's canceled, and its member's other jobs carry on" {
  var bench = funded()
  _ = bench.say(kiosk, print("ann", 2))
  expect bench.say(kiosk, about_job("pause", "ann", 1)).state() == :paused
  expect bench.say(7, about_job("wait", "ann", 1)).json() == ""
  _ = bench.say(kiosk, print("ann", 1))
  expect bench.say(desk, hello("desk")).sheets() == "2: #1 job 2 1/-"
  expect bench.say(desk, printed(1)).json() == ""

  expect bench.say(kiosk, about_job("cancel", "ann", 1)).reports() == [(kiosk, 1), (7, 1)]
  expect bench.standing(1) == (:canceled, 0, 0, 2)
  expect bench.say(kiosk, about_job("resume", "ann", 1)).state() == :canceled
}

test "a pause and a resume neither repeat a sheet nor win a turn, and only their member may ask" {
  var bench = funded()
  _ = bench.say(kiosk, print("ann", 1, `"copies":2`))
  _ = bench.say(kiosk, print("bo", 1))
  _ = bench.say(desk, hello("desk"))
  expect bench.say(kiosk, about_job("pause", "ann", 1)).state() == :pausing
  expect bench.say(kiosk, about_job("resume", "bo", 1)).refusal() == :unknown_job
  expect bench.say(kiosk, about_job("resume", "ann", 1)).state() == :printing
  expect bench.print_all(desk, printed(1)) == ["2: #2 job 2 1/-", "2: #3 job 1 copy 2 1/-"]

  expect bench.say(kiosk, about_job("pause", "bo", 1)).refusal() == :unknown_job
  expect bench.say(kiosk, about_job("resume", "ann", 9)).refusal() == :unknown_job
}

test "a pausing job's first sheet isn't sent again, even to a printer that could print it" {
  var bench = under_way()
  _ = bench.say(kiosk, print("bo", 1))
  _ = bench.say(kiosk, about_job("pause", "ann", 1))
  if each(true, false) {
    expect bench.say(desk, empty("1", 1)).sheets() == "2: #2 job 2 1/-"
  } else {
    bench.disconnect(desk)
    expect bench.holdups(1) == "pausing: desk offline"
    expect bench.say(8, hello("desk")).sheets() == "8: #2 job 2 1/-"
  }

  expect bench.standing(1) == (:paused, 0, 10, 0)
}

test "a pause lets a half-printed copy finish, even through a jam, so nothing lands inside it" {
  var bench = under_way()
  _ = bench.say(kiosk, print("bo", 1))
  expect bench.say(kiosk, about_job("pause", "ann", 1)).state() == :pausing
  expect bench.say(desk, printed(1)).sheets() == "2: #2 job 1 3/4"
  expect bench.say(desk, jammed(2)).json() == ""
  expect bench.holdups(1) == "pausing: desk jammed"
  expect bench.print_all(desk, cleared())
    == ["2: #3 job 1 3/4", "2: #4 job 1 5/-", "2: #5 job 2 1/-"]
  expect bench.standing(1) == (:paused, 5, 5, 0)
}

// When there's nothing to pause or resume

test "a job whose last sheet is answered for while it's pausing is done, or has failed" {
  var bench = funded()
  _ = bench.say(kiosk, print("ann", 1))
  _ = bench.say(desk, hello("desk"))
  expect bench.say(kiosk, about_job("pause", "ann", 1)).state() == :pausing
  again = bench.say(kiosk, about_job("pause", "ann", 1))
  expect again.state() == :pausing and again.saves_nothing()

  comes_out = each(true, false)
  _ = bench.say(desk, if comes_out { printed(1) } else { unprintable(1, "torn") })
  ending: protocol.JobState = if comes_out { :done } else { :failed }
  expect bench.standing(1) == if comes_out { (ending, 1, 0, 0) } else { (ending, 0, 0, 1) }
  for kind in ["pause", "resume"] {
    reply = bench.say(kiosk, about_job(kind, "ann", 1))
    expect reply.saves_nothing() and reply.state() == ending
  }
}

test "a resume with no pause changes nothing, and nor does either once a job is stopped" {
  var bench = at_two_printers()
  needless = bench.say(kiosk, about_job("resume", "ann", 1))
  expect needless.state() == :printing and needless.saves_nothing()
  if each(true, false) { _ = bench.say(kiosk, about_job("pause", "ann", 1)) }

  fails_first = each(true, false)
  _ = bench.say(
    desk,
    if fails_first { unprintable(1, "torn") } else { about_job("cancel", "ann", 1) },
  )
  for kind in ["pause", "resume"] {
    reply = bench.say(kiosk, about_job(kind, "ann", 1))
    expect reply.saves_nothing()
      and reply.state() == if fails_first { :failing } else { :canceling }
  }
}

// Changes of config

test "a printer that's held for a paused job's copy stays held, and gets it back on the resume" {
  var bench = with_desk_held()
  _ = bench.say(kiosk, print("bo", 1))
  expect bench.say(kiosk, about_job("pause", "ann", 1)).state() == :paused
    and bench.holdups(1) == "paused: "

  bench.restart()
  expect bench.say(desk, hello("desk", 2)).sheets() == ""
  expect bench.holdups(2) == "waiting: desk held, hall offline"
  expect bench.say(hall, hello("hall")).sheets() == "3: #4 job 2 1/-"
  expect bench.say(hall, printed(4)).json() == "" and bench.standing(1) == (:paused, 4, 4, 0)
  expect bench.say(kiosk, about_job("resume", "ann", 1)).sheets() == "2: #5 job 1 5/6"
}

test "a pausing job whose printer is retired is paused, and goes on at another when it's resumed" {
  var bench = under_way()
  _ = bench.say(desk, printed(1))
  _ = bench.say(kiosk, about_job("pause", "ann", 1))

  bench.restart(without_printers(["desk"]))
  expect bench.say(hall, hello("hall")).sheets() == "" and bench.standing(1) == (:paused, 2, 8, 0)
  expect bench.say(kiosk, about_job("resume", "ann", 1)).sheets() == "3: #3 job 1 3/4"
}
