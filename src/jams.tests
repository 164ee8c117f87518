// Jams, empty trays, and printers that keep losing sheets.
import ./bench { Bench, desk, funded, hall, kiosk, under_way }
import ./lines { about_job, cleared, empty, hello, jammed, print, printed, refilled }

// Jams and empty trays

test "a jam is free, and printing resumes at its sheet before anyone else's job" {
  var bench = under_way()
  expect bench.say(desk, printed(1)).sheets() == "2: #2 job 1 3/4"
  expect bench.say(desk, jammed(2)).sheets() == ""
  expect bench.say(kiosk, print("bo", 6, `"pages":"6"`)).sheets() == ""
  expect bench.say(desk, cleared()).sheets() == "2: #3 job 1 3/4"
  expect bench.say(desk, printed(3)).sheets() == "2: #4 job 1 5/-"
  expect bench.say(desk, printed(4)).sheets() == "2: #5 job 2 6/-"
  expect bench.account("ann").spent == 5
}

test "a copy goes on from another tray, or waits for paper" {
  var bench = under_way()
  _ = bench.say(desk, printed(1))
  expect bench.say(desk, empty("1", 2)).json().contains(`"paper_tray":"2"`)
  expect bench.say(desk, empty("2", 3)).sheets() == ""
  expect bench.say(desk, refilled("1")).sheets() == "2: #4 job 1 3/4"
}

test "a copy with no sheets out moves from a jammed printer, and one with some stays" {
  var bench = funded()
  _ = bench.say(desk, hello("desk"))
  _ = bench.say(hall, hello("hall"))
  expect bench.say(kiosk, print("ann", 6)).sheets() == "2: #1 job 1 1/-"
  expect bench.say(desk, jammed(1)).sheets() == "3: #2 job 1 1/-"
  _ = bench.say(desk, cleared())
  _ = bench.say(hall, printed(2))
  expect bench.say(hall, jammed(3)).sheets() == ""
}

test "a jam on a copy's first sheet doesn't cost its member the turn" {
  var bench = under_way()
  _ = bench.say(kiosk, print("bo", 6))
  _ = bench.say(desk, jammed(1))
  expect bench.say(desk, cleared()).sheets() == "2: #2 job 1 1/2"
}

test "an empty tray between copies holds up only the jobs that need its paper" {
  var bench = funded()
  _ = bench.say(hall, hello("hall"))
  _ = bench.say(kiosk, print("ann", 6, paper: "a3"))
  _ = bench.say(kiosk, print("bo", 6, `"pages":"6"`))
  expect bench.say(hall, empty("2", 1)).sheets() == "3: #2 job 2 6/-"
  expect bench.say(hall, printed(2)).sheets() == ""
  expect bench.say(hall, refilled("2")).sheets() == "3: #3 job 1 1/-"
}

// Three lost sheets in a row

// Ann has ordered three pages, and then Bo one.
fn with_ann_and_bo_queued() -> Bench {
  var bench = funded()
  _ = bench.say(kiosk, print("ann", 3))
  _ = bench.say(kiosk, print("bo", 1))
  bench
}

test "a job that keeps crashing its adapter makes way on the fourth connection" {
  var bench = with_ann_and_bo_queued()
  expect List.filled_by(4, at => bench.say(5 + at, hello("desk")).sheets())
    == ["5: #1 job 1 1/-", "6: #2 job 1 1/-", "7: #3 job 1 1/-", "8: #4 job 2 1/-"]
}

test "empty trays don't cost a turn, and a half-printed copy that keeps jamming is only logged" {
  var bench = with_ann_and_bo_queued()
  _ = bench.say(desk, hello("desk"))
  for ticket in 1..=5 {
    tray = "{2 - ticket % 2}"
    expect bench.say(desk, empty(tray, ticket)).sheets() == "2: #{ticket + 1} job 1 1/-"
    _ = bench.say(desk, refilled(tray))
  }

  expect bench.say(desk, printed(6)).sheets() == "2: #7 job 1 2/-"
  logged_before = bench.log.size
  for ticket in 7..=9 {
    _ = bench.say(desk, jammed(ticket))
    expect bench.say(desk, cleared()).sheets() == "2: #{ticket + 1} job 1 2/-"
  }

  expect bench.log[logged_before..].filter(notice => notice != "printer desk is jammed")
    == ["printer desk lost 3 sheets in a row, the last of job 1 by ann"]
  expect bench.say(desk, printed(10)).sheets() == "2: #11 job 1 3/-"
  expect bench.say(desk, printed(11)).sheets() == "2: #12 job 2 1/-"
}

test "a count of lost sheets goes on from one of a member's jobs to the next" {
  var bench = funded()
  for member in ["ann", "ann", "bo"] { _ = bench.say(kiosk, print(member, 1)) }
  expect bench.say(desk, hello("desk")).sheets() == "2: #1 job 1 1/-"
  _ = bench.say(desk, jammed(1))
  expect bench.say(desk, cleared()).sheets() == "2: #2 job 1 1/-"
  _ = bench.say(desk, jammed(2))
  _ = bench.say(kiosk, about_job("cancel", "ann", 1))
  expect bench.say(desk, cleared()).sheets() == "2: #3 job 2 1/-"
  expect not bench.log.any(notice => notice.contains("lost"))

  _ = bench.say(desk, jammed(3))
  expect bench.log.filter(notice => notice.contains("lost"))
    == ["printer desk lost 3 sheets in a row, the last of job 2 by ann"]
  expect bench.say(desk, cleared()).sheets() == "2: #4 job 3 1/-"
}
