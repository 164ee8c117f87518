// Members who wait for their jobs to end.
import random
import ./bench { desk, funded, kiosk, under_way }
import ./lines { about_job, print, printed }

test "a member who waits is told the trays and the cost when the job ends, or at once if it has" {
  var bench = under_way()
  expect bench.say(7, about_job("wait", "bo", 1)).refusal() == :unknown_job
  expect bench.say(7, about_job("wait", "ann", 1)).json() == ""
    and bench.say(8, about_job("wait", "ann", 1)).json() == ""
  bench.disconnect(8)
  for ticket in 1..=5 { _ = bench.say(desk, printed(ticket)) }

  receipt = `7 {"type":"job","job":1,"document":"d.pdf","state":"done","copies":2,`
    + `"finished_copies":2,"charged":10,"reserved":0,"returned":0,`
    + `"trays":[{"printer":"desk","tray":"top","sheets":6}],"holdups":[]}`
  expect bench.say(desk, printed(6)).json() == receipt
  expect bench.say(7, about_job("wait", "ann", 1)).json() == receipt
}

test "everyone who waits is told of their own job, in whatever order the jobs end" {
  var bench = under_way()
  _ = bench.say(kiosk, print("bo", 6))
  _ = bench.say(7, about_job("wait", "ann", 1))
  for connection in 8..=9 { _ = bench.say(connection, about_job("wait", "bo", 2)) }

  expect bench.say(kiosk, about_job("cancel", "bo", 2)).reports() == [(kiosk, 2), (8, 2), (9, 2)]
  for ticket in 1..=5 {
    expect not bench.say(desk, printed(ticket)).json().contains(`"state"`)
  }

  expect bench.say(desk, printed(6)).reports() == [(7, 1)]
}

test "however waits come and go, up to 500 connections have one, and each is answered once" (
  seed: u32,
) {
  var rng = random.new(seed), bench = funded()
  var open = List<(Connection, JobNumber)>(), ended = Set<JobNumber>()
  for _ in 1..=9 { _ = bench.say(kiosk, print("ann", 6)) }

  // Connections up to 509 come and go, and the others wait for the first job throughout.
  for connection in 510..1005 {
    expect bench.say(connection, about_job("wait", "ann", 1)).json() == ""
    open.push((connection, 1))
  }

  for _ in 0..60 {
    (connection, number) = (500 + rng.below(10), 2 + rng.below(8))
    match rng.below(10) {
      0 => {
        bench.disconnect(connection)
        open.retain(wait => wait.0 != connection)
      }
      1 => {
        told = bench.say(kiosk, about_job("cancel", "ann", number)).reports()
        expect told.sorted() == [(kiosk, number)] + open.filter(wait => wait.1 == number).sorted()
        open.retain(wait => wait.1 != number)
        ended.add(number)
      }
      else => {
        line = about_job("wait", "ann", number)
        if ended.has(number) {
          expect bench.say(connection, line).reports() == [(connection, number)]
        } else if Set.of(open.map(wait => wait.0) + [connection]).size > 500 {
          expect bench.say(connection, line).refusal() == :too_many_waits
        } else {
          expect bench.say(connection, line).json() == ""
          open.push((connection, number))
        }
      }
    }
  }
}
