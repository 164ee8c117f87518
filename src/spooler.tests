// Credit, new jobs, statuses and malformed messages. Each other subject has a file of its own, such
// as jams.tests or pauses.tests, and bench.tests has what they share.
import ./bench { funded, kiosk, under_way }
import ./lines { about_job, credit, print, status }

test "a job reserves its cost, and shows in its member's status alone" {
  var bench = funded()
  job = `"job":1,"document":"d.pdf","state":"waiting","copies":2,"finished_copies":0,`
    + `"charged":0,"reserved":24,"returned":0,"trays":[],`
    + `"holdups":[{"printer":"hall","trouble":"offline"}]`
  expect bench.say(kiosk, print("ann", 6, `"pages":"2,5-","copies":2,"color":true`)).json()
    == `1 {"type":"job",` + job + "}"
  expect bench.say(kiosk, status("ann")).json()
    == `1 {"type":"account","member":"ann","available":76,"reserved":24,"spent":0,"jobs":[{`
      + job
      + "}]}"
  expect bench.say(kiosk, status("bo")).json()
    == `1 {"type":"account","member":"bo","available":100,"reserved":0,"spent":0,"jobs":[]}`
}

test "a status has every open job, and the latest of the others" {
  var bench = under_way()
  for number in 2..=30 {
    _ = bench.say(kiosk, print("ann", 6))
    _ = bench.say(kiosk, about_job("cancel", "ann", number))
  }

  expect bench.listed_jobs("ann").map(job => job.job) == [1] + List.filled_by(20, at => at + 11)
}

test "a job that can't be printed or paid for is refused" {
  var bench = funded()
  expect bench.say(kiosk, print("ann", 6, paper: "letter")).refusal() == :no_suitable_printer
  expect bench.say(kiosk, print("ann", 6, `"pages":"7"`)).refusal() == :bad_pages
  expect bench.say(kiosk, print("ann", 6, `"copies":17`)).refusal() == :too_little_credit
  expect bench.say(kiosk, print("cy", 6)).refusal() == :unknown_member
  expect bench.say(kiosk, status("cy")).refusal() == :unknown_member
}

test "color pages are checked like pages, and can't go with color" {
  var bench = funded()
  expect bench.say(kiosk, print("ann", 4, `"color":true,"color_pages":"1"`)).refusal()
    == :color_conflict
  wrong = each(`"5"`, `"3,2"`, `""`)
  expect bench.say(kiosk, print("ann", 4, `"color_pages":` + wrong)).refusal() == :bad_pages
}

test "credit that an account can't hold is refused" {
  expect funded().say(kiosk, credit("ann", orders.max_credits)).refusal() == :too_much_credit
}

test "a malformed message is refused" {
  var bench = funded()
  line: Text = each(
    "hello",
    `{"type":"dance"}`,
    credit("Ann", 1),
    credit("ann", -1),
    print("ann", 6, `"copies":0`),
    print("ann", 6, `"colour":true`),
    print("ann", 6, `"layout":"3up"`),
    print("ann", 6, `"layout":"two_up"`),
  )
  expect bench.say(kiosk, line).refusal() == :malformed
}

test "the refusal of a message with several mistakes names the first" {
  line = `{"type":"print","copies":0,"member":"Ann","document":"d","document_pages":1,"paper":"a4"}`
  expect funded().say(kiosk, line).json().contains(`"reason":"malformed","message":"\"copies\"`)
}
