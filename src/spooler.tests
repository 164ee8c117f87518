import ./lines {
  about_job, cleared, credit, empty, hello, jammed, print, printed, quote, refilled, status,
  unprintable,
}
import ./samples

const kiosk = 1

// Returns what's sent because of the line, as JSON lines, each after its connection's number.
fn Spooler.say(edit self, from: Connection, line: Str) -> Text {
  @receive(from, line)
  @take_effects().messages.map(((to, message)) => "{to} {json.encode(message)}").join("\n")
}

// The reason why the line is refused, which has to be all that comes of it.
fn Spooler.refusal(edit self, from: Connection, line: Str) -> protocol.Reason {
  @receive(from, line)
  effects = @take_effects()
  [(to, :refused(refused))] = effects.messages else panic("it wasn't refused")
  expect to == from and effects.entries.is_empty()
  expect effects.dismissals == if refused.reason is :too_many_waits { [from] } else { [] }
  refused.reason
}

// Ann and Bo have 100 credits each.
fn funded() -> Spooler {
  var spooler = Spooler.new(samples.three_printers(), Books.new())
  _ = spooler.say(kiosk, credit("ann", 100))
  _ = spooler.say(kiosk, credit("bo", 100))
  spooler
}

test "a job reserves its cost, and shows in its member's status alone" {
  var spooler = funded()
  job = `"job":1,"document":"d.pdf","state":"waiting","copies":2,"finished_copies":0,`
    + `"charged":0,"reserved":24,"returned":0,"trays":[],`
    + `"holdups":[{"printer":"hall","trouble":"offline"}]`
  expect spooler.say(kiosk, print("ann", 6, `"pages":"2,5-","copies":2,"color":true`))
    == `1 {"type":"job",` + job + "}"
  expect spooler.say(kiosk, status("ann"))
    == `1 {"type":"account","member":"ann","available":76,"reserved":24,"spent":0,"jobs":[{`
      + job
      + "}]}"
  expect spooler.say(kiosk, status("bo"))
    == `1 {"type":"account","member":"bo","available":100,"reserved":0,"spent":0,"jobs":[]}`
}

test "a job that can't be printed or paid for is refused" {
  var spooler = funded()
  expect spooler.refusal(kiosk, print("ann", 6, paper: "letter")) == :no_suitable_printer
  expect spooler.refusal(kiosk, print("ann", 6, `"pages":"7"`)) == :bad_pages
  expect spooler.refusal(kiosk, print("ann", 6, `"copies":17`)) == :too_little_credit
  expect spooler.refusal(kiosk, print("cy", 6)) == :unknown_member
  expect spooler.refusal(kiosk, status("cy")) == :unknown_member
}

test "credit that an account can't hold is refused" {
  expect funded().refusal(kiosk, credit("ann", orders.max_credits)) == :too_much_credit
}

test "a malformed message is refused" {
  var spooler = funded()
  line: Text = each(
    "hello",
    `{"type":"dance"}`,
    credit("Ann", 1),
    credit("ann", -1),
    print("ann", 6, `"copies":0`),
    print("ann", 6, `"colour":true`),
    print("ann", 6, `"layout":"3up"`),
    print("ann", 6, `"layout":"two_up"`),
  )
  expect spooler.refusal(kiosk, line) == :malformed
}

const desk = 2
const hall = 3

// Returns the sheets that are sent because of the line, each as "connection: #ticket job
// front/back".
fn Spooler.sheets_after(edit self, from: Connection, line: Str) -> Text {
  @receive(from, line)
  @take_effects().messages
    .filter_map(((to, message)) => {
      :sheet(sheet) = message else return none
      "{to}: #{sheet.ticket} job {sheet.job} {pages_of(sheet)}"
    })
    .join(", ")
}

// Such as "1/2" and "3/-", or with a layout "[8,1]/[2,7]" and "[0,1]".
fn pages_of(sheet: protocol.Sheet) -> Text {
  if sheet.front is some(front) {
    return if sheet.back is some(back) { "{front}/{back}" } else { "{front}/-" }
  }

  [sheet.front_pages, sheet.back_pages].filter_map(places => json.encode(try places)).join("/")
}

// The desk printer has been sent the first sheet of Ann's two copies of pages 1 to 5.
fn under_way() -> Spooler {
  var spooler = funded()
  _ = spooler.say(desk, hello("desk"))
  line = print("ann", 6, `"pages":"1-5","two_sided":true,"copies":2`)
  expect spooler.sheets_after(kiosk, line) == "2: #1 job 1 1/2"
  spooler
}

test "a status has every open job, and the latest of the others" {
  var spooler = under_way()
  for number in 2..=30 {
    _ = spooler.say(kiosk, print("ann", 6))
    _ = spooler.say(kiosk, about_job("cancel", "ann", number))
  }

  report =
    reports.of_account(spooler.books, "ann", spooler.fleet()) else panic("Ann has an account")
  expect report.jobs.map(job => job.job) == [1] + List.filled_by(20, at => at + 11)
}

test "a request that's repeated with its key is done once" {
  var spooler = funded()
  for _ in 0..2 {
    _ = spooler.say(kiosk, credit("ann", 5, `"key":"top-up"`))
    expect spooler.say(kiosk, print("ann", 6, `"key":"k"`)).contains(`"job":1,`)
    expect spooler.say(kiosk, print("bo", 6, `"key":"k"`)).contains(`"job":2,`)
  }

  expect spooler.books.accounts["ann"].available() == 99
  other: Text = each(
    print("ann", 6, `"key":"k","copies":2`),
    print("ann", 6, `"key":"top-up"`),
    credit("ann", 6, `"key":"top-up"`),
  )
  expect spooler.refusal(kiosk, other) == :key_reused
}

test "a refused request doesn't use up its key" {
  var spooler = funded()
  line = print("ann", 6, `"copies":17,"key":"k"`)
  expect spooler.refusal(kiosk, line) == :too_little_credit
  _ = spooler.say(kiosk, credit("ann", 2))
  expect spooler.say(kiosk, line).contains(`"reserved":102`)
}

test "to a key, a booklet is the same whatever two_sided says, and 1up is the default" {
  var spooler = funded()
  for options in [`"booklet"`, `"booklet","two_sided":true`] {
    line = print("ann", 4, `"key":"k","layout":` + options)
    expect spooler.say(kiosk, line).contains(`"job":1,`)
  }

  for options in [`"key":"j"`, `"key":"j","layout":"1up"`] {
    expect spooler.say(kiosk, print("ann", 4, options)).contains(`"job":2,`)
  }
}

test "color pages are checked like pages, and can't go with color" {
  var spooler = funded()
  expect spooler.refusal(kiosk, print("ann", 4, `"color":true,"color_pages":"1"`))
    == :color_conflict
  wrong = each(`"5"`, `"3,2"`, `""`)
  expect spooler.refusal(kiosk, print("ann", 4, `"color_pages":` + wrong)) == :bad_pages
}

test "to a key, another layout or other color pages make another request" {
  var spooler = funded()
  for _ in 0..2 {
    line = print("ann", 4, `"key":"k","layout":"2up"`)
    expect spooler.say(kiosk, line).contains(`"job":1,`)
  }

  for other in [`"4up"`, `"2up","color_pages":"1"`] {
    line = print("ann", 4, `"key":"k","layout":` + other)
    expect spooler.refusal(kiosk, line) == :key_reused
  }

  expect spooler.books.accounts["ann"].reserved == 2

  // These two would come out the same.
  options = `"key":"j","layout":"2up","color_pages":`
  _ = spooler.say(kiosk, print("ann", 4, options + `"1"`))
  expect spooler.refusal(kiosk, print("ann", 4, options + `"2"`)) == :key_reused
}

test "a quote is for all the copies, needs no account and changes nothing" {
  var spooler = Spooler.new(samples.three_printers(), Books.new())
  spooler.receive(kiosk, quote(40, `"two_sided":true,"color_pages":"3,18","copies":3`))
  effects = spooler.take_effects()
  expect effects.entries.is_empty()
  expect effects.messages.map(((to, message)) => "{to} {json.encode(message)}")
    == [`1 {"type":"quote","sheets":60,"mono_sides":114,"color_sides":6,"credits":138}`]
}

test "a quote is refused as a print would be, and takes no member, document or key" {
  var spooler = funded()
  expect spooler.refusal(kiosk, quote(4, `"color":true,"color_pages":"1"`)) == :color_conflict
  for wrong in [`"color_pages":"5"`, `"color_pages":"3,2"`, `"pages":"5"`] {
    expect spooler.refusal(kiosk, quote(4, wrong)) == :bad_pages
  }

  for wrong in [`"layout":"3up"`, `"member":"ann"`, `"document":"d"`, `"key":"k"`] {
    expect spooler.refusal(kiosk, quote(4, wrong)) == :malformed
  }
}

test "with no printer that has layouts, only a job that was already accepted may have one" {
  var before = funded(), plain = samples.three_printers()
  keyed = print("ann", 4, `"layout":"2up","key":"k"`)
  _ = before.say(kiosk, keyed)
  for _, edit printer in plain.printers { printer.layouts = false }

  var spooler = Spooler.new(plain, before.books)
  expect spooler.refusal(kiosk, quote(4, `"layout":"2up"`)) == :no_suitable_printer
  expect spooler.refusal(kiosk, print("ann", 4, `"layout":"2up"`)) == :no_suitable_printer
  expect spooler.say(kiosk, keyed).contains(`"job":1,`)
}
