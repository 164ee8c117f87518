import ./lines {
  about_job, cleared, credit, empty, hello, jammed, print, printed, quote, refilled, status,
  unprintable,
}
import ./samples

const kiosk = 1

// Returns what's sent because of the line, as JSON lines, each after its connection's number.
fn Spooler.say(edit self, from: Connection, line: Str) -> Text {
  @receive(from, line)
  @take_effects().messages.map(((to, message)) => "{to} {json.encode(message)}").join("\n")
}

// The reason why the line is refused, which has to be all that comes of it.
fn Spooler.refusal(edit self, from: Connection, line: Str) -> protocol.Reason {
  @receive(from, line)
  effects = @take_effects()
  [(to, :refused(refused))] = effects.messages else panic("it wasn't refused")
  expect to == from and effects.entries.is_empty()
  expect effects.dismissals == if refused.reason is :too_many_waits { [from] } else { [] }
  refused.reason
}

// Ann and Bo have 100 credits each.
fn funded() -> Spooler {
  var spooler = Spooler.new(samples.three_printers(), Books.new())
  _ = spooler.say(kiosk, credit("ann", 100))
  _ = spooler.say(kiosk, credit("bo", 100))
  spooler
}

test "a job reserves its cost, and shows in its member's status alone" {
  var spooler = funded()
  job = `"job":1,"document":"d.pdf","state":"waiting","copies":2,"finished_copies":0,`
    + `"charged":0,"reserved":24,"returned":0,"trays":[],`
    + `"holdups":[{"printer":"hall","trouble":"offline"}]`
  expect spooler.say(kiosk, print("ann", 6, `"pages":"2,5-","copies":2,"color":true`))
    == `1 {"type":"job",` + job + "}"
  expect spooler.say(kiosk, status("ann"))
    == `1 {"type":"account","member":"ann","available":76,"reserved":24,"spent":0,"jobs":[{`
      + job
      + "}]}"
  expect spooler.say(kiosk, status("bo"))
    == `1 {"type":"account","member":"bo","available":100,"reserved":0,"spent":0,"jobs":[]}`
}

test "a job that can't be printed or paid for is refused" {
  var spooler = funded()
  expect spooler.refusal(kiosk, print("ann", 6, paper: "letter")) == :no_suitable_printer
  expect spooler.refusal(kiosk, print("ann", 6, `"pages":"7"`)) == :bad_pages
  expect spooler.refusal(kiosk, print("ann", 6, `"copies":17`)) == :too_little_credit
  expect spooler.refusal(kiosk, print("cy", 6)) == :unknown_member
  expect spooler.refusal(kiosk, status("cy")) == :unknown_member
}

test "credit that an account can't hold is refused" {
  expect funded().refusal(kiosk, credit("ann", orders.max_credits)) == :too_much_credit
}

test "a malformed message is refused" {
  var spooler = funded()
  line: Text = each(
    "hello",
    `{"type":"dance"}`,
    credit("Ann", 1),
    credit("ann", -1),
    print("ann", 6, `"copies":0`),
    print("ann", 6, `"colour":true`),
    print("ann", 6, `"layout":"3up"`),
    print("ann", 6, `"layout":"two_up"`),
  )
  expect spooler.refusal(kiosk, line) == :malformed
}

const desk = 2
const hall = 3

// Returns the sheets that are sent because of the line, each as "connection: #ticket job
// front/back".
fn Spooler.sheets_after(edit self, from: Connection, line: Str) -> Text {
  @receive(from, line)
  @take_effects().messages
    .filter_map(((to, message)) => {
      :sheet(sheet) = message else return none
      "{to}: #{sheet.ticket} job {sheet.job} {pages_of(sheet)}"
    })
    .join(", ")
}

// Such as "1/2" and "3/-", or with a layout "[8,1]/[2,7]" and "[0,1]".
fn pages_of(sheet: protocol.Sheet) -> Text {
  if sheet.front is some(front) {
    return if sheet.back is some(back) { "{front}/{back}" } else { "{front}/-" }
  }

  [sheet.front_pages, sheet.back_pages].filter_map(places => json.encode(try places)).join("/")
}

// The desk printer has been sent the first sheet of Ann's two copies of pages 1 to 5.
fn under_way() -> Spooler {
  var spooler = funded()
  _ = spooler.say(desk, hello("desk"))
  line = print("ann", 6, `"pages":"1-5","two_sided":true,"copies":2`)
  expect spooler.sheets_after(kiosk, line) == "2: #1 job 1 1/2"
  spooler
}

// The first job's state, and what it has charged, reserved and returned.
fn Spooler.first_job(self) -> (protocol.JobState, Int, Int, Int) {
  report = reports.of_job(@books, 1, @fleet())
  (report.state, report.charged, report.reserved, report.returned)
}

// The job's state, and then each holdup's printer and trouble.
fn Spooler.holdups_of(self, number: JobNumber) -> Text {
  report = reports.of_job(@books, number, @fleet())
  "{report.state.name}: "
    + report.holdups.map(holdup => "{holdup.printer} {holdup.trouble.name}").join(", ")
}

fn with_one_sided_desk() -> Site {
  var changed = samples.three_printers()
  changed.printers["desk"].two_sided = false
  changed
}

// Desk has confirmed two of Ann's four two-sided sheets, and has been sent the third.
fn half_printed_at_desk() -> Books {
  var spooler = funded()
  _ = spooler.say(kiosk, print("ann", 8, `"two_sided":true`))
  _ = spooler.say(desk, hello("desk"))
  _ = spooler.say(desk, printed(1))
  expect spooler.sheets_after(desk, printed(2)) == "2: #3 job 1 5/6"
  spooler.books
}

// After that, desk has come back without its two sides.
fn with_desk_held() -> Spooler {
  var spooler = Spooler.new(with_one_sided_desk(), half_printed_at_desk())
  expect spooler.sheets_after(desk, hello("desk", 2)) == ""
  spooler
}

// Desk and hall have each been sent the first sheet of one of Ann's three copies.
fn at_two_printers() -> Spooler {
  var spooler = funded()
  _ = spooler.say(kiosk, print("ann", 2, `"copies":3`))
  expect spooler.sheets_after(desk, hello("desk")) == "2: #1 job 1 1/-"
  expect spooler.sheets_after(hall, hello("hall")) == "3: #2 job 1 1/-"
  spooler
}

// The job reports that are sent because of the line, as connections and job numbers.
fn Spooler.reports_after(edit self, from: Connection, line: Str) -> List<(Connection, JobNumber)> {
  @receive(from, line)
  @take_effects().messages.map(((to, message)) => {
    :job(report) = message else panic("expected only job reports")
    (to, report.job)
  })
}

test "a status has every open job, and the latest of the others" {
  var spooler = under_way()
  for number in 2..=30 {
    _ = spooler.say(kiosk, print("ann", 6))
    _ = spooler.say(kiosk, about_job("cancel", "ann", number))
  }

  report =
    reports.of_account(spooler.books, "ann", spooler.fleet()) else panic("Ann has an account")
  expect report.jobs.map(job => job.job) == [1] + List.filled_by(20, at => at + 11)
}

test "a request that's repeated with its key is done once" {
  var spooler = funded()
  for _ in 0..2 {
    _ = spooler.say(kiosk, credit("ann", 5, `"key":"top-up"`))
    expect spooler.say(kiosk, print("ann", 6, `"key":"k"`)).contains(`"job":1,`)
    expect spooler.say(kiosk, print("bo", 6, `"key":"k"`)).contains(`"job":2,`)
  }

  expect spooler.books.accounts["ann"].available() == 99
  other: Text = each(
    print("ann", 6, `"key":"k","copies":2`),
    print("ann", 6, `"key":"top-up"`),
    credit("ann", 6, `"key":"top-up"`),
  )
  expect spooler.refusal(kiosk, other) == :key_reused
}

test "a refused request doesn't use up its key" {
  var spooler = funded()
  line = print("ann", 6, `"copies":17,"key":"k"`)
  expect spooler.refusal(kiosk, line) == :too_little_credit
  _ = spooler.say(kiosk, credit("ann", 2))
  expect spooler.say(kiosk, line).contains(`"reserved":102`)
}

test "to a key, a booklet is the same whatever two_sided says, and 1up is the default" {
  var spooler = funded()
  for options in [`"booklet"`, `"booklet","two_sided":true`] {
    line = print("ann", 4, `"key":"k","layout":` + options)
    expect spooler.say(kiosk, line).contains(`"job":1,`)
  }

  for options in [`"key":"j"`, `"key":"j","layout":"1up"`] {
    expect spooler.say(kiosk, print("ann", 4, options)).contains(`"job":2,`)
  }
}

// The one sheet that's sent because of the line.
fn Spooler.sheet_after(edit self, from: Connection, line: Str) -> protocol.Sheet {
  @receive(from, line)
  sheets = @take_effects().messages.filter_map(((_, message)) => {
    :sheet(sheet) = message else return none
    sheet
  })

  [sheet] = sheets else panic("expected one sheet")
  sheet
}

// The printer says the line, and then confirms this many sheets, which are all that it's sent.
fn Spooler.print_sheets(edit self, at: Connection, line: Str, count: Int) -> List<protocol.Sheet> {
  var sheets: List<protocol.Sheet> = [@sheet_after(at, line)]
  for done in 0..count - 1 { sheets.push(@sheet_after(at, printed(sheets[done].ticket))) }
  expect @sheets_after(at, printed(sheets[count - 1].ticket)) == ""
  sheets
}

test "color pages are checked like pages, and can't go with color" {
  var spooler = funded()
  expect spooler.refusal(kiosk, print("ann", 4, `"color":true,"color_pages":"1"`))
    == :color_conflict
  wrong = each(`"5"`, `"3,2"`, `""`)
  expect spooler.refusal(kiosk, print("ann", 4, `"color_pages":` + wrong)) == :bad_pages
}

test "to a key, another layout or other color pages make another request" {
  var spooler = funded()
  for _ in 0..2 {
    line = print("ann", 4, `"key":"k","layout":"2up"`)
    expect spooler.say(kiosk, line).contains(`"job":1,`)
  }

  for other in [`"4up"`, `"2up","color_pages":"1"`] {
    line = print("ann", 4, `"key":"k","layout":` + other)
    expect spooler.refusal(kiosk, line) == :key_reused
  }

  expect spooler.books.accounts["ann"].reserved == 2

  // These two would come out the same.
  options = `"key":"j","layout":"2up","color_pages":`
  _ = spooler.say(kiosk, print("ann", 4, options + `"1"`))
  expect spooler.refusal(kiosk, print("ann", 4, options + `"2"`)) == :key_reused
}

test "a quote is for all the copies, needs no account and changes nothing" {
  var spooler = Spooler.new(samples.three_printers(), Books.new())
  spooler.receive(kiosk, quote(40, `"two_sided":true,"color_pages":"3,18","copies":3`))
  effects = spooler.take_effects()
  expect effects.entries.is_empty()
  expect effects.messages.map(((to, message)) => "{to} {json.encode(message)}")
    == [`1 {"type":"quote","sheets":60,"mono_sides":114,"color_sides":6,"credits":138}`]
}

test "a quote is refused as a print would be, and takes no member, document or key" {
  var spooler = funded()
  expect spooler.refusal(kiosk, quote(4, `"color":true,"color_pages":"1"`)) == :color_conflict
  for wrong in [`"color_pages":"5"`, `"color_pages":"3,2"`, `"pages":"5"`] {
    expect spooler.refusal(kiosk, quote(4, wrong)) == :bad_pages
  }

  for wrong in [`"layout":"3up"`, `"member":"ann"`, `"document":"d"`, `"key":"k"`] {
    expect spooler.refusal(kiosk, quote(4, wrong)) == :malformed
  }
}

test "with no printer that has layouts, only a job that was already accepted may have one" {
  var before = funded(), plain = samples.three_printers()
  keyed = print("ann", 4, `"layout":"2up","key":"k"`)
  _ = before.say(kiosk, keyed)
  for _, edit printer in plain.printers { printer.layouts = false }

  var spooler = Spooler.new(plain, before.books)
  expect spooler.refusal(kiosk, quote(4, `"layout":"2up"`)) == :no_suitable_printer
  expect spooler.refusal(kiosk, print("ann", 4, `"layout":"2up"`)) == :no_suitable_printer
  expect spooler.say(kiosk, keyed).contains(`"job":1,`)
}

// The state in the job report that answers the line, which has to be all that's sent.
fn Spooler.state_after(edit self, line: Str) -> protocol.JobState {
  @receive(kiosk, line)
  [(to, :job(report))] = @take_effects().messages else panic("expected just a job report")
  expect to == kiosk
  report.state
}

// Such as "job 1 copy 2 1/-".
fn copy_of(sheet: protocol.Sheet) -> Text {
  "job {sheet.job} copy {sheet.copy_number} {pages_of(sheet)}"
}

test "a paused job makes way for others, and goes on from its next copy" {
  var spooler = funded()
  _ = spooler.say(kiosk, print("ann", 1, `"copies":3`))
  _ = spooler.say(kiosk, print("bo", 1, `"copies":2`))
  expect copy_of(spooler.sheet_after(desk, hello("desk"))) == "job 1 copy 1 1/-"
  expect spooler.state_after(about_job("pause", "ann", 1)) == :pausing
  expect spooler.first_job() == (:pausing, 0, 3, 0)

  expect spooler.print_sheets(desk, printed(1), 2).map(sheet => sheet.job) == [2, 2]
  expect spooler.first_job() == (:paused, 1, 2, 0) and spooler.books.job(1).finished == 1

  expect copy_of(spooler.sheet_after(kiosk, about_job("resume", "ann", 1))) == "job 1 copy 2 1/-"
  expect spooler.print_sheets(desk, printed(4), 1).map(sheet => sheet.copy_number) == [3]
  expect spooler.first_job() == (:done, 3, 0, 0)
}

test "a job is pausing until every printer has answered, and then names no holdups" {
  var spooler = funded()
  _ = spooler.say(kiosk, print("ann", 1, `"copies":3`))
  _ = spooler.say(desk, hello("desk"))
  _ = spooler.say(hall, hello("hall"))
  _ = spooler.say(kiosk, about_job("pause", "ann", 1))
  expect spooler.say(desk, printed(1)) == "" and spooler.holdups_of(1) == "pausing: "
  expect spooler.say(hall, jammed(2)) == ""
  expect spooler.first_job() == (:paused, 1, 2, 0) and spooler.holdups_of(1) == "paused: "
  expect spooler.say(hall, cleared()) == ""

  spooler.receive(kiosk, about_job("resume", "ann", 1))
  sent = spooler.take_effects().messages.filter_map(((to, message)) => {
    :sheet(sheet) = message else return none
    (to, sheet.copy_number)
  })

  expect sent == [(desk, 2), (hall, 3)]
}

test "a paused job is open until it's canceled, and its member's other jobs carry on" {
  var spooler = funded()
  _ = spooler.say(kiosk, print("ann", 2))
  expect spooler.state_after(about_job("pause", "ann", 1)) == :paused
  expect spooler.say(7, about_job("wait", "ann", 1)) == ""
  _ = spooler.say(kiosk, print("ann", 1))
  expect spooler.sheets_after(desk, hello("desk")) == "2: #1 job 2 1/-"
  expect spooler.say(desk, printed(1)) == ""

  expect spooler.reports_after(kiosk, about_job("cancel", "ann", 1)) == [(kiosk, 1), (7, 1)]
  expect spooler.first_job() == (:canceled, 0, 0, 2)
  expect spooler.state_after(about_job("resume", "ann", 1)) == :canceled
}

// Says the line, which has to change nothing.
fn Spooler.state_despite(edit self, line: Str) -> protocol.JobState {
  expect @effects.entries.is_empty()
  @receive(kiosk, line)
  effects = @take_effects()
  [(_, :job(report))] = effects.messages else panic("expected just a job report")
  expect effects.entries.is_empty()
  report.state
}

test "a job whose last sheet is answered for while it's pausing is done, or has failed" {
  var spooler = funded()
  _ = spooler.say(kiosk, print("ann", 1))
  _ = spooler.say(desk, hello("desk"))
  expect spooler.state_after(about_job("pause", "ann", 1)) == :pausing
  expect spooler.state_despite(about_job("pause", "ann", 1)) == :pausing

  comes_out = each(true, false)
  _ = spooler.say(desk, if comes_out { printed(1) } else { unprintable(1, "torn") })
  ending: protocol.JobState = if comes_out { :done } else { :failed }
  expect spooler.first_job() == if comes_out { (ending, 1, 0, 0) } else { (ending, 0, 0, 1) }
  for line in [about_job("pause", "ann", 1), about_job("resume", "ann", 1)] {
    expect spooler.state_despite(line) == ending
  }
}

test "a resume with no pause changes nothing, and nor does either once a job is stopped" {
  var spooler = at_two_printers()
  expect spooler.state_despite(about_job("resume", "ann", 1)) == :printing
  if each(true, false) { _ = spooler.say(kiosk, about_job("pause", "ann", 1)) }

  fails_first = each(true, false)
  _ = spooler.say(
    desk,
    if fails_first { unprintable(1, "torn") } else { about_job("cancel", "ann", 1) },
  )
  for line in [about_job("pause", "ann", 1), about_job("resume", "ann", 1)] {
    expect spooler.state_despite(line) == if fails_first { :failing } else { :canceling }
  }
}

test "a pause and a resume neither repeat a sheet nor win a turn, and only their member may ask" {
  var spooler = funded()
  _ = spooler.say(kiosk, print("ann", 1, `"copies":2`))
  _ = spooler.say(kiosk, print("bo", 1))
  _ = spooler.say(desk, hello("desk"))
  expect spooler.state_after(about_job("pause", "ann", 1)) == :pausing
  expect spooler.refusal(kiosk, about_job("resume", "bo", 1)) == :unknown_job
  expect spooler.state_after(about_job("resume", "ann", 1)) == :printing
  expect spooler.print_sheets(desk, printed(1), 2).map(sheet => copy_of(sheet))
    == ["job 2 copy 1 1/-", "job 1 copy 2 1/-"]

  expect spooler.refusal(kiosk, about_job("pause", "bo", 1)) == :unknown_job
  expect spooler.refusal(kiosk, about_job("resume", "ann", 9)) == :unknown_job
}

test "a pause lets a half-printed copy finish, even through a jam, so nothing lands inside it" {
  var spooler = under_way()
  _ = spooler.say(kiosk, print("bo", 1))
  expect spooler.state_after(about_job("pause", "ann", 1)) == :pausing
  expect spooler.sheets_after(desk, printed(1)) == "2: #2 job 1 3/4"
  expect spooler.say(desk, jammed(2)) == ""
  expect spooler.holdups_of(1) == "pausing: desk jammed"
  expect spooler.print_sheets(desk, cleared(), 3).map(sheet => copy_of(sheet))
    == ["job 1 copy 1 3/4", "job 1 copy 1 5/-", "job 2 copy 1 1/-"]
  expect spooler.first_job() == (:paused, 5, 5, 0)
}

test "a pausing job's first sheet isn't sent again, even to a printer that could print it" {
  var spooler = under_way()
  _ = spooler.say(kiosk, print("bo", 1))
  _ = spooler.say(kiosk, about_job("pause", "ann", 1))
  if each(true, false) {
    expect spooler.sheets_after(desk, empty("1", 1)) == "2: #2 job 2 1/-"
  } else {
    spooler.disconnect(desk)
    expect spooler.holdups_of(1) == "pausing: desk offline"
    expect spooler.sheets_after(8, hello("desk")) == "8: #2 job 2 1/-"
  }

  expect spooler.first_job() == (:paused, 0, 10, 0)
}

test "a printer that's held for a paused job's copy stays held, and gets it back on the resume" {
  var held = with_desk_held()
  _ = held.say(kiosk, print("bo", 1))
  expect held.state_after(about_job("pause", "ann", 1)) == :paused
    and held.holdups_of(1) == "paused: "

  var spooler = Spooler.new(samples.three_printers(), held.books)
  expect spooler.sheets_after(desk, hello("desk", 2)) == ""
  expect spooler.holdups_of(2) == "waiting: desk held, hall offline"
  expect spooler.sheets_after(hall, hello("hall")) == "3: #4 job 2 1/-"
  expect spooler.say(hall, printed(4)) == "" and spooler.first_job() == (:paused, 4, 4, 0)
  expect spooler.sheets_after(kiosk, about_job("resume", "ann", 1)) == "2: #5 job 1 5/6"
}

test "a pausing job whose printer is retired is paused, and goes on at another when it's resumed" {
  var before = under_way(), smaller = samples.three_printers()
  _ = before.say(desk, printed(1))
  _ = before.say(kiosk, about_job("pause", "ann", 1))
  _ = smaller.printers.swap_remove("desk")

  var spooler = Spooler.new(smaller, before.books)
  expect spooler.sheets_after(hall, hello("hall")) == ""
    and spooler.first_job() == (:paused, 2, 8, 0)
  expect spooler.sheets_after(kiosk, about_job("resume", "ann", 1)) == "3: #3 job 1 3/4"
}
