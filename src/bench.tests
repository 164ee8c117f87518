// A spooler with no sockets and no disk, for the tests of each subject to talk to.
import json
import ./books { Account, Books, JobNumber }
import ./lines { credit, hello, print, printed, status }
import ./protocol { JobReport, JobState, Sheet }
import ./samples
import ./site { Site }
import ./spooler { Connection, Effects, Spooler }

// The usual connections. Tests use higher numbers for any others.
pub const kiosk = 1
pub const desk = 2
pub const hall = 3

pub type Bench {
  pub readonly spooler: Spooler,
  pub readonly log: List<Text> = [],  // since the latest start
}

pub fn Bench.new(
  take config: Site = samples.three_printers(),
  take books: Books = Books.new(),
) -> Bench {
  var bench = Bench { spooler: Spooler.new(config, books) }
  _ = bench.take_effects()
  bench
}

// Every connection ends, and only the books are kept.
pub fn Bench.restart(edit self, take config: Site = samples.three_printers()) {
  self = Bench.new(config, @spooler.books)
}

pub fn Bench.say(edit self, from: Connection, line: Str) -> Reply {
  @spooler.receive(from, line)
  Reply { from, effects: @take_effects() }
}

// The printer says the line, and then confirms each sheet that it's sent until there are no more.
// Returns those sheets. No other printer may be sent any.
pub fn Bench.print_all(edit self, at: Connection, line: Str) -> List<Text> {
  var reply = @say(at, line), sheets = List<Text>()
  while reply.sent() is [(to, sheet)] and to == at {
    sheets.push(describe(to, sheet))
    reply = @say(at, printed(sheet.ticket))
  }

  expect reply.sheets() == ""
  sheets
}

pub fn Bench.disconnect(edit self, connection: Connection) {
  @spooler.disconnect(connection)
  expect @take_effects().messages.is_empty()
}

fn Bench.take_effects(edit self) -> Effects {
  effects = @spooler.take_effects()
  @log += effects.notices.map(notice => "{notice}")
  effects
}

pub fn Bench.account(self, member: Str) -> Account { @spooler.books.accounts[member] }

// The jobs in the member's status. A twin of the spooler is asked, so looking changes nothing.
pub fn Bench.listed_jobs(self, member: Str) -> List<JobReport> {
  var twin = copy self
  reply = twin.say(kiosk, status(member))
  [(_, :account(account)), ..] = reply.effects.messages else panic("expected an account")
  account.jobs
}

pub fn Bench.report(self, number: JobNumber) -> JobReport {
  jobs = @listed_jobs(@spooler.books.job(number).order.member)
  jobs.first_where(report => report.job == number) else panic("the job isn't listed")
}

// The job's state, and what it has charged, reserved and returned.
pub fn Bench.standing(self, number: JobNumber) -> (JobState, Int, Int, Int) {
  report = @report(number)
  (report.state, report.charged, report.reserved, report.returned)
}

// The job's state, and then each holdup's printer and trouble as the JSON spells them.
pub fn Bench.holdups(self, number: JobNumber) -> Text {
  report = json.parse(json.encode(protocol.Outgoing.job(@report(number))))
  holdups =
    report.at("holdups").list(f: at => "{at.at("printer").text()} {at.at("trouble").text()}")
  "{report.at("state").text()}: {holdups.join(", ")}"
}

// All that came of one line.
pub data Reply { from: Connection, effects: Effects }

// Every message as a line of JSON, after its connection's number.
pub fn Reply.json(self) -> Text {
  @effects.messages.map(((to, message)) => "{to} {json.encode(message)}").join("\n")
}

// Why the line was refused, which has to be all that came of it.
pub fn Reply.refusal(self) -> protocol.Reason {
  [(to, :refused(refused))] = @effects.messages else panic("it wasn't refused")
  expect to == @from and @saves_nothing()
  expect @effects.to_close == if refused.reason is :too_many_waits { [@from] } else { [] }
  refused.reason
}

// The state in the job report that answers the line, which has to be all that's sent.
pub fn Reply.state(self) -> JobState {
  [(to, :job(report))] = @effects.messages else panic("expected just a job report")
  expect to == @from
  report.state
}

pub fn Reply.saves_nothing(self) -> Bool { @effects.entries.is_empty() }

// The connection and the job of each message, which all have to be job reports.
pub fn Reply.reports(self) -> List<(Connection, JobNumber)> {
  @effects.messages.map(((to, message)) => {
    :job(report) = message else panic("expected only job reports")
    (to, report.job)
  })
}

// The sheets that were sent, as `describe` puts them.
pub fn Reply.sheets(self) -> Text { @sent().map(((to, sheet)) => describe(to, sheet)).join(", ") }

fn Reply.sent(self) -> List<(Connection, Sheet)> {
  @effects.messages.filter_map(((to, message)) => {
    :sheet(sheet) = message else return none
    (to, sheet)
  })
}

// Its connection, ticket, job and pages, as in "2: #7 job 1 3/4". It says so if the sheet is from a
// later copy, has a layout or is in color, as in "3: #8 job 1 copy 2 booklet [8,1]/[2,7] color
// back".
fn describe(to: Connection, sheet: Sheet) -> Text {
  var words = "{to}: #{sheet.ticket} job {sheet.job}"
  if sheet.copy_number != 1 { words.add(" copy {sheet.copy_number}") }
  if sheet.layout is some(style) { words.add(" {style.name}") }
  if sheet.front is some(front) {
    words.add(" {front}/{sheet.back.map(back => "{back}") else "-"}")
  }

  if sheet.front_pages is some(places) { words.add(" {json.encode(places)}") }
  if sheet.back_pages is some(places) { words.add("/{json.encode(places)}") }
  if sheet.color { words.add(" color") }
  if sheet.color_side is some(face) { words.add(" {face.name}") }
  words
}

// Changes to the sample config

pub type Ability = color | two_sides | layouts | a3_paper

pub fn without_ability(
  name: Str,
  ability: Ability,
  take config: Site = samples.three_printers(),
) -> Site {
  edit printer = config.printers[name]
  match ability {
    :color => printer.color = false
    :two_sides => printer.two_sided = false
    :layouts => printer.layouts = false
    :a3_paper => for _, edit paper in printer.paper_trays { paper = "a4" }
  }

  config
}

pub fn without_printers(names: [Str], take config: Site = samples.three_printers()) -> Site {
  for name in names { _ = config.printers.swap_remove(name) }
  config
}

// Places to start from

// Ann and Bo have 100 credits each.
pub fn funded() -> Bench {
  var bench = Bench.new()
  for member in ["ann", "bo"] { _ = bench.say(kiosk, credit(member, 100)) }
  bench
}

// Desk has been sent the first sheet of Ann's two two-sided copies of pages 1 to 5.
pub fn under_way() -> Bench {
  var bench = funded()
  _ = bench.say(desk, hello("desk"))
  line = print("ann", 6, `"pages":"1-5","two_sided":true,"copies":2`)
  expect bench.say(kiosk, line).sheets() == "2: #1 job 1 1/2"
  bench
}

// Desk and hall have each been sent the first sheet of one of Ann's three copies.
pub fn at_two_printers() -> Bench {
  var bench = funded()
  _ = bench.say(kiosk, print("ann", 2, `"copies":3`))
  expect bench.say(desk, hello("desk")).sheets() == "2: #1 job 1 1/-"
  expect bench.say(hall, hello("hall")).sheets() == "3: #2 job 1 copy 2 1/-"
  bench
}

// Desk has confirmed two of Ann's four two-sided sheets, and has been sent the third.
pub fn half_printed_at_desk() -> Bench {
  var bench = funded()
  _ = bench.say(kiosk, print("ann", 8, `"two_sided":true`))
  _ = bench.say(desk, hello("desk"))
  _ = bench.say(desk, printed(1))
  expect bench.say(desk, printed(2)).sheets() == "2: #3 job 1 5/6"
  bench
}

// After that, desk has come back without its two sides.
pub fn with_desk_held() -> Bench {
  var bench = half_printed_at_desk()
  bench.restart(without_ability("desk", :two_sides))
  expect bench.say(desk, hello("desk", 2)).sheets() == ""
  bench
}
