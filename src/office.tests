// Plays random days in an office against the spooler, and judges them by the paper that comes out.
// What's expected is worked out here from the requests, with none of the program's code.
import json
import random
import ./books { Books, Entry }
import ./orders { Name }
import ./protocol { Incoming, Sheet }
import ./reports
import ./samples
import ./spooler { Spooler }

type Member = ann | bo | cy
type Paper = a4 | a3

// The printers of the sample config.
table Model | has_color: Bool | has_two_sides: Bool | tray_1: Paper | tray_2: Paper? {
  desk      | false           | true                | :a4           | :a4
  attic     | false           | false               | :a3           | none
  hall      | true            | true                | :a4           | :a3
}

fn Model.paper_in(self, tray: Str) -> Paper? {
  if tray == "1" { @tray_1 } else { @tray_2 }
}

data Wish {
  member: Member,
  pages: [Bool; 6],
  copies: Int,
  paper: Paper,
  color: Bool,
  two_sided: Bool,
}

fn Wish.page_list(self) -> List<Int> { [1, 2, 3, 4, 5, 6].filter(page => @pages[page - 1]) }

fn Wish.price(self) -> Int {
  (if @color { 4 } else { 1 }) * (if @paper is :a3 { 2 } else { 1 })
}

// The pages on each sheet of one copy.
fn Wish.sheets(self) -> List<List<Int>> {
  @page_list().chunks(if @two_sided { 2 } else { 1 }).map(chunk => copy chunk)
}

fn pages_on(sheet: Sheet) -> List<Int> {
  if sheet.back is some(back) { [sheet.front, back] } else { [sheet.front] }
}

data Machine {
  model: Model,
  connection: Int? = none,
  is_jammed: Bool = false,
  empty_trays: List<Name> = [],
  holding: Sheet? = none,
  output: List<Sheet> = [],
  // Each pair is a member who's waiting here, and one who has had a turn meanwhile.
  overtaken: Set<(Member, Member)> = Set(),
}

fn Machine.can_do(self, wish: Wish) -> Bool {
  (@model.has_color or not wish.color)
    and (@model.has_two_sides or not wish.two_sided)
    and ["1", "2"].any(tray => @model.paper_in(tray) == wish.paper and not @empty_trays.has(tray))
}

data Accepted { wish: Wish, copies_begun: Int = 0, is_canceled: Bool = false }

const kiosk = 0
const allowance = 300

type Office {
  spooler: Spooler = Spooler.new(samples.three_printers(), Books.new()),
  saved: List<Entry> = [],
  machines: List<Machine> = Model.all.map(model => Machine { model }),
  jobs: List<Accepted> = [],
  last_connection: Int = kiosk,
}

fn Office.tell(edit self, from: Int, message: Incoming) {
  @spooler.receive(from, json.encode(message))
  effects = @spooler.take_effects()
  @saved.extend(effects.entries)
  for (to, answer) in effects.messages {
    if answer is :refused(refused) { expect to == kiosk and refused.reason is :too_little_credit }
    if answer is :sheet(sheet) {
      @deliver(
        @machines.find_where(machine => machine.connection == to) else panic("who's that?"),
        sheet,
      )
    }
  }
}

fn Office.deliver(edit self, at: Int, sheet: Sheet) {
  edit machine = @machines[at]
  job = @jobs[sheet.job - 1]
  expect machine.holding is none and not machine.is_jammed and not job.is_canceled
  expect machine.can_do(job.wish) and sheet.color == job.wish.color
  expect machine.model.paper_in(sheet.paper_tray) == job.wish.paper
  expect not machine.empty_trays.has(sheet.paper_tray)
  expect pages_on(sheet) == job.wish.sheets()[sheet.sheet - 1]
  machine.holding = sheet

  // A copy that has sheets out goes on from the next one, whatever has happened since.
  if machine.output.last() is some(last)
      and last.sheet < last.sheets
      and not @jobs[last.job - 1].is_canceled {
    expect (sheet.job, sheet.copy_number, sheet.sheet)
      == (last.job, last.copy_number, last.sheet + 1)
    return
  }

  expect sheet.sheet == 1
  waiting = @jobs
    .filter(
      other => not other.is_canceled
        and other.copies_begun < other.wish.copies
        and machine.can_do(other.wish)
    )
    .map(other => other.wish.member)
  served = job.wish.member
  machine.overtaken.retain(((member, _)) => member != served and waiting.has(member))
  for member in Member.all {
    if member != served and waiting.has(member) { expect machine.overtaken.add((member, served)) }
  }

  @jobs[sheet.job - 1].copies_begun = max(job.copies_begun, sheet.copy_number)
}

// Throws away the sheet that the printer was sent. A turn that put nothing on paper doesn't count.
fn Office.lose_sheet(edit self, model: Model) -> Int? {
  edit machine = @machines[Int(model)]
  sheet = try machine.holding.take()
  member = @jobs[sheet.job - 1].wish.member
  if sheet.sheet == 1 { machine.overtaken.retain(((_, served)) => served != member) }
  sheet.ticket
}

fn Office.report(edit self, model: Model, message: Incoming) {
  if @machines[Int(model)].connection is some(connection) { @tell(connection, message) }
}

fn Office.submit(edit self, wish: Wish) {
  if wish.page_list().is_empty() { return }
  cost = wish.page_list().size * wish.copies * wish.price()
  can_pay = cost <= @spooler.books.accounts[wish.member.name].available()
  if can_pay { @jobs.push(Accepted { wish }) }
  @tell(kiosk, :print(protocol.Print {
    member: wish.member.name,
    document: "d",
    document_pages: 6,
    pages: wish.page_list().map(page => "{page}").join(","),
    copies: wish.copies,
    paper: wish.paper.name,
    color: wish.color,
    two_sided: wish.two_sided,
    key: none,
  }))

  expect @spooler.books.jobs.size == @jobs.size
}

fn Office.cancel(edit self, number: Int) {
  @jobs[number - 1].is_canceled = true
  @tell(kiosk, :cancel(protocol.OwnJob { member: @jobs[number - 1].wish.member.name, job: number }))
}

fn Office.print(edit self, model: Model, is_heard: Bool = true) {
  sheet = @machines[Int(model)].holding.take() else return
  @machines[Int(model)].output.push(sheet)
  if not is_heard { @unplug(model) }
  @report(model, :printed(protocol.Printed { ticket: sheet.ticket }))
}

fn Office.jam(edit self, model: Model) {
  @machines[Int(model)].is_jammed = true
  ticket = @lose_sheet(model)
  @report(model, :jammed(protocol.Jammed { ticket }))
}

fn Office.run_out(edit self, model: Model) {
  tray: Name = @machines[Int(model)].holding?.paper_tray else "1"
  @machines[Int(model)].empty_trays.push_unique(tray)
  ticket = @lose_sheet(model)
  @report(model, :empty(protocol.Empty { tray, ticket }))
}

fn Office.unplug(edit self, model: Model) {
  _ = @lose_sheet(model)
  if @machines[Int(model)].connection.take() is some(connection) { @spooler.disconnect(connection) }
}

fn Office.plug_in(edit self, model: Model) {
  edit machine = @machines[Int(model)]
  if machine.connection is not none { return }
  @last_connection += 1
  machine.connection = @last_connection
  hello = protocol.Hello {
    printer: model.name,
    last_printed: machine.output.last()?.ticket else 0,
    jammed: machine.is_jammed,
    empty_trays: machine.empty_trays,
  }

  @report(model, :hello(hello))
}

fn Office.mend(edit self, model: Model) {
  @plug_in(model)
  @machines[Int(model)].is_jammed = false
  @report(model, :cleared)
  while @machines[Int(model)].empty_trays.pop() is some(tray) {
    @report(model, :refilled(protocol.Refilled { tray }))
  }
}

fn Office.restart(edit self) {
  for model in Model.all { @unplug(model) }
  var restored = Books.new()
  for entry in @saved { restored.apply(entry) }
  @spooler = Spooler.new(samples.three_printers(), restored)
}

fn Office.check_job(self, number: Int) -> Int {
  job = @jobs[number - 1]
  report = reports.of_job(@spooler.books, number, [])
  var page_count = 0, piles = Map<Text, Int>(), copies = Map<Int, List<List<Int>>>()
  for machine in @machines {
    for sheet in machine.output.filter(each => each.job == number) {
      page_count += pages_on(sheet).size
      piles.increment("{machine.model.name} {sheet.output_tray}")
      copies.get_or_insert(sheet.copy_number, []).push(pages_on(sheet))
    }
  }

  expect report.finished_copies == copies.count((_, sheets) => sheets == job.wish.sheets())
  if not job.is_canceled {
    expect report.state is :done
      and copies.size == job.wish.copies
      and report.finished_copies == copies.size
  }

  expect Map.of(report.trays, pile => ("{pile.printer} {pile.tray}", pile.sheets)) == piles
  expect report.charged == page_count * job.wish.price() and report.reserved == 0
  expect report.charged + report.returned
    == job.wish.page_list().size * job.wish.copies * job.wish.price()
  report.charged
}

// Mends every printer and lets the work finish. Then the books have to match the paper.
fn Office.close(edit self) {
  for model in Model.all { @mend(model) }
  while @machines.any(machine => machine.holding is not none) {
    for model in Model.all { @print(model) }
  }

  var spent = Map<Text, Int>()
  for at, job in @jobs {
    spent.get_or_insert(job.wish.member.name, 0) += @check_job(at + 1)
  }

  for member in Member.all {
    expect @spooler.books.accounts[member.name].available()
      == allowance - (spent.get(member.name) else 0)
  }
}

fn random_wish(edit rng: random.Rng) -> Wish {
  var pages = [false; 6]
  for edit is_wanted in pages { is_wanted = rng.below(3) > 0 }
  Wish {
    member: Member.all[rng.below(3)],
    pages,
    copies: 1 + rng.below(4),
    paper: if rng.below(4) == 0 { :a3 } else { :a4 },
    color: rng.below(4) == 0,
    two_sided: rng.below(2) == 0,
  }
}

// The events are weighted, so that most days have a queue and some work gets done between troubles.
test "whatever happens, copies are whole, turns are fair and the books match the paper" (
  seed: u32,
) {
  var rng = random.new(seed), office = Office {}
  for member in Member.all {
    office.tell(kiosk, :credit(protocol.Credit {
      member: member.name,
      credits: allowance,
      key: none,
    }))
  }

  for _ in 0..200 {
    model = Model.all[rng.below(3)]
    match rng.below(100) {
      0..=11 => office.submit(random_wish(edit rng))
      12..=13 => if not office.jobs.is_empty() { office.cancel(1 + rng.below(office.jobs.size)) }
      14..=17 => office.jam(model)
      18..=21 => office.run_out(model)
      22..=23 => office.unplug(model)
      24..=25 => office.print(model, is_heard: false)
      26 => office.restart()
      27..=34 => office.plug_in(model)
      35..=46 => office.mend(model)
      else => office.print(model)
    }
  }

  office.close()
}
