// Plays random days in an office against the spooler, and judges them by the paper that comes out.
// What's expected is worked out here from the requests, with none of the program's code.
import json
import random
import ./books { Books, Entry }
import ./job { Failure }
import ./layout { Style }
import ./orders { Name, Prices }
import ./protocol { Holdup, Incoming, JobReport, Outgoing, Pile, Sheet }
import ./samples
import ./site { Site }
import ./spooler { Spooler }

type Member = ann | bo | cy
type Paper = a4 | a3

// The printers of the sample config, whatever they're named now.
type Device = desk | attic | hall

// What the config says of one printer.
data Setup {
  is_retired: Bool = false,
  has_color: Bool = false,
  has_two_sides: Bool = false,
  has_layouts: Bool = false,
  trays: Map<Name, Paper>,
  output_trays: List<Name> = ["top"],
}

fn Device.usual_setup(self) -> Setup {
  match self {
    :desk => Setup {
      has_two_sides: true,
      has_layouts: true,
      trays: Map.of_pairs([("1", :a4), ("2", :a4)]),
    }
    :attic => Setup { trays: Map.of_pairs([("1", :a3)]) }
    :hall => Setup {
      has_color: true,
      has_two_sides: true,
      has_layouts: true,
      trays: Map.of_pairs([("1", :a4), ("2", :a3)]),
      output_trays: ["left", "right"],
    }
  }
}

fn Setup.suits(self, wish: Wish) -> Bool {
  not @is_retired
    and (@has_color or wish.color_sides() == 0)
    and (@has_two_sides or not (wish.two_sided or wish.layout is :booklet))
    and (@has_layouts or wish.layout is :one_up)
    and @trays.values().has(wish.paper)
}

const document_pages = 10

data Wish {
  member: Member,
  pages: List<Int>,
  copies: Int,
  paper: Paper,
  color: Bool,
  color_pages: List<Int>,
  two_sided: Bool,
  layout: Style,
}

data Side { places: List<Int>, is_color: Bool }

// The printed sides of each sheet of one copy.
fn Wish.sheets(self) -> List<List<Side>> {
  sides = if @layout is :booklet { booklet_sides(@pages) } else { handout_sides(@pages, @layout) }
  sides
    .map(places => Side { places, is_color: @color or places.any(page => @color_pages.has(page)) })
    .chunks(if @two_sided or @layout is :booklet { 2 } else { 1 })
    .map(sheet => sheet.filter(side => side.places.any(page => page != 0)))
}

fn padded(pages: [Int], multiple: Int) -> List<Int> {
  var all = copy pages
  while all.size % multiple != 0 { all.push(0) }
  all
}

fn handout_sides(pages: [Int], style: Style) -> List<List<Int>> {
  places = if style is :four_up { 4 } else if style is :two_up { 2 } else { 1 }
  padded(pages, places).chunks(places).map(side => copy side)
}

// Each sheet takes the first two and the last two of the pages that are left.
fn booklet_sides(pages: [Int]) -> List<List<Int>> {
  var left = padded(pages, 4), sides = List<List<Int>>()
  while not left.is_empty() {
    sides.push([left[left.size - 1], left[0]])
    sides.push([left[1], left[left.size - 2]])
    left = copy left[2..left.size - 2]
  }

  sides
}

fn Wish.color_sides(self) -> Int { @sheets().sum(sheet => sheet.count(side => side.is_color)) }

fn Wish.cost_of(self, sheet: [Side], markup: Int) -> Int {
  sheet.sum(side => if side.is_color { 4 } else { 1 }) * (if @paper is :a3 { 2 } else { 1 })
    * markup
}

fn Wish.quote(self, markup: Int) -> protocol.QuoteReport {
  sheets = @sheets()
  protocol.QuoteReport {
    sheets: @copies * sheets.size,
    mono_sides: @copies * sheets.sum(sheet => sheet.count(side => not side.is_color)),
    color_sides: @copies * @color_sides(),
    credits: @copies * sheets.sum(sheet => @cost_of(sheet, markup)),
  }
}

// What an adapter would print for the message.
fn sides_of(sheet: Sheet) -> List<Side> {
  var sides = List<Side>()
  for face in protocol.Face.all {
    page = if face is :front { sheet.front } else { sheet.back }
    listed = if face is :front { sheet.front_pages } else { sheet.back_pages }
    is_color = sheet.color and (sheet.color_side else face) == face
    if page is some(only) { sides.push(Side { places: [only], is_color }) }
    if listed is some(places) {
      sides.push(Side { places: places.map(place => Int(place)), is_color })
    }
  }

  sides
}

// One copy of one job.
data Task { job: Int, copy_number: Int }

// Each pair is a member who's waiting at a printer, and one who has had a turn there meanwhile.
type Overtaken = Set<(Member, Member)>

// A device under one name.
data Machine {
  device: Device,
  name: Name,
  setup: Setup,
  connection: Int? = none,
  is_jammed: Bool = false,
  empty_trays: List<Name> = [],
  last_printed: Int = 0,
  task: Task? = none,
  in_motion: Sheet? = none,  // sent, and neither printed nor dropped
  unheard: Sheet? = none,    // printed, which the worker doesn't know yet
  owes_answer: Bool = false,
  output: List<Sheet> = [],
  overtaken: Overtaken = Set(),
  overtaken_before_task: Overtaken = Set(),
  served: Set<Member> = Set(),  // who has had a turn here
  taken_over: Task? = none,     // its latest turn, if that was a copy that a retired printer left
  losses: List<Member> = [],    // whose sheets it has lost since its count last began
}

fn Machine.has_paper_for(self, wish: Wish) -> Bool {
  @setup.trays.any((tray, paper) => paper == wish.paper and not @empty_trays.has(tray))
}

fn Machine.is_ready_for(self, wish: Wish) -> Bool {
  @connection is not none and not @is_jammed and @setup.suits(wish) and @has_paper_for(wish)
}

fn Machine.trouble(self) -> protocol.Trouble? {
  if @connection is none { return :offline }
  if @is_jammed { return :jammed }
  if @in_motion is none { :out_of_paper } else { none }
}

data Accepted {
  wish: Wish,
  markup: Int,
  sheets_out: List<Int>,  // of each copy
  is_stopped: Bool = false,
  has_pause: Bool = false,
  was_told_paused: Bool = false,  // since its latest resume
  failure: Failure? = none,
}

fn Accepted.finished(self) -> Int { @sheets_out.count(out => out == @wish.sheets().size) }

const kiosk = 0
const allowance = 500

type Office {
  spooler: Spooler = Spooler.new(samples.three_printers(), Books.new()),
  saved: List<Entry> = [],
  machines: List<Machine> =
    Device.all.map(device => Machine { device, name: device.name, setup: device.usual_setup() }),
  former: List<Machine> = [],  // the same printers, under names that they no longer have
  markup: Int = 1,             // times the usual prices
  jobs: List<Accepted> = [],
  last_connection: Int = kiosk,
  // The lines about jobs that the log is still to have.
  news: List<Text> = [],
  logged_holds: Set<(Name, Task)> = Set(),
}

fn Office.job_of(self, task: Task) -> read Accepted { @jobs[task.job - 1] }

fn Office.sheets_out(self, task: Task) -> Int { @job_of(task).sheets_out[task.copy_number - 1] }

// The copy that would be interrupted if this printer did anything else.
fn Office.open_copy(self, machine: Machine) -> Task? {
  top = try machine.output.last()
  task = Task { job: top.job, copy_number: top.copy_number }
  is_over = @job_of(task).is_stopped or top.sheet == top.sheets or @sheets_out(task) > top.sheet
  if is_over { none } else { task }
}

// The members who have a copy that no printer has, and that this one could print now.
fn Office.waiting_at(self, machine: Machine) -> List<Member> {
  var waiting = List<Member>()
  for at, job in @jobs {
    if job.is_stopped or job.has_pause or not machine.is_ready_for(job.wish) { continue }
    taken = @machines.count(other => other.task?.job == at + 1)
    if job.finished() + taken < job.wish.copies { waiting.push(job.wish.member) }
  }

  waiting
}

// The half-printed copies of retired printers that this one could take now, if it's new.
fn Office.left_for(self, machine: Machine) -> List<Task> {
  if not machine.output.is_empty() { return [] }
  (@machines + @former).filter_map(other => {
    if not other.setup.is_retired { return none }
    task = try @open_copy(other)
    job = @job_of(task)
    is_free = not job.has_pause and @machines.all(any_other => any_other.task != task)
    if is_free and machine.is_ready_for(job.wish) { task } else { none }
  })
}

// Returns the answer, if the message came from the kiosk.
fn Office.tell(edit self, from: Int, message: Incoming) -> Outgoing? {
  @update_tasks()
  @spooler.receive(from, json.encode(message))
  effects = @spooler.take_effects()
  @saved.extend(effects.entries)
  @check_log(effects.notices)

  var reply: Outgoing? = none
  for (to, answer) in effects.messages {
    if to == kiosk {
      expect replace(edit reply, answer) is none
    } else if answer is :sheet(sheet) {
      @deliver(
        @machines.find_where(machine => machine.connection == to) else panic("who's that?"),
        sheet,
      )
    } else {
      expect answer is :welcome and message is :hello(_)
    }
  }

  // No printer stands idle beside work that it could do.
  for machine in @machines {
    if machine.in_motion is not none { continue }
    if machine.task is some(task) {
      expect not machine.is_ready_for(@job_of(task).wish)
    } else if @open_copy(machine) is none {
      expect @waiting_at(machine).is_empty()
    }
  }

  reply
}

// Besides the runs of lost sheets, it has each hold once in each run of the worker.
fn Office.check_log(edit self, notices: [LogLine]) {
  for machine in @machines {
    task = @held_for(machine) else continue
    if machine.setup.is_retired or not @logged_holds.add((machine.name, task)) { continue }
    whose = "job {task.job} by {@job_of(task).wish.member.name}"
    @news.push("printer {machine.name} is held for an unfinished copy of {whose}")
  }

  logged = notices.map(notice => "{notice}").filter(line => line.contains(" job "))
  expect logged.sorted() == replace(edit @news, []).sorted()
}

fn Office.update_tasks(edit self) {
  for device in Device.all { @release_if_due(device) }
  for device in Device.all { @reclaim_if_due(device) }
}

// A printer whose latest sheet is part of an unfinished copy has to go on with that copy if it can.
// Anything else would land in the middle of it.
fn Office.reclaim_if_due(edit self, device: Device) {
  machine = @machines[Int(device)]
  task = @open_copy(machine) else return
  if @job_of(task).has_pause or not machine.setup.suits(@job_of(task).wish) { return }

  has_moved = @machines.any(other => other.task == task)
  if machine.task is none and not has_moved { @machines[Int(device)].task = task }
}

// These are the only ways for a copy to leave its printer.
fn Office.release_if_due(edit self, device: Device) {
  machine = @machines[Int(device)]
  task = machine.task else return
  if machine.owes_answer { return }

  job = @job_of(task)
  out = @sheets_out(task)
  if job.is_stopped
      or out == job.wish.sheets().size
      or (out > 0 and not machine.setup.suits(job.wish)) {
    @machines[Int(device)].task = none
  } else if out == 0 and (job.has_pause or not machine.is_ready_for(job.wish)) {
    // A turn that put nothing on paper doesn't count.
    member = job.wish.member
    @machines[Int(device)].overtaken = machine.overtaken_before_task
    @machines[Int(device)].served.swap_remove(member)
    @machines[Int(device)].task = none
  }
}

fn Office.deliver(edit self, at: Int, sheet: Sheet) {
  task = Task { job: sheet.job, copy_number: sheet.copy_number }
  if @open_copy(@machines[at]) is some(open) { expect task == open }
  if @machines[at].task is none { @begin(at, task) }

  // A copy goes on from its next sheet, whatever has happened since.
  expect @machines[at].task == task and sheet.sheet == @sheets_out(task) + 1

  job = @job_of(task)
  edit machine = @machines[at]
  expect not machine.owes_answer and not job.is_stopped and not job.was_told_paused
  expect not job.has_pause or sheet.sheet > 1
  expect machine.is_ready_for(job.wish)
  expect machine.setup.trays.get(sheet.paper_tray) == job.wish.paper
  expect not machine.empty_trays.has(sheet.paper_tray)
  sides = job.wish.sheets()[sheet.sheet - 1]
  expect sides_of(sheet) == sides and sheet.color == sides.any(side => side.is_color)
  expect (sheet.color_side is none) == sides.all(side => side.is_color == sheet.color)
  expect sheet.layout == if job.wish.layout is :one_up { none } else { job.wish.layout }
  expect (sheet.front is none) != (sheet.layout is none)
  expect sheet.sheets == job.wish.sheets().size

  // A job keeps to its output tray for as long as the printer has that tray.
  expect machine.setup.output_trays.has(sheet.output_tray)
  if machine.output.last_where(out => out.job == sheet.job) is some(last) {
    expect sheet.output_tray == last.output_tray
      or not machine.setup.output_trays.has(last.output_tray)
  }

  served = job.wish.member
  machine.losses.retain(member => member == served)
  machine.in_motion = sheet
  machine.owes_answer = true
}

fn Office.begin(edit self, at: Int, task: Task) {
  expect @machines.all(other => other.task != task) and not @job_of(task).has_pause
  waiting = @waiting_at(@machines[at])
  served = @job_of(task).wish.member

  // A new printer may be a renamed one, with any of these on top of its output. Only a member who
  // has had a turn there on another copy can be made to wait.
  left = @left_for(@machines[at])
  for copy_left in left {
    has_had_turn = @machines[at].served.has(@job_of(copy_left).wish.member)
    if not has_had_turn or @machines[at].taken_over == copy_left {
      expect left.has(task) and task.job <= copy_left.job
    }
  }

  edit machine = @machines[at]
  machine.task = task
  is_same_turn = machine.taken_over == task
  machine.taken_over = if left.has(task) { task } else { none }
  if is_same_turn { return }

  machine.served.add(served)
  machine.overtaken.retain(((member, _)) => waiting.has(member))
  machine.overtaken_before_task = machine.overtaken
  machine.overtaken.retain(((member, _)) => member != served)
  for member in Member.all {
    if member != served and waiting.has(member) { expect machine.overtaken.add((member, served)) }
  }
}

// Throws away the sheet that the printer was sent.
fn Office.drop_sheet(edit self, device: Device) -> Int? {
  @machines[Int(device)].in_motion.take()?.ticket
}

// The first message after a sheet is printed or dropped is the one that answers for it.
fn Office.report(edit self, device: Device, message: Incoming) {
  edit machine = @machines[Int(device)]
  connection = machine.connection else return
  is_answer = machine.owes_answer and machine.in_motion is none
  machine.owes_answer = machine.in_motion is not none
  if machine.unheard.take() is some(sheet) {
    @jobs[sheet.job - 1].sheets_out[sheet.copy_number - 1] += 1
    machine.output.push(sheet)
    machine.losses.clear()
  } else if is_answer and message is :jammed(_) | :hello(_) {
    @count_loss(device)
  }

  _ = @tell(connection, message)
}

// The third in a row is logged, and ends a turn that has put nothing on paper.
fn Office.count_loss(edit self, device: Device) {
  task = @machines[Int(device)].task else panic("the printer was sent a sheet")
  (member, out) = (@job_of(task).wish.member, @sheets_out(task))
  edit machine = @machines[Int(device)]
  machine.losses.push(member)
  if machine.losses.size < 3 { return }

  machine.losses.clear()
  if out == 0 { machine.task = none }
  @news.push(
    "printer {machine.name} lost 3 sheets in a row, the last of job {task.job} by {member.name}"
  )
}

fn as_ranges(pages: [Int]) -> Text {
  firsts = pages.filter(page => not pages.has(page - 1))
  lasts = pages.filter(page => not pages.has(page + 1))
  List.filled_by(firsts.size, at => "{firsts[at]}-{lasts[at]}").join(",")
}

fn Office.submit(edit self, wish: Wish) {
  if wish.pages.is_empty() { return }
  cost = wish.quote(@markup).credits
  refusal: protocol.Reason? = if not @machines.any(machine => machine.setup.suits(wish)) {
    :no_suitable_printer
  } else if cost > @expected_account(wish.member).available {
    :too_little_credit
  } else {
    none
  }

  request = protocol.Print {
    member: wish.member.name,
    document: "d",
    document_pages,
    pages: as_ranges(wish.pages),
    copies: wish.copies,
    paper: wish.paper.name,
    color: wish.color,
    color_pages: if wish.color_pages.is_empty() { none } else { as_ranges(wish.color_pages) },
    two_sided: wish.two_sided,
    layout: wish.layout,
    key: none,
  }

  quoted = @tell(kiosk, :quote(request.options()))
  if refusal is some(:no_suitable_printer) {
    expect quoted is some(:refused(refused)) and refused.reason == refusal
  } else {
    expect quoted == :quote(wish.quote(@markup))
  }

  if refusal is none {
    @jobs.push(Accepted { wish, markup: @markup, sheets_out: List.filled(wish.copies, 0) })
  }

  answer = @tell(kiosk, :print(request))
  if refusal is none {
    expect answer is some(:job(job)) and job.job == @jobs.size and job.reserved == cost
  } else {
    expect answer is some(:refused(refused)) and refused.reason == refusal
  }

  expect @spooler.books.jobs.size == @jobs.size
}

fn Office.cancel(edit self, number: Int) {
  edit job = @jobs[number - 1]
  if job.finished() < job.wish.copies { job.is_stopped = true }
  request = protocol.OwnJob { member: job.wish.member.name, job: number }
  expect @tell(kiosk, :cancel(request)) is some(:job(_))
}

fn Office.pause(edit self, number: Int) {
  edit job = @jobs[number - 1]
  job.has_pause = true
  request = protocol.OwnJob { member: job.wish.member.name, job: number }
  some(:job(told)) = @tell(kiosk, :pause(request)) else panic("expected a job")
  expect in_order(told) == @expected_job(number)
  @note_if_paused(told)
}

fn Office.note_if_paused(edit self, told: JobReport) {
  if told.state is :paused { @jobs[told.job - 1].was_told_paused = true }
}

fn Office.resume(edit self, number: Int) {
  edit job = @jobs[number - 1]
  job.has_pause = false
  job.was_told_paused = false
  request = protocol.OwnJob { member: job.wish.member.name, job: number }
  some(:job(told)) = @tell(kiosk, :resume(request)) else panic("expected a job")
  expect told.state is not :pausing | :paused

  // The answer comes before any sheet, and mustn't call a job stuck that goes on at once.
  if told.state is :waiting and @machines.any(machine => machine.in_motion?.job == number) {
    expect told.holdups.is_empty()
  }
}

// Most pauses are for a job that's at a printer or holds one, and most resumes follow a pause.
fn Office.pause_or_resume(edit self, device: Device, edit rng: random.Rng) {
  if @jobs.is_empty() { return }
  any_job = 1 + rng.below(@jobs.size)
  machine = @machines[Int(device)]
  paused = @jobs.find_where(job => job.has_pause).map(at => at + 1)
  match rng.below(8) {
    0 => @pause(any_job)
    1..=3 => @pause((machine.task else @open_copy(machine))?.job else any_job)
    4 => @resume(any_job)
    else => @resume(paused else any_job)
  }
}

fn Office.print(edit self, device: Device, is_heard: Bool = true) {
  edit machine = @machines[Int(device)]
  sheet = machine.in_motion.take() else return
  machine.unheard = sheet
  machine.last_printed = sheet.ticket
  if not is_heard { @unplug(device) }
  @report(device, :printed(protocol.Printed { ticket: sheet.ticket }))
}

fn Office.jam(edit self, device: Device) {
  @machines[Int(device)].is_jammed = true
  ticket = @drop_sheet(device)
  @report(device, :jammed(protocol.Jammed { ticket }))
}

fn Office.give_up(edit self, device: Device) {
  sheet = @machines[Int(device)].in_motion.take() else return
  reason = "ticket {sheet.ticket} is unreadable"
  edit job = @jobs[sheet.job - 1]
  if not replace(edit job.is_stopped, true) {
    job.failure = Failure { printer: @machines[Int(device)].name, reason }
  }

  @report(device, :unprintable(protocol.Unprintable { ticket: sheet.ticket, reason }))
}

fn Office.run_out(edit self, device: Device) {
  tray: Name = @machines[Int(device)].in_motion?.paper_tray else "1"
  @machines[Int(device)].empty_trays.push_unique(tray)
  ticket = @drop_sheet(device)
  @report(device, :empty(protocol.Empty { tray, ticket }))
}

fn Office.unplug(edit self, device: Device) {
  _ = @drop_sheet(device)
  if @machines[Int(device)].connection.take() is some(connection) {
    @spooler.disconnect(connection)
  }
}

fn Office.plug_in(edit self, device: Device) {
  edit machine = @machines[Int(device)]
  if machine.connection is not none or machine.setup.is_retired { return }
  @last_connection += 1
  machine.connection = @last_connection
  hello = protocol.Hello {
    printer: machine.name,
    last_printed: machine.last_printed,
    jammed: machine.is_jammed,
    empty_trays: machine.empty_trays,
  }

  @report(device, :hello(hello))
}

fn Office.mend(edit self, device: Device) {
  @plug_in(device)
  @machines[Int(device)].is_jammed = false
  @report(device, :cleared)
  while @machines[Int(device)].empty_trays.pop() is some(tray) {
    @report(device, :refilled(protocol.Refilled { tray }))
  }
}

// The printer jams or its adapter crashes, and it's put right at once.
fn Office.choke(edit self, device: Device, edit rng: random.Rng) {
  if rng.below(2) == 0 { @jam(device) } else { @unplug(device) }
  @mend(device)
}

fn Office.have_bad_spell(edit self, device: Device, edit rng: random.Rng) {
  for _ in 0..2 + rng.below(4) {
    if rng.below(4) == 0 { @run_out(device) } else { @choke(device, edit rng) }
  }
}

// The printer is used with another folder for a while, where it prints some ticket that this one
// has used or may yet use.
fn Office.lend(edit self, device: Device, offset: Int) {
  if @machines[Int(device)].owes_answer { return }
  @unplug(device)
  @machines[Int(device)].last_printed = @spooler.books.last_ticket + offset
  @plug_in(device)
}

fn Office.config(self) -> Site {
  var config = samples.three_printers()
  for _, edit prices in config.prices {
    prices = Prices { mono: prices.mono * @markup, color: prices.color * @markup }
  }

  for machine in @machines {
    var printer = config.printers.swap_remove(machine.device.name) else panic("it's in the sample")
    printer.color = machine.setup.has_color
    printer.two_sided = machine.setup.has_two_sides
    printer.layouts = machine.setup.has_layouts
    for tray, paper in machine.setup.trays { printer.paper_trays[tray] = paper.name }
    printer.output_trays = machine.setup.output_trays
    if not machine.setup.is_retired { config.printers[machine.name] = printer }
  }

  config
}

fn Office.restart(edit self) {
  for device in Device.all {
    @unplug(device)
    edit machine = @machines[Int(device)]
    machine.losses.clear()
    if machine.setup.is_retired {
      // Its unanswered sheet is free, even if it came out.
      machine.owes_answer = false
      machine.unheard = none
    }
  }

  @update_tasks()
  var restored = Books.new()
  for entry in @saved { restored.apply(entry) }
  @spooler = Spooler.new(@config(), restored)
  effects = @spooler.take_effects()
  @saved.extend(effects.entries)
  @logged_holds = Set()
  @check_log(effects.notices)
}

fn Office.change_config(edit self, device: Device, edit rng: random.Rng) {
  edit setup = @machines[Int(device)].setup
  match rng.below(8) {
    0 => setup.is_retired = true
    1 => setup.has_color = not setup.has_color
    2 => setup.has_two_sides = not setup.has_two_sides
    3 => for _, edit paper in setup.trays { paper = Paper.all[rng.below(2)] }
    4 => @markup = rng.below(3)
    5 => {
      setup.output_trays = ["top", "left", "right"]
      rng.shuffle(edit setup.output_trays)
      setup.output_trays.truncate(1 + rng.below(3))
    }
    6 => setup.has_layouts = not setup.has_layouts
    else => setup = device.usual_setup()
  }

  @restart_with_most_printers(edit rng)
}

// Staff give the printer a new name, and sometimes the others too.
fn Office.rename(edit self, device: Device, edit rng: random.Rng) {
  for renamed in Device.all {
    if renamed != device and rng.below(3) > 0 { continue }
    @unplug(renamed)
    Machine { setup, is_jammed, empty_trays, last_printed, .. } = @machines[Int(renamed)]
    name: Name = "{renamed.name}-{@former.size}"
    fresh = Machine { device: renamed, name, setup, is_jammed, empty_trays, last_printed }
    was = replace(edit @machines[Int(renamed)], fresh)
    @former.push(Machine { ..was, setup: Setup { ..was.setup, is_retired: true }, task: none })
  }

  @restart_with_most_printers(edit rng)
}

fn Office.restart_with_most_printers(edit self, edit rng: random.Rng) {
  @restart()
  for device in Device.all {
    if rng.below(4) > 0 { @plug_in(device) }
  }
}

// The worker is started with some printers left out by mistake, and then as it was before.
fn Office.mistype_config(edit self, edit rng: random.Rng) {
  setups = @machines.map(machine => machine.setup)
  for edit machine in @machines {
    if rng.below(2) == 0 { machine.setup.is_retired = true }
  }

  @restart()
  for at, edit machine in @machines { machine.setup = setups[at] }
  @restart()
}

fn Office.held_for(self, machine: Machine) -> Task? {
  if machine.task is none { @open_copy(machine) } else { none }
}

fn Office.trouble_for(self, wish: Wish, machine: Machine) -> protocol.Trouble? {
  if machine.connection is none { return :offline }
  if machine.is_jammed { return :jammed }
  if @held_for(machine) is not none { return :held }
  has_stopped = machine.task is not none and machine.in_motion is none
  if has_stopped or not machine.has_paper_for(wish) { :out_of_paper } else { none }
}

fn Office.holdups_while_waiting(self, number: Int) -> List<Holdup> {
  wish = @jobs[number - 1].wish
  considered = @config().printers
    .keys()
    .filter_map(name => @machines.first_where(machine => machine.name == name))
    .filter(machine => machine.setup.suits(wish) or @held_for(machine)?.job == number)
  holdups = considered.filter_map(machine => Holdup {
    printer: machine.name,
    trouble: try @trouble_for(wish, machine),
  })

  if holdups.size == considered.size { holdups } else { [] }
}

fn Office.expected_job(self, number: Int) -> JobReport {
  job = @jobs[number - 1]
  var charged = 0, owed = 0, is_at_printer = false
  var piles = Map<(Text, Text), Int>(), holdups = List<Holdup>()
  for machine in @machines + @former {
    for sheet in machine.output {
      if sheet.job != number { continue }
      charged += job.wish.cost_of(sides_of(sheet), job.markup)
      piles.increment((machine.name, sheet.output_tray))
    }

    if machine.task is some(task) and task.job == number {
      is_at_printer = true
      owed += job.wish.cost_of(job.wish.sheets()[@sheets_out(task)], job.markup)
      if machine.trouble() is some(trouble) {
        holdups.push(Holdup { printer: machine.name, trouble })
      }
    }
  }

  unspent = job.wish.quote(job.markup).credits - charged
  reserved = if job.is_stopped { owed } else { unspent }
  is_whole = job.finished() == job.wish.copies
  state =
    expected_state(job.failure is not none, job.is_stopped, job.has_pause, is_at_printer, is_whole)
  in_order(JobReport {
    job: number,
    document: "d",
    state,
    copies: job.wish.copies,
    finished_copies: job.finished(),
    charged,
    reserved,
    returned: unspent - reserved,
    trays: piles.map(((printer, tray), sheets) => Pile { printer, tray, sheets }),
    holdups: if state is :waiting { @holdups_while_waiting(number) } else { holdups },
    failure: job.failure,
  })
}

table expected_state(
  has_failed: Bool,
  is_stopped: Bool,
  has_pause: Bool,
  is_at_printer: Bool,
  is_whole: Bool,
) -> protocol.JobState {
  true  | _     | _     | true  | _     => :failing
  true  | _     | _     | false | _     => :failed
  false | true  | _     | true  | _     => :canceling
  false | true  | _     | false | _     => :canceled
  false | false | true  | true  | _     => :pausing
  false | false | false | true  | _     => :printing
  false | false | _     | false | true  => :done
  false | false | true  | false | false => :paused
  false | false | false | false | false => :waiting
}

// Nothing says what order the trays are listed in, or the holdups of a job that isn't waiting.
fn in_order(take report: JobReport) -> JobReport {
  report.trays.sort_by(pile => (pile.printer[..], pile.tray[..]))
  if report.state is not :waiting { report.holdups.sort_by(holdup => holdup.printer[..]) }
  report
}

fn Office.expected_account(self, member: Member) -> protocol.AccountReport {
  var jobs = List<JobReport>()
  for at, job in @jobs {
    if job.wish.member == member { jobs.push(@expected_job(at + 1)) }
  }

  reserved = jobs.sum(job => job.reserved)
  spent = jobs.sum(job => job.charged)
  latest = jobs.last_items(20).map(job => job.job)
  jobs.retain(job => latest.has(job.job) or job.state is not :done | :canceled | :failed)
  available = allowance - reserved - spent
  protocol.AccountReport { member: member.name, available, reserved, spent, jobs }
}

fn Office.check_status(edit self, member: Member) {
  answer = @tell(kiosk, :status(protocol.Status { member: member.name }))
  some(:account(told)) = answer else panic("expected an account")
  expect protocol.AccountReport { ..told, jobs: told.jobs.map(job => in_order(job)) }
    == @expected_account(member)
  for job in told.jobs { @note_if_paused(job) }
}

// None of this member's first sheets comes out, and everyone else's work has to get done anyway.
fn Office.work_around(edit self, unlucky: Member, edit rng: random.Rng) {
  others = @jobs.filter(job => job.wish.member != unlucky)
  for _ in 0..10 * (1 + others.sum(job => job.wish.quote(1).sheets)) {
    if @is_all_done_but(unlucky) { return }
    for device in Device.all {
      sheet = @machines[Int(device)].in_motion else continue
      is_doomed = sheet.sheet == 1 and @jobs[sheet.job - 1].wish.member == unlucky
      if is_doomed { @choke(device, edit rng) } else { @print(device) }
    }
  }

  expect @is_all_done_but(unlucky)
}

fn Office.is_all_done_but(self, member: Member) -> Bool {
  @jobs.all(job => job.wish.member == member or job.is_stopped or job.finished() == job.wish.copies)
}

// Mends every printer, resumes every job and lets the work finish. Then the books have to match the
// paper.
fn Office.close(edit self, edit rng: random.Rng) {
  if @machines.any(machine => machine.setup != machine.device.usual_setup()) {
    for edit machine in @machines { machine.setup = machine.device.usual_setup() }
    @restart()
  }

  for device in Device.all { @mend(device) }
  for number in 1..=@jobs.size {
    if @jobs[number - 1].has_pause { @resume(number) }
  }

  @work_around(Member.all[rng.below(3)], edit rng)
  while @machines.any(machine => machine.in_motion is not none) {
    for device in Device.all { @print(device) }
  }

  for member in Member.all { @check_status(member) }
  for number in 1..=@jobs.size {
    expect @expected_job(number).state is :done | :canceled | :failed
  }

  for machine in @machines + @former { expect is_uninterrupted(machine.output) }
}

// Wherever a sheet and the next of its copy are both in this output, nothing is between them.
fn is_uninterrupted(output: [Sheet]) -> Bool {
  var positions = Map<(Int, Int, Int), Int>()
  for at, out in output {
    positions[(out.job, out.copy_number, out.sheet)] = at
    if positions.get((out.job, out.copy_number, out.sheet - 1)) is some(before)
        and before != at - 1 {
      return false
    }
  }

  true
}

fn random_wish(edit rng: random.Rng) -> Wish {
  var pages = List<Int>(), color_pages = List<Int>()
  color = rng.below(8) == 0
  (has_color_pages, eighths_wanted) = (not color and rng.below(3) == 0, 2 + rng.below(7))
  for page in 1..=document_pages {
    if rng.below(8) < eighths_wanted { pages.push(page) }
    if has_color_pages and rng.below(4) == 0 { color_pages.push(page) }
  }

  Wish {
    member: Member.all[rng.below(3)],
    pages,
    copies: 1 + rng.below(4),
    paper: if rng.below(4) == 0 { :a3 } else { :a4 },
    color,
    color_pages,
    two_sided: rng.below(2) == 0,
    layout: if rng.below(3) == 0 { :one_up } else { Style.all[rng.below(4)] },
  }
}

fn funded_office() -> Office {
  var office = Office {}
  for member in Member.all {
    _ = office.tell(kiosk, :credit(protocol.Credit {
      member: member.name,
      credits: allowance,
      key: none,
    }))
  }

  office
}

// The events are weighted, so that most days have a queue and some work gets done between troubles.
test "whatever happens, copies are whole, turns are fair and the books match the paper" (
  seed: u32,
  does_config_change: Bool,
) {
  var rng = random.new(seed), office = funded_office()
  for _ in 0..200 {
    device = Device.all[rng.below(3)]
    match rng.below(100) {
      0..=11 => office.submit(random_wish(edit rng))
      12..=13 => if not office.jobs.is_empty() { office.cancel(1 + rng.below(office.jobs.size)) }
      14..=17 => office.jam(device)
      18..=21 => office.run_out(device)
      22..=23 => office.unplug(device)
      24..=25 => office.print(device, is_heard: false)
      26 => office.restart()
      27..=34 => office.plug_in(device)
      35..=46 => office.mend(device)
      47..=48 => office.lend(device, offset: [-1, 1, 2, 1000][rng.below(4)])
      49..=52 if does_config_change => office.change_config(device, edit rng)
      53 if does_config_change => office.mistype_config(edit rng)
      54..=55 => office.give_up(device)
      56..=62 => office.pause_or_resume(device, edit rng)
      63..=65 => office.have_bad_spell(device, edit rng)
      66..=67 if does_config_change => office.rename(device, edit rng)
      else => office.print(device)
    }

    if rng.below(8) == 0 { office.check_status(Member.all[rng.below(3)]) }
  }

  office.close(edit rng)
}

// An ordinary day seldom moves one copy twice, or holds two printers.
test "however printers lose and regain what their copies need, the log names each that's held" (
  seed: u32,
) {
  var rng = random.new(seed), office = funded_office()
  for _ in 0..60 {
    device: Device = if rng.below(2) == 0 { :desk } else { :hall }
    if office.jobs.all(job => job.finished() == 1) or rng.below(30) == 0 {
      office.submit(Wish {
        ..random_wish(edit rng),
        copies: 1,
        paper: :a4,
        color: false,
        color_pages: [],
        two_sided: true,
        layout: :one_up,
      })
    }

    match rng.below(4) {
      0 => office.plug_in(device)
      1 => office.print(device)
      else => {
        if rng.below(2) == 0 { office.print(device, is_heard: false) }
        edit setup = office.machines[Int(device)].setup
        setup.has_two_sides = not setup.has_two_sides
        office.restart_with_most_printers(edit rng)
      }
    }
  }

  office.close(edit rng)
}
