// The spooler's dealings with printers: hearing their reports, and sending each its next sheet.
//
// A printer has one sheet at a time. So when it jams or goes away, there's no doubt about which
// sheets are out, apart from that one, whose ticket settles it.
part of spooler

// A printer that's connected.
data Link {
  connection: Connection,
  condition: Condition,
  remembered: Ticket,  // the last ticket that it had printed when it said hello
}

fn Spooler.greet(edit self, from: Connection, hello: protocol.Hello) {
  claim if succeeds {
    @links.get(hello.printer) is some(link)
      and link.connection == from
      and link.remembered == hello.last_printed
  }

  claim if succeeds and (old @books).sent_to(hello.printer) is some(sent) {
    is_settled(old @books, @books, hello.printer, came_out: sent.ticket == hello.last_printed)
  }

  if not @site.printers.has(hello.printer) {
    fail Refused { reason: :unknown_printer, message: "the config has no such printer" }
  }

  if @printer_at(from) is not none {
    fail Refused { reason: :out_of_order, message: "this connection has already said hello" }
  }

  for tray in hello.empty_trays { @check_tray(hello.printer, tray) }

  // A printer that restarts can be back before its old connection is seen to be dead.
  if @links.get(hello.printer) is some(other) {
    if other.connection > from {
      fail Refused { reason: :out_of_order, message: "this printer has a newer connection" }
    }

    @effects.hang_ups.push(other.connection)
  }

  condition = Condition { is_jammed: hello.jammed, empty_trays: Set.of(hello.empty_trays) }
  @links[hello.printer] = Link { connection: from, condition, remembered: hello.last_printed }
  @send(from, :welcome)
  @effects.notices.push("printer {hello.printer} is online")
  if hello.jammed { @notice_jam(hello.printer) }
  for tray in hello.empty_trays { @notice_empty(hello.printer, tray) }

  // Only the printer knows whether a sheet that it never answered for came out.
  sent = @unanswered(hello.printer) else return
  number = @books.current_jobs[hello.printer]
  if sent.ticket == hello.last_printed {
    @confirm_sheet(hello.printer, number)
  } else {
    @lose_sheet(hello.printer, number)
  }
}

fn Spooler.hear_printed(edit self, from: Connection, ticket: Ticket) {
  // A printer's report of its waiting ticket is never turned away.
  claim every name, link in old @links {
    if link.connection == from and (old @books).sent_to(name)?.ticket == ticket {
      succeeds and is_settled(old @books, @books, name, came_out: true)
    }
  }

  name = @sender(from)
  @confirm_sheet(name, @job_of_ticket(name, ticket))
}

fn Spooler.hear_unprintable(edit self, from: Connection, report: protocol.Unprintable) {
  // That sheet is free, and its job is stopped.
  claim every name, link in old @links {
    if link.connection == from and (old @books).sent_to(name)?.ticket == report.ticket {
      succeeds
        and is_settled(old @books, @books, name, came_out: false)
        and (old @books).current_jobs.get(name) is some(number)
        and @books.jobs.get(number)?.stop is not none
    }
  }

  name = @sender(from)
  number = @job_of_ticket(name, report.ticket)
  if not @books.job(number).is_stopped() {
    @take_step(number, :abandon(Failure { printer: name, reason: report.reason }))
  }

  @take_step(number, :spoil(name))
}

// Trouble that's reported with no ticket says nothing about a sheet, which may be on its way.
fn Spooler.hear_jam(edit self, from: Connection, ticket: Ticket?) {
  name = @sender(from)
  if ticket is some(lost) { @lose_sheet(name, @job_of_ticket(name, lost)) }
  @condition_of(name).is_jammed = true
  @notice_jam(name)
}

fn Spooler.hear_cleared(edit self, from: Connection) {
  name = @sender(from)
  @condition_of(name).is_jammed = false
}

fn Spooler.hear_empty(edit self, from: Connection, tray: Name, ticket: Ticket?) {
  name = @sender(from)
  @check_tray(name, tray)
  if ticket is some(unfed) { @take_step(@job_of_ticket(name, unfed), :spoil(name)) }
  @condition_of(name).empty_trays.add(tray)
  @notice_empty(name, tray)
}

fn Spooler.hear_refilled(edit self, from: Connection, tray: Name) {
  name = @sender(from)
  @check_tray(name, tray)
  @condition_of(name).empty_trays.swap_remove(tray)
}

fn Spooler.notice_jam(edit self, name: Str) { @effects.notices.push("printer {name} is jammed") }

fn Spooler.notice_empty(edit self, name: Name, tray: Name) {
  paper = @site.printers[name].paper_trays[tray]
  @effects.notices.push("printer {name} needs {paper} in tray {tray}")
}

fn Spooler.notice_if_held(edit self, name: Name) {
  open = @books.held_for(name) else return
  if not @noticed_holds.add((name, open)) { return }
  member = @books.job(open.job).order.member
  @effects.notices.push(
    "printer {name} is held for an unfinished copy of job {open.job} by {member}"
  )
}

fn Spooler.confirm_sheet(edit self, name: Name, number: JobNumber) {
  @take_step(number, :confirm(name))
  @losses.reset(name)
}

// A lost sheet doesn't cost its member the turn at first. But if it never did, a document that
// always jams would keep its printer for ever.
fn Spooler.lose_sheet(edit self, name: Name, number: JobNumber) {
  proved require @books.current_jobs.get(name) == number

  // At the third, a copy with nothing out leaves the printer, and nobody moves up the line.
  claim if (old @losses).count(name, @books.job(number).order.member) >= 2
      and (old @books).progress_at(name)?.confirmed == 0 {
    not @books.current_jobs.has(name)
  }

  claim identical(@books.turns, (old @books).turns)

  @take_step(number, :spoil(name))
  member = @books.job(number).order.member
  @losses.add(name, member)
  if @losses.count(name, member) < max_losses { return }

  if @books.progress_at(name)?.confirmed == 0 { @take_step(number, :forfeit(name)) }
  @losses.reset(name)
  @effects.notices.push(
    "printer {name} lost {max_losses} sheets in a row, the last of job {number} by {member}"
  )
}

fn Spooler.printer_at(self, connection: Connection) -> Name? {
  for name, link in @links {
    if link.connection == connection { return name }
  }

  none
}

fn Spooler.sender(self, from: Connection) -> Name {
  @printer_at(from)
    else fail Refused { reason: :out_of_order, message: "a printer has to say hello first" }
}

fn Spooler.condition_of(self, name: Str) -> edit Condition { @links[name].condition }

fn Spooler.check_tray(self, name: Name, tray: Str) {
  if not @site.printers[name].paper_trays.has(tray) {
    fail Refused { reason: :unknown_tray, message: "this printer has no paper tray {tray}" }
  }
}

fn Spooler.unanswered(self, name: Str) -> Feed? { @books.progress_at(name)?.sent }

// Refuses any ticket but the one that the printer has to answer for, so a repeat counts for
// nothing.
fn Spooler.job_of_ticket(self, name: Str, ticket: Ticket) -> JobNumber {
  if @unanswered(name)?.ticket != ticket {
    fail Refused { reason: :wrong_ticket, message: "ticket {ticket} isn't waiting for an answer" }
  }

  @books.current_jobs[name]
}

fn Spooler.fleet(self) -> Fleet {
  var conditions = Map<Name, Condition>()
  for name, link in @links { conditions[name] = link.condition }
  Fleet { site: @site, conditions }
}

// Printers that are free at the same moment are offered work in the config's order.
fn Spooler.feed_printers(edit self) {
  claim @is_caught_up()

  busy = @books.current_jobs.keys()
  for at, name in busy {
    invariant every other: Text {
      if @strands_copy(other) { busy[at..].has(other) }
    }

    @hand_back_if_stuck(name)
  }

  names = @site.printers.keys()
  for at, name in names {
    invariant every other: Text { not @strands_copy(other) }
    invariant every other: Text {
      if @lacks_own_copy(other) { names[at..].has(other) }
    }

    @take_back_if_able(name)
  }

  for at, name in names {
    invariant every other: Text { not @strands_copy(other) }
    invariant every other: Text { not @lacks_own_copy(other) }
    invariant every other: Text {
      if @idles(other) { names[at..].has(other) }
    }

    spec was = self
    if @links.has(name) and @unanswered(name) is none { @feed(name) }
    prove every other: Text {
      if other != name {
        (if @idles(other) { was.idles(other) })
          and (if @strands_copy(other) { was.strands_copy(other) })
      }
    } by {
      if other != name { others_stay_caught_up(was, self, name, other) }
    }
  }

  for name in names { @notice_if_held(name) }
}

// A copy that has sheets out waits for its printer, unless the config says that it would wait
// forever. One that has none out leaves if its printer can't go on, or its job has a pause.
fn Spooler.hand_back_if_stuck(edit self, name: Name) {
  claim not @strands_copy(name)
  claim every other: Text {
    if @strands_copy(other) { (old self).strands_copy(other) }
  }

  number = @books.current_jobs[name]
  if not @site.printers.has(name) and @unanswered(name) is not none {
    @take_step(number, :spoil(name))  // Nobody will ever confirm that sheet.
  }

  progress = @books.progress_at(name) else return
  if progress.sent is not none { return }

  // In an earlier release's journal, a held printer may have been given other work.
  is_held = @books.held_for(name) is not none
  job = @books.job(number)
  if not is_held and @site.printers.get(name) is some(printer) and printer.suits(job.order) {
    is_ready = @links.get(name) is some(link) and printer.can_print_now(job.order, link.condition)
    if (is_ready and not job.has_pause) or progress.confirmed > 0 { return }
  }

  @take_step(number, :hand_back(name))
}

// If the config lets a printer finish the copy that it left after all, the copy is that printer's
// again, connected or not. So nothing else lands on it, and it isn't finished somewhere else.
// If its job has a pause, nothing of it may be sent, so the printer stays held.
fn Spooler.take_back_if_able(edit self, name: Name) {
  claim every other: Text {
    if @lacks_own_copy(other) { other != name and (old self).lacks_own_copy(other) }
  }

  claim every other: Text {
    if @strands_copy(other) { (old self).strands_copy(other) }
  }

  open = @books.left_behind_at(name) else return
  job = @books.job(open.job)
  if not job.has_pause and @site.printers[name].suits(job.order) {
    @take_step(open.job, :take_back(name, open.copy_number))
  }
}

fn Spooler.feed(edit self, name: Name) {
  proved require @books.sent_to(name) is none and not @strands_copy(name)
  proved require every other: Text { not @lacks_own_copy(other) }
  claim every other: Text { not @lacks_own_copy(other) }
  claim not @idles(name) and leaves_others(old @books, @books, name)
  claim not @strands_copy(name)
  claim before Spooler.enter(now, entry) { now.is_due(entry) }
  claim before Spooler.send(_, _, message) { message is :sheet(_) }

  // The printer gets one message if a sheet was entered for it, and none otherwise.
  claim if @books.sent_to(name) is none {
    @effects.messages == old @effects.messages
  } else {
    @effects.messages.last() is some(last)
      and last.1 is :sheet(sheet)
      and last.0 == @links[name].connection
      and @is_sheet_at(name, sheet)
      and @effects.messages == old @effects.messages + [last]
  }

  if @books.held_for(name) is not none { return }
  printer = @site.printers[name]
  condition = @links[name].condition
  if not @books.current_jobs.has(name) {
    (next, step) = @next_turn(name) else return
    @take_step(next, step)
    prove @books.current_jobs.get(name) == next and @books.sent_to(name) is none
    prove @is_ready_for(name, @books.job(next).order) and not @books.job(next).has_pause
  }

  number = @books.current_jobs[name]
  paper_tray = printer.tray_for(@books.job(number).order, condition) else return
  output_tray = printer.output_tray_for(number, @books.job(number).last_trays.get(name))
  sent = Feed { ticket: @next_ticket(name), paper_tray, output_tray }
  prove not is_paused_at(@books.job(number), name)
  @losses.note_sent(name, @books.job(number).order.member)
  @take_step(number, :feed(name, sent))
  prove @books.current_jobs.get(name) == number and @books.sent_to(name) == sent
  @send_sheet(name, number, sent)
}

// The job that a free printer is to take a copy of, and the step that takes it.
fn Spooler.next_turn(self, name: Name) -> (JobNumber, Step)? {
  proved require @links.has(name)
    and not @books.current_jobs.has(name)
    and not @books.open_copies.has(name)
  proved require every other: Text { not @lacks_own_copy(other) }
  claim match result {
    some((number, step)) => @is_due(:step(number, step))
      and (step is :begin(at) | :take_over(at, _) and at == name)
      and @books.jobs.get(number) is some(job)
      and job.has_waiting_copy()
      and @is_ready_for(name, job.order)
    none => not @idles(name)
  }

  condition = @links[name].condition
  next = try schedule.next_job(@books, name, @site.printers[name], condition)
  match schedule.copy_to_take_over(@books, @site, name, condition, next) {
    some(left) => (left.job, :take_over(name, left.copy_number))
    none => (next, :begin(name))
  }
}

// A printer may remember a ticket from an earlier folder. If that number were used again and the
// sheet lost, its next hello would seem to confirm the sheet.
fn Spooler.next_ticket(self, name: Str) -> Ticket {
  ticket = @books.last_ticket + 1
  if ticket == @links[name].remembered { ticket + 1 } else { ticket }
}

fn Spooler.send_sheet(edit self, name: Name, number: JobNumber, sent: Feed) {
  proved require @books.jobs.get(number)?.printing.get(name)?.sent == sent
  claim @effects.messages.last() is some(last)
    and last.1 is :sheet(sheet)
    and last.0 == @links[name].connection
    and @is_sheet_at(name, sheet)
    and @effects.messages == old @effects.messages + [last]

  job = @books.job(number)
  progress = job.printing[name]
  sheet = job.next_sheet(name) else panic("the printer has a copy of this job")
  (front, back) = job.order.layout.sides_of(progress.confirmed)
  is_front_color = job.order.is_color_side(front)
  is_back_color = back.map(side => job.order.is_color_side(side))
  var message = protocol.Sheet {
    ticket: sent.ticket,
    job: number,
    document: job.order.document,
    copy_number: progress.number,
    sheet: progress.confirmed + 1,
    sheets: job.order.layout.sheet_count(),
    color: is_front_color or is_back_color == true,
    color_side: lone_color_side(is_front_color, is_back_color),
    paper_tray: sent.paper_tray,
    output_tray: sent.output_tray,
  }

  if job.order.layout.style is :one_up {
    message.front = sheet.front[0]
    message.back = sheet.back.map(places => Page(places[0]))
  } else {
    message.layout = job.order.layout.style
    message.front_pages = sheet.front
    message.back_pages = sheet.back
  }

  @send(@links[name].connection, :sheet(message))
}

table lone_color_side(is_front_color: Bool, is_back_color: Bool?) -> protocol.Face? {
  true  | some(false) => :front
  false | some(true)  => :back
  _     | _           => none
}
