// Hears what printers report, and keeps track of which are connected and in what condition.
//
// A printer has one sheet at a time. So when it jams or goes away, there's no doubt about which
// sheets are out, apart from that one, whose ticket settles it.
part of spooler

// A printer that's connected.
data Link {
  connection: Connection,
  condition: Condition,
  remembered: Ticket,  // the last ticket that it had printed when it said hello
}

fn Spooler.greet(edit self, from: Connection, hello: protocol.Hello) {
  claim if succeeds {
    @links.get(hello.printer) is some(link)
      and link.connection == from
      and link.remembered == hello.last_printed
  }

  claim if succeeds and (old @books).sent_to(hello.printer) is some(sent) {
    is_settled(old @books, @books, hello.printer, came_out: sent.ticket == hello.last_printed)
  }

  if not @site.printers.has(hello.printer) {
    fail Refused { reason: :unknown_printer, message: "the config has no such printer" }
  }

  if @printer_at(from) is not none {
    fail Refused { reason: :out_of_order, message: "this connection has already said hello" }
  }

  for tray in hello.empty_trays { @check_tray(hello.printer, tray) }

  // A printer that restarts can be back before its old connection is seen to be dead.
  if @links.get(hello.printer) is some(other) {
    if other.connection > from {
      fail Refused { reason: :out_of_order, message: "this printer has a newer connection" }
    }

    @effects.to_cut_off.push(other.connection)
  }

  condition = Condition { is_jammed: hello.jammed, empty_trays: Set.of(hello.empty_trays) }
  @links[hello.printer] = Link { connection: from, condition, remembered: hello.last_printed }
  @send(from, :welcome)
  @notice_online(hello.printer)
  if hello.jammed { @notice_jam(hello.printer) }
  for tray in hello.empty_trays { @notice_empty(hello.printer, tray) }

  // Only the printer knows whether a sheet that it never answered for came out.
  sent = @unanswered(hello.printer) else return
  number = @books.current_jobs[hello.printer]
  if sent.ticket == hello.last_printed {
    @confirm_sheet(hello.printer, number)
  } else {
    @lose_sheet(hello.printer, number)
  }
}

fn Spooler.hear_printed(edit self, from: Connection, ticket: Ticket) {
  // A printer's report of its waiting ticket is never turned away.
  claim every name, link in old @links {
    if link.connection == from and (old @books).sent_to(name)?.ticket == ticket {
      succeeds and is_settled(old @books, @books, name, came_out: true)
    }
  }

  name = @sender(from)
  @confirm_sheet(name, @job_of_ticket(name, ticket))
}

fn Spooler.hear_unprintable(edit self, from: Connection, report: protocol.Unprintable) {
  // That sheet is free, and its job is stopped.
  claim every name, link in old @links {
    if link.connection == from and (old @books).sent_to(name)?.ticket == report.ticket {
      succeeds
        and is_settled(old @books, @books, name, came_out: false)
        and (old @books).current_jobs.get(name) is some(number)
        and @books.jobs.get(number)?.stop is not none
    }
  }

  name = @sender(from)
  number = @job_of_ticket(name, report.ticket)
  if not @books.job(number).is_stopped() {
    @take_step(number, :abandon(Failure { printer: name, reason: report.reason }))
  }

  @take_step(number, :spoil(name))
}

// Trouble that's reported with no ticket says nothing about a sheet, which may be on its way.
fn Spooler.hear_jam(edit self, from: Connection, ticket: Ticket?) {
  name = @sender(from)
  if ticket is some(lost) { @lose_sheet(name, @job_of_ticket(name, lost)) }
  @condition_of(name).is_jammed = true
  @notice_jam(name)
}

fn Spooler.hear_cleared(edit self, from: Connection) {
  name = @sender(from)
  @condition_of(name).is_jammed = false
}

fn Spooler.hear_empty(edit self, from: Connection, tray: Name, ticket: Ticket?) {
  name = @sender(from)
  @check_tray(name, tray)
  if ticket is some(unfed) { @take_step(@job_of_ticket(name, unfed), :spoil(name)) }
  @condition_of(name).empty_trays.add(tray)
  @notice_empty(name, tray)
}

fn Spooler.hear_refilled(edit self, from: Connection, tray: Name) {
  name = @sender(from)
  @check_tray(name, tray)
  @condition_of(name).empty_trays.swap_remove(tray)
}

fn Spooler.confirm_sheet(edit self, name: Name, number: JobNumber) {
  @take_step(number, :confirm(name))
  @losses.reset(name)
}

// A lost sheet doesn't cost its member the turn at first. But if it never did, a document that
// always jams would keep its printer for ever.
fn Spooler.lose_sheet(edit self, name: Name, number: JobNumber) {
  proved require @books.current_jobs.get(name) == number

  // At the third, a copy with nothing out leaves the printer, and nobody moves up the line.
  claim if (old @losses).count(name, @books.job(number).order.member) >= 2
      and (old @books).progress_at(name)?.confirmed == 0 {
    not @books.current_jobs.has(name)
  }

  claim identical(@books.turns, (old @books).turns)

  @take_step(number, :spoil(name))
  member = @books.job(number).order.member
  @losses.add(name, member)
  if @losses.count(name, member) < max_losses { return }

  if @books.progress_at(name)?.confirmed == 0 { @take_step(number, :forfeit(name)) }
  @losses.reset(name)
  @notice_losses(name, number)
}

fn Spooler.printer_at(self, connection: Connection) -> Name? {
  for name, link in @links {
    if link.connection == connection { return name }
  }

  none
}

fn Spooler.sender(self, from: Connection) -> Name {
  @printer_at(from)
    else fail Refused { reason: :out_of_order, message: "a printer has to say hello first" }
}

fn Spooler.condition_of(self, name: Str) -> edit Condition { @links[name].condition }

fn Spooler.check_tray(self, name: Name, tray: Str) {
  if not @site.printers[name].paper_trays.has(tray) {
    fail Refused { reason: :unknown_tray, message: "this printer has no paper tray {tray}" }
  }
}

fn Spooler.unanswered(self, name: Str) -> Feed? { @books.progress_at(name)?.sent }

// Refuses any ticket but the one that the printer has to answer for, so a repeat counts for
// nothing.
fn Spooler.job_of_ticket(self, name: Str, ticket: Ticket) -> JobNumber {
  if @unanswered(name)?.ticket != ticket {
    fail Refused { reason: :wrong_ticket, message: "ticket {ticket} isn't waiting for an answer" }
  }

  @books.current_jobs[name]
}

fn Spooler.fleet(self) -> Fleet {
  var conditions = Map<Name, Condition>()
  for name, link in @links { conditions[name] = link.condition }
  Fleet { site: @site, conditions }
}
