// Moves copies to and from printers, and sends each printer its next sheet.
part of spooler

// Printers that are free at the same moment are offered work in the config's order.
fn Spooler.feed_printers(edit self) {
  claim @is_caught_up()

  busy = @books.current_jobs.keys()
  for at, name in busy {
    invariant every other: Text {
      if @strands_copy(other) { busy[at..].has(other) }
    }

    @hand_back_if_stuck(name)
  }

  names = @site.printers.keys()
  for at, name in names {
    invariant every other: Text { not @strands_copy(other) }
    invariant every other: Text {
      if @lacks_own_copy(other) { names[at..].has(other) }
    }

    @take_back_if_able(name)
  }

  for at, name in names {
    invariant every other: Text { not @strands_copy(other) }
    invariant every other: Text { not @lacks_own_copy(other) }
    invariant every other: Text {
      if @idles(other) { names[at..].has(other) }
    }

    spec was = self
    if @links.has(name) and @unanswered(name) is none { @feed(name) }
    prove every other: Text {
      if other != name {
        (if @idles(other) { was.idles(other) })
          and (if @strands_copy(other) { was.strands_copy(other) })
      }
    } by {
      if other != name { others_stay_caught_up(was, self, name, other) }
    }
  }

  for name in names { @notice_if_held(name) }
}

// A copy stays with a sheet that hasn't been answered for, unless its printer has been retired.
fn Spooler.hand_back_if_stuck(edit self, name: Name) {
  claim not @strands_copy(name)
  claim every other: Text {
    if @strands_copy(other) { (old self).strands_copy(other) }
  }

  number = @books.current_jobs[name]
  if not @site.printers.has(name) and @unanswered(name) is not none {
    @take_step(number, :spoil(name))  // Nobody will ever confirm that sheet.
  }

  progress = @books.progress_at(name) else return
  if progress.sent is none and @must_leave(name, @books.job(number), progress.confirmed) {
    @take_step(number, :hand_back(name))
  }
}

// The three reasons for an unfinished copy to leave its printer. Otherwise it waits out any trouble
// there, so that it ends up in one piece. `lose_sheet` deals with a first sheet that keeps jamming.
fn Spooler.must_leave(self, name: Name, job: Job, sheets_out: Size) -> Bool {
  claim result
    == (not @is_equipped_for(name, job.order)
      or @books.held_for(name) is not none
      or (sheets_out == 0 and (job.has_pause or not @is_ready_for(name, job.order))))

  is_unsuited = not @suits(name, job.order)
  is_held = @books.held_for(name) is not none  // An earlier release gave held printers other work.
  cannot_start = sheets_out == 0 and (job.has_pause or not @can_print_now(name, job.order))
  is_unsuited or is_held or cannot_start
}

// False if the printer has been retired.
fn Spooler.suits(self, name: Name, order: Order) -> Bool {
  @site.printers.get(name) is some(printer) and printer.suits(order)
}

// False if the printer has been retired, or is offline.
fn Spooler.can_print_now(self, name: Name, order: Order) -> Bool {
  @site.printers.get(name) is some(printer)
    and @links.get(name) is some(link)
    and printer.can_print_now(order, link.condition)
}

// If the config lets a printer finish the copy that it left after all, the copy is that printer's
// again, connected or not. So nothing else lands on it, and it isn't finished somewhere else.
// If its job has a pause, nothing of it may be sent, so the printer stays held.
fn Spooler.take_back_if_able(edit self, name: Name) {
  claim every other: Text {
    if @lacks_own_copy(other) { other != name and (old self).lacks_own_copy(other) }
  }

  claim every other: Text {
    if @strands_copy(other) { (old self).strands_copy(other) }
  }

  open = @books.left_behind_at(name) else return
  job = @books.job(open.job)
  if not job.has_pause and @suits(name, job.order) {
    @take_step(open.job, :take_back(name, open.copy_number))
  }
}

fn Spooler.feed(edit self, name: Name) {
  proved require @books.sent_to(name) is none and not @strands_copy(name)
  proved require every other: Text { not @lacks_own_copy(other) }
  claim every other: Text { not @lacks_own_copy(other) }
  claim not @idles(name) and leaves_others(old @books, @books, name)
  claim not @strands_copy(name)
  claim before Spooler.enter(now, entry) { now.is_due(entry) }
  claim before Spooler.send(_, _, message) { message is :sheet(_) }

  // The printer gets one message if a sheet was entered for it, and none otherwise.
  claim if @books.sent_to(name) is none {
    @effects.messages == old @effects.messages
  } else {
    @effects.messages.last() is some(last)
      and last.1 is :sheet(sheet)
      and last.0 == @links[name].connection
      and @is_sheet_at(name, sheet)
      and @effects.messages == old @effects.messages + [last]
  }

  if @books.held_for(name) is not none { return }
  printer = @site.printers[name]
  condition = @links[name].condition
  if not @books.current_jobs.has(name) {
    (next, step) = @next_turn(name) else return
    @take_step(next, step)
    prove @books.current_jobs.get(name) == next and @books.sent_to(name) is none
    prove @is_ready_for(name, @books.job(next).order) and not @books.job(next).has_pause
  }

  number = @books.current_jobs[name]
  paper_tray = printer.tray_for(@books.job(number).order, condition) else return
  output_tray = printer.output_tray_for(number, @books.job(number).last_trays.get(name))
  sent = Feed { ticket: @next_ticket(name), paper_tray, output_tray }
  prove not is_paused_at(@books.job(number), name)
  @losses.note_sent(name, @books.job(number).order.member)
  @take_step(number, :feed(name, sent))
  prove @books.current_jobs.get(name) == number and @books.sent_to(name) == sent
  @send_sheet(name, number, sent)
}

// The job that a free printer is to take a copy of, and the step that takes it.
fn Spooler.next_turn(self, name: Name) -> (JobNumber, Step)? {
  proved require @links.has(name)
    and not @books.current_jobs.has(name)
    and not @books.open_copies.has(name)
  proved require every other: Text { not @lacks_own_copy(other) }
  claim match result {
    some((number, step)) => @is_due(:step(number, step))
      and (step is :begin(at) | :take_over(at, _) and at == name)
      and @books.jobs.get(number) is some(job)
      and job.has_waiting_copy()
      and @is_ready_for(name, job.order)
    none => not @idles(name)
  }

  condition = @links[name].condition
  next = try schedule.next_job(@books, name, @site.printers[name], condition)
  match schedule.copy_to_take_over(@books, @site, name, condition, next) {
    some(left) => (left.job, :take_over(name, left.copy_number))
    none => (next, :begin(name))
  }
}

// A printer may remember a ticket from an earlier folder. If that number were used again and the
// sheet lost, its next hello would seem to confirm the sheet.
fn Spooler.next_ticket(self, name: Str) -> Ticket {
  ticket = @books.last_ticket + 1
  if ticket == @links[name].remembered { ticket + 1 } else { ticket }
}

fn Spooler.send_sheet(edit self, name: Name, number: JobNumber, sent: Feed) {
  proved require @books.jobs.get(number)?.printing.get(name)?.sent == sent
  claim @effects.messages.last() is some(last)
    and last.1 is :sheet(sheet)
    and last.0 == @links[name].connection
    and @is_sheet_at(name, sheet)
    and @effects.messages == old @effects.messages + [last]

  @send(@links[name].connection, :sheet(sheets.message_for(number, @books.job(number), name, sent)))
}
