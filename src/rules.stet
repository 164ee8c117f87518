// What the spooler may enter in the books, and what it may send. Only claims use this, and it calls
// none of the spooler's code that makes those decisions.
part of spooler

// What a printer says of the sheet that it was sent.
spec type Answer = came_out | did_not_come_out

// None unless the message is this printer's own answer for the sheet that it has now.
spec fn Spooler.answer_of(self, name: Text, from: Connection, message: Incoming) -> Answer? {
  sent = try @books.sent_to(name)
  if @links.get(name)?.connection != from { return none }
  match message {
    :printed(report) if report.ticket == sent.ticket => :came_out
    :unprintable(report) if report.ticket == sent.ticket => :did_not_come_out
    :jammed(report) if report.ticket == sent.ticket => :did_not_come_out
    :empty(report) if report.ticket == sent.ticket => :did_not_come_out
    :hello(hello) if hello.printer == name => if hello.last_printed == sent.ticket {
      :came_out
    } else {
      :did_not_come_out
    }
    else => none
  }
}

// The entries that need a client's word.
spec fn Spooler.is_asked_for(self, entry: Entry, from: Connection, message: Incoming) -> Bool {
  match entry {
    :grant(member, credits) => message is :credit(request)
      and request.member == member
      and request.credits == credits
      and @is_unused(member, request.key)
    :accept(order, prices) => message is :print(request)
      and is_order_of(request, order)
      and @site.prices_for(order) == prices
      and @is_unused(order.member, request.key)
    :remember(member, key, _) => @is_unused(member, key) and match message {
      :credit(request) => request.member == member and request.key == key
      :print(request) => request.member == member and request.key == key
      else => false
    }
    :step(number, :cancel) => message is :cancel(request) and @is_for_own_job(request, number)
    :step(number, :pause) => message is :pause(request) and @is_for_own_job(request, number)
    :step(number, :resume) => message is :resume(request) and @is_for_own_job(request, number)
    :step(number, :abandon(failure)) => message is :unprintable(report)
      and failure.reason == report.reason
      and @answer_of(failure.printer, from, message) is not none
      and @books.current_jobs.get(failure.printer) == number
    :step(_, :confirm(name)) => @answer_of(name, from, message) is some(:came_out)
    :step(_, :spoil(name)) => @answer_of(name, from, message) is some(:did_not_come_out)
    :step(number, :forfeit(name)) => message is :jammed(_) | :hello(_)
      and @links.get(name)?.connection == from
      and @keeps_losing_first_sheet(name, number)
    :step(_, :begin(_) | :feed(_, _) | :hand_back(_) | :take_back(_, _) | :take_over(_, _)) => false
  }
}

spec fn Spooler.keeps_losing_first_sheet(self, name: Text, number: JobNumber) -> Bool {
  job = @books.jobs.get(number) else return false
  job.printing.get(name)?.confirmed == 0 and @losses.count(name, job.order.member) >= 3
}

spec fn Spooler.is_for_own_job(self, request: protocol.OwnJob, number: JobNumber) -> Bool {
  request.job == number and @books.jobs.get(number)?.order.member == request.member
}

spec fn Spooler.is_unused(self, member: Text, key: RequestKey?) -> Bool {
  if key is some(given) { not @books.outcomes.has((member, given)) }
}

spec fn is_order_of(request: protocol.Print, order: Order) -> Bool {
  order.member == request.member
    and order.document == request.document
    and order.copies == request.copies
    and order.paper == request.paper
    and order.is_color == request.color
    and order.layout.is_two_sided == (request.two_sided or request.layout is :booklet)
    and order.layout.style == request.layout
    and pages.parse(request.pages, request.document_pages) returns selection
    and order.layout.pages == selection
    and has_color_pages_of(request, order)
}

spec fn has_color_pages_of(request: protocol.Print, order: Order) -> Bool {
  match request.color_pages {
    some(text) => not request.color
      and pages.parse(text, request.document_pages) returns wanted
      and order.color_pages == wanted
      and order.color_sides == order.layout.sides_with(wanted)
    none => order.color_pages is none and order.color_sides is none
  }
}

// It's true of any job that would be accepted now with the same options, whoever sent it.
spec fn Spooler.is_quote_for(
  self,
  request: protocol.JobOptions,
  report: protocol.QuoteReport,
) -> Bool {
  every print: protocol.Print {
    every order: Order {
      if has_options_of(request, print) and is_order_of(print, order) {
        @site.prices_for(order) is some(prices) and reports.is_true_of_order(order, prices, report)
      }
    }
  }
}

spec fn has_options_of(request: protocol.JobOptions, print: protocol.Print) -> Bool {
  print.document_pages == request.document_pages
    and print.pages == request.pages
    and print.copies == request.copies
    and print.paper == request.paper
    and print.color == request.color
    and print.color_pages == request.color_pages
    and print.two_sided == request.two_sided
    and print.layout == request.layout
}

// The entries that the spooler makes of its own accord. None of them costs anything.
spec fn Spooler.is_due(self, entry: Entry) -> Bool {
  :step(number, step) = entry else return false
  job = @books.jobs.get(number) else return false
  match step {
    :begin(name) => @is_ready_for(name, job.order)
      and not @books.open_copies.has(name)
      and @has_turn(name, job.order.member)
      and (every left: CopyId { not @is_left_for(name, left) })
      and every other: Text { not @lacks_own_copy(other) }
    :take_over(name, copy_number) => @is_left_for(name, CopyId { job: number, copy_number })
      and not @books.open_copies.has(name)
      and (every left: CopyId {
        if @is_left_for(name, left) { number <= left.job }
      })
      and every other: Text { not @lacks_own_copy(other) }
    :feed(name, feed) => @is_ready_for(name, job.order)
      and @is_fit(name, job, feed)
      and not @interrupts(name, number)
      and not is_paused_at(job, name)
    :spoil(name) => not @site.printers.has(name)
    :hand_back(name) => not @is_equipped_for(name, job.order)
      or @interrupts(name, number)
      or is_paused_at(job, name)
      or (job.printing.get(name)?.confirmed == 0 and not @is_ready_for(name, job.order))
    :take_back(name, copy_number) => @lacks_own_copy(name)
      and @books.open_copies.get(name) == CopyId { job: number, copy_number }
    :confirm(_) | :cancel | :abandon(_) | :pause | :resume | :forfeit(_) => false
  }
}

// The job has a pause, and none of this printer's copy is out.
spec fn is_paused_at(job: Job, name: Text) -> Bool {
  job.has_pause and job.printing.get(name)?.confirmed == 0
}

// A sheet of this job at this printer would land in the middle of some other copy.
spec fn Spooler.interrupts(self, name: Text, number: JobNumber) -> Bool {
  open = @books.open_copies.get(name) else return false
  open.job != number or @books.jobs.get(number)?.printing.get(name)?.number != open.copy_number
}

spec fn Spooler.is_equipped_for(self, name: Text, order: Order) -> Bool {
  @site.printers.get(name) is some(printer) and printer.is_equipped_for(order)
}

spec fn Spooler.is_ready_for(self, name: Text, order: Order) -> Bool {
  @site.printers.get(name) is some(printer)
    and @links.get(name) is some(link)
    and printer.is_ready_for(order, link.condition)
}

// Nobody who has a copy that this printer could do now was served by it longer ago.
spec fn Spooler.has_turn(self, name: Text, member: Text) -> Bool {
  every _, job in @books.jobs {
    if job.has_waiting_copy() and @is_ready_for(name, job.order) {
      @books.turns.last_of_member(name, member)
        <= @books.turns.last_of_member(name, job.order.member)
    }
  }
}

// A retired printer left the copy for this new one. Its member may have a turn here, or else this
// very copy was the printer's latest turn.
spec fn Spooler.is_left_for(self, name: Text, left: CopyId) -> Bool {
  link = @links.get(name) else return false
  job = @books.jobs.get(left.job) else return false
  schedule.is_left_for(@books, @site, name, link.condition, left)
    and (@has_turn(name, job.order.member) or @books.taken_over.get(name) == left)
}

// The trays are right, and no earlier sheet's answer could be taken for this one's.
spec fn Spooler.is_fit(self, name: Text, job: Job, feed: Feed) -> Bool {
  @site.printers.get(name) is some(printer)
    and @links.get(name) is some(link)
    and printer.can_draw_from(feed.paper_tray, job.order, link.condition)
    and printer.output_trays.has(feed.output_tray)
    and (if job.last_trays.get(name) is some(last) and printer.output_trays.has(last) {
      feed.output_tray == last
    })
    and feed.ticket > @books.last_ticket
    and feed.ticket != link.remembered
}

// The printer's sheet no longer waits, and its member has paid for it just if it came out.
spec fn is_settled(was: Books, now: Books, name: Text, came_out: Bool) -> Bool {
  now.sent_to(name) is none and every member: Text {
    now.account_of(member).spent
      == was.account_of(member).spent + if came_out { was.owed_at(name, member) } else { 0 }
  }
}

spec fn Spooler.is_caught_up(self) -> Bool {
  every name: Text { not @strands_copy(name) and not @idles(name) }
}

// The printer has a copy that it may not go on with, and that nothing keeps there.
spec fn Spooler.strands_copy(self, name: Text) -> Bool {
  number = @books.current_jobs.get(name) else return false
  job = @books.jobs.get(number) else return false
  not @site.printers.has(name)
    or (job.sent_to(name) is none
      and (not @is_equipped_for(name, job.order)
        or @interrupts(name, number)
        or is_paused_at(job, name)))
}

// The printer could finish the copy on top of its output, but doesn't have it. If any copy were
// begun now, it might land on that one, or take it elsewhere.
spec fn Spooler.lacks_own_copy(self, name: Text) -> Bool {
  open = @books.open_copies.get(name) else return false
  job = @books.jobs.get(open.job) else return false
  @is_equipped_for(name, job.order)
    and not job.has_pause
    and not @books.current_jobs.has(name)
    and any progress in job.handed_back { progress.number == open.copy_number }
}

// The printer has no sheet, though there's one that it could print.
spec fn Spooler.idles(self, name: Text) -> Bool {
  @books.sent_to(name) is none and any number, job in @books.jobs {
    @is_ready_for(name, job.order) and match @books.current_jobs.get(name) {
      some(own) => own == number and not @interrupts(name, number)
      none => job.has_waiting_copy() and not @books.open_copies.has(name)
    }
  }
}

// No other printer has gained or lost a copy or a sheet, and there's no new work for one.
spec fn leaves_others(was: Books, now: Books, name: Text) -> Bool {
  (every other: Text {
    other == name
      or (now.current_jobs.get(other) == was.current_jobs.get(other)
        and now.sent_to(other) == was.sent_to(other)
        and now.open_copies.get(other) == was.open_copies.get(other)
        and now.progress_at(other)?.number == was.progress_at(other)?.number
        and now.progress_at(other)?.confirmed == was.progress_at(other)?.confirmed)
  })
    and every number, job in now.jobs {
      was.jobs.get(number) is some(earlier)
        and job.order == earlier.order
        and job.has_pause == earlier.has_pause
        and (if job.has_waiting_copy() { earlier.has_waiting_copy() })
    }
}

// Feeding one printer can't undo what was done for another.
proof fn others_stay_caught_up(was: Spooler, now: Spooler, name: Text, other: Text) {
  require identical(now.site, was.site), identical(now.links, was.links)
  require leaves_others(was.books, now.books, name), other != name
  claim if now.idles(other) { was.idles(other) }
  claim if now.strands_copy(other) { was.strands_copy(other) }
}

spec fn Spooler.may_send(self, to: Connection, message: Outgoing) -> Bool {
  match message {
    :sheet(sheet) => any name, link in @links {
      link.connection == to and @is_sheet_at(name, sheet)
    }
    :job(report) => reports.is_true_of_job(@books, report)
    :account(report) => reports.is_true_of_account(@books, report)
    :quote(_) | :welcome | :refused(_) => true
  }
}

// The message describes the very sheet that this printer's confirmation would be charged for.
spec fn Spooler.is_sheet_at(self, name: Text, message: protocol.Sheet) -> Bool {
  job = @books.jobs.get(message.job) else return false
  progress = job.printing.get(name) else return false
  sent = progress.sent else return false
  sheet = job.next_sheet(name) else return false
  message.ticket == sent.ticket
    and message.paper_tray == sent.paper_tray
    and message.output_tray == sent.output_tray
    and message.document == job.order.document
    and has_colors_of(job.order, progress.confirmed, message)
    and price_as_sent(message, job.prices) == job.order.cost_of(progress.confirmed, job.prices)
    and message.copy_number == progress.number
    and message.sheet == progress.confirmed + 1
    and message.sheets == job.order.layout.sheet_count()
    and has_pages_of(sheet, job.order.layout.style, message)
}

spec fn has_colors_of(order: Order, index: Int, message: protocol.Sheet) -> Bool {
  (front, back) = order.layout.sides_of(index)
  is_front_color = order.has_color_on(front)
  match back {
    some(side) if order.has_color_on(side) != is_front_color =>
      message.color and message.color_side is some(face) and (face is :front) == is_front_color
    else => message.color == is_front_color and message.color_side is none
  }
}

// What a sheet should cost, going by nothing but what its printer was told.
spec fn price_as_sent(message: protocol.Sheet, prices: orders.Prices) -> Int {
  sides = if message.back is none and message.back_pages is none { 1 } else { 2 }
  in_color = if not message.color { 0 } else if message.color_side is none { sides } else { 1 }
  in_color * prices.color + (sides - in_color) * prices.mono
}

// Older adapters know only `front` and `back`.
spec fn has_pages_of(sheet: layout.Sheet, style: layout.Style, message: protocol.Sheet) -> Bool {
  if style is :one_up {
    message.front == sheet.front.first()
      and message.back == sheet.back?.first()
      and message.layout is none
      and message.front_pages is none
      and message.back_pages is none
  } else {
    message.layout == style
      and message.front_pages == sheet.front
      and message.back_pages == sheet.back
      and message.front is none
      and message.back is none
  }
}

// The member that a request is made for.
spec fn member_in(request: Incoming) -> Name? {
  match request {
    :credit(credit) => credit.member
    :print(print) => print.member
    :status(status) => status.member
    :cancel(own) | :pause(own) | :resume(own) | :wait(own) => own.member
    else => none
  }
}
