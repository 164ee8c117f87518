// Turns each message from a client into entries for the books and messages to send. It uses no
// ports, so all waiting, saving and sending is left to its caller.
part feeding, hearing, notices, rules

import json
import system
import ./books { Books, CopyId, Entry, JobNumber, Outcome }
import ./holdups { Fleet }
import ./job { Failure, Feed, Job, OutOfStep, Step, Ticket }
import ./layout
import ./losses { Losses, max_losses }
import ./orders { Name, Order, RequestKey }
import ./pages
import ./protocol { Incoming, Outgoing, Refused }
import ./reports
import ./requests
import ./schedule
import ./sheets
import ./site { Condition, Site }
import ./waiters { Waiters }

// Identifies one client's connection. A later one has a higher number.
pub type Connection = Int

pub data Effects {
  entries: List<Entry> = [],
  messages: List<(Connection, Outgoing)> = [],
  // Printers' old connections. They end before the messages are sent, and hear nothing more.
  to_cut_off: List<Connection> = [],
  // Members who were refused a wait. They end after the messages, and can still read them all.
  to_close: List<Connection> = [],
  notices: List<LogLine> = [],  // for whoever looks after the printers
}

pub type Spooler {
  site: Site,
  pub readonly books: Books,
  links: Map<Name, Link> = Map(),
  losses: Losses = Losses.new(),
  waiters: Waiters,
  // Each printer that the log has said is held, with the copy that it's held for.
  noticed_holds: Set<(Name, CopyId)> = Set(),
  effects: Effects = Effects {},
}
  // A connection speaks for one printer at most.
  claim every name, link in @links {
    every other_name, other in @links { other.connection != link.connection or other_name == name }
  }

// This has effects if the books have copies at printers that the site no longer has.
pub fn Spooler.new(
  take site: Site,
  take books: Books,
  max_open_files: Size = system.no_limit,
) -> Spooler {
  claim before Spooler.enter(now, entry) { now.is_due(entry) }
  claim result.is_caught_up()

  var spooler = Spooler { site, books, waiters: Waiters.new(max_open_files) }
  spooler.feed_printers()
  spooler
}

// Returns all that has to be done for the calls since the last time.
pub fn Spooler.take_effects(edit self) -> Effects {
  claim result == old @effects and @effects == Effects {}

  replace(edit @effects, Effects {})
}

pub fn Spooler.receive(edit self, from: Connection, line: [u8]) {
  // Nothing is charged, granted, ordered, stopped, paused or resumed unless this line calls for it.
  claim before Spooler.enter(now, entry) {
    now.is_due(entry) or any decode(read_line) returned message {
      read_line == line and now.is_asked_for(entry, from, message)
    }
  }

  claim before Spooler.send(_, to, answer) {
    if answer is :refused(_) { to == from }
  }

  claim @is_caught_up()

  @handle(from, decode(line)) catch Refused(refused) {
    // A member who stayed connected would use up as much room as one who waits.
    if refused.reason is :too_many_waits and @printer_at(from) is none {
      @effects.to_close.push(from)
    }

    @send(from, :refused(refused))
  }

  @feed_printers()
  @tell_waiters()
}

// A printer that goes away keeps its copy, and goes on with it when it's back.
pub fn Spooler.disconnect(edit self, connection: Connection) {
  @waiters.forget(connection)
  name = @printer_at(connection) else return
  _ = @links.swap_remove(name)
  @notice_offline(name)
}

fn decode(line: [u8]) -> Incoming {
  json.decode_strict<Incoming>(line) catch e { fail Refused { reason: :malformed, message: "{e}" } }
}

fn Spooler.handle(edit self, from: Connection, message: Incoming) {
  claim if fails { identical(self, old self) }
  claim before Spooler.enter(now, entry) { now.is_asked_for(entry, from, message) }

  // No request is carried out twice over.
  claim @books.jobs.size <= (old @books).jobs.size + 1
  claim every member: Text {
    added = @books.account_of(member).granted - (old @books).account_of(member).granted
    added == 0 or (message is :credit(request) and added == request.credits)
  }

  // An answer goes to whoever asked, and is about the member that they named.
  claim before Spooler.send(now, to, answer) {
    to == from and match answer {
      :account(report) => member_in(message) == report.member
      :job(report) => now.books.jobs.get(report.job) is some(job)
        and member_in(message) == job.order.member
        and if message is :wait(request) { report.job == request.job and job.has_ended() }
        and if message is :pause(request) {
          report.job == request.job and report.state is not :waiting | :printing
        }
        and if message is :resume(request) {
          report.job == request.job and report.state is not :pausing | :paused
        }
      :quote(report) => message is :quote(request) and now.is_quote_for(request, report)
      :welcome => message is :hello(_)
      :sheet(_) | :refused(_) => false
    }
  }

  claim every connection: Connection {
    every number: JobNumber {
      if @waiters.has(connection, number) and not (old @waiters).has(connection, number) {
        message is :wait(request)
          and (connection, number) == (from, request.job)
          and @books.jobs.get(number)?.order.member == request.member
      }
    }
  }

  match message {
    :credit(credit) => {
      @grant(credit)
      @send_account(from, credit.member)
    }
    :print(request) => {
      number = @accept(request)
      @send_job(from, number)
    }
    :quote(request) => @send(from, :quote(@quote(request)))
    :status(status) => @send_account(from, status.member)
    :cancel(request) => {
      job = @own_job(request)
      if not job.is_stopped() and not job.has_ended() { @take_step(request.job, :cancel) }
      @send_job(from, request.job)
    }
    :pause(request) => {
      @set_pause(request, true)
      @send_job(from, request.job)
    }
    :resume(request) => {
      @set_pause(request, false)
      @send_job(from, request.job)
    }
    :wait(request) => @wait(from, request)
    :hello(hello) => @greet(from, hello)
    :printed(report) => @hear_printed(from, report.ticket)
    :unprintable(report) => @hear_unprintable(from, report)
    :jammed(report) => @hear_jam(from, report.ticket)
    :cleared => @hear_cleared(from)
    :empty(report) => @hear_empty(from, report.tray, report.ticket)
    :refilled(report) => @hear_refilled(from, report.tray)
  }
}

fn Spooler.grant(edit self, request: protocol.Credit) {
  if @earlier_outcome(request.member, request.key) is some(outcome) {
    if outcome != :granted(request.credits) { fail key_reused() }
    return
  }

  @enter(:grant(request.member, request.credits))
  if request.key is some(key) {
    @enter(:remember(request.member, key, :granted(request.credits)))
  }
}

fn Spooler.accept(edit self, request: protocol.Print) -> JobNumber {
  order = requests.order_for(request)
  if @earlier_outcome(request.member, request.key) is some(outcome) {
    if outcome is :accepted(number) and @books.job(number).order == order { return number }
    fail key_reused()
  }

  @enter(:accept(order, @prices_for(order)))
  number = @books.jobs.size
  if request.key is some(key) { @enter(:remember(request.member, key, :accepted(number))) }
  number
}

fn Spooler.quote(self, options: protocol.JobOptions) -> protocol.QuoteReport {
  claim if succeeds { @is_quote_for(options, result) }

  order = requests.order_to_quote(options)
  reports.of_order(order, @prices_for(order))
}

fn Spooler.prices_for(self, order: Order) -> orders.Prices {
  needs = if order.layout.style is :one_up { "paper, color" } else { "paper, color, layout" }
  @site.prices_for(order) else fail Refused {
    reason: :no_suitable_printer,
    message: "no printer here has that {needs} and number of sides",
  }
}

fn Spooler.earlier_outcome(self, member: Text, key: RequestKey?) -> Outcome? {
  @books.outcomes.get((member, try key))
}

fn key_reused() -> Refused {
  Refused { reason: :key_reused, message: "that key was already used for a different request" }
}

fn Spooler.own_job(self, request: protocol.OwnJob) -> read Job {
  claim if succeeds { result.order.member == request.member }

  if @books.jobs.get(request.job) is some(job) and job.order.member == request.member { return job }
  fail Refused { reason: :unknown_job, message: "that member has no job {request.job}" }
}

fn Spooler.set_pause(edit self, request: protocol.OwnJob, has_pause: Bool) {
  if @own_job(request).can_set_pause(has_pause) {
    @take_step(request.job, if has_pause { :pause } else { :resume })
  }
}

fn Spooler.wait(edit self, from: Connection, request: protocol.OwnJob) {
  if @own_job(request).has_ended() { return @send_job(from, request.job) }
  @waiters.add(from, request.job) catch _ {
    fail Refused {
      reason: :too_many_waits,
      message: "{@waiters.room} connections are already waiting, so ask for a status",
    }
  }
}

fn Spooler.tell_waiters(edit self) {
  // Nobody is told too soon, or left waiting for a job that has ended.
  claim before Spooler.send_job(now, to, number) {
    (old @waiters).has(to, number) and now.books.job(number).has_ended()
  }

  claim every connection: Connection {
    every number, job in @books.jobs {
      if @waiters.has(connection, number) { not job.has_ended() }
    }
  }

  for (connection, number) in @waiters.take_ended(@books) { @send_job(connection, number) }
}

fn Spooler.send_job(edit self, to: Connection, number: JobNumber) {
  @send(to, :job(reports.of_job(@books, number, @fleet())))
}

fn Spooler.send_account(edit self, to: Connection, member: Str) {
  report = reports.of_account(@books, member, @fleet()) else fail explain(:unknown_member)
  @send(to, :account(report))
}

fn Spooler.send(edit self, to: Connection, take message: Outgoing) {
  proved require @may_send(to, message)

  @effects.messages.push((to, message))
}

// Every change to the books goes through here, so that it's also saved.
fn Spooler.enter(edit self, take entry: Entry) {
  claim if succeeds { @effects.entries == old @effects.entries + [old entry] }
  claim if fails { identical(self, old self) }

  @books.apply(entry) catch e {
    match e {
      books.Refusal(refusal) => fail explain(refusal)
      OutOfStep(_) => panic("the spooler only takes steps that a job is ready for")
    }
  }

  @effects.entries.push(entry)
}

fn Spooler.take_step(edit self, number: JobNumber, take step: Step) {
  claim if old step is :begin(name) | :take_over(name, _) | :feed(name, _) {
    leaves_others(old @books, @books, name)
  }

  claim if old step is :begin(_) | :feed(_, _) | :take_back(_, _) | :take_over(_, _) {
    every other: Text {
      if @lacks_own_copy(other) { (old self).lacks_own_copy(other) }
    }
  }

  @enter(:step(number, step)) catch _ { panic("only grants and new jobs can be refused") }
}

fn explain(refusal: books.Refusal) -> Refused {
  match refusal {
    :unknown_member => Refused { reason: :unknown_member, message: "that member has no account" }
    :too_little_credit(needed, available) => Refused {
      reason: :too_little_credit,
      message: "the job needs {needed.with_noun("credit", "credits")}, with {available} available",
    }
    :too_much_credit => Refused {
      reason: :too_much_credit,
      message: "the account can't hold that much",
    }
  }
}
