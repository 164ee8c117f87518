// Every account and job. They change only by entries, so the entries alone can rebuild them.
import ./job { Feed, Job, OutOfStep, Progress, Step, Ticket }
import ./orders { Credits, Name, Order, Prices, RequestKey }
import ./turns { Turns }

// Jobs are numbered from 1, in the order that they were accepted.
pub type JobNumber = Int

pub data Account { granted: Credits = 0, spent: Credits = 0, reserved: Credits = 0 }

pub fn Account.available(self) -> Int { @granted - @spent - @reserved }

// What was done for a request that had a key.
pub type Outcome = granted(Credits) | accepted(JobNumber)

pub data CopyId { job: JobNumber, copy_number: Int }

pub CopyId is Ordered

pub type Books {
  pub readonly accounts: Map<Text, Account> = Map(),
  pub readonly jobs: Map<JobNumber, Job> = Map(),
  // The job that each busy printer has a copy of.
  pub readonly current_jobs: Map<Text, JobNumber> = Map(),
  // The copy that each printer's latest sheet belongs to, while that copy's next is still to come.
  // Anything else that the printer did would land in the middle of it.
  pub readonly open_copies: Map<Text, CopyId> = Map(),
  // The printers that have ever confirmed a sheet. Any other may be an old one with a new name.
  pub readonly known_printers: Set<Text> = Set(),
  // The copy that a printer took over, if that was its latest turn.
  pub readonly taken_over: Map<Text, CopyId> = Map(),
  // The jobs that have a copy waiting for a printer.
  pub readonly waiting: Set<JobNumber> = Set(),
  pub readonly turns: Turns = Turns.new(),
  pub readonly last_ticket: Ticket = 0,
  // By member and key.
  pub readonly outcomes: Map<(Text, Text), Outcome> = Map(),
}
  claim every number, job in @jobs { number <= @jobs.size and @accounts.has(job.order.member) }
  claim every number in @waiting { @jobs.has(number) }
  claim every number, job in @jobs { @waiting.has(number) == job.has_waiting_copy() }

  // An account shows just what its own jobs have cost and still hold, and is never overdrawn.
  claim every member, account in @accounts {
    account.spent
      == @jobs.values().sum(job => if job.order.member == member { job.charged } else { 0 })
  }
  claim every member, account in @accounts {
    account.reserved
      == @jobs.values().sum(job => if job.order.member == member { job.reserved } else { 0 })
  }
  claim every _, account in @accounts { account.spent + account.reserved <= account.granted }

  // No printer has copies of two jobs at once, and one that has no copy is free.
  claim every number, job in @jobs {
    every printer, _ in job.printing { @current_jobs.get(printer) == number }
  }
  claim every printer, number in @current_jobs {
    @jobs.get(number) is some(job) and job.printing.has(printer)
  }

pub type Entry =
  | grant(Name, Credits)
  | accept(Order, Prices)
  | step(JobNumber, Step)
  | remember(Name, RequestKey, Outcome)

pub type Refusal = unknown_member | too_little_credit(needed: Int, available: Int) | too_much_credit

pub fn Books.new() -> Books { Books {} }

pub fn Books.job(self, number: JobNumber) -> read Job {
  @jobs.get(number) else panic("jobs are never removed")
}

// The copy that the printer is working on.
pub fn Books.progress_at(self, printer: Str) -> read Progress? {
  @job(try @current_jobs.get(printer)).printing.get(printer)
}

// The printer's open copy, if it no longer has it.
pub fn Books.held_for(self, printer: Str) -> CopyId? {
  claim match @open_copies.get(printer) {
    some(kept) if @jobs.get(kept.job)?.printing.get(printer)?.number != kept.copy_number =>
      result == kept
    else => result is none
  }

  open = try @open_copies.get(printer)
  has_it =
    @current_jobs.get(printer) == open.job and @progress_at(printer)?.number == open.copy_number
  if has_it { none } else { open }
}

// A free printer's open copy, if no other printer has it.
pub fn Books.left_behind_at(self, printer: Str) -> CopyId? {
  if @current_jobs.has(printer) { return none }
  open = try @open_copies.get(printer)
  if @is_handed_back(open) { open } else { none }
}

pub fn Books.is_handed_back(self, id: CopyId) -> Bool {
  @jobs.get(id.job) is some(job)
    and job.handed_back.any(progress => progress.number == id.copy_number)
}

// The sheet that the printer hasn't answered for.
pub spec fn Books.sent_to(self, printer: Text) -> Feed? {
  job = try @jobs.get(try @current_jobs.get(printer))
  job.sent_to(printer)
}

pub spec fn Books.account_of(self, member: Text) -> Account {
  @accounts.get(member) else Account {}
}

// What the member owes if the printer confirms its sheet.
pub spec fn Books.owed_at(self, printer: Text, member: Text) -> Int {
  number = @current_jobs.get(printer) else return 0
  job = @jobs.get(number) else return 0
  progress = job.printing.get(printer) else return 0
  if job.order.member == member { job.order.cost_of(progress.confirmed, job.prices) } else { 0 }
}

// The entry's step, if it's a step of one of this member's jobs.
spec fn Books.step_for(self, member: Text, entry: Entry) -> Step? {
  if entry is :step(number, step) and @jobs.get(number)?.order.member == member {
    step
  } else {
    none
  }
}

// A copy is open at a printer from when a sheet of it is confirmed there, until it's finished, a
// later sheet is confirmed elsewhere, or its job is canceled or fails.
spec fn Books.open_copy_after(self, printer: Text, entry: Entry) -> CopyId? {
  open = @open_copies.get(printer)
  match entry {
    :step(number, :confirm(at)) => {
      job = try @jobs.get(number)
      progress = try job.printing.get(at)
      confirmed = CopyId { job: number, copy_number: progress.number }
      goes_on = progress.confirmed + 1 < job.order.layout.sheet_count() and not job.is_stopped()
      if at == printer and goes_on { return confirmed }
      if at == printer or open == confirmed { none } else { open }
    }
    :step(number, :cancel | :abandon(_)) if open?.job == number => none
    else => open
  }
}

pub fn Books.apply(edit self, entry: Entry) {
  claim if fails { identical(self, old self) }

  // A member's spending moves only when a sheet of theirs is confirmed.
  claim if succeeds {
    every member: Text {
      @account_of(member).spent
        == (old self).account_of(member).spent
          + if entry is :step(_, :confirm(printer)) {
            (old self).owed_at(printer, member)
          } else {
            0
          }
    }
  }

  // Their credit moves only by a grant.
  claim if succeeds {
    every member: Text {
      @account_of(member).granted
        == (old self).account_of(member).granted
          + if entry is :grant(to, credits) and to == member { credits } else { 0 }
    }
  }

  // A job takes just the step that was entered, so the claims about its steps hold of the books.
  claim before Job.apply(_, taken) {
    entry is :step(_, step) and taken == step and not Job.apply called
  }

  // A job changes only by its own steps.
  claim every number, was in old @jobs {
    @jobs.get(number) is some(now)
      and (identical(now, was) or (entry is :step(stepped, _) and stepped == number))
  }

  // Only an order adds a job, and that job is just what was ordered.
  claim if succeeds {
    if entry is :accept(order, prices) {
      @jobs.size == (old @jobs).size + 1
        and @jobs.get(@jobs.size) is some(job)
        and job.order == order
        and job.prices == prices
    } else {
      @jobs.size == (old @jobs).size
    }
  }

  // The latest ticket is kept, so that the spooler can give each sheet a higher one.
  claim if succeeds {
    @last_ticket == if entry is :step(_, :feed(_, feed)) { feed.ticket } else { old @last_ticket }
  }

  // Only a pause or a resume begins or ends a pause.
  claim if succeeds and entry is :step(number, step) {
    @jobs.get(number)?.has_pause
      == if step is :pause | :resume { step is :pause } else { (old @jobs).get(number)?.has_pause }
  }

  // A printer that has its turn for a job is then busy with that job.
  claim if succeeds and entry is :step(number, :begin(printer) | :take_over(printer, _)) {
    @current_jobs.get(printer) == number
  }

  // A sheet that didn't come out moves nobody in line, and doesn't move its copy on.
  claim if succeeds and entry is :step(_, :spoil(printer)) {
    identical(@turns, old @turns)
      and if @current_jobs.has(printer) {
        @current_jobs.get(printer) == (old @current_jobs).get(printer)
          and @progress_at(printer)?.confirmed == (old self).progress_at(printer)?.confirmed
      }
  }

  // A forfeit frees the printer, and doesn't give the member their turn back.
  claim if succeeds and entry is :step(_, :forfeit(printer)) {
    identical(@turns, old @turns) and not @current_jobs.has(printer)
  }

  // A sheet waits from when it's fed until it's confirmed or spoiled, whatever else happens.
  claim if succeeds {
    every printer: Text {
      match entry {
        :step(number, :feed(at, feed)) if at == printer =>
          @sent_to(printer) == feed and @current_jobs.get(printer) == number
        :step(_, :confirm(at) | :spoil(at)) if at == printer => @sent_to(printer) is none
        else => @sent_to(printer) == (old self).sent_to(printer)
      }
    }
  }

  // The books know which copy is on top of each printer's output, so nothing need land inside it.
  claim if succeeds {
    every printer: Text {
      @open_copies.get(printer) == (old self).open_copy_after(printer, entry)
    }
  }

  // A printer counts as new until it confirms a sheet, and never again.
  claim if succeeds {
    every printer: Text {
      @known_printers.has(printer)
        == ((old @known_printers).has(printer)
          or (entry is :step(_, :confirm(at)) and at == printer))
    }
  }

  // A copy that was taken over is remembered until the printer's next turn, so that picking it up
  // again isn't a second turn.
  claim if succeeds {
    every printer: Text {
      match entry {
        :step(job, :take_over(at, copy_number)) if at == printer => @taken_over.get(printer)
          == CopyId { job, copy_number }
        :step(_, :begin(at)) if at == printer => not @taken_over.has(printer)
        else => @taken_over.get(printer) == (old @taken_over).get(printer)
      }
    }
  }

  // Beginning a copy or taking one over sends its member behind everyone else at that printer. They
  // go to the front if it's handed back with no sheet out. Nothing else moves anyone, so a forfeit
  // uses up the turn.
  claim if succeeds {
    every printer: Text {
      every member: Text {
        turn = @turns.last_of_member(printer, member)
        match (old self).step_for(member, entry) {
          some(:begin(at) | :take_over(at, _)) if at == printer => every other: Text {
            other == member or @turns.last_of_member(printer, other) < turn
          }
          some(:hand_back(at))
            if at == printer and (old self).progress_at(printer)?.confirmed == 0 => turn == 0
          else => turn == (old @turns).last_of_member(printer, member)
        }
      }
    }
  }

  match entry {
    :grant(member, credits) => @grant(member, credits)
    :accept(order, prices) => @accept(order, prices)
    :step(number, step) => @step(number, step)
    :remember(member, key, outcome) => @outcomes[(member, key)] = outcome
  }
}

// A member's first credit opens their account.
fn Books.grant(edit self, member: Str, credits: Credits) {
  account = @accounts.get(member) else Account {}
  granted = Credits.of(account.granted + credits) else fail Refusal.too_much_credit
  @accounts[member] = Account { ..account, granted }
}

fn Books.accept(edit self, order: Order, prices: Prices) {
  // An order is accepted whenever its member can pay for all of it.
  claim succeeds
    == ((old @accounts).get(order.member) is some(account)
      and order.quote(prices) <= account.available())

  edit account = @accounts.get(order.member) else fail Refusal.unknown_member
  job = Job.new(order, prices)
  if job.reserved > account.available() {
    fail Refusal.too_little_credit(job.reserved, account.available())
  }

  account.reserved += job.reserved
  number = @jobs.size + 1
  @jobs[number] = job
  @waiting.add(number)
}

// Each arm takes the step, and then notes what it means for the printers and their turns.
fn Books.step(edit self, number: JobNumber, step: Step) {
  match step {
    :begin(printer) => {
      @update_job(number, step)
      @turns.record(printer, @jobs[number].order.member, number)
      _ = @taken_over.swap_remove(printer)
    }
    :take_over(printer, copy_number) => {
      @update_job(number, step)
      @turns.record(printer, @jobs[number].order.member, number)
      @taken_over[printer] = CopyId { job: number, copy_number }
    }
    :feed(_, feed) => {
      @update_job(number, step)
      @last_ticket = feed.ticket
    }
    :confirm(printer) => {
      confirmed = CopyId { job: number, copy_number: @progress_of(number, printer).number }
      @update_job(number, step)
      @open_copies.retain((at, open) => at != printer and open != confirmed)
      if @jobs[number].printing.has(printer) { @open_copies[printer] = confirmed }
      @known_printers.add(printer)
    }
    :hand_back(printer) => {
      sheets_out = @progress_of(number, printer).confirmed
      @update_job(number, step)
      if sheets_out == 0 {
        @turns.give_back(printer, @jobs[number].order.member, number)
      }
    }
    :cancel | :abandon(_) => {
      @update_job(number, step)
      @open_copies.retain((_, open) => open.job != number)
    }
    :spoil(_) | :forfeit(_) | :take_back(_, _) | :pause | :resume => @update_job(number, step)
  }
}

fn Books.progress_of(self, number: JobNumber, printer: Str) -> read Progress {
  job = @jobs.get(number) else fail OutOfStep {}
  job.printing.get(printer) else fail OutOfStep {}
}

// The job takes the step, and whatever mirrors the job follows it: its member's account, the
// waiting jobs and the printers' current jobs.
fn Books.update_job(edit self, number: JobNumber, step: Step) {
  // No other job changes.
  claim every other, was in old @jobs {
    @jobs.get(other) is some(now) and (identical(now, was) or other == number)
  }

  // Only a confirmation costs anything.
  claim if succeeds {
    every member: Text {
      @account_of(member).spent
        == (old self).account_of(member).spent
          + if step is :confirm(printer) { (old self).owed_at(printer, member) } else { 0 }
    }
  }

  // After one, the printer keeps its copy just if more of that is to come.
  claim if succeeds and step is :confirm(printer) {
    (old @jobs).get(number) is some(was)
      and was.printing.get(printer) is some(progress)
      and @jobs.get(number) is some(now)
      and now.printing.has(printer)
        == (progress.confirmed + 1 < was.order.layout.sheet_count() and not was.is_stopped())
  }

  edit job = @jobs.get(number) else fail OutOfStep {}
  if step.taker() is some(printer) and @current_jobs.has(printer) { fail OutOfStep {} }

  (was_charged, was_reserved) = (job.charged, job.reserved)
  job.apply(step)
  edit account = @accounts.get(job.order.member) else panic("every job has an account")
  account.reserved += job.reserved - was_reserved
  account.spent += job.charged - was_charged

  if job.has_waiting_copy() { @waiting.add(number) } else { @waiting.swap_remove(number) }
  if step.taker() is some(printer) { @current_jobs[printer] = number }

  // This frees the printers whose copies just ended, and leaves other jobs' printers alone.
  prove every printer, _ in job.printing { @current_jobs.get(printer) == number }
  spec before = @current_jobs
  @current_jobs.retain((printer, current) => current != number or job.printing.has(printer))
  prove every printer, _ in job.printing { @current_jobs.get(printer) == number }
  prove every printer, current in before {
    current == number or @current_jobs.get(printer) == current
  }
}
