// One job's progress and its money, from when it's accepted until its last sheet.
import ./layout { Sheet }
import ./orders { Credits, Name, Order, Prices }

// Identifies one attempt to print one sheet.
pub type Ticket = Int

// The order to print one sheet.
pub data Feed { ticket: Ticket, paper_tray: Name, output_tray: Name }

// A copy that has been begun.
pub data Progress {
  number: Int,          // counting from 1
  confirmed: Size = 0,  // how many sheets are out, which is also the index of the next one
  sent: Feed? = none,   // the next sheet, while the printer hasn't answered for it
}

// A printer's word that it can never print one of a job's sheets.
pub data Failure { printer: Name, reason: FailureReason }

pub type FailureReason = Text where 1 <= it.size <= 200, "must be 1 to 200 bytes"

// Why no more of a job's sheets are to be sent.
pub type Stop = canceled | failed(Failure)

pub type Job {
  pub readonly order: Order,
  pub readonly prices: Prices,
  pub readonly begun: Size = 0,
  pub readonly finished: Size = 0,
  // The copy that each printer is working on.
  pub readonly printing: Map<Text, Progress> = Map(),
  // Copies that a printer began and gave up.
  pub readonly handed_back: List<Progress> = [],
  // How many of the job's sheets are in each printer's output trays.
  pub readonly piles: Map<(Text, Text), Size> = Map(),
  // The output tray of the job's latest sheet at each printer.
  pub readonly last_trays: Map<Text, Name> = Map(),
  pub readonly stop: Stop? = none,
  // From a pause until a resume. It makes no difference once the job is stopped or done.
  pub readonly has_pause: Bool = false,
  pub readonly charged: Credits = 0,
  pub readonly reserved: Credits,
}
  claim @begun <= @order.copies
  claim every _, progress in @printing { progress.confirmed < @order.layout.sheet_count() }
  claim every progress in @handed_back {
    progress.confirmed < @order.layout.sheet_count() and progress.sent is none
  }

  // Until it's stopped, each copy that was begun is finished, at a printer or handed back.
  claim @finished + @printing.size + @handed_back.size <= @begun
  claim @is_stopped() or @finished + @printing.size + @handed_back.size == @begun

  // No two unfinished copies have the same number.
  claim every number: Int {
    @printing.values().count(progress => progress.number == number)
        + @handed_back.count(progress => progress.number == number)
      <= if 1 <= number <= @begun { 1 } else { 0 }
  }

  // Exactly the sheets that may still come out are reserved. After a stop, those are the sheets
  // that had already been sent.
  claim if not @is_stopped() {
    @reserved
      == (@order.copies - @begun) * @order.cost_from(0, @prices)
        + cost_left(@order, @prices, @printing.values())
        + cost_left(@order, @prices, @handed_back)
  }
  claim if @is_stopped() {
    @reserved == @printing.values().sum(progress => @order.cost_of(progress.confirmed, @prices))
  }
  claim if @is_stopped() {
    every _, progress in @printing { progress.sent is not none }
  }

  // However often it jams, a job never costs more than its quote, and a whole one costs just that.
  claim @charged + @reserved <= @order.quote(@prices)
  claim @is_stopped() or @charged + @reserved == @order.quote(@prices)

spec fn cost_left(order: Order, prices: Prices, copies: [Progress]) -> Int {
  copies.sum(progress => order.cost_from(progress.confirmed, prices))
}

// Everything that can happen to a job. A name is that of the printer where it happens.
pub type Step =
  | begin(Name)                        // it takes the next copy
  | feed(Name, Feed)                   // it's sent its copy's next sheet
  | confirm(Name)                      // that sheet came out
  | spoil(Name)                        // that sheet didn't come out, and has to be sent again
  | hand_back(Name)                    // it gives up its copy, for any printer to go on with
  | cancel                             // no more sheets are to be sent
  | take_back(Name, copy_number: Int)  // it goes on with a copy that it had given up
  | abandon(Failure)                   // like a cancel, but because a sheet can't be printed
  | pause                              // no printer is to take a copy, or to start on one
  | resume                             // the pause is over
  | forfeit(Name)                      // it gives up a copy whose first sheet it keeps losing
  | take_over(Name, copy_number: Int)  // it goes on with a copy that a retired printer left

// The printer that gets a copy by this step.
pub fn Step.taker(self) -> read Name? {
  if self is :begin(printer) | :take_back(printer, _) | :take_over(printer, _) {
    printer
  } else {
    none
  }
}

// The step makes no sense for the job as it stands.
pub data OutOfStep {}

pub fn Job.new(take order: Order, prices: Prices) -> Job {
  claim result.order == order and result.prices == prices and not result.is_stopped()
  claim result.begun == 0 and result.charged == 0 and result.piles.is_empty()
  claim not result.has_pause

  reserved = order.quote(prices)
  Job { order, prices, reserved }
}

pub fn Job.is_stopped(self) -> Bool { @stop is not none }

// Some copy that's still wanted is neither finished nor at a printer.
fn Job.has_copy_left(self) -> Bool {
  not @is_stopped() and (@begun < @order.copies or not @handed_back.is_empty())
}

pub fn Job.has_waiting_copy(self) -> Bool {
  claim result
    == (not @is_stopped() and not @has_pause and @finished + @printing.size < @order.copies)

  @has_copy_left() and not @has_pause
}

// It has copies to go and no pause, and no printer has any of them.
pub fn Job.is_waiting(self) -> Bool {
  claim result
    == (@stop is none and not @has_pause and @printing.is_empty() and @finished < @order.copies)

  @has_waiting_copy() and @printing.is_empty()
}

pub fn Job.has_ended(self) -> Bool {
  claim if result { @reserved == 0 }
  claim result == if @is_stopped() { @printing.is_empty() } else { @finished == @order.copies }

  not @has_copy_left() and @printing.is_empty()
}

// The credit that was reserved for this job and has gone back to its member.
pub fn Job.returned(self) -> Int { @order.quote(@prices) - @charged - @reserved }

// The first unconfirmed sheet of the printer's copy.
pub fn Job.next_sheet(self, printer: Str) -> Sheet? {
  claim result == @printing.get(printer).map(progress => @order.layout.sheet(progress.confirmed))

  progress = try @printing.get(printer)
  @order.layout.sheet(progress.confirmed)
}

// The sheet that the printer hasn't answered for.
pub spec fn Job.sent_to(self, printer: Text) -> Feed? { @printing.get(printer)?.sent }

spec fn Job.is_finished_by(self, step: Step) -> Bool {
  step is :confirm(printer) and @printing.get(printer)?.confirmed == @order.layout.sheet_count() - 1
}

spec fn Job.sheets_in(self, tray: (Text, Text)) -> Int { @piles.get(tray) else 0 }

spec fn Job.lands_in(self, step: Step, tray: (Text, Text)) -> Bool {
  step is :confirm(printer)
    and @printing.get(printer)?.sent is some(sent)
    and tray.0 == printer
    and tray.1 == sent.output_tray
}

pub fn Job.apply(edit self, step: Step) {
  claim if fails { identical(self, old self) }
  claim @order == old @order and @prices == old @prices
  claim @charged + @reserved <= old @charged + old @reserved
  claim every printer, _ in @printing {
    (old @printing).has(printer)
      or (step is :begin(taker) | :take_back(taker, _) | :take_over(taker, _) and taker == printer)
  }

  // A copy moves on by one sheet at each confirmation, and never otherwise. It stays at its printer
  // until it's finished, stopped or handed back.
  claim if succeeds {
    every printer, was in old @printing {
      out = was.confirmed + if step is :confirm(at) and at == printer { 1 } else { 0 }
      match @printing.get(printer) {
        some(now) => now.number == was.number and now.confirmed == out
        none => out == @order.layout.sheet_count()
          or @is_stopped()
          or (step is :hand_back(at) | :forfeit(at) and at == printer)
      }
    }
  }

  // A copy that's handed back keeps its number and its progress. A new one gets the next number,
  // and starts at its first sheet.
  claim if succeeds {
    match step {
      :hand_back(printer) | :forfeit(printer) => @handed_back
          == old @handed_back + [(old @printing)[printer]]
        and not @printing.has(printer)
        and @begun == old @begun
      :begin(printer) => @printing.get(printer) is some(taken)
        and if (old @handed_back).is_empty() {
          taken.number == @begun and taken.confirmed == 0 and @begun == old @begun + 1
        } else {
          old @handed_back == @handed_back + [taken] and @begun == old @begun
        }
      :take_back(printer, copy_number) | :take_over(printer, copy_number) => @printing.get(printer)
          is some(taken)
        and taken.number == copy_number
        and (old @handed_back).has(taken)
        and (every progress in @handed_back { (old @handed_back).has(progress) })
        and @begun == old @begun
      else => @handed_back == old @handed_back and @begun == old @begun
    }
  }

  // A copy counts as finished when its last sheet is confirmed, and at no other time.
  claim if succeeds {
    @finished == old @finished + if (old self).is_finished_by(step) { 1 } else { 0 }
  }

  // The first cancel or failure stands, and no sheet is sent after it.
  claim if succeeds {
    match step {
      :cancel => old @stop is none and @stop is some(:canceled)
      :abandon(failure) => old @stop is none and @stop is some(:failed(kept)) and kept == failure
      :feed(_, _) => old @stop is none and @stop is none
      else => @stop == old @stop
    }
  }

  // A pause or a resume changes nothing else, and no other step begins or ends a pause.
  claim if succeeds {
    if step is :pause | :resume {
      identical(self, Job { ..old self, has_pause: step is :pause })
    } else {
      @has_pause == old @has_pause
    }
  }

  // With a pause, the only sheets that are sent are the rest of a half-printed copy.
  claim if succeeds and old @has_pause {
    match step {
      :begin(_) | :take_back(_, _) | :take_over(_, _) => false
      :feed(printer, _) => @printing.get(printer) is some(progress) and progress.confirmed > 0
      else => true
    }
  }

  // Once a job is paused, no printer gets any of it and it costs nothing more.
  claim if old @has_pause and (old @printing).is_empty() {
    @printing.is_empty() and @charged == old @charged
  }

  // A sheet that's sent is answered for once, and no other is sent to its printer meanwhile.
  claim if succeeds {
    every printer: Text {
      was = (old self).sent_to(printer)
      now = @sent_to(printer)
      match step {
        :feed(at, feed) if at == printer => was is none and now == feed
        :confirm(at) | :spoil(at) if at == printer => was is not none and now is none
        else => now == was
      }
    }
  }

  // Only a confirmation costs anything, and it costs the sheet that was sent.
  claim if succeeds {
    if step is :confirm(printer) {
      (old @printing).get(printer) is some(progress)
        and @charged == old @charged + @order.cost_of(progress.confirmed, @prices)
    } else {
      @charged == old @charged
    }
  }

  // A confirmed sheet is counted in the tray that it was sent to, and no other count changes.
  claim if succeeds {
    every tray: (Text, Text) {
      @sheets_in(tray)
        == (old self).sheets_in(tray) + if (old self).lands_in(step, tray) { 1 } else { 0 }
    }
  }

  claim if succeeds {
    every printer: Text {
      @last_trays.get(printer)
        == if step is :confirm(at) and at == printer {
          (old self).sent_to(printer)?.output_tray
        } else {
          (old @last_trays).get(printer)
        }
    }
  }

  match step {
    :begin(printer) => @begin(printer)
    :feed(printer, feed) => @feed(printer, feed)
    :confirm(printer) => @confirm(printer)
    :spoil(printer) => @spoil(printer)
    :hand_back(printer) | :forfeit(printer) => @hand_back(printer)
    :cancel => @stop_early(:canceled)
    :abandon(failure) => @stop_early(:failed(failure))
    :take_back(printer, copy_number) | :take_over(printer, copy_number) =>
      @take_up(printer, copy_number)
    :pause => @set_pause(true)
    :resume => @set_pause(false)
  }
}

pub fn Job.can_set_pause(self, has_pause: Bool) -> Bool {
  @has_pause != has_pause and not @is_stopped() and not @has_ended()
}

fn Job.set_pause(edit self, has_pause: Bool) {
  if not @can_set_pause(has_pause) { fail OutOfStep {} }
  @has_pause = has_pause
}

// The copy that was handed back last goes before a new one.
fn Job.begin(edit self, printer: Str) {
  if @printing.has(printer) or not @has_waiting_copy() { fail OutOfStep {} }
  if not @handed_back.is_empty() { return @move_to(printer, at: @handed_back.size - 1) }

  spec before = self
  @begun += 1
  @printing[printer] = Progress { number: @begun }
  prove @printing.size == before.printing.size + 1
  prove @printing.values() == before.printing.values() + [Progress { number: @begun }]
  prove every number: Int {
    @printing.values().count(progress => progress.number == number)
      == before.printing.values().count(progress => progress.number == number)
        + if number == @begun { 1 } else { 0 }
  }

  prove cost_left(@order, @prices, @printing.values())
    == cost_left(@order, @prices, before.printing.values()) + @order.cost_from(0, @prices)
}

// A copy that has sheets out goes on through a pause, since its printer may do nothing else until
// it's whole.
fn Job.feed(edit self, printer: Str, feed: Feed) {
  edit progress = @printing.get(printer) else fail OutOfStep {}
  if progress.sent is not none or (@has_pause and progress.confirmed == 0) { fail OutOfStep {} }
  progress.sent = feed
}

fn Job.confirm(edit self, printer: Text) {
  progress = @printing.get(printer) else fail OutOfStep {}
  sent = progress.sent else fail OutOfStep {}
  @piles.get_or_insert((printer, sent.output_tray), 0) += 1
  @last_trays[printer] = sent.output_tray

  cost = @order.sheet_cost(progress.confirmed, @prices)
  @reserved -= cost
  @charged += cost

  confirmed = progress.confirmed + 1
  is_finished = confirmed == @order.layout.sheet_count()
  if is_finished { @finished += 1 }
  if is_finished or @stop is not none {
    _ = @printing.swap_remove(printer)
  } else {
    @printing[printer] = Progress { ..progress, confirmed, sent: none }
  }
}

fn Job.spoil(edit self, printer: Str) {
  progress = @printing.get(printer) else fail OutOfStep {}
  if progress.sent is none { fail OutOfStep {} }
  if @is_stopped() {
    @reserved -= @order.sheet_cost(progress.confirmed, @prices)
    _ = @printing.swap_remove(printer)
  } else {
    @printing[printer] = Progress { ..progress, sent: none }
  }
}

fn Job.hand_back(edit self, printer: Str) {
  progress = @printing.get(printer) else fail OutOfStep {}
  if progress.sent is not none { fail OutOfStep {} }
  spec before = self
  spec moved = progress
  @handed_back.push(progress)
  _ = @printing.swap_remove(printer)
  prove not @is_stopped()
  prove cost_left(@order, @prices, @handed_back)
    == cost_left(@order, @prices, before.handed_back) + @order.cost_from(moved.confirmed, @prices)
  prove cost_left(@order, @prices, @printing.values())
    == cost_left(@order, @prices, before.printing.values())
      - @order.cost_from(moved.confirmed, @prices)
}

fn Job.take_up(edit self, printer: Str, copy_number: Int) {
  if @printing.has(printer) or @is_stopped() or @has_pause { fail OutOfStep {} }
  at = @handed_back.find_where(progress => progress.number == copy_number) else fail OutOfStep {}
  @move_to(printer, at)
}

// Gives the printer the copy at this index of those that were handed back.
fn Job.move_to(edit self, printer: Str, at: Int) {
  proved require 0 <= at < @handed_back.size and not @printing.has(printer) and not @is_stopped()

  spec before = self
  spec resumed = @handed_back[at]
  @printing[printer] = @handed_back.remove(at)
  prove @handed_back == before.handed_back.without(at)
  prove @printing.values() == before.printing.values() + [resumed]
  prove cost_left(@order, @prices, @handed_back)
    == cost_left(@order, @prices, before.handed_back) - @order.cost_from(resumed.confirmed, @prices)
  prove cost_left(@order, @prices, @printing.values())
    == cost_left(@order, @prices, before.printing.values())
      + @order.cost_from(resumed.confirmed, @prices)
  prove every number: Int {
    @handed_back.count(progress => progress.number == number)
      == before.handed_back.count(progress => progress.number == number)
        - if number == resumed.number { 1 } else { 0 }
  }

  prove every number: Int {
    @printing.values().count(progress => progress.number == number)
      == before.printing.values().count(progress => progress.number == number)
        + if number == resumed.number { 1 } else { 0 }
  }
}

// A sheet that was already sent may yet come out, so its credit stays reserved until its printer
// answers.
fn Job.stop_early(edit self, take why: Stop) {
  if @is_stopped() or @has_ended() { fail OutOfStep {} }
  spec before = self
  @stop = why
  @printing.retain((_, progress) => progress.sent is not none)
  prove @printing.values().sum(progress => @order.cost_of(progress.confirmed, @prices))
    <= cost_left(@order, @prices, before.printing.values())
  prove cost_left(@order, @prices, @handed_back) >= 0
  @reserved = @printing.values().sum(progress => @order.sheet_cost(progress.confirmed, @prices))
}
