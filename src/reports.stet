// What members are told about their jobs and their credit.
import ./books { Books, JobNumber }
import ./holdups { Fleet }
import ./job { Job }
import ./orders { Order, Prices }
import ./protocol { AccountReport, JobReport, JobState, Pile, QuoteReport }

// Besides all those that haven't ended, an account's report has this many of the latest jobs.
const recent_jobs = 20

pub spec fn is_true_of_job(books: Books, report: JobReport) -> Bool {
  opaque
  job = books.jobs.get(report.job) else return false
  report.document == job.order.document
    and is_state_of(job, report.state)
    and report.failure == (if job.stop is some(:failed(failure)) { failure } else { none })
    and report.copies == job.order.copies
    and report.finished_copies == job.finished
    and report.charged == job.charged
    and report.reserved == job.reserved
    and report.charged + report.reserved + report.returned == job.order.quote(job.prices)
    and are_trays_of(job, report.trays)
    and (report.state is :waiting
      or every holdup in report.holdups { job.printing.has(holdup.printer) })
}

spec fn is_state_of(job: Job, state: JobState) -> Bool {
  is_whole = job.finished == job.order.copies
  is_at_printer = not job.printing.is_empty()
  match state {
    :waiting => not job.is_stopped() and not job.has_pause and not is_at_printer and not is_whole
    :printing => not job.is_stopped() and not job.has_pause and is_at_printer
    :pausing => not job.is_stopped() and job.has_pause and is_at_printer
    :paused => not job.is_stopped() and job.has_pause and not is_at_printer and not is_whole
    :done => not job.is_stopped() and is_whole and job.charged == job.order.quote(job.prices)
    :canceling => job.stop is some(:canceled) and is_at_printer
    :canceled => job.stop is some(:canceled) and not is_at_printer and job.reserved == 0
    :failing => job.stop is some(:failed(_)) and is_at_printer
    :failed => job.stop is some(:failed(_)) and not is_at_printer and job.reserved == 0
  }
}

// Each tray that holds any of the job is listed once, with its count.
spec fn are_trays_of(job: Job, trays: [Pile]) -> Bool {
  trays.size == job.piles.size and every at, sheets in job.piles {
    any pile in trays {
      pile.printer == at.0 and pile.tray == at.1 and pile.sheets == sheets
    }
  }
}

// It has the member's balance and every job of theirs that hasn't ended, and nobody else's job.
pub spec fn is_true_of_account(books: Books, report: AccountReport) -> Bool {
  account = books.accounts.get(report.member) else return false
  report.spent == account.spent
    and report.reserved == account.reserved
    and report.available + report.reserved + report.spent == account.granted
    and every listed in report.jobs {
      is_true_of_job(books, listed) and books.jobs.get(listed.job)?.order.member == report.member
    }
    and every number, job in books.jobs {
      if job.order.member == report.member and not job.has_ended() {
        any listed in report.jobs { listed.job == number }
      }
    }
}

// None if there's no such member.
pub fn of_account(books: Books, member: Str, fleet: Fleet) -> AccountReport? {
  claim match result {
    some(report) => report.member == member and is_true_of_account(books, report)
    none => not books.accounts.has(member)
  }

  account = try books.accounts.get(member)
  own = books.jobs.filter_map((number, job) => if job.order.member == member {
    number
  } else {
    none
  })

  prove every number, job in books.jobs {
    if job.order.member == member { own.has(number) }
  }

  prove every number in own { books.jobs.get(number)?.order.member == member }
  var jobs = List<JobReport>()
  for at, number in own {
    invariant every listed in jobs {
      is_true_of_job(books, listed) and books.jobs.get(listed.job)?.order.member == member
    }

    invariant every seen in own[..at] {
      books.job(seen).has_ended() or any listed in jobs { listed.job == seen }
    }

    is_recent = at >= own.size - recent_jobs
    if is_recent or not books.job(number).has_ended() { jobs.push(of_job(books, number, fleet)) }
  }

  AccountReport {
    member,
    available: account.available(),
    reserved: account.reserved,
    spent: account.spent,
    jobs,
  }
}

pub fn of_job(books: Books, number: JobNumber, fleet: Fleet) -> JobReport {
  claim result.job == number and is_true_of_job(books, result)
  claim result.holdups == holdups.of_job(books, number, fleet)

  job = books.job(number)
  JobReport {
    job: number,
    document: job.order.document,
    state: state_of(job),
    copies: job.order.copies,
    finished_copies: job.finished,
    charged: job.charged,
    reserved: job.reserved,
    returned: job.returned(),
    trays: job.piles.map((at, sheets) => Pile { printer: at.0, tray: at.1, sheets }),
    holdups: holdups.of_job(books, number, fleet),
    failure: if job.stop is some(:failed(failure)) { failure } else { none },
  }
}

fn state_of(job: Job) -> JobState {
  match job.stop {
    some(:canceled) => if job.has_ended() { :canceled } else { :canceling }
    some(:failed(_)) => if job.has_ended() { :failed } else { :failing }
    none if job.has_ended() => :done
    none if job.has_pause => if job.printing.is_empty() { :paused } else { :pausing }
    none => if job.printing.is_empty() { :waiting } else { :printing }
  }
}

pub spec fn is_true_of_order(order: Order, prices: Prices, report: QuoteReport) -> Bool {
  report.sheets == order.copies * order.layout.sheet_count()
    and report.color_sides == order.copies * order.color_side_count()
    and report.mono_sides + report.color_sides == order.copies * order.layout.side_count()
    and report.credits == order.quote(prices)
}

pub fn of_order(order: Order, prices: Prices) -> QuoteReport {
  claim is_true_of_order(order, prices, result)
  claim result.credits == result.mono_sides * prices.mono + result.color_sides * prices.color

  in_color = order.color_side_count()
  QuoteReport {
    sheets: order.copies * order.layout.sheet_count(),
    mono_sides: order.copies * (order.layout.side_count() - in_color),
    color_sides: order.copies * in_color,
    credits: order.quote(prices),
  }
}
