// What members are told about their jobs and their credit.
import ./books { Books, JobNumber }
import ./job { Job }
import ./protocol { AccountReport, Holdup, JobReport, JobState, Pile }

// Besides all those that haven't ended, an account's report has this many of the latest jobs.
const recent_jobs = 20

// None if there's no such member.
pub fn of_account(books: Books, member: Str, holdups: [Holdup]) -> AccountReport? {
  account = try books.accounts.get(member)
  own = books.jobs.filter_map((number, job) => if job.order.member == member {
    number
  } else {
    none
  })

  var jobs = List<JobReport>()
  for at, number in own {
    is_recent = at >= own.size - recent_jobs
    if is_recent or not books.job(number).has_ended() { jobs.push(of_job(books, number, holdups)) }
  }

  AccountReport {
    member,
    available: account.available(),
    reserved: account.reserved,
    spent: account.spent,
    jobs,
  }
}

// `holdups` are those of all jobs.
pub fn of_job(books: Books, number: JobNumber, holdups: [Holdup]) -> JobReport {
  job = books.job(number)
  JobReport {
    job: number,
    document: job.order.document,
    state: state_of(job),
    copies: job.order.copies,
    finished_copies: job.finished,
    charged: job.charged,
    reserved: job.reserved,
    returned: job.returned(),
    trays: job.piles.map((place, sheets) => Pile { printer: place.0, tray: place.1, sheets }),
    holdups: holdups.filter(holdup => job.printing.has(holdup.printer)),
  }
}

fn state_of(job: Job) -> JobState {
  if job.is_canceled {
    return if job.has_ended() { :canceled } else { :canceling }
  }

  if job.has_ended() { :done } else if job.printing.is_empty() { :waiting } else { :printing }
}
