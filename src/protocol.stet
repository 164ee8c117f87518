// The messages that pass between the worker and its clients, as one JSON object on each line.
import json { Json }
import ./books { JobNumber }
import ./orders { Copies, Credits, Document, Name }
import ./pages { Page }

pub type Incoming = credit(Credit) | print(Print) | status(Status)
pub Incoming is Json { tag = :member("type") }

pub data Credit { member: Name, credits: Credits }
pub data Status { member: Name }

pub data Print {
  member: Name,
  document: Document,
  document_pages: Page,
  pages: Text = "1-",
  copies: Copies = 1,
  paper: Name,
  color: Bool = false,
  two_sided: Bool = false,
}

pub type Outgoing = account(AccountReport) | job(JobReport) | refused(Refused)
pub Outgoing is Json { tag = :member("type") }

pub data AccountReport {
  member: Text,
  available: Int,
  reserved: Int,
  spent: Int,
  jobs: List<JobReport>,
}

pub data JobReport {
  job: JobNumber,
  document: Text,
  state: JobState,
  copies: Int,
  finished_copies: Int,
  charged: Int,
  reserved: Int,
  trays: List<Pile>,
}

pub type JobState = waiting | printing | done

pub data Pile { printer: Text, tray: Text, sheets: Int }

// A message that's refused changes nothing.
pub data Refused { reason: Reason, message: Text }

pub type Reason =
  | malformed
  | bad_pages
  | no_suitable_printer
  | unknown_member
  | too_little_credit
  | too_much_credit
