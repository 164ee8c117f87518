// The messages that pass between the worker and its clients, as one JSON object on each line.
import cli
import json { Json }
import ./books { JobNumber }
import ./job { Failure, FailureReason, Ticket }
import ./layout { Place, Style }
import ./orders { Copies, Credits, Document, Name, RequestKey }
import ./pages { Page }

pub type Incoming =
  // From members
  | credit(Credit)
  | print(Print)
  | quote(JobOptions)
  | status(Status)
  | cancel(OwnJob)
  | pause(OwnJob)
  | resume(OwnJob)
  | wait(OwnJob)
  // From printers
  | hello(Hello)
  | printed(Printed)
  | unprintable(Unprintable)
  | jammed(Jammed)
  | cleared
  | empty(Empty)
  | refilled(Refilled)

pub Incoming is Json { tag = :member("type") }

pub data Credit { member: Name, credits: Credits, key: RequestKey? }
pub data Status { member: Name }
pub data OwnJob { member: Name, job: JobNumber }

// Print and JobOptions are also the command lines of `print` and `quote`, whose help is made of the
// comments beside their fields.
//
// Print could hold a `format.Flat<JobOptions>`. But that's read after the other fields, so the
// refusal of a message with several mistakes would no longer name the first.

pub data Print {
  member: Name,
  document: Document,
  document_pages: Page,       // how many pages the document has
  paper: Name,                // the paper size, as the config names it
  pages: Text = "1-",         // which pages to print, such as 1-3,7,9-
  copies: Copies = 1,         // how many copies
  color: Bool = false,        // print in color
  color_pages: Text? = none,  // print only the sides that have these pages in color
  two_sided: Bool = false,    // print on both sides
  layout: Style = :one_up,    // how the pages go on the sheets
  key: RequestKey?,           // makes the command safe to repeat
}

pub Print is cli.Cli {
  member as "MEMBER", document as "DOCUMENT", layout as "--layout"
}

pub data JobOptions {
  document_pages: Page,       // how many pages the document has
  paper: Name,                // the paper size, as the config names it
  pages: Text = "1-",         // which pages to print, such as 1-3,7,9-
  copies: Copies = 1,         // how many copies
  color: Bool = false,        // print in color
  color_pages: Text? = none,  // print only the sides that have these pages in color
  two_sided: Bool = false,    // print on both sides
  layout: Style = :one_up,    // how the pages go on the sheets
}

pub JobOptions is cli.Cli { layout as "--layout" }

pub fn Print.options(self) -> JobOptions {
  Print { document_pages, paper, pages, copies, color, color_pages, two_sided, layout, .. } = self
  JobOptions { document_pages, paper, pages, copies, color, color_pages, two_sided, layout }
}

pub data Hello {
  printer: Name,
  last_printed: Ticket,  // 0 if it has never printed a sheet
  jammed: Bool = false,
  empty_trays: List<Name> = [],
}

pub data Printed { ticket: Ticket }
pub data Unprintable { ticket: Ticket, reason: FailureReason }
pub data Refilled { tray: Name }

// With a ticket, these also say that its sheet didn't come out.
pub data Jammed { ticket: Ticket? }
pub data Empty { tray: Name, ticket: Ticket? }

pub type Outgoing =
  | account(AccountReport)
  | job(JobReport)
  | quote(QuoteReport)
  | welcome
  | sheet(Sheet)
  | refused(Refused)

pub Outgoing is Json { tag = :member("type") }

pub data AccountReport {
  member: Text,
  available: Int,
  reserved: Int,
  spent: Int,
  jobs: List<JobReport>,
}

pub data JobReport {
  job: JobNumber,
  document: Text,
  state: JobState,
  copies: Int,
  finished_copies: Int,
  charged: Int,
  reserved: Int,
  returned: Int,
  trays: List<Pile>,
  holdups: List<Holdup>,
  failure: Failure?,  // only if it's failing or has failed
}

// Each of these is for all the copies together.
pub data QuoteReport { sheets: Int, mono_sides: Int, color_sides: Int, credits: Int }

pub type JobState =
  | waiting
  | printing
  | pausing
  | paused
  | done
  | canceling
  | canceled
  | failing
  | failed

pub data Pile { printer: Text, tray: Text, sheets: Int }

// A printer that can't go on with one of the job's copies, or can't take a job that's waiting.
pub data Holdup { printer: Text, trouble: Trouble }

pub type Trouble = jammed | out_of_paper | offline | held

pub data Sheet {
  ticket: Ticket,
  job: JobNumber,
  document: Text,
  copy_number: Int,
  sheet: Int,  // counting from 1 in each copy
  sheets: Int,
  // A sheet has either a page for each printed side, or a layout and each one's places.
  front: Page? = none,
  back: Page? = none,
  layout: Style? = none,
  front_pages: List<Place>? = none,
  back_pages: List<Place>? = none,
  color: Bool,
  color_side: Face? = none,  // only if the other side is printed in black and white
  paper_tray: Text,
  output_tray: Text,
}

pub type Face = front | back

pub Sheet is Json { copy_number as "copy" }

// A message that's refused changes nothing.
pub data Refused { reason: Reason, message: Text }

pub type Reason =
  | malformed
  | bad_pages
  | color_conflict
  | no_suitable_printer
  | unknown_member
  | unknown_job
  | too_little_credit
  | too_much_credit
  | key_reused
  | unknown_printer
  | unknown_tray
  | out_of_order
  | wrong_ticket
  | too_many_waits
