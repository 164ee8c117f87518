// Sends one member's request to the worker, and puts its answer into words.
import json
import net
import printf
import streams { LineReader }
import system
import tasks
import ./protocol { AccountReport, Incoming, JobReport, Outgoing, QuoteReport }

const answer_limit = 1m

pub type Failure =
  | refused(Text)
  | unreachable(Text)
  | unanswered  // The request may have been carried out.

pub fn ask(folder: Path, request: Incoming) -> Text {
  socket = net.connect_at("{folder}/socket") catch e { fail Failure.unreachable("{e}") }
  limit = if request is :wait(_) { forever } else { answer_limit }
  answer = tasks.limit_waits(limit, () => exchange(socket, request)) catch _ { none }
  match answer {
    some(:account(account)) => describe_account(account)
    some(:job(job)) => describe_job(job)
    some(:quote(quote)) => describe_quote(quote)
    some(:refused(refused)) => fail Failure.refused(refused.message)
    some(:welcome | :sheet(_)) | none => fail Failure.unanswered
  }
}

fn exchange(socket: net.Conn, request: Incoming) -> Outgoing? {
  socket.add("{json.encode(request)}\n")
  var lines = LineReader.new(system.no_limit)
  if not socket.next_line(edit lines) { return none }
  json.decode<Outgoing>(lines.line())
}

fn describe_account(account: AccountReport) -> Text {
  credits = "{account.available} available, {account.reserved} reserved, {account.spent} spent"
  "{account.member}: {credits}\n" + account.jobs.map(job => describe_job(job)).join("")
}

fn describe_job(job: JobReport) -> Text {
  document = printf.replace_control_chars(job.document)
  copies = job.copies.with_noun("copy", "copies")
  var text = "job {job.job}, {document}: {job.state.name}, {job.finished_copies} of {copies}\n"
  text.add("  credits: {job.charged} charged, {job.reserved} reserved, {job.returned} returned\n")
  for pile in job.trays {
    text.add("  {pile.printer}, tray {pile.tray}: {pile.sheets.with_noun("sheet", "sheets")}\n")
  }

  for holdup in job.holdups {
    text.add("  {holdup.printer} is {in_words(holdup.trouble)}\n")
  }

  if job.failure is some(failure) {
    text.add("  {failure.printer} can't print it: {printf.replace_control_chars(failure.reason)}\n")
  }

  text
}

fn describe_quote(quote: QuoteReport) -> Text {
  credits = quote.credits.with_noun("credit", "credits")
  "{credits} for {quote.sheets.with_noun("sheet", "sheets")}\n"
    + "  sides: {quote.mono_sides} black and white, {quote.color_sides} color\n"
}

table in_words(trouble: protocol.Trouble) -> Str {
  :jammed       => "jammed"
  :out_of_paper => "out of paper"
  :offline      => "offline"
  :held         => "held for an unfinished copy"
}

test "a job's description has its trays and holdups, and no control characters" {
  job = JobReport {
    job: 7,
    document: "a\nb",
    state: :printing,
    copies: 2,
    finished_copies: 0,
    charged: 2,
    reserved: 6,
    returned: 0,
    trays: [protocol.Pile { printer: "desk", tray: "top", sheets: 1 }],
    holdups: [protocol.Holdup { printer: "desk", trouble: :out_of_paper }],
    failure: none,
  }

  expect describe_job(job) == """
    job 7, a\u{FFFD}b: printing, 0 of 2 copies
      credits: 2 charged, 6 reserved, 0 returned
      desk, tray top: 1 sheet
      desk is out of paper

    """
}
