// The lines that tests send to the worker. They're spelled here without the protocol's types, so a
// change to a name or a default in those fails a test.
//
// `more` is any further JSON members, such as `"copies":2,"color":true`.
import json

fn message(kind: Str) -> json.Writer { json.object().put("type", kind) }

fn finish(take start: json.Writer, more: Str) -> Text {
  line = start.finish()
  if more.is_empty() { line } else { "{line.trim_suffix("}")},{more}}" }
}

// From members

pub fn credit(member: Str, credits: Int, more: Str = "") -> Text {
  finish(message("credit").put("member", member).put("credits", credits), more)
}

pub fn print(member: Str, page_count: Int, more: Str = "", paper: Str = "a4") -> Text {
  start = message("print").put("member", member).put("document", "d.pdf")
  finish(start.put("document_pages", page_count).put("paper", paper), more)
}

pub fn quote(page_count: Int, more: Str = "") -> Text {
  finish(message("quote").put("document_pages", page_count).put("paper", "a4"), more)
}

pub fn status(member: Str) -> Text { message("status").put("member", member).finish() }

// A cancel, a pause, a resume or a wait.
pub fn about_job(kind: Str, member: Str, number: Int) -> Text {
  message(kind).put("member", member).put("job", number).finish()
}

// From printers

pub fn hello(printer: Str, last_printed: Int = 0, more: Str = "") -> Text {
  finish(message("hello").put("printer", printer).put("last_printed", last_printed), more)
}

pub fn printed(ticket: Int) -> Text { message("printed").put("ticket", ticket).finish() }

pub fn unprintable(ticket: Int, reason: Str) -> Text {
  message("unprintable").put("ticket", ticket).put("reason", reason).finish()
}

pub fn jammed(ticket: Int? = none) -> Text { trouble(message("jammed"), ticket) }

pub fn empty(tray: Str, ticket: Int? = none) -> Text {
  trouble(message("empty").put("tray", tray), ticket)
}

fn trouble(take start: json.Writer, ticket: Int?) -> Text {
  if ticket is some(number) { start.put("ticket", number).finish() } else { start.finish() }
}

pub fn cleared() -> Text { message("cleared").finish() }

pub fn refilled(tray: Str) -> Text { message("refilled").put("tray", tray).finish() }
