// What a printer is told about the sheet that it's to print.
import ./books { JobNumber }
import ./job { Feed, Job }
import ./pages { Page }
import ./protocol

// The message for the next sheet of the printer's copy of this job.
pub fn message_for(number: JobNumber, job: Job, printer: Str, sent: Feed) -> protocol.Sheet {
  progress = job.printing[printer]
  sheet = job.next_sheet(printer) else panic("the printer has a copy of this job")
  (front, back) = job.order.layout.sides_of(progress.confirmed)
  is_front_color = job.order.is_color_side(front)
  is_back_color = back.map(side => job.order.is_color_side(side))
  var message = protocol.Sheet {
    ticket: sent.ticket,
    job: number,
    document: job.order.document,
    copy_number: progress.number,
    sheet: progress.confirmed + 1,
    sheets: job.order.layout.sheet_count(),
    color: is_front_color or is_back_color == true,
    color_side: lone_color_side(is_front_color, is_back_color),
    paper_tray: sent.paper_tray,
    output_tray: sent.output_tray,
  }

  if job.order.layout.style is :one_up {
    message.front = sheet.front[0]
    message.back = sheet.back.map(places => Page(places[0]))
  } else {
    message.layout = job.order.layout.style
    message.front_pages = sheet.front
    message.back_pages = sheet.back
  }

  message
}

table lone_color_side(is_front_color: Bool, is_back_color: Bool?) -> protocol.Face? {
  true  | some(false) => :front
  false | some(true)  => :back
  _     | _           => none
}
