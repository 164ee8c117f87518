// The lines in the log, for whoever looks after the printers.
part of spooler

fn Spooler.notice_online(edit self, name: Str) { @effects.notices.push("printer {name} is online") }

fn Spooler.notice_offline(edit self, name: Str) {
  @effects.notices.push("printer {name} is offline")
}

fn Spooler.notice_jam(edit self, name: Str) { @effects.notices.push("printer {name} is jammed") }

fn Spooler.notice_empty(edit self, name: Name, tray: Name) {
  paper = @site.printers[name].paper_trays[tray]
  @effects.notices.push("printer {name} needs {paper} in tray {tray}")
}

fn Spooler.notice_losses(edit self, name: Str, number: JobNumber) {
  member = @books.job(number).order.member
  @effects.notices.push(
    "printer {name} lost {max_losses} sheets in a row, the last of job {number} by {member}"
  )
}

// Each printer and copy is named once in a run of the worker.
fn Spooler.notice_if_held(edit self, name: Name) {
  open = @books.held_for(name) else return
  if not @noticed_holds.add((name, open)) { return }
  member = @books.job(open.job).order.member
  @effects.notices.push(
    "printer {name} is held for an unfinished copy of job {open.job} by {member}"
  )
}
