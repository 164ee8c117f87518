// Why a job isn't moving.
import ./books { Books, JobNumber }
import ./orders { Name }
import ./protocol { Holdup, Trouble }
import ./site { Condition, Site }

// The printers in the config, and the condition of those that are connected.
pub data Fleet { site: read Site, conditions: Map<Name, Condition> }

// The job could go to this printer, or may come back to it.
spec fn concerns(books: Books, number: JobNumber, fleet: Fleet, name: Text) -> Bool {
  fleet.site.printers.get(name) is some(printer)
    and books.jobs.get(number) is some(job)
    and (printer.is_equipped_for(job.order) or books.held_for(name)?.job == number)
}

// The printer could begin the job or take its copy back now, or is only busy with another sheet.
spec fn is_working(books: Books, number: JobNumber, fleet: Fleet, name: Text) -> Bool {
  fleet.site.printers.get(name) is some(printer)
    and fleet.conditions.get(name) is some(condition)
    and books.jobs.get(number) is some(job)
    and printer.is_ready_for(job.order, condition)
    and match books.held_for(name) {
      some(open) => open.job == number and not books.current_jobs.has(name)
      none => not books.current_jobs.has(name) or books.sent_to(name) is not none
    }
}

pub fn of_job(books: Books, number: JobNumber, fleet: Fleet) -> List<Holdup> {
  // Unless the job is waiting, it's told of all the trouble at its own printers, and of no other.
  claim if not books.job(number).is_waiting() {
    every holdup in result { books.job(number).printing.has(holdup.printer) }
  }

  claim if not books.job(number).is_waiting() {
    every name, _ in books.job(number).printing {
      if trouble_at(books, name, fleet) is some(trouble) {
        any holdup in result { holdup.printer == name and holdup.trouble == trouble }
      }
    }
  }

  // A waiting job is never called stuck while a printer is working for it, and otherwise it's told
  // of just the printers that concern it.
  claim if books.job(number).is_waiting() {
    every holdup in result { concerns(books, number, fleet, holdup.printer) }
  }

  claim if books.job(number).is_waiting() {
    if any name, _ in fleet.site.printers { is_working(books, number, fleet, name) } {
      result.is_empty()
    } else {
      every name, _ in fleet.site.printers {
        if concerns(books, number, fleet, name) {
          any holdup in result { holdup.printer == name }
        }
      }
    }
  }

  if books.job(number).is_waiting() { return of_waiting_job(books, number, fleet) }
  books.current_jobs.filter_map((name, current) => {
    if current != number { return none }
    Holdup { printer: name, trouble: try trouble_at(books, name, fleet) }
  })
}

// If one printer that the job could go to has no trouble, the job is only waiting for its turn.
fn of_waiting_job(books: Books, number: JobNumber, fleet: Fleet) -> List<Holdup> {
  order = books.job(number).order
  var holdups = List<Holdup>()
  for name, printer in fleet.site.printers {
    if not printer.suits(order) and books.held_for(name)?.job != number { continue }
    trouble = trouble_for_job(books, number, fleet, name) else return []
    holdups.push(Holdup { printer: name, trouble })
  }

  holdups
}

// What keeps a printer in the config from this waiting job, or none if it's working.
fn trouble_for_job(books: Books, number: JobNumber, fleet: Fleet, name: Str) -> Trouble? {
  trouble = trouble_at(books, name, fleet)
  is_available = trouble is none or (trouble is some(:held) and is_kept_for(books, number, name))
  order = books.job(number).order
  if is_available and fleet.site.printers[name].can_print_now(order, fleet.conditions[name]) {
    return none
  }

  trouble else :out_of_paper
}

// The printer is held for this very job, and has no other. It may be about to get its copy back,
// since a resume is answered before that.
fn is_kept_for(books: Books, number: JobNumber, name: Str) -> Bool {
  books.held_for(name)?.job == number and not books.current_jobs.has(name)
}

// What keeps the printer from any job, whatever paper that needs.
fn trouble_at(books: Books, name: Str, fleet: Fleet) -> Trouble? {
  condition = fleet.conditions.get(name) else return :offline
  if condition.is_jammed { return :jammed }
  if books.held_for(name) is not none { return :held }

  // Nothing else leaves a printer with a copy and no sheet.
  progress = try books.progress_at(name)
  if progress.sent is none { :out_of_paper } else { none }
}
