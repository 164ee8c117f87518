// Decides which job a free printer takes its next copy from.
import ./books { Books, CopyId, JobNumber }
import ./site { Condition, Printer, Site }

// A job's place in line at one printer. The lowest goes first, and the fields count in this order.
data Place { member_turn: Size, job_turn: Size, number: JobNumber }

Place is Ordered

fn place_of(books: Books, printer: Text, number: JobNumber) -> Place {
  Place {
    member_turn: books.turns.last_of_member(printer, books.job(number).order.member),
    job_turn: books.turns.last_of_job(number),
    number,
  }
}

// Of the members who have a copy that this printer can do now, it's the turn of the one whom it
// served longest ago. A member's own jobs take turns in the same way, and the older job wins a tie.
pub fn next_job(books: Books, name: Text, printer: Printer, condition: Condition) -> JobNumber? {
  claim if result is some(chosen) {
    books.jobs.get(chosen) is some(job)
      and job.has_waiting_copy()
      and printer.is_ready_for(job.order, condition)
  }

  // The printer never stands idle beside a copy that it could print, and nobody is passed over for
  // a member whom it served more recently.
  claim every _, job in books.jobs {
    if job.has_waiting_copy() and printer.is_ready_for(job.order, condition) {
      result is some(chosen)
        and books.turns.last_of_member(name, books.job(chosen).order.member)
          <= books.turns.last_of_member(name, job.order.member)
    }
  }

  var first: Place? = none
  for number in books.waiting {
    invariant if first is some(best) {
      books.waiting.has(best.number)
        and best == place_of(books, name, best.number)
        and printer.is_ready_for(books.job(best.number).order, condition)
    }

    invariant every seen in books.waiting {
      if not _rest.has(seen) and printer.is_ready_for(books.job(seen).order, condition) {
        first is some(best) and best.member_turn <= place_of(books, name, seen).member_turn
      }
    }

    if not printer.can_print_now(books.job(number).order, condition) { continue }
    place = place_of(books, name, number)
    if first is some(best) and best < place { continue }
    first = place
  }

  first?.number
}

// A printer that has never confirmed a sheet may be a retired one under a new name, with that one's
// half-printed copy on top of its output. So such a copy goes ahead of `next`, which is the job
// that it would begin otherwise.
pub fn copy_to_take_over(
  books: Books,
  site: Site,
  name: Text,
  condition: Condition,
  next: JobNumber,
) -> CopyId? {
  if books.known_printers.has(name) { return none }
  var first: CopyId? = none
  for left_at, left in books.open_copies {
    if site.printers.has(left_at) or not books.is_handed_back(left) { continue }
    job = books.job(left.job)
    if not job.has_waiting_copy() or not site.printers[name].can_print_now(job.order, condition) {
      continue
    }

    // Everyone starts level at a new printer, so this only stops a second turn ahead of the others.
    is_behind =
      place_of(books, name, left.job).member_turn > place_of(books, name, next).member_turn
    if is_behind and books.taken_over.get(name) != left { continue }
    if first is some(best) and best < left { continue }
    first = left
  }

  first
}
