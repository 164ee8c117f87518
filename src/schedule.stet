// Decides which job a free printer takes its next copy from.
import ./books { Books, JobNumber }
import ./site { Condition, Printer }

// A job's place in line at one printer. The lowest goes first, and the fields count in this order.
data Place { member_turn: Size, job_turn: Size, number: JobNumber }

Place is Ordered

fn place_of(books: Books, printer: Text, number: JobNumber) -> Place {
  Place {
    member_turn: books.turns.last_of_member(printer, books.job(number).order.member),
    job_turn: books.turns.last_of_job(number),
    number,
  }
}

// Of the members who have a copy that this printer can do now, it's the turn of the one whom it
// served longest ago. A member's own jobs take turns in the same way, and the older job wins a tie.
pub fn next_job(books: Books, name: Text, printer: Printer, condition: Condition) -> JobNumber? {
  claim if result is some(chosen) {
    books.jobs.get(chosen) is some(job)
      and job.has_waiting_copy()
      and printer.is_ready_for(job.order, condition)
  }

  // The printer never stands idle beside a copy that it could print, and nobody is passed over for
  // a member whom it served more recently.
  claim every _, job in books.jobs {
    if job.has_waiting_copy() and printer.is_ready_for(job.order, condition) {
      result is some(chosen)
        and books.turns.last_of_member(name, books.job(chosen).order.member)
          <= books.turns.last_of_member(name, job.order.member)
    }
  }

  var first: Place? = none
  for number in books.waiting {
    invariant if first is some(best) {
      books.waiting.has(best.number)
        and best == place_of(books, name, best.number)
        and printer.is_ready_for(books.job(best.number).order, condition)
    }

    invariant every seen in books.waiting {
      if not _rest.has(seen) and printer.is_ready_for(books.job(seen).order, condition) {
        first is some(best) and best.member_turn <= place_of(books, name, seen).member_turn
      }
    }

    if not printer.can_print_now(books.job(number).order, condition) { continue }
    place = place_of(books, name, number)
    if first is some(best) and best < place { continue }
    first = place
  }

  first?.number
}
