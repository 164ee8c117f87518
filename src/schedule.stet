// Decides which job a free printer takes its next copy from.
import ./books { Books, CopyId, JobNumber }
import ./site { Condition, Printer, Site }

// Where a job stands in one printer's line. The lowest goes first, and the fields count in this
// order.
data Rank { member_turn: Size, job_turn: Size, number: JobNumber }

Rank is Ordered

fn rank_of(books: Books, printer: Text, number: JobNumber) -> Rank {
  Rank {
    member_turn: books.turns.last_of_member(printer, books.job(number).order.member),
    job_turn: books.turns.last_of_job(number),
    number,
  }
}

// Of the members who have a copy that this printer can do now, it's the turn of the one whom it
// served longest ago. A member's own jobs take turns in the same way, and the older job wins a tie.
pub fn next_job(books: Books, name: Text, printer: Printer, condition: Condition) -> JobNumber? {
  claim if result is some(chosen) {
    books.jobs.get(chosen) is some(job)
      and job.has_waiting_copy()
      and printer.is_ready_for(job.order, condition)
  }

  // The printer never stands idle beside a copy that it could print, and nobody is passed over for
  // a member whom it served more recently.
  claim every _, job in books.jobs {
    if job.has_waiting_copy() and printer.is_ready_for(job.order, condition) {
      result is some(chosen)
        and books.turns.last_of_member(name, books.job(chosen).order.member)
          <= books.turns.last_of_member(name, job.order.member)
    }
  }

  var first: Rank? = none
  for number in books.waiting {
    invariant if first is some(best) {
      books.waiting.has(best.number)
        and best == rank_of(books, name, best.number)
        and printer.is_ready_for(books.job(best.number).order, condition)
    }

    invariant every seen in books.waiting {
      if not _rest.has(seen) and printer.is_ready_for(books.job(seen).order, condition) {
        first is some(best) and best.member_turn <= rank_of(books, name, seen).member_turn
      }
    }

    if not printer.can_print_now(books.job(number).order, condition) { continue }
    rank = rank_of(books, name, number)
    if first is some(best) and best < rank { continue }
    first = rank
  }

  first?.number
}

// The printer is new, and could take this copy now, whose latest sheet came out at a retired one.
pub spec fn is_left_for(
  books: Books,
  site: Site,
  name: Text,
  condition: Condition,
  left: CopyId,
) -> Bool {
  job = books.jobs.get(left.job) else return false
  printer = site.printers.get(name) else return false
  not books.known_printers.has(name)
    and (any other, open in books.open_copies { open == left and not site.printers.has(other) })
    and (any progress in job.handed_back { progress.number == left.copy_number })
    and job.has_waiting_copy()
    and printer.is_ready_for(job.order, condition)
}

// Everyone starts level at a new printer, so this only stops a member's second turn from going
// ahead of `next`. Picking up the copy that the printer last took over is no new turn.
fn keeps_turns(books: Books, name: Text, left: CopyId, next: JobNumber) -> Bool {
  rank_of(books, name, left.job).member_turn <= rank_of(books, name, next).member_turn
    or books.taken_over.get(name) == left
}

// A printer that has never confirmed a sheet may be a retired one under a new name, with that one's
// half-printed copy on top of its output. So it takes such a copy instead of the job that's `next`.
pub fn copy_to_take_over(
  books: Books,
  site: Site,
  name: Text,
  condition: Condition,
  next: JobNumber,
) -> CopyId? {
  proved require books.jobs.has(next)
  claim if result is some(chosen) {
    is_left_for(books, site, name, condition, chosen) and keeps_turns(books, name, chosen, next)
  }

  claim every left: CopyId {
    if is_left_for(books, site, name, condition, left) and keeps_turns(books, name, left, next) {
      result is some(chosen) and chosen.job <= left.job
    }
  }

  if books.known_printers.has(name) { return none }
  var first: CopyId? = none
  for left_at, left in books.open_copies {
    invariant if first is some(best) {
      is_left_for(books, site, name, condition, best) and keeps_turns(books, name, best, next)
    }

    invariant every seen_at, seen in books.open_copies {
      if not _rest.has(seen_at)
          and not site.printers.has(seen_at)
          and is_left_for(books, site, name, condition, seen)
          and keeps_turns(books, name, seen, next) {
        first is some(best) and best.job <= seen.job
      }
    }

    if site.printers.has(left_at) or not books.is_handed_back(left) { continue }
    job = books.job(left.job)
    can_take = job.has_waiting_copy() and site.printers[name].can_print_now(job.order, condition)
    if not can_take or not keeps_turns(books, name, left, next) { continue }
    if first is some(best) and best < left { continue }
    first = left
  }

  first
}
