// Who was served when. A turn is one copy.
//
// Each printer keeps its own order of members. With one order for all, a member who was often
// served by a quick printer would never reach the front at a slow one.

pub type Turns {
  taken: Size = 0,
  by_printer_and_member: Map<(Text, Text), Size> = Map(),
  by_job: Map<Int, Size> = Map(),
}
  claim every _, turn in @by_printer_and_member { turn <= @taken }

pub fn Turns.new() -> Turns { Turns {} }

// A later turn has a higher number. It's 0 if the member has had none at this printer.
pub fn Turns.last_of_member(self, printer: Text, member: Text) -> Size {
  @by_printer_and_member.get((printer, member)) else 0
}

pub fn Turns.last_of_job(self, number: Int) -> Size { @by_job.get(number) else 0 }

pub fn Turns.record(edit self, printer: Text, member: Text, job_number: Int) {
  // The member goes to the back at this printer, and nobody else moves.
  claim every other: Text {
    other == member or @last_of_member(printer, other) < @last_of_member(printer, member)
  }

  claim every at: Text {
    every other: Text {
      (at == printer and other == member)
        or @last_of_member(at, other) == (old self).last_of_member(at, other)
    }
  }

  @taken += 1
  @by_printer_and_member[(printer, member)] = @taken
  @by_job[job_number] = @taken
}

// The printer couldn't do any of the member's copy after all, so they go back to the front there.
pub fn Turns.give_back(edit self, printer: Text, member: Text, job_number: Int) {
  claim every at: Text {
    every other: Text {
      @last_of_member(at, other)
        == if at == printer and other == member { 0 } else { (old self).last_of_member(at, other) }
    }
  }

  _ = @by_printer_and_member.swap_remove((printer, member))
  _ = @by_job.swap_remove(job_number)
}
