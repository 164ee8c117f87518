// How many of one member's sheets each printer has lost in a row, to jams or lost connections.
// It isn't saved, so every count begins again when the worker starts.

// After this many, it's likelier to be the document than bad luck.
pub const max_losses = 3

data Run { member: Text, lost: Size }

pub type Losses { by_printer: Map<Text, Run> = Map() }

pub fn Losses.new() -> Losses { Losses {} }

pub fn Losses.count(self, printer: Str, member: Str) -> Size {
  if @by_printer.get(printer) is some(run) and run.member == member { run.lost } else { 0 }
}

pub fn Losses.add(edit self, printer: Str, member: Str) {
  @by_printer[printer] = Run { member, lost: @count(printer, member) + 1 }
}

pub fn Losses.reset(edit self, printer: Str) { _ = @by_printer.swap_remove(printer) }

// Another member's sheet ends a run, whatever becomes of that sheet.
pub fn Losses.note_sent(edit self, printer: Str, member: Str) {
  if @count(printer, member) == 0 { @reset(printer) }
}
