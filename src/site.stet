// The operator's config: the printers, what each can do, and the prices.
import json { Json }
import ./orders { Name, Order, Prices }

pub data Site { prices: Map<Name, Prices>, printers: Map<Name, Printer> }
  where printers.all((_, printer) => printer.paper_trays.all((_, paper) => prices.has(paper))),
    "every paper size in a tray needs a price"

pub data Printer {
  color: Bool = false,
  two_sided: Bool = false,
  layouts: Bool = false,         // its adapter can draw several pages on a side
  paper_trays: Map<Name, Name>,  // the paper size in each tray
  output_trays: OutputTrays,
}

pub type OutputTrays = List<Name> where it.size > 0, "can't be empty"

pub Site is Json

// What a printer last said about itself.
pub data Condition { is_jammed: Bool = false, empty_trays: Set<Text> = Set() }

// The claims use these three in place of `suits` and `can_print_now`, so that a slip in those can't
// excuse itself.
pub spec fn Printer.is_equipped_for(self, order: Order) -> Bool {
  (if order.needs_color() { @color })
    and (if order.layout.is_two_sided { @two_sided })
    and (if order.layout.style is not :one_up { @layouts })
    and any _, paper in @paper_trays { paper == order.paper }
}

pub spec fn Printer.can_draw_from(self, tray: Text, order: Order, condition: Condition) -> Bool {
  @paper_trays.get(tray) == order.paper and not condition.empty_trays.has(tray)
}

pub spec fn Printer.is_ready_for(self, order: Order, condition: Condition) -> Bool {
  @is_equipped_for(order)
    and not condition.is_jammed
    and any tray, _ in @paper_trays { @can_draw_from(tray, order, condition) }
}

// None if no printer here could ever do the order.
pub fn Site.prices_for(self, order: Order) -> Prices? {
  claim (result is not none) == any _, printer in @printers { printer.is_equipped_for(order) }
  claim if result is not none { result == @prices.get(order.paper) }

  if not @printers.any((_, printer) => printer.suits(order)) { return none }
  @prices.get(order.paper) else panic("every paper size in a tray has a price")
}

pub fn Printer.suits(self, order: Order) -> Bool {
  claim result == @is_equipped_for(order)

  (@color or not order.needs_color())
    and (@two_sided or not order.layout.is_two_sided)
    and (@layouts or order.layout.style is :one_up)
    and @paper_trays.any((_, paper) => paper == order.paper)
}

// A job keeps to the tray that it last used here, unless that's gone. Otherwise consecutive jobs
// get different trays if there are any.
pub fn Printer.output_tray_for(self, job_number: Int, last_used: Name?) -> Name {
  claim @output_trays.has(result)

  if last_used is some(tray) and @output_trays.has(tray) { return tray }
  @output_trays[(job_number - 1).floor_mod(@output_trays.size)]
}

pub fn Printer.can_print_now(self, order: Order, condition: Condition) -> Bool {
  claim result == @is_ready_for(order, condition)

  @tray_for(order, condition) is not none
}

// The tray to take the order's next sheet from, or none if this printer can't print it now.
pub fn Printer.tray_for(self, order: Order, condition: Condition) -> read Name? {
  claim (result is not none) == @is_ready_for(order, condition)
  claim if result is some(tray) {
    not condition.is_jammed
      and not condition.empty_trays.has(tray)
      and @paper_trays.get(tray) == order.paper
  }

  if condition.is_jammed or not @suits(order) { return none }
  for tray, paper in @paper_trays {
    if paper == order.paper and not condition.empty_trays.has(tray) { return tray }
  }

  none
}
