// Values for the other tests to start from.
import json
import ./job { Feed, Ticket }
import ./layout { Layout }
import ./orders { Copies, Name, Order, PagePrice, Prices }
import ./pages { Page }
import ./site { Site }

// Two-sided copies of a whole document, in black and white on A4.
pub fn order(member: Name, page_count: Page, copies: Copies) -> Order {
  selection = pages.parse("1-", page_count) catch _ { panic("every document has a first page") }
  layout = Layout { pages: selection, is_two_sided: true }
  Order { member, document: "{member}.pdf", layout, copies, paper: "a4", is_color: false }
}

// Color costs four times as much.
pub fn prices(mono: PagePrice) -> Prices { Prices { mono, color: 4 * mono } }

pub fn feed(ticket: Ticket) -> Feed { Feed { ticket, paper_tray: "1", output_tray: "top" } }

// "desk" has A4 in two trays, "attic" has one-sided A3, and "hall" can do anything.
pub const config: [u8] = embed "../examples/site.json"

pub fn three_printers() -> Site {
  json.decode_strict<Site>(config) catch e { panic("the example config is wrong: {e}") }
}
