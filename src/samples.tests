// Values for the other tests to start from.
import ./layout { Layout }
import ./orders { Copies, Name, Order }
import ./pages { Page }

// Two-sided copies of a whole document, in black and white on A4.
pub fn order(member: Name, page_count: Page, copies: Copies) -> Order {
  selection = pages.parse("1-", page_count) catch _ { panic("every document has a first page") }
  layout = Layout { pages: selection, is_two_sided: true }
  Order { member, document: "{member}.pdf", layout, copies, paper: "a4", is_color: false }
}
