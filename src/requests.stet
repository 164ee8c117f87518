// Turns what a member asks for into an order, or refuses it for its pages or its options.
import ./layout { Layout }
import ./orders { Document, Name, Order }
import ./pages
import ./protocol { JobOptions, Print, Refused }

pub fn order_for(request: Print) -> Order {
  order_with(request.member, request.document, request.options())
}

// A quote is worked out from the very order that a print would make, so the two can't drift apart.
// An order is saved with its member and document, so this one has blanks, which no price reads.
pub fn order_to_quote(options: JobOptions) -> Order { order_with("-", "-", options) }

fn order_with(member: Name, document: Document, options: JobOptions) -> Order {
  selection = pages.parse(options.pages, options.document_pages) catch problem {
    fail Refused { reason: :bad_pages, message: problem.message }
  }

  color_pages = color_pages_of(options)
  is_two_sided = options.two_sided or options.layout is :booklet
  layout = Layout { pages: selection, is_two_sided, style: options.layout }
  color_sides = if color_pages is some(wanted) { layout.sides_with(wanted) } else { none }
  Order {
    member,
    document,
    layout,
    copies: options.copies,
    paper: options.paper,
    is_color: options.color,
    color_pages,
    color_sides,
  }
}

fn color_pages_of(options: JobOptions) -> pages.Selection? {
  text = try options.color_pages
  if options.color {
    fail Refused { reason: :color_conflict, message: "ask for color or for color pages, not both" }
  }

  pages.parse(text, options.document_pages) catch problem {
    fail Refused { reason: :bad_pages, message: "in the color pages, {problem.message}" }
  }
}
