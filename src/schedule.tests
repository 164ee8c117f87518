import ./job { Step }
import ./orders { Copies, Name, Order }
import ./samples

fn with_orders(orders: [Order]) -> Books {
  var books = Books.new()
  for order in orders { add_order(edit books, order) }
  books
}

fn add_order(edit books: Books, order: Order) {
  books.apply(:grant(order.member, order.quote(samples.prices(1))))
  books.apply(:accept(order, samples.prices(1)))
}

fn leaflets(member: Name, copies: Copies) -> Order { samples.order(member, page_count: 1, copies) }

fn in_color(order: Order) -> Order { Order { ..order, is_color: true } }

// Has the printer do up to this many one-sheet copies, and returns the jobs that they came from.
fn serve(edit books: Books, name: Name, turns: Int) -> List<JobNumber> {
  printer = samples.three_printers().printers[name]
  var served = List<JobNumber>()
  for _ in 0..turns {
    number = next_job(books, name, printer, Condition {}) else break
    steps: List<Step> = [:begin(name), :feed(name, samples.feed(1)), :confirm(name)]
    for step in steps { books.apply(:step(number, step)) }
    served.push(number)
  }

  served
}

test "a boarding pass goes ahead of the rest of five hundred brochures" {
  var books = with_orders([leaflets("ann", 500)])
  expect serve(edit books, "desk", 2) == [1, 1]
  add_order(edit books, leaflets("bo", 1))
  expect serve(edit books, "desk", 3) == [2, 1, 1]
}

test "splitting work into many jobs earns no more turns" {
  var books = with_orders([leaflets("ann", 1), leaflets("ann", 1), leaflets("ann", 1)])
  add_order(edit books, leaflets("bo", 2))
  expect serve(edit books, "desk", 9) == [1, 4, 2, 4, 3]
}

test "a member's own long job doesn't hold up their short one" {
  var books = with_orders([leaflets("ann", 500), leaflets("ann", 1)])
  expect serve(edit books, "desk", 4) == [1, 2, 1, 1]
}

test "a job that the printer can't do doesn't block those behind it" {
  var books = with_orders([in_color(leaflets("ann", 1)), leaflets("ann", 1), leaflets("bo", 1)])
  expect serve(edit books, "desk", 9) == [2, 3]
}

test "turns at one printer don't cost a member their place at another" {
  var books = with_orders([leaflets("ann", 500), in_color(leaflets("bo", 500))])
  add_order(edit books, in_color(leaflets("ann", 2)))
  var at_hall = List<JobNumber>()
  for _ in 0..4 {
    expect serve(edit books, "desk", 3) == [1, 1, 1]
    at_hall += serve(edit books, "hall", 1)
  }

  expect at_hall == [2, 3, 2, 3]
}
