// What a member asks to have printed, and the words and units that the whole program shares.
import bytes { Bytes }
import ./layout { Layout }
import ./pages { Selection, covers }

// These limits are far above any real order. They keep every amount below 2^53, so that any JSON
// reader gets it exactly.
pub const max_credits = 1_000_000_000_000_000
pub type Credits = Int where 0 <= it <= max_credits
pub type Copies = Int where 1 <= it <= 1_000_000
pub type PagePrice = Int where 0 <= it <= 1000

// The price of one printed side of some paper.
pub data Prices { mono: PagePrice, color: PagePrice }

pub Prices is Bytes {
  version = 2

  // Earlier releases saved one price for a job, since its sides were all alike.
  fn upgrade(take old: PagePrice) -> Prices { Prices { mono: old, color: old } }
}

// The name of a member, a printer, a tray or a paper size. There are no capitals, so that "Ann" and
// "ann" can't become two accounts.
pub type Name = Text
  where 1 <= it.size <= 100
      and it.bytes.all(c => c is 'a'..='z' | '0'..='9' | '-' | '_' | '.' | '@'),
    "must be 1 to 100 of a-z, 0-9, -, _, . and @"

// What the printers know a document by, such as a path or a URL.
pub type Document = Text where 1 <= it.size <= 4096, "must be 1 to 4,096 bytes"

// A member's own label for a request, which makes it safe to send again.
pub type RequestKey = Text where 1 <= it.size <= 200, "must be 1 to 200 bytes"

pub data Order {
  member: Name,
  document: Document,
  layout: Layout,
  copies: Copies,
  paper: Name,
  is_color: Bool,                  // on every side
  color_pages: Selection? = none,  // as they were asked for
  // The sides of a copy that those fall on. Finding them takes a pass over the pages, so it's done
  // once and saved.
  color_sides: Selection? = none,
}
  where if color_sides is some(sides) {
    sides.ranges.all(range => range.last <= layout.side_count())
  }

pub Order is Bytes

pub spec fn Order.has_color_on(self, side: Int) -> Bool {
  @is_color or (@color_sides is some(sides) and covers(sides.ranges, side))
}

spec fn Order.price_of(self, side: Int, prices: Prices) -> Int {
  if @has_color_on(side) { prices.color } else { prices.mono }
}

// What this sheet of a copy costs. A blank back is free.
pub spec fn Order.cost_of(self, index: Int, prices: Prices) -> Int {
  opaque

  claim result >= 0

  if not @layout.is_two_sided { return @price_of(index + 1, prices) }
  back = if 2 * index + 2 <= @layout.side_count() { @price_of(2 * index + 2, prices) } else { 0 }
  @price_of(2 * index + 1, prices) + back
}

// What this sheet of a copy and those after it cost.
pub spec fn Order.cost_from(self, index: Int, prices: Prices) -> Int {
  decreases @layout.sheet_count() - index
  claim result >= 0

  if index >= @layout.sheet_count() { return 0 }
  @cost_of(index, prices) + @cost_from(index + 1, prices)
}

pub fn Order.is_color_side(self, side: Int) -> Bool {
  claim result == @has_color_on(side)

  @is_color or (@color_sides is some(sides) and sides.has(side))
}

// How many sides of one copy are in color.
pub fn Order.color_side_count(self) -> Int {
  claim result == range_list(1, @layout.side_count() + 1).count(side => @has_color_on(side))

  if @is_color { return @layout.side_count() }
  sides = @color_sides else return 0
  proof pages.covered_count(sides.ranges, @layout.side_count())
  sides.count
}

pub fn Order.needs_color(self) -> Bool {
  claim result == any side in 1..=@layout.side_count() { @has_color_on(side) }

  prove if @color_sides is some(sides) { @has_color_on(sides.ranges[0].last) }
  @is_color or @color_sides is not none
}

fn Order.side_price(self, side: Int, prices: Prices) -> PagePrice {
  if @is_color_side(side) { prices.color } else { prices.mono }
}

pub fn Order.sheet_cost(self, index: Int, prices: Prices) -> Int {
  require 0 <= index < @layout.sheet_count()
  claim result == @cost_of(index, prices)

  (front, back) = @layout.sides_of(index)
  back_cost = if back is some(side) { @side_price(side, prices) } else { 0 }
  @side_price(front, prices) + back_cost
}

// What the order costs if every sheet is printed.
pub fn Order.quote(self, prices: Prices) -> Credits {
  claim result == @copies * @cost_from(0, prices)

  proof sheets_add_up(self, prices, 0)
  in_color = @color_side_count()
  @copies * (in_color * prices.color + (@layout.side_count() - in_color) * prices.mono)
}

// Adding up the sheets comes to the same as counting the sides of each kind.
proof fn sheets_add_up(order: Order, prices: Prices, index: Int) {
  require 0 <= index <= order.layout.sheet_count()
  decreases order.layout.sheet_count() - index

  spec sides = range_list(order.layout.sides_before(index) + 1, order.layout.side_count() + 1)
  spec in_color = sides.count(side => order.has_color_on(side))
  claim order.cost_from(index, prices)
    == in_color * prices.color + (sides.size - in_color) * prices.mono

  if index == order.layout.sheet_count() { return }
  sheets_add_up(order, prices, index + 1)
  first = order.layout.sides_before(index) + 1
  end = order.layout.side_count() + 1
  range_list_join(first, first + 1, end)
  range_list_join(first + 1, order.layout.sides_before(index + 1) + 1, end)
}
