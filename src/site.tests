import ./samples

fn suitable(order: Order) -> Text {
  samples.three_printers().printers
    .filter_map((name, printer) => if printer.suits(order) { name } else { none })
    .join(" ")
}

test "a printer needs the order's paper, color and sides" {
  plain = samples.order("ann", page_count: 2, copies: 1)
  expect suitable(plain) == "desk hall"
  expect suitable(Order { ..plain, is_color: true }) == "hall"
  expect suitable(Order { ..plain, paper: "letter" }) == ""

  var large = Order { ..plain, paper: "a3" }
  expect suitable(large) == "hall"
  large.layout.is_two_sided = false
  expect suitable(large) == "attic hall"
}

test "a layout needs a printer that can draw it, which isn't the default" {
  var order = Order { ..samples.order("ann", page_count: 2, copies: 1), paper: "a3" }
  order.layout.is_two_sided = false
  order.layout.style = each(:two_up, :four_up)
  expect suitable(order) == "hall"
}

test "the price follows the paper and the color" {
  site = samples.three_printers()
  plain = samples.order("ann", page_count: 2, copies: 1)
  a4 = site.prices_for(plain) else panic("desk has A4")
  expect plain.sheet_cost(0, a4) == 2 and Order { ..plain, is_color: true }.sheet_cost(0, a4) == 8
  expect site.prices_for(Order { ..plain, paper: "a3" }) == Prices { mono: 2, color: 8 }
  expect site.prices_for(Order { ..plain, paper: "letter" }) is none
}

test "another tray with the same paper stands in for an empty one" {
  desk = samples.three_printers().printers["desk"]
  order = samples.order("ann", page_count: 2, copies: 1)
  expect desk.tray_for(order, Condition {}) == "1"
  expect desk.tray_for(order, Condition { empty_trays: Set.of(["1"]) }) == "2"
  expect desk.tray_for(order, Condition { empty_trays: Set.of(["1", "2"]) }) is none
  expect desk.tray_for(order, Condition { is_jammed: true }) is none
}

test "a config with a gap is refused" {
  unpriced = `{"prices":{},"printers":{"p":{"paper_trays":{"1":"a4"},"output_trays":["top"]}}}`
  expect json.decode_strict<Site>(unpriced) fails e and "{e}".contains("needs a price")
  no_output = `{"prices":{},"printers":{"p":{"paper_trays":{},"output_trays":[]}}}`
  expect json.decode_strict<Site>(no_output) fails e and "{e}".contains("can't be empty")
}

test "jobs go round a printer's output trays" {
  hall = samples.three_printers().printers["hall"]
  expect [1, 2, 3].map(number => hall.output_tray_for(number, none)).join(" ") == "left right left"
}
