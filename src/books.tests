import ./orders { max_credits }
import ./samples

fn funded() -> Books {
  var books = Books.new()
  books.apply(:grant("ann", 10))
  books.apply(:grant("bo", 10))
  books
}

test "an accepted job reserves its whole cost, and sheets turn that into spending" {
  var books = funded()
  books.apply(:accept(samples.order("ann", page_count: 3, copies: 1), samples.prices(2)))
  expect books.accounts["ann"] == Account { granted: 10, spent: 0, reserved: 6 }

  steps: List<Step> = [:begin("desk"), :feed("desk", samples.feed(1)), :confirm("desk")]
  for step in steps { books.apply(:step(1, step)) }
  expect books.accounts["ann"] == Account { granted: 10, spent: 4, reserved: 2 }
  expect books.accounts["bo"] == Account { granted: 10 }
}

test "reserved credit can't be promised to a second job" {
  var books = funded()
  books.apply(:accept(samples.order("ann", page_count: 6, copies: 1), samples.prices(1)))
  expect books.apply(
    :accept(samples.order("ann", page_count: 5, copies: 1), samples.prices(1))
  ) fails Refusal.too_little_credit(5, 4)
  books.apply(:accept(samples.order("ann", page_count: 4, copies: 1), samples.prices(1)))
  expect books.accounts["ann"].available() == 0
}

test "a stranger can't print, and an account can't overflow" {
  var books = funded()
  expect books.apply(
    :accept(samples.order("cy", page_count: 1, copies: 1), samples.prices(0))
  ) fails Refusal.unknown_member
  expect books.apply(:grant("ann", max_credits)) fails Refusal.too_much_credit
}

test "a printer takes another job only when its copy is finished" {
  var books = funded()
  books.apply(:accept(samples.order("ann", page_count: 2, copies: 2), samples.prices(1)))
  books.apply(:accept(samples.order("bo", page_count: 1, copies: 1), samples.prices(1)))
  books.apply(:step(1, :begin("desk")))
  expect books.apply(:step(2, :begin("desk"))) fails OutOfStep {}

  books.apply(:step(1, :feed("desk", samples.feed(1))))
  books.apply(:step(1, :confirm("desk")))
  books.apply(:step(2, :begin("desk")))
}
