import ./samples

fn Job.print_sheet(edit self, printer: Name) {
  @apply(:feed(printer, samples.feed(1)))
  @apply(:confirm(printer))
}

test "each confirmed sheet turns its pages from reserved to charged" {
  var job = Job.new(samples.order("ann", page_count: 3, copies: 2), samples.prices(5))
  expect (job.charged, job.reserved) == (0, 30)

  job.apply(:begin("desk"))
  job.print_sheet("desk")
  expect (job.charged, job.reserved) == (10, 20)
  job.print_sheet("desk")  // Its back is blank.
  expect (job.charged, job.reserved) == (15, 15)
  expect job.finished == 1 and not job.has_ended()

  job.apply(:begin("desk"))
  for _ in 0..2 { job.print_sheet("desk") }
  expect (job.charged, job.reserved) == (30, 0) and job.has_ended()
}

test "a spoiled sheet is free, and is the next one again" {
  var job = Job.new(samples.order("ann", page_count: 6, copies: 1), samples.prices(1))
  job.apply(:begin("desk"))
  job.print_sheet("desk")
  job.apply(:feed("desk", samples.feed(2)))
  job.apply(:spoil("desk"))
  expect job.charged == 2 and job.next_sheet("desk") == Sheet { front: [3], back: [4] }
}

test "two printers each work on a copy of their own" {
  var job = Job.new(samples.order("ann", page_count: 4, copies: 2), samples.prices(1))
  job.apply(:begin("desk"))
  job.apply(:begin("hall"))
  job.print_sheet("hall")
  expect job.next_sheet("desk")?.front == [1] and job.next_sheet("hall")?.front == [3]
  expect job.apply(:begin("attic")) fails OutOfStep {}
}

test "a sheet can't be confirmed before it's sent, or twice" {
  var job = Job.new(samples.order("ann", page_count: 4, copies: 1), samples.prices(1))
  job.apply(:begin("desk"))
  expect job.apply(:confirm("desk")) fails OutOfStep {}
  job.print_sheet("desk")
  expect job.apply(:confirm("desk")) fails OutOfStep {}
}

test "confirmed sheets are counted in the trays that they went to" {
  var job = Job.new(samples.order("ann", page_count: 4, copies: 2), samples.prices(1))
  job.apply(:begin("desk"))
  job.apply(:begin("hall"))
  for _ in 0..2 { job.print_sheet("desk") }
  job.apply(:feed("hall", Feed { ticket: 3, paper_tray: "1", output_tray: "left" }))
  expect job.piles.size == 1
  job.apply(:confirm("hall"))
  expect job.piles[("desk", "top")] == 2 and job.piles[("hall", "left")] == 1
}

test "a job with a pause stays open and keeps its credit, and no copy is begun until the resume" {
  var job = Job.new(samples.order("ann", page_count: 2, copies: 2), samples.prices(1))
  job.apply(:pause)
  expect job.reserved == 4 and not job.has_ended() and not job.is_waiting()
  expect job.apply(:begin("desk")) fails OutOfStep {}

  job.apply(:resume)
  expect job.is_waiting()
  job.apply(:begin("desk"))
}

test "through a pause, a copy goes on only if some of it is out" {
  var job = Job.new(samples.order("ann", page_count: 4, copies: 2), samples.prices(1))
  job.apply(:begin("desk"))
  job.apply(:begin("hall"))
  job.print_sheet("desk")
  job.apply(:pause)

  job.print_sheet("desk")
  expect job.finished == 1
  expect job.apply(:feed("hall", samples.feed(3))) fails OutOfStep {}
  job.apply(:hand_back("hall"))
  expect job.apply(:take_back("hall", 2)) fails OutOfStep {}
  expect (job.charged, job.reserved) == (4, 4) and not job.has_ended()
}
