import codec
import io
import system { FakeDisk }
import ./orders { Order }
import ./samples

with Fs, Disk, FileInfo, FileControl = FakeDisk.new()

fn save_and_close(entries: [Entry]) {
  io.make_folders("queue")
  var journal = open("queue").0
  journal.save(entries)
}

test "what's saved is restored" {
  for _ in 0..2 { save_and_close([:grant("ann", 5)]) }
  expect open("queue").1.accounts["ann"].granted == 10
}

// Skipping either of these could lose a charge or a grant without anyone knowing.
test "a journal with an entry that doesn't fit the books won't open" {
  save_and_close([:grant("ann", 5), :step(1, :confirm("desk"))])
  expect open("queue") fails _
}

test "a journal with a record that can't be read won't open" {
  save_and_close([:grant("ann", 5)])
  var log = wal.open_blocking("queue", "journal", _ => true)
  log.append([255, 255, 255])
  _ = take log
  expect open("queue") fails _
}

// What a release that kept one price for each job wrote. Ann was given 100 credits. With the key k
// she printed 3 pages two-sided in color on A4, and then pages 2,5- of 6 on A3. Hall confirmed the
// first sheet, and was sent the second.
const one_price_records: List<Text> = [
  "81abed61c238d643616e6e1864",
  "81abed62c20d7686b16b247095863eb626cbf7dd0101426134822f3ec25182146845e4a102c090f8bb010303"
    + "0143616e6e416404c3a95143616e6e416bc1802a01",
  "81abed61c20d7686b16b247095863eb626cbf7dd0001426133822f3ec25182146845e4a202c090f8bb020205"
    + "06030043616e6e416402",
  "81abed62c24bdd01c14ae24468616c6cc24bdd01c210cd4468616c6c833a546cc2f2d6446c656674413101",
  "81abed62c24bdd01c1959e4468616c6cc24bdd01c210cd4468616c6c833a546cc2f2d6446c656674413102",
]

test "an earlier release's jobs keep their price and their keys" {
  io.make_folders("queue")
  var log = wal.open_blocking("queue", "journal", _ => true)
  for record in one_price_records { log.append(codec.from_hex(record) else panic("it's hex")) }
  _ = take log

  var books = open("queue").1
  expect books.jobs.map((_, job) => (job.charged, job.reserved)) == [(8, 4), (0, 6)]
  expect books.outcomes[("ann", "k")] == :accepted(1)
  expect books.job(1).order == Order { ..samples.order("ann", 3, 1), document: "d", is_color: true }
  books.apply(:step(1, :confirm("hall")))
  expect books.accounts["ann"].spent == 12
}
