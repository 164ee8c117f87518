import io
import system { FakeDisk }

with Fs, Disk, FileInfo, FileControl = FakeDisk.new()

fn save_and_close(entries: [Entry]) {
  io.make_folders("queue")
  var journal = open("queue").0
  journal.save(entries)
}

test "what's saved is restored" {
  for _ in 0..2 { save_and_close([:grant("ann", 5)]) }
  expect open("queue").1.accounts["ann"].granted == 10
}

// Skipping either of these could lose a charge or a grant without anyone knowing.
test "a journal with an entry that doesn't fit the books won't open" {
  save_and_close([:grant("ann", 5), :step(1, :confirm("desk"))])
  expect open("queue") fails _
}

test "a journal with a record that can't be read won't open" {
  save_and_close([:grant("ann", 5)])
  var log = wal.open_blocking("queue", "journal", _ => true)
  log.append([255, 255, 255])
  _ = take log
  expect open("queue") fails _
}
