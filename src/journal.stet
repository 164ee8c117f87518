// Keeps the books on disk, as a log of every entry that was ever made.
//
// The log has what was decided and not what was asked. So replaying it gives the same books even
// after the prices, the printers or the scheduling have changed.
import bytes { Bytes }
import server/wal
import ./books { Books, Entry }

// The entries that came of one message. A crash keeps all of them or none.
data Record { entries: List<Entry> }

Record is Bytes { is_saved = true }

pub type Journal { log: wal.BlockingLog }

// Fails if the log is damaged, or if another worker has it open.
pub fn open(folder: Path) -> (Journal, Books) {
  var restored = Books.new()
  log = wal.open_blocking(folder, "journal", saved => {
    record = bytes.try_decode<Record>(saved) else return false
    for entry in record.entries {
      restored.apply(entry) catch _ { return false }
    }

    true
  })

  (Journal { log }, restored)
}

// Returns once the entries would survive a power cut.
pub fn Journal.save(edit self, entries: [Entry]) {
  claim if succeeds and not entries.is_empty() { wal.BlockingLog.append returned _ }
  claim before wal.BlockingLog.append(_, record) {
    record == bytes.encode(Record { entries: copy entries })
  }

  if not entries.is_empty() { @log.append(bytes.encode(Record { entries: copy entries })) }
}
