// Who is waiting to hear that a job has ended.
import ./books { Books, JobNumber }
import ./capacity { max_waiting_connections }
import ./spooler { Connection }

pub type Waiters {
  pub readonly room: Size,  // how many connections may wait
  by_connection: Map<Connection, List<JobNumber>> = Map(),
}
  claim @by_connection.size <= @room <= max_waiting_connections
  claim every _, numbers in @by_connection { not numbers.is_empty() }

pub data TooManyWaits {}

pub fn Waiters.new(max_open_files: Size) -> Waiters {
  claim result.room <= 500 and 2 * result.room <= max_open_files
  claim result.room == 500 or 2 * (result.room + 1) > max_open_files

  Waiters { room: capacity.room_to_wait(max_open_files) }
}

pub spec fn Waiters.has(self, connection: Connection, number: JobNumber) -> Bool {
  @by_connection.get(connection) is some(numbers) and numbers.has(number)
}

pub fn Waiters.add(edit self, connection: Connection, number: JobNumber) {
  if @by_connection.size == @room and not @by_connection.has(connection) { fail TooManyWaits {} }

  @by_connection.get_or_insert(connection, []).push(number)
}

pub fn Waiters.forget(edit self, connection: Connection) {
  _ = @by_connection.swap_remove(connection)
}

// Removes and returns the waits whose jobs have ended.
pub fn Waiters.take_ended(edit self, books: Books) -> List<(Connection, JobNumber)> {
  claim every wait in result {
    (old self).has(wait.0, wait.1) and books.job(wait.1).has_ended()
  }

  claim every connection: Connection {
    every number, job in books.jobs {
      @has(connection, number) == ((old self).has(connection, number) and not job.has_ended())
    }
  }

  var ended = List<(Connection, JobNumber)>(), open = Map<Connection, List<JobNumber>>()
  for connection, numbers in @by_connection {
    invariant every seen: Connection {
      every number, job in books.jobs {
        (open.get(seen) is some(kept) and kept.has(number))
          == (not _rest.has(seen) and @has(seen, number) and not job.has_ended())
      }
    }

    var left = List<JobNumber>()
    for at, number in numbers {
      invariant every seen, job in books.jobs {
        left.has(seen) == (numbers[..at].has(seen) and not job.has_ended())
      }

      if books.job(number).has_ended() {
        ended.push((connection, number))
      } else {
        left.push(number)
      }
    }

    if not left.is_empty() { open[connection] = left }
  }

  @by_connection = open
  ended
}
