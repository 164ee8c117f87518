// Who is waiting to hear that a job has ended.
import ./books { Books, JobNumber }
import ./spooler { Connection }

// A wait ties up its connection, so most of the worker's are kept for printers and commands.
pub const max_waiting_connections = 500

pub type Waiters { by_connection: Map<Connection, List<JobNumber>> = Map() }
  claim @by_connection.size <= max_waiting_connections
  claim every _, numbers in @by_connection { not numbers.is_empty() }

pub data TooManyWaits {}

pub fn Waiters.new() -> Waiters { Waiters {} }

pub spec fn Waiters.has(self, connection: Connection, number: JobNumber) -> Bool {
  @by_connection.get(connection) is some(numbers) and numbers.has(number)
}

pub fn Waiters.add(edit self, connection: Connection, number: JobNumber) {
  if @by_connection.size == max_waiting_connections and not @by_connection.has(connection) {
    fail TooManyWaits {}
  }

  @by_connection.get_or_insert(connection, []).push(number)
}

pub fn Waiters.forget(edit self, connection: Connection) {
  _ = @by_connection.swap_remove(connection)
}

// Removes and returns the waits whose jobs have ended.
pub fn Waiters.take_ended(edit self, books: Books) -> List<(Connection, JobNumber)> {
  var ended = List<(Connection, JobNumber)>()
  for connection, numbers in @by_connection {
    for number in numbers {
      if books.job(number).has_ended() { ended.push((connection, number)) }
    }
  }

  if ended.is_empty() { return ended }
  for _, edit numbers in @by_connection {
    numbers.retain(number => not books.job(number).has_ended())
  }

  @by_connection.retain((_, numbers) => not numbers.is_empty())
  ended
}
