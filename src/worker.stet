// The event loop. It owns the spooler, and talks to all the printers and members at once.
import conns { Conns }
import json
import net
import streams { LineReader }
import tasks
import ./capacity
import ./journal { Journal }
import ./protocol { Refused }
import ./spooler { Connection, Spooler }

const max_line_bytes = 1 << 20

const limits = conns.Limits {
  max_unsent_bytes: 16 << 20,
  max_connections: capacity.max_connections,
  idle_timeout: forever,  // A printer may have nothing to do all weekend.
  write_timeout: 1m,
}

type Worker {
  spooler: Spooler,
  journal: Journal,
  sockets: Conns<Connection> = Conns.new(limits),
  // The connections that are still listened to, each with its unfinished line.
  readers: Map<Connection, LineReader> = Map(),
  last_connection: Connection = 0,
  // The latest connections that were closed for a refused wait, oldest first, and how many of those
  // may stay open.
  lingering: Deque<Connection> = Deque(),
  max_lingering: Size,
}

// Fails if the journal can't be written, since the books in memory are then ahead of those on disk.
pub fn run(take spooler: Spooler, take journal: Journal, listener: net.Conn, max_open_files: Size) {
  var worker = Worker { spooler, journal, max_lingering: capacity.room_to_linger(max_open_files) }
  worker.carry_out()
  while not tasks.is_canceled() {
    worker.sockets.wait_and_accept([listener.id()])
    while worker.sockets.next() is some(event) {
      worker.handle(event)
      worker.carry_out()
    }

    worker.cut_off_lingerers()
  }
}

// A connection that we close stays open for two more seconds, unless its client closes too. A crowd
// of those would keep a printer out, so the oldest go at once. On a Unix socket, their clients can
// still read whatever has been written.
fn Worker.cut_off_lingerers(edit self) {
  if @lingering.size <= @max_lingering { return }
  tasks.limit_waits(0s, () => @sockets.wait())  // This writes what it can.
  while @lingering.size > @max_lingering and @lingering.pop_front() is some(connection) {
    if @sockets.unsent_bytes(connection) == 0 { @sockets.abort(connection) }
  }
}

fn Worker.handle(edit self, take event: conns.Event<Connection>) {
  match take event {
    :accepted(socket, _) => {
      @last_connection += 1
      if @sockets.add(@last_connection, socket) {
        @readers[@last_connection] = LineReader.new(max_line_bytes)
      }
    }
    :data(connection, bytes) => @read_lines(connection, bytes)
    :read_closed(connection) => @close(connection)
    :closed(connection, _) => @forget(connection)
    :writable(_) => {}
  }
}

fn Worker.read_lines(edit self, connection: Connection, take bytes: List<u8>) {
  // Answering one line can end the connection, so it's looked up again for the next.
  while edit @readers.get(connection) is some(reader) {
    has_line = reader.next_from_buffer(edit bytes, ended: false) catch _ {
      @send(connection, :refused(Refused { reason: :malformed, message: "the line is over 1 MiB" }))
      continue
    }

    if not has_line { return }
    @spooler.receive(connection, reader.line())
    @carry_out()
  }
}

fn Worker.carry_out(edit self) {
  // Nobody is told of anything, and no sheet is sent, that a crash could make the worker forget.
  claim before Worker.send(_, _, _) { Journal.save returned _ }
  claim before Journal.save(_, entries) {
    last Spooler.take_effects returned taken and entries == taken.entries
  }

  effects = @spooler.take_effects()
  @journal.save(effects.entries)
  for notice in effects.notices { Log.line("{notice}") }
  for connection in effects.to_cut_off { @cut_off(connection) }
  for (connection, message) in effects.messages { @send(connection, message) }
  for connection in effects.to_close {
    @close(connection)
    @lingering.push_back(connection)
  }
}

// A client that has stopped reading is dropped, so that it holds nobody up.
fn Worker.send(edit self, connection: Connection, message: protocol.Outgoing) {
  if @sockets.send(connection, "{json.encode(message)}\n") is :full { @cut_off(connection) }
}

// The client can still read all that it was sent.
fn Worker.close(edit self, connection: Connection) {
  @forget(connection)
  @sockets.close(connection)
}

// Whatever hasn't been written to the client yet is dropped.
fn Worker.cut_off(edit self, connection: Connection) {
  @forget(connection)
  @sockets.abort(connection)
}

fn Worker.forget(edit self, connection: Connection) {
  _ = @readers.swap_remove(connection)
  @spooler.disconnect(connection)
}
