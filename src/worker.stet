// The event loop. It owns the spooler, and talks to all the printers and members at once.
import conns { Conns }
import json
import net
import streams { LineReader }
import tasks
import ./journal { Journal }
import ./protocol { Refused }
import ./spooler { Connection, Spooler }

const max_line_bytes = 1 << 20

const limits = conns.Limits {
  max_unsent_bytes: 16 << 20,
  max_connections: 4096,
  idle_timeout: forever,  // A printer may have nothing to do all weekend.
  write_timeout: 1m,
}

type Worker {
  spooler: Spooler,
  journal: Journal,
  sockets: Conns<Connection> = Conns.new(limits),
  // The connections that are still listened to, each with its unfinished line.
  readers: Map<Connection, LineReader> = Map(),
  last_connection: Connection = 0,
}

// Fails if the journal can't be written, since the books in memory are then ahead of those on disk.
pub fn run(take spooler: Spooler, take journal: Journal, listener: net.Conn) {
  var worker = Worker { spooler, journal }
  worker.carry_out()
  while not tasks.is_canceled() {
    worker.sockets.wait_and_accept([listener.id()])
    while worker.sockets.next() is some(event) {
      worker.handle(event)
      worker.carry_out()
    }
  }
}

fn Worker.handle(edit self, take event: conns.Event<Connection>) {
  match take event {
    :accepted(socket, _) => {
      @last_connection += 1
      if @sockets.add(@last_connection, socket) {
        @readers[@last_connection] = LineReader.new(max_line_bytes)
      }
    }
    :data(connection, bytes) => @read_lines(connection, bytes)
    :read_closed(connection) => {
      @forget(connection)
      @sockets.close(connection)
    }
    :closed(connection, _) => @forget(connection)
    :writable(_) => {}
  }
}

fn Worker.read_lines(edit self, connection: Connection, take bytes: List<u8>) {
  // Answering one line can end the connection, so it's looked up again for the next.
  while edit @readers.get(connection) is some(reader) {
    has_line = reader.next_from_buffer(edit bytes, ended: false) catch _ {
      @send(connection, :refused(Refused { reason: :malformed, message: "the line is over 1 MiB" }))
      continue
    }

    if not has_line { return }
    @spooler.receive(connection, reader.line())
    @carry_out()
  }
}

fn Worker.carry_out(edit self) {
  // Nobody is told of anything, and no sheet is sent, that a crash could make the worker forget.
  claim before Worker.send(_, _, _) { Journal.save returned _ }
  claim before Journal.save(_, entries) {
    last Spooler.take_effects returned taken and entries == taken.entries
  }

  effects = @spooler.take_effects()
  @journal.save(effects.entries)
  for notice in effects.notices { Log.line("{notice}") }
  for connection in effects.hang_ups { @hang_up(connection) }
  for (connection, message) in effects.messages { @send(connection, message) }
}

// A client that has stopped reading is dropped, so that it holds nobody up.
fn Worker.send(edit self, connection: Connection, message: protocol.Outgoing) {
  if @sockets.send(connection, "{json.encode(message)}\n") is :full { @hang_up(connection) }
}

fn Worker.hang_up(edit self, connection: Connection) {
  @forget(connection)
  @sockets.abort(connection)
}

fn Worker.forget(edit self, connection: Connection) {
  _ = @readers.swap_remove(connection)
  @spooler.disconnect(connection)
}
