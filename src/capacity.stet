// How the worker's connections are shared out, so that members can't keep a printer from
// connecting.
//
// Each connection is an open file. At most half of those go to members who wait, and an eighth to
// refused connections that are still closing. The rest are left for printers and commands.

pub const max_connections = 4096
pub const max_waiting_connections = 500

// How many connections may have a wait open.
pub fn room_to_wait(max_open_files: Size) -> Size {
  min(max_waiting_connections, max_open_files / 2)
}

// How many connections may stay open for a moment after they've been refused a wait.
pub fn room_to_linger(max_open_files: Size) -> Size { min(max_open_files, max_connections) / 8 }
