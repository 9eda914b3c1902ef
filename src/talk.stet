// Handles one connection: it answers each request in turn.
import tasks
import server/listener
import ./device
import ./protocol { Reply, Request }
import ./refusal { Refusal }

pub const options: listener.Options = listener.Options {
  shutdown_timeout: 4s,
  files_per_connection: 0,
  limits: tasks.Limits { cpu: :per_slice(10s), memory: 8 << 20 },
}

pub fn handle_connection(edit connection: listener.Connection) fails listener.EndReason {
  loop {
    connection.mark_idle()  // A shutdown doesn't wait for a connection that is between requests.
    next = take_request(edit connection) catch refusal {
      // A bad frame closes the connection, since the client may be speaking some other protocol.
      return connection.send(protocol.encode(:refused(refusal)))
    }

    if next is some(request) {
      reply = respond(request) catch refusal { :refused(refusal) }
      connection.send(protocol.encode(reply))
    } else {
      connection.fill_buffer()
    }
  }
}

// Returns none, and consumes nothing, if a whole frame hasn't arrived yet.
fn take_request(edit connection: listener.Connection) -> Request? fails Refusal {
  frame = try protocol.first_frame(connection.buffered())
  request = protocol.decode(frame)
  connection.skip(protocol.header_size + frame.payload.size)
  request
}

fn respond(request: Request) -> Reply fails Refusal {
  match request {
    :query(query) => device.answer(query)
    :command(command) => {
      device.carry_out(command)
      :done
    }
  }
}
