// Handles one connection: it answers each request in turn, and pushes chords if it was asked to.
import tasks
import server/listener
import ./device
import ./protocol { Reply, Request }
import ./refusal { Refusal }

const shutdown_timeout = 4s

pub const options: listener.Options = listener.Options {
  shutdown_timeout,
  // A request to a closed socket resets it, which discards the chords that are still on their way.
  // So the socket stays open until its client has them all, or the shutdown's time is up.
  close_wait: shutdown_timeout,
  // The library's own check for web pages takes some valid frames for STUN. `check_first_byte` and
  // the limit on a frame's size keep them out instead.
  http: true,
  files_per_connection: 0,
  limits: tasks.Limits { cpu: :per_slice(10s), memory: 8 << 20 },
}

pub fn handle_connection(edit connection: listener.Connection) fails listener.EndReason {
  // Nothing that follows an invalid frame is carried out.
  claim before device.carry_out(_) {
    not protocol.first_frame failed _
      and not protocol.decode failed _
      and protocol.could_begin_request returned true
  }

  // A listener's place is the number of the next chord to send it.
  var place_if_listening: Size? = none
  serve_until_invalid(edit connection, edit place_if_listening) catch :draining {
    // A chord may have ended just before the shutdown, and a listener can't come back for it.
    catch_up(edit connection, edit place_if_listening)
    fail :draining
  }
}

// An invalid frame ends the connection, since the client may be speaking some other protocol.
fn serve_until_invalid(edit connection: listener.Connection, edit place_if_listening: Size?)
    fails listener.EndReason {
  answer_requests(edit connection, edit place_if_listening) catch Refusal(refusal) {
    connection.send(protocol.encode(:refused(refusal)))
  }
}

// Only an invalid frame makes this fail with a refusal.
fn answer_requests(edit connection: listener.Connection, edit place_if_listening: Size?)
    fails listener.EndReason | Refusal {
  check_first_byte(edit connection)
  loop {
    catch_up(edit connection, edit place_if_listening)
    match take_request(edit connection) {
      some(request) => answer(edit connection, request, edit place_if_listening)
      none => wait_for_input_or_chord(edit connection, place_if_listening)
    }
  }
}

fn check_first_byte(edit connection: listener.Connection) fails listener.EndReason | Refusal {
  // A shutdown doesn't wait for a client that has yet to send anything.
  connection.mark_idle()
  if not protocol.could_begin_request(connection.peek(1)[0]) { fail Refusal.malformed }
}

fn answer(edit connection: listener.Connection, request: Request, edit place_if_listening: Size?)
    fails listener.EndReason {
  reply = respond(request, edit place_if_listening) catch refusal { :refused(refusal) }
  connection.send(protocol.encode(reply))

  // The reply is whole, so a shutdown during the wait below needn't reset the connection.
  connection.mark_idle()

  // Take turns, or a long script would hold up the timer and the other clients.
  if tasks.sleep(0s) is not :woke { fail :draining }
}

fn wait_for_input_or_chord(edit connection: listener.Connection, place_if_listening: Size?)
    fails listener.EndReason {
  place = place_if_listening else return connection.fill_buffer()

  // A listener may stay silent. TCP keepalive drops a dead one.
  _ = connection.wait_for_more_input_or(
    device.chord_ended,
    forever,
    () => device.next_chord_number() > place,
  )
}

// Sends a listener the chords that it has yet to get.
fn catch_up(edit connection: listener.Connection, edit place_if_listening: Size?)
    fails listener.EndReason {
  if edit place_if_listening is some(place) { send_chords(edit connection, edit place) }

  // A shutdown needn't wait for another request, and can close the connection without the reset
  // that would discard those chords.
  connection.mark_idle()
}

fn send_chords(edit connection: listener.Connection, edit place: Size) fails listener.EndReason {
  // What's sent is the notice that was just read, and each one that's read is sent once.
  claim before listener.Connection.send(_, bytes) {
    last device.notice_at returned some((notice, _)) and bytes == protocol.encode_notice(notice)
  }

  claim before device.notice_at(_) {
    listener.Connection.send.calls.size == device.notice_at.calls.size
  }

  // Each read starts where the last one ended, until there's nothing left.
  claim before device.notice_at(from) {
    if device.notice_at called {
      last device.notice_at returned some((_, next_place)) and from == next_place
    } else {
      from == old place
    }
  }

  claim if succeeds { last device.notice_at(from) returned none and from == place }

  while device.notice_at(place) is some((notice, next_place)) {
    connection.send(protocol.encode_notice(notice))
    place = next_place
  }
}

// Returns none, and consumes nothing, if a whole frame hasn't arrived yet.
fn take_request(edit connection: listener.Connection) -> Request? fails Refusal {
  frame = try protocol.first_frame(connection.buffered())
  request = protocol.decode(frame)
  connection.skip(protocol.header_size + frame.payload.size)
  request
}

fn respond(request: Request, edit place_if_listening: Size?) -> Reply fails Refusal {
  // A command is carried out once, and the caller is told whether it was.
  claim before device.carry_out(command) {
    request == :command(command) and not device.carry_out called
  }

  claim if request is :command(_) {
    if succeeds {
      result is :done and device.carry_out returned _
    } else {
      device.carry_out failed _ or listener.is_draining returned true
    }
  }

  // A listener starts at the number that it's told, and no other request moves its place.
  claim if succeeds and request is :listen(wanted) {
    result is :listening(first) and place_if_listening == first and match wanted {
      some(number) => first == number
      none => device.next_chord_number returned first
    }
  } else {
    place_if_listening == old place_if_listening
  }

  // Listening is only refused for a chord that's in the future.
  claim if fails and request is :listen(wanted) {
    wanted is some(number) and any device.next_chord_number() returned next { number > next }
  }

  match request {
    :query(query) => device.answer(query)
    :command(command) => {
      // A shutdown hangs up on idle listeners, who'd never hear of a chord that ended after that.
      if listener.is_draining() { fail Refusal.shutting_down }
      device.carry_out(command)
      :done
    }
    :listen(wanted) => {
      next_number = u64(device.next_chord_number())
      first_number = wanted else next_number
      if first_number > next_number { fail Refusal.out_of_range }
      place_if_listening = Size(first_number)
      :listening(Size(first_number))
    }
  }
}
