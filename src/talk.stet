// Handles one connection: it signs the client in, and passes each request to the panel's owner.
import cores
import net
import server/auth_throttle
import server/config
import server/listener
import server/mailbox
import ./inspection { Record }
import ./owner { Call, Calls }
import ./protocol
import ./refusal { Refusal }
import ./sessions { Session, Sessions }

const max_line_size = 256
const memory_per_record = 1_024  // To sort and word one, with the longest serial and inspector.
pub const station_idle_timeout = 60s
const staff_idle_timeout = 30m

pub const options: listener.Options = listener.Options {
  idle_timeout: station_idle_timeout,
  request_read_timeout: 30s,
  shutdown_timeout: 4s,
}

pub data Tokens { stations: config.Tokens, staff: config.Tokens }

pub fn handle_connection(edit connection: listener.Connection, tokens: Tokens) {
  connection.mark_idle()
  first_line = connection.read_line(max_line_size)
  session = sign_in(connection.socket, first_line, tokens) catch reason {
    return connection.send(protocol.refusal_line(reason))
  }

  if session.client.role is :staff { connection.idle_timeout = staff_idle_timeout }
  connection.send("OK {session.client.name}\n")
  serve_requests(edit connection, session)
}

fn sign_in(socket: net.Conn, line: [u8], tokens: Tokens) -> Session {
  (role, token) = protocol.parse_sign_in(line)
  known = match role {
    :station => tokens.stations
    :staff => tokens.staff
  }

  match auth_throttle.verify_token_text(socket, token, known) {
    :valid(name) => Sessions.begin(role, name)
    :invalid => fail Refusal.bad_token
    :try_later => fail Refusal.try_later
  }
}

fn serve_requests(edit connection: listener.Connection, session: Session) {
  id = session.client.id
  loop {
    connection.send(Sessions.take_notices(id))
    connection.mark_idle()  // A shutdown doesn't wait for a connection that is between requests.
    line = connection.read_line_or(
      max_line_size,
      sessions.notice_key(id),
      () => Sessions.has_notices(id),
    ) else continue
    request = protocol.parse(line, session.client.name) catch reason {
      connection.send(protocol.refusal_line(reason))

      // The client may be speaking another protocol, so its later lines mustn't run as commands.
      if reason is :unknown_command { return }
      continue
    }

    reply = mailbox.call(Calls, Call { client: session.client, request }) catch _ {
      fail listener.EndReason.draining  // A call only fails when the server is stopping.
    }

    match reply {
      :text(text) => connection.send(text)
      :records(records) => send_records(edit connection, records)
    }
  }
}

// The work is done on another thread, since this one is also the owner's.
fn send_records(edit connection: listener.Connection, records: Frozen<List<Record>>) {
  connection.reserve_memory(records.size * memory_per_record)
  text = cores.compute(() => Frozen.of(inspection.listing(records.value)))
    else fail listener.EndReason.draining
  connection.send(text.value)
}

pub fn send_goodbye(socket: net.Conn, reason: listener.EndReason) {
  word = match reason {
    :full => "server_full"
    :idle => "idle"
    :draining => "shutdown"
    :too_long => "line_too_long"
    :stopped(_) | :closed | :aborted => return
  }

  _ = Net.write(socket, "BYE {word}\n")
}
