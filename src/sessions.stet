// The signed-in connections, as the panel's owner sees them. Each has an outbox of notices, so the
// owner never waits for a slow client.
import tasks

pub type SessionId = distinct Int
pub type Role = station | staff

// A station that connects again is a new Client, with the same name and another id.
pub data Client { id: SessionId, role: Role, name: Text }

pub const session_ended = tasks.Notify.new()
const notice_posted = tasks.Notify.new()

pub fn notice_key(id: SessionId) -> tasks.Notify { notice_posted.derive(Int(id)) }

pub shared port Sessions = Roster {
  begin,
  end,
  is_live,
  take_ended,
  post_notice,
  has_notices,
  take_notices,
}

pub type Roster {
  count: Int = 0,
  // These need no limit. A notice is for a valve that was opened, and each reply empties the
  // outbox.
  outboxes: Map<SessionId, Text> = Map(),
  ended: List<Client> = [],  // Those that the owner hasn't dealt with yet.
}

pub fn Roster.new() -> Roster { Roster {} }

// However its connection ends, even in a panic, a Session is dropped, and the owner hears of it.
pub unique type Session { pub readonly client: Client } cleanup Sessions.end(client)

fn Roster.begin(edit self, role: Role, name: Str) -> Session {
  @count += 1
  id = SessionId(@count)
  @outboxes[id] = ""
  Session { client: Client { id, role, name } }
}

fn Roster.end(edit self, client: Client) {
  @outboxes.swap_remove(client.id)
  @ended.push(client)
  session_ended.wake_all()
}

fn Roster.is_live(self, id: SessionId) -> Bool { @outboxes.has(id) }

fn Roster.take_ended(edit self) -> List<Client> { replace(edit @ended, []) }

// A notice for a session that has ended is dropped.
fn Roster.post_notice(edit self, id: SessionId, line: Str) {
  edit outbox = @outboxes.get(id) else return
  outbox.add(line)
  notice_key(id).wake_all()
}

fn Roster.has_notices(self, id: SessionId) -> Bool {
  @outboxes.get(id) is some(outbox) and not outbox.is_empty()
}

fn Roster.take_notices(edit self, id: SessionId) -> Text {
  edit outbox = @outboxes.get(id) else return ""
  replace(edit outbox, "")
}
