// The signed-in connections, as the panel's owner sees them.
import tasks

pub type SessionId = distinct Int
pub type Role = station | staff

// A station that connects again is a new Client, with the same name and another id.
pub data Client { id: SessionId, role: Role, name: Text }

pub const session_ended = tasks.Notify.new()

pub shared port Sessions = Roster { begin, end, take_ended }

pub type Roster {
  count: Int = 0,
  ended: List<Client> = [],  // Those that the owner hasn't dealt with yet.
}

pub fn Roster.new() -> Roster { Roster {} }

// However its connection ends, even in a panic, a Session is dropped, and the owner hears of it.
pub unique type Session { pub readonly client: Client } cleanup Sessions.end(client)

fn Roster.begin(edit self, role: Role, name: Str) -> Session {
  @count += 1
  Session { client: Client { id: SessionId(@count), role, name } }
}

fn Roster.end(edit self, client: Client) {
  @ended.push(client)
  session_ended.wake_all()
}

fn Roster.take_ended(edit self) -> List<Client> { replace(edit @ended, []) }
