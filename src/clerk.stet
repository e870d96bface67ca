// Saves the changes that staff make, in the order in which the owner made them, and then answers
// them. It's a task of its own so that a slow disk can't hold up a valve.
import queue
import server/mailbox
import ./owner { Calls }
import ./protocol { Change }
import ./staff_data

// A change that is already in force, and the call that is waiting to hear that it's saved.
data Unsaved { change: Change, ticket: mailbox.Ticket }

pub shared port Inbox = queue.Queue<Unsaved> { handle }

// It needs no limit, since a connection waits for each change before it sends the next.
pub fn new_inbox() -> queue.Queue<Unsaved> { queue.Queue<Unsaved>.new(Size.largest()) }

fn inbox(take request: queue.Request<Unsaved>) -> queue.Response<Unsaved> { Inbox.handle(request) }

// This never waits.
pub fn save_and_reply(change: Change, ticket: mailbox.Ticket) {
  if not queue.try_put(inbox, Unsaved { change, ticket }) {
    panic("the inbox is never full or closed")
  }
}

pub fn run() {
  // Each reply is the outcome of saving the change that its ticket came with.
  claim before Calls.reply(ticket, reply) {
    last queue.pop<Unsaved> returned :ok(unsaved)
      and unsaved.ticket == ticket
      and last save(unsaved.change) returned outcome
      and reply == :text(outcome)
  }

  while queue.pop(inbox) is :ok(unsaved) {
    Calls.reply(unsaved.ticket, :text(save(unsaved.change)))
  }
}

fn save(change: Change) -> Text {
  claim (result == "OK\n") == (staff_data.save(change) returned _)

  staff_data.save(change) catch e {
    Log.line("can't save a change: {e}")
    return protocol.refusal_line(:not_saved)
  }

  "OK\n"
}
