// Runs the server's tasks together: the listener, the panel's owner and the clerk.
import net
import tasks
import server/listener
import server/mailbox
import server/saved_state
import ./clerk
import ./owner
import ./panel { Panel, Setup }
import ./sessions
import ./staff_data { StaffData, database }
import ./talk

// Serves until it's told to stop. Returns false if it couldn't listen.
pub fn run(address: net.Address, setup: Setup, tokens: talk.Tokens) -> Bool {
  with owner.Calls = mailbox.new(),
      sessions.Sessions = sessions.Roster.new(),
      clerk.Inbox = clerk.new_inbox() {
    listener.serve(
      address.host,
      address.port,
      talk.options,
      port => Console.line("listening on {address.line_with_port(port)}"),
      connection => talk.handle_connection(edit connection, tokens),
      talk.send_goodbye,
      background: () => tasks.cancel_when(() => owner.run(restore_panel(setup)), clerk.run),
    )
  }
}

// Every valve starts closed, and the stations register their cylinders again.
fn restore_panel(setup: Setup) -> Panel {
  // The limit, the withdrawn marks and the inspections are just those that were saved.
  claim last saved_state.Database<StaffData>.state returned saved
    and result.limit == saved.limit
    and result.withdrawn == saved.withdrawn()
    and result.inspections == saved.inspected()

  saved = database.state()
  Panel(setup, saved.limit, saved.withdrawn(), saved.inspected())
}
