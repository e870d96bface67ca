// The one task that owns the panel. It decides requests in the order in which they arrive.
import server/mailbox
import ./panel { Panel }
import ./protocol { Request }

// Each reply is the text to send to the client.
pub shared port Requests = mailbox.Mailbox<Request, Text>

pub fn run() {
  var panel = Panel.new()
  mailbox.serve(Requests, request => {
    decide(edit panel, request) catch reason { protocol.refusal_line(reason) }
  })
}

fn decide(edit panel: Panel, request: Request) -> Text {
  match request {
    :register(serial, rated, is_clean, pressure) => {
      panel.register(serial, rated, is_clean, pressure)
      if is_clean { "OK clean\n" } else { "OK unclean\n" }
    }
  }
}
