// The one task that owns the panel. It decides requests in the order in which they arrive.
import tasks
import server/mailbox
import ./panel { Panel }
import ./protocol { Request, StationRequest }
import ./refusal { Refusal }
import ./sessions { Client, Sessions }

pub data Call { client: Client, request: Request }

// Each reply is the text to send to the client.
pub shared port Calls = mailbox.Mailbox<Call, Text>

pub fn run() {
  var panel = Panel.new()
  while not tasks.is_canceled() {
    received = tasks.cancel_on_wake(sessions.session_ended, () => mailbox.receive(Calls))
    for client in Sessions.take_ended() { panel.remove_station(client.id) }

    (ticket, call) = received else continue
    reply = decide(edit panel, call) catch reason { protocol.refusal_line(reason) }
    Calls.reply(ticket, reply)
  }

  Calls.close()
}

fn decide(edit panel: Panel, call: Call) -> Text {
  match call.request {
    :ping => "OK\n"
    :station(request) => {
      if call.client.role is not :station { fail Refusal.stations_only }
      decide_for_station(edit panel, call.client, request)
    }
  }
}

fn decide_for_station(edit panel: Panel, station: Client, request: StationRequest) -> Text {
  match request {
    :register(serial, rated, is_clean, pressure) => {
      panel.register(station, serial, rated, is_clean, pressure)
      if is_clean { "OK clean\n" } else { "OK unclean\n" }
    }
    :unregister(serial) => {
      panel.unregister(station.id, serial)
      "OK\n"
    }
  }
}
