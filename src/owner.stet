// The one task that owns the panel. It decides requests in the order in which they arrive.
import tasks
import server/mailbox
import ./panel { Closing, Panel }
import ./protocol { Request, StationRequest }
import ./refusal { Refusal }
import ./sessions { Client, Sessions }
import ./units { Bank }
import ./valves { Valves }

pub data Call { client: Client, request: Request }

// Each reply is the text to send to the client.
pub shared port Calls = mailbox.Mailbox<Call, Text>

pub fn run(banks: List<Bank>) {
  var panel = Panel(banks)
  while not tasks.is_canceled() {
    received = tasks.cancel_on_wake(sessions.session_ended, () => mailbox.receive(Calls))
    for client in Sessions.take_ended() {
      for closing in panel.remove_station(client.id) { carry_out(closing) }
    }

    (ticket, call) = received else continue
    reply = decide(edit panel, call) catch reason { protocol.refusal_line(reason) }
    Calls.reply(ticket, reply)
  }

  Calls.close()
}

fn decide(edit panel: Panel, call: Call) -> Text {
  match call.request {
    :ping => "OK\n"
    :station(request) => {
      if call.client.role is not :station { fail Refusal.stations_only }
      decide_for_station(edit panel, call.client, request)
    }
  }
}

fn decide_for_station(edit panel: Panel, station: Client, request: StationRequest) -> Text {
  match request {
    :register(serial, rated, is_clean, pressure) => {
      panel.register(station, serial, rated, is_clean, pressure)
      if is_clean { "OK clean\n" } else { "OK unclean\n" }
    }
    :unregister(serial) => {
      if panel.unregister(station.id, serial) is some(closing) { carry_out(closing) }
      "OK\n"
    }
    :open(serial, bank_name) => {
      bank = panel.open(station.id, serial, bank_name)
      Valves.open(serial, bank, station.name)
      "OK\n"
    }
    :close(serial) => {
      if panel.close(station.id, serial) is some(closing) { carry_out(closing) }
      "OK\n"
    }
  }
}

fn carry_out(closing: Closing) { Valves.close(closing.serial, closing.bank, closing.reason) }
