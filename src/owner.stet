// The one task that owns the panel. It decides requests in the order in which they arrive.
import tasks
import server/mailbox
import ./clerk
import ./inspection { Record }
import ./panel { Closing, Panel }
import ./protocol { Change, Request, StaffRequest, StationRequest }
import ./refusal { Refusal }
import ./sessions { Client, Sessions }
import ./units { Bank, Serial }
import ./valves { Valves }

pub data Call { client: Client, request: Request }

pub type Reply =
  | text(Text)  // What to send to the client, after any notices that came before it.
  | records(Frozen<List<Record>>)  // Sorting and wording these would hold up the owner.

pub shared port Calls = mailbox.Mailbox<Call, Reply>

// A change by staff takes effect at once, but isn't acknowledged until it's on disk.
type Answer = reply(Text) | list(Frozen<List<Record>>) | reply_once_saved(Change)

// How many more times a valve has been opened than closed, by the calls that a claim can see.
spec fn net_openings(serial: Serial, bank: Bank) -> Int {
  Valves.open(serial, bank).calls.size - Valves.close(serial, bank).calls.size
}

spec fn valves_match(panel: Panel) -> Bool {
  every serial: Serial, bank: Bank { net_openings(serial, bank) == panel.count_open(serial, bank) }
}

spec fn valves_followed(before: Panel, after: Panel) -> Bool {
  every serial: Serial, bank: Bank {
    net_openings(serial, bank) == after.count_open(serial, bank) - before.count_open(serial, bank)
  }
}

pub fn run(take panel: Panel) {
  proved require panel.cylinders.is_empty()

  // Whenever the owner waits, the valves that it has opened and not closed are just the panel's.
  claim before receive_until(_, _) {
    last Panel.next_deadline(current) returned _ and valves_match(current)
  }

  // It never opens a valve onto a cylinder until it has closed the last one.
  claim before Valves.open(serial, _, _) {
    every bank: Bank { net_openings(serial, bank) == 0 }
  }

  // No rich gas is flowing into a cylinder by the time its withdrawal goes to the clerk.
  claim before clerk.save_and_reply(change, _) {
    if change is :withdraw_mark(serial) | :inspect(serial, _, false) {
      every bank: Bank { bank.oxygen <= 40 or net_openings(serial, bank) == 0 }
    }
  }

  // Each wait is given a fresh deadline and due time. However it ends, the owner then catches up.
  claim before receive_until(deadline, _) {
    last Panel.next_deadline returned deadline
      and after catch_up returned _ { Panel.next_deadline called }
      and after answer returned _ { Panel.next_deadline called }
  }

  claim before receive_until(_, due) {
    last Panel.next_due returned due
      and after catch_up returned _ { Panel.next_due called }
      and after answer returned _ { Panel.next_due called }
  }

  claim before receive_until(_, _) {
    after receive_until returned _ { catch_up called }
  }

  // It does that by the time after the wait, and answers a request by that same time.
  claim before catch_up(_, now, _) {
    last Clock.monotonic returned now and after receive_until returned _ { Clock.monotonic called }
  }

  claim before catch_up(_, _, utc) {
    last Clock.now returned utc and after receive_until returned _ { Clock.now called }
  }

  claim before answer(_, _, _, now, utc) {
    last Clock.monotonic returned now and last Clock.now returned utc
  }

  // It answers each call that it receives, as it was received, before it waits again.
  claim before answer(_, ticket, call, _, _) {
    last receive_until returned received and received == (ticket, call)
  }

  claim before receive_until(_, _) {
    after receive_until returned some(_) { answer called }
  }

  // Nothing gets around the claims of `answer` and `decide`.
  claim never uses decide except [answer]
  claim never uses Panel.register except [decide]
  claim never uses Panel.mark_clean except [decide]
  claim never uses Panel.inspect except [decide]
  claim never uses Panel.forget except [decide]
  claim never uses Panel.set_limit except [decide]
  claim never uses Panel.open except [decide]
  claim never uses Panel.report except [decide]

  while not tasks.is_canceled() {
    invariant valves_match(panel)

    received = receive_until(panel.next_deadline(), panel.next_due())
    now = Clock.monotonic()
    utc = Clock.now()
    catch_up(edit panel, now, utc)
    if received is some((ticket, call)) { answer(edit panel, ticket, call, now, utc) }
  }

  Calls.close()
}

// Closes the valves whose deadline or due time has come, and those of the sessions that have ended.
fn catch_up(edit panel: Panel, now: MonotonicTime, utc: Moment) {
  claim panel.has_nothing_to_expire(now, utc)
  claim valves_followed(old panel, panel)
  claim last Sessions.take_ended returned ended and every client in ended {
    every _, cylinder in panel.cylinders { cylinder.station.id != client.id }
  }

  carry_out_all(panel.expire(now, utc))
  for client in Sessions.take_ended() {
    invariant valves_followed(old panel, panel)

    carry_out_all(panel.remove_station(client.id, now))
  }
}

// Returns none if the deadline or the due time comes first, or a session ends. This has to stay the
// owner's only wait, or it could miss one of those.
fn receive_until(deadline: MonotonicTime?, due: Moment?) -> (mailbox.Ticket, Call)? {
  until_deadline = if deadline is some(time) { time - Clock.monotonic() } else { forever }
  until_due = if due is some(time) { time - Clock.now() } else { forever }
  tasks.cancel_on_wake(sessions.session_ended, () => {
    tasks.limit_waits(min(until_deadline, until_due), () => mailbox.receive(Calls))
  })
}

fn answer(edit panel: Panel, ticket: mailbox.Ticket, call: Call, now: MonotonicTime, utc: Moment) {
  // Deadlines and due times come first, so a late reading can't keep a valve open.
  proved require panel.has_nothing_to_expire(now, utc)

  // Whatever the request, no gas is flowing into an overdue cylinder afterward.
  claim panel.fills_nothing_overdue(utc)

  // A late call from a session that has ended would leave cylinders that nobody could remove.
  claim before decide(_, asked, time, date) {
    asked == call
      and (time, date) == (now, utc)
      and last Sessions.is_live(call.client.id) returned true
  }

  // Any other call is decided.
  claim decide called or Sessions.is_live(call.client.id) returned false

  // Only the clerk answers a change by staff, and a withdrawal has shut off rich gas by then.
  claim before Calls.reply(_, _) { not decide returned :reply_once_saved(_) }
  claim before clerk.save_and_reply(change, waiting) {
    waiting == ticket and last decide returned :reply_once_saved(decided) and decided == change
  }

  claim before clerk.save_and_reply(change, _) {
    if change is :withdraw_mark(serial) | :inspect(serial, _, false) {
      every bank: Bank {
        bank.oxygen <= 40 or (old panel).count_open(serial, bank) + net_openings(serial, bank) == 0
      }
    }
  }

  claim valves_followed(old panel, panel)

  if not Sessions.is_live(call.client.id) { return }

  decided = decide(edit panel, call, now, utc) catch reason {
    :reply(protocol.refusal_line(reason))
  }

  match decided {
    :reply(text) => Calls.reply(ticket, :text(Sessions.take_notices(call.client.id) + text))
    :list(records) => Calls.reply(ticket, :records(records))
    :reply_once_saved(change) => clerk.save_and_reply(change, ticket)
  }
}

fn decide(edit panel: Panel, call: Call, now: MonotonicTime, utc: Moment) -> Answer {
  // A cylinder is clean only on the word of its station or of the staff, about that cylinder.
  claim before Panel.register(_, station, serial, rated, is_said_clean, pressure, time) {
    station == call.client
      and station.role is :station
      and call.request == :station(:register(serial, rated, is_said_clean, pressure))
      and time == now
  }

  claim before Panel.mark_clean(_, serial) { is_staff_change(call, :mark_clean(serial)) }

  // Every reading goes to the panel, as it was sent, and nothing else counts as one.
  claim if call.client.role is :station and call.request is :station(:reading(serial, pressure)) {
    Panel.report(_, call.client.id, serial, pressure, now) called
  }

  claim before Panel.report(_, station, serial, pressure, time) {
    station == call.client.id
      and call.request == :station(:reading(serial, pressure))
      and time == now
  }

  // A station that asks to close its valve, or whose gauge has failed, is never ignored.
  claim if call.client.role is :station and call.request is :station(:close(serial)) {
    Panel.close(_, call.client.id, serial, now) called
  }

  claim if call.client.role is :station and call.request is :station(:bad_reading(serial)) {
    Panel.report_gauge_fault(_, call.client.id, serial, now) called
  }

  claim before Panel.open(_, station, serial, bank_name, time, date) {
    station == call.client.id
      and call.request is :station(:open(asked, name))
      and asked == serial
      and name == bank_name
      and (time, date) == (now, utc)
  }

  claim before Panel.withdraw_mark(_, serial, time) {
    is_staff_change(call, :withdraw_mark(serial)) and time == now
  }

  // Only staff change a record.
  claim before Panel.inspect(_, serial, inspection, is_clean, time, date) {
    is_staff_change(call, :inspect(serial, inspection, is_clean)) and (time, date) == (now, utc)
  }

  claim before Panel.forget(_, serial, time) {
    is_staff_change(call, :forget(serial)) and time == now
  }

  // Only staff set the limit.
  claim before Panel.set_limit(_, limit, time) {
    is_staff_change(call, :set_limit(limit)) and time == now
  }

  // Every change by staff goes to the clerk, and the owner doesn't acknowledge it.
  claim every change: Change {
    if is_staff_change(call, change) { succeeds and result == :reply_once_saved(change) }
  }

  // A withdrawal is in force by then.
  claim if succeeds
      and result is :reply_once_saved(:withdraw_mark(serial) | :inspect(serial, _, false)) {
    panel.withdrawn.has(serial) and if panel.bank_onto(serial) is some(bank) { bank.oxygen <= 40 }
  }

  // So is an inspection or a record's removal, and each valve that it forbids has closed.
  claim if succeeds and result is :reply_once_saved(:inspect(serial, inspection, _)) {
    panel.inspections.get(serial) == inspection and panel.obeys(serial, inspection, now, utc)
  }

  claim if succeeds and result is :reply_once_saved(:forget(serial)) {
    not panel.inspections.has(serial)
  }

  claim if (old panel).fills_nothing_overdue(utc) { panel.fills_nothing_overdue(utc) }

  // A valve opens only as the panel decides.
  claim before Valves.open(serial, bank, _) { last Panel.open(serial: serial) returned bank }
  claim valves_followed(old panel, panel)

  match call.request {
    :ping => :reply("OK\n")
    :show_record(serial) => {
      record = panel.record_of(serial) else fail Refusal.no_record
      :reply("OK {record.line()}")
    }
    :station(request) => {
      if call.client.role is not :station { fail Refusal.stations_only }
      :reply(decide_for_station(edit panel, call.client, request, now, utc))
    }
    :staff(request) => {
      if call.client.role is not :staff { fail Refusal.staff_only }
      decide_for_staff(edit panel, call.client, request, now, utc)
    }
  }
}

spec fn is_staff_change(call: Call, change: Change) -> Bool {
  call.client.role is :staff and call.request == :staff(:change(change))
}

fn decide_for_station(
  edit panel: Panel,
  station: Client,
  request: StationRequest,
  now: MonotonicTime,
  utc: Moment,
) -> Text {
  claim valves_followed(old panel, panel)

  match request {
    :register(serial, rated, is_said_clean, pressure) => {
      is_clean = panel.register(station, serial, rated, is_said_clean, pressure, now)
      if is_clean { "OK clean\n" } else { "OK unclean\n" }
    }
    :unregister(serial) => {
      if panel.unregister(station.id, serial, now) is some(closing) { carry_out(closing) }
      "OK\n"
    }
    :open(serial, bank_name) => {
      bank = panel.open(station.id, serial, bank_name, now, utc)
      Valves.open(serial, bank, station.name)
      "OK\n"
    }
    :close(serial) => {
      if panel.close(station.id, serial, now) is some(closing) { carry_out(closing) }
      "OK\n"
    }
    :reading(serial, pressure) => {
      if panel.report(station.id, serial, pressure, now) is some(closing) { carry_out(closing) }
      if panel.bank_onto(serial) is none { "OK closed\n" } else { "OK open\n" }
    }
    :bad_reading(serial) => {
      if panel.report_gauge_fault(station.id, serial, now) is some(closing) { carry_out(closing) }
      fail Refusal.bad_pressure
    }
  }
}

fn decide_for_staff(
  edit panel: Panel,
  person: Client,
  request: StaffRequest,
  now: MonotonicTime,
  utc: Moment,
) -> Answer {
  match request {
    :list_valves => :reply(list_valves(panel))
    :list_due(by) => :list(Frozen.of(panel.records_due_by(by else utc)))
    :show_limit => :reply("OK {panel.limit}\n")
    :change(change) => {
      apply(edit panel, person, change, now, utc)
      :reply_once_saved(change)
    }
  }
}

fn list_valves(panel: Panel) -> Text {
  lines: List<Text> = panel.cylinders.filter_map((serial, cylinder) => {
    bank = try cylinder.valve?.bank
    "{serial} {bank.name} {cylinder.station.name} {cylinder.pressure} {cylinder.rated}\n"
  })

  "OK {lines.size}\n{lines.sorted().join("")}"
}

fn apply(edit panel: Panel, person: Client, change: Change, now: MonotonicTime, utc: Moment) {
  claim valves_followed(old panel, panel)

  match change {
    :mark_clean(serial) => {
      panel.mark_clean(serial)
      Log.line("staff member {person.name} marked {serial} clean")
    }
    :withdraw_mark(serial) => {
      if panel.withdraw_mark(serial, now) is some(closing) { carry_out(closing) }
      Log.line("staff member {person.name} withdrew the clean mark of {serial}")
    }
    :set_limit(limit) => {
      panel.set_limit(limit, now)
      Log.line("staff member {person.name} set the limit to {limit} bar/min")
    }
    :inspect(serial, inspection, is_clean) => {
      if panel.inspect(serial, inspection, is_clean, now, utc) is some(closing) {
        carry_out(closing)
      }

      record = Record { serial, inspection, is_clean }
      Log.line("staff member {person.name} recorded the inspection {record.line().trim_end()}")
    }
    :forget(serial) => {
      if panel.forget(serial, now) is some(closing) { carry_out(closing) }
      Log.line("staff member {person.name} removed any record of {serial}")
    }
  }
}

fn carry_out_all(closings: [Closing]) {
  claim every serial: Serial, bank: Bank {
    net_openings(serial, bank)
      == -closings.count(closing => closing.serial == serial and closing.bank == bank)
  }

  for closing in closings { carry_out(closing) }
}

fn carry_out(closing: Closing) {
  // A station is sent a notice of each closing that it didn't bring about itself.
  claim closing.reason is :asked | :unregistered | :disconnected
    or Sessions.post_notice(closing.station) called

  Closing { station, serial, bank, reason } = closing
  Valves.close(serial, bank, reason)
  if reason.has_notice {
    Sessions.post_notice(station, "CLOSED {serial} {reason.name}\n")
  }
}
