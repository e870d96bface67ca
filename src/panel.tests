const left = Client { id: SessionId(1), role: :station, name: "left" }
const start = MonotonicTime.distant_past()
const today = Moment.epoch()

fn new_panel() -> Panel {
  Panel(Setup { banks: [Bank { name: "air", oxygen: 21 }], max_silence: 10s }, 20, Set(), Map())
}

test "a full panel takes another cylinder only once one comes off" {
  var panel = new_panel()
  for number in 0..1_000 { _ = panel.register(left, "{number}", 200, true, 50, start) }

  expect panel.register(left, "A", 200, true, 50, start) fails :panel_full
  _ = panel.unregister(left.id, "7", start)
  expect panel.register(left, "A", 200, true, 50, start)
}

test "a cylinder that its station calls unclean is unclean, whatever its pressures" (
  rated: Pressure,
  pressure: Pressure,
) {
  var panel = new_panel()
  expect not panel.register(left, "A", rated, false, pressure, start)
  panel.mark_clean("B")
  expect not panel.cylinders["A"].is_clean
}

test "the next deadline is the earliest, and every valve that has reached it closes together" {
  var panel = new_panel()
  fills: List<(Serial, Pressure)> = [("A", 50), ("B", 199), ("C", 198), ("D", 199)]
  for (serial, pressure) in fills {
    _ = panel.register(left, serial, 200, true, pressure, start)
    _ = panel.open(left.id, serial, "air", start, today)
  }

  expect panel.next_deadline() == start + 3s
  expect panel.expire(start + 3s, today).map(closing => closing.serial) == ["B", "D"]
  expect panel.next_deadline() == start + 6s
  expect panel.remove_station(left.id, start + 3s).map(closing => closing.serial) == ["A", "C"]
  expect panel.next_deadline() is none
}

// Registers a cylinder at 50 bar, and opens air onto it.
fn Panel.start_fill(edit self, serial: Serial) {
  _ = @register(left, serial, 200, true, 50, start)
  _ = @open(left.id, serial, "air", start, today)
}

test "the last 1,000 cylinders with a ceiling to leave still have it, however many left before" {
  var panel = new_panel()
  left_before = each(0, 1, 999, 1_000, 1_001, 2_500)
  hangs_up = each(false, true)

  // Those that are checked have left once already, so it's their latest leaving that counts.
  for count in [left_before, 1_000] {
    for number in 0..count {
      panel.start_fill("{number}")
      if not hangs_up { _ = panel.unregister(left.id, "{number}", start) }
      if panel.cylinders.size == 1_000 { _ = panel.remove_station(left.id, start) }
    }

    _ = panel.remove_station(left.id, start)
  }

  // Neither a cylinder with no ceiling nor one that keeps coming back takes another's place.
  for number in 0..2_000 {
    _ = panel.register(left, "NEW-{number}", 200, true, 50, start)
    panel.start_fill("999")
    _ = panel.remove_station(left.id, start)
  }

  for number in 0..1_000 {
    _ = panel.register(left, "{number}", 200, true, 80, start)
    expect panel.open(left.id, "{number}", "air", start, today) fails :too_fast
  }
}

test "an old ceiling is forgotten in the end, unless its cylinder is on a whip" {
  var panel = new_panel()
  for serial in ["GONE", "BACK"] { panel.start_fill(serial) }
  _ = panel.remove_station(left.id, start)
  _ = panel.register(left, "BACK", 200, true, 80, start)
  for number in 0..2_000 {
    panel.start_fill("{number}")
    _ = panel.unregister(left.id, "{number}", start)
  }

  expect panel.open(left.id, "BACK", "air", start, today) fails :too_fast
  expect panel.departures.get("GONE") is none
}

test "the next due time is the earliest of the cylinders that are filling" {
  var panel = new_panel()
  dues: List<(Serial, Duration)> = [("A", 3s), ("B", 2s), ("C", 1s), ("ELSEWHERE", 1s)]
  for (serial, wait) in dues {
    inspection = Inspection { rated: 200, due: today + wait, inspector: "ann" }
    _ = panel.inspect(serial, inspection, true, start, today)
  }

  for serial in ["A", "B", "C", "NO-RECORD"] { panel.start_fill(serial) }
  _ = panel.close(left.id, "C", start)
  expect panel.next_due() == today + 2s
  expect panel.expire(start + 2s, today + 2s).map(closing => closing.serial) == ["B"]
  expect panel.next_due() == today + 3s
}
