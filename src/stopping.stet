// Which signals stop the server.
//
// The listener shuts down when `Signal.wait_for_term` returns. That ends each connection, and the
// owner closes its valves. By default it only returns for SIGTERM and Ctrl-C, so this adds two:
// - SIGHUP, which means that the terminal has closed, since the server has nothing to reload.
// - Ctrl-Z, since a suspended server would hold its valves open.
import sockets
import tasks

// Provide this as `Signal`, inside `catch_ctrl_z`.
pub data StopSignals {}

pub StopSignals is Signal {
  fn wait_for_term(self) -> Signal.wait_for_term {
    (term, hangup, has_ctrl_z) = tasks.race(
      () => Signal.wait_for_term(),
      () => Reload.wait(0),
      () => ctrl_z_came.wait_until(() => CtrlZ.is_set()),
    )
    if hangup is :again(_) or has_ctrl_z { :stop } else { term }
  }
}

// While `serve` runs, Ctrl-Z goes to StopSignals, and doesn't suspend the server.
pub fn catch_ctrl_z<E>(serve: fn() fails E) {
  sockets.receive_signals([:tstp], signals => {
    tasks.cancel_when(serve, () => while signals.next() is not none { CtrlZ.set() })
  })
}

// Several tasks wait for a signal to stop, and a queue would only give Ctrl-Z to one of them. So
// it sets a flag that they all watch.
shared port CtrlZ = Flag { set, is_set }

default CtrlZ = Flag {}

const ctrl_z_came = tasks.Notify.new()

type Flag { value: Bool = false }

fn Flag.set(edit self) {
  @value = true
  ctrl_z_came.wake_all()
}

fn Flag.is_set(self) -> Bool { @value }
