# Notes

## Open questions about the spec
- **What moves the valves?** The spec names no hardware. The server is the authority on which valves are open: it logs each movement, and tells a station when it closes one. A station has to take a lost connection to mean that its valves are closed, and a driver has to close them if the server dies. A second Ctrl-C ends it that way too, with no valve closed.
- **Whose word makes a cylinder oxygen-clean?** A station's, each time it registers the cylinder, unless staff have withdrawn the mark. Only staff can undo a withdrawal. So a station can correct its own `unclean` by registering again. It's also believed if it says `unclean` of a cylinder that staff marked clean earlier, until they mark it again. Should only staff be able to make a cylinder clean, and should their mark outlast a station's `unclean`?
- **How can a cylinder never pass its rating, when readings come only now and then, and may be late?** The server closes the valve at the moment when a fill at the limit could have reached the rating, taking each reading to be as old as it can be. So a slower fill stops short: by up to two thirds of a bar, with a reading each second and a limit of 20. This needs a station to wait for each reply before it reads that gauge again. Timestamps in the protocol would lift that need and halve the shortfall. Are they wanted?
- **Over what time is the fill rate measured?** From one reading to the next, by when they reach the server, with no smoothing, since the spec closes the valve "at that reading". A coarse gauge, or readings that the network bunches together, can close a valve on a fill that's within the limit.
- **Are the defaults right?** The spec gives no numbers. The limit starts at 20 bar a minute for every gas, which is fast for pure oxygen, and a valve may go 10 seconds without a reading.

## Rules that must always hold
1. Gas richer than 40% oxygen never flows into a cylinder that isn't marked oxygen-clean.
2. By the time staff are told that a clean mark is withdrawn, any rich-gas valve onto that cylinder is closed, and a restart won't bring the mark back.
3. A reading that has risen faster than the limit closes the cylinder's valve.
4. No cylinder is open to two banks at once.
5. No cylinder is filled past its rated pressure.
6. No valve stays open for a station that has gone silent or gone away.
7. No valve opens onto a cylinder that has risen faster than the limit since its base.
8. A cylinder whose readings keep within the limit never has to wait.
9. No valve opens on a reading that is as old as `--silence`.

## Other rules
- A cylinder is on one whip at a time, and only the connection that registered it may use it. After a broken link, it's free once the old connection ends or times out.
- After a valve closes or a reading is unreadable, the cylinder needs a new reading before a valve opens onto it. The reading that closed the valve doesn't count. After `silent`, `near_rated` or `not_clean`, a cylinder near its rating may need two, since the first may have been on its way already.
- Once the latest reading arrived `--silence` ago or more, `OPEN` gets `ERR needs_reading`. The pressure in `REGISTER` counts as a reading.
- The first reading after a valve opens is timed from the opening. A reading with no valve open is just recorded.
- A cylinder that has never had a valve open has no base, and doesn't wait. A rise of exactly the limit is allowed.
- A base goes by serial. It outlasts `UNREGISTER`, a lost connection and a move to another station, for at least the last 1,000 cylinders with a base to leave their whips. A restart forgets it.
- Every other refusal of `OPEN` comes before `too_fast`.
- Only a reading for that cylinder keeps its valve open. Other requests, such as `PING`, don't.
- A reading that is both too fast and at the rating closes the valve as `full`.
- A new limit applies from each fill's next reading. A higher one also brings `near_rated` forward at once, and a lower one doesn't put it off.
- Staff can withdraw the mark of a cylinder that isn't on a whip, or undo that.
- A change by staff takes effect before it's saved. After `ERR not_saved` it's still in force, but a restart may undo it.
- While a change is being saved, that connection's next request waits, even if it's an `UNCLEAN`. Other staff don't wait, so one may give a mark back before another hears that it was withdrawn.
- The panel holds 1,000 cylinders at most, and one station may take them all.
- After a restart no valve is open, and stations register their cylinders again.
