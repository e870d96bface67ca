# Notes

## Open questions
None.

## Rules that must always hold
1. Gas richer than 40% oxygen never flows into a cylinder that isn't marked oxygen-clean.
2. By the time staff get `OK` to a change, such as withdrawing a clean mark, every valve that it forbids is closed, and a restart won't undo it.
3. No cylinder is open to two banks at once.
4. No cylinder is filled past its rated pressure, or past its recorded rating whatever a station says. For a fill within the limit, that holds even across a lost connection.
5. No gas flows into a cylinder whose inspection is overdue.
6. No valve stays open for a station that has gone silent or gone away, and none opens on a reading that is as old as `--silence`.
7. No valve stays open on a reading that is more than 10 bar under the one before it, and no later rise is measured from that reading.
8. A reading that has risen faster than the limit, by more than `--gauge-step` can explain, closes the cylinder's valve, and no valve opens onto a cylinder that is still that far ahead.
9. However a station closes, reopens and waits, its readings get at most one step ahead of the limit between two openings, and two steps at any reading.
10. A cylinder whose readings keep within the limit never has to wait. A fill that really keeps within it is never stopped or held back because of its gauge's steps, or for an old rise whose wait it has served.

## Other rules
- A cylinder is on one whip at a time, and only the connection that registered it may use it. After a broken link, it's free once the old connection ends or times out.
- A station's word makes a cylinder clean, each time it registers it, unless staff have withdrawn the mark. Only staff can undo a withdrawal. So a station can correct its own `unclean` by registering again, and its `unclean` is believed even if staff marked the cylinder clean earlier.
- Readings carry no timestamps, so each is taken to be as old as it can be. A fill that's slower than the limit may stop short of the rating: by up to two thirds of a bar, with a reading each second and a limit of 20, and by `--gauge-step` more.
- The rate is measured by when readings reach the server, with no smoothing. Readings that the network bunches together can close a valve on a fill that's within the limit.
- A step is allowed once over any run of readings, and not once for each. A rise of exactly the limit plus a step is allowed. What a fill has used of that step comes back as it falls behind the limit, and not by closing, reopening or registering again.
- A wait begins at a reading or a lower limit, whether or not `OPEN` is tried. It lasts until a valve opens, so a low reading in between doesn't save the cylinder from allowing for a whole step.
- A valve that opens on a reading that needed the time since its base starts with a whole step, even if the cylinder didn't wait. What it uses of that counts toward the cylinder's next wait.
- A reading that is under the rating by no more than `--gauge-step` closes the valve as `near_rated`, unless it's too fast, and `OPEN` on it gets `ERR full`.
- After a valve closes or a reading is unreadable, the cylinder needs a new reading before a valve opens onto it. The reading that closed the valve doesn't count. After `silent`, `near_rated` or any closing by staff or a due time, a cylinder near its rating may need two, since the first may have been on its way already.
- After a lost connection, the next `REGISTER` of a cylinder is taken to be late, from any station and however long afterward. The last request may have lost its reply, so that holds even if it was a `READING` or a `CLOSE`. After `UNREGISTER`, it holds only for a new connection of the same station.
- A late `REGISTER` is a reading for the rate too. So if a valve opens on it, the next true reading can be too fast, as after any readings that were bunched.
- Once the latest reading arrived `--silence` ago or more, `OPEN` gets `ERR needs_reading`. The pressure in `REGISTER` counts as a reading.
- The first reading after a valve opens is timed from the opening. A reading with no valve open is just recorded.
- A cylinder that has never had a valve open has no base, and doesn't wait. A rise of exactly the limit is allowed.
- A base goes by serial, and so do a wait and the gas that no reading has shown. They outlast `UNREGISTER`, a lost connection and a move to another station, for at least the last 1,000 cylinders with a base to leave their whips. A restart forgets them.
- Every other refusal of `OPEN` comes before `too_fast`.
- Only a reading for that cylinder keeps its valve open. Other requests, such as `PING`, don't.
- The 10 bar that a reading may fall is the same whatever `--gauge-step` is, and however long ago the reading before it came.
- A reading that is both too fast and at the rating closes the valve as `full`.
- One limit applies to every gas, including pure oxygen.
- A new limit applies from each fill's next reading. A higher one also brings `near_rated` forward at once, and a lower one doesn't put it off.
- Staff can withdraw the mark of a cylinder that isn't on a whip, or undo that.
- The rating in force is the lower of the record's and the station's. When `INSPECT` or `FORGET` raises it, a fill that is under way goes on toward the higher one.
- `INSPECT` with `clean` undoes a withdrawal, and makes a cylinder on a whip clean even if its station said `unclean`. A record's `clean` only says that the mark isn't withdrawn.
- `OPEN` checks `already_open`, `no_record`, `overdue` and `not_clean` in that order, and then the pressure.
- A closing by `INSPECT`, `FORGET` or a due time sends one notice, with the first that applies of `no_record`, `overdue`, `not_clean`, `full` and `near_rated`. The cylinder keeps its base.
- Due times go by the server's clock alone. If it's set forward, the server notices at the next request from anyone or the next deadline of any valve. If it's set back before a due time, that cylinder isn't overdue any more.
- A record overrules the rating that a station gives, and not its readings, which are still believed.
- Forgetting an overdue record lets its cylinder fill like any other without one.
- A time has a capital `T` and `Z`, and no fraction, offset, leap second or `24:00:00`.
- The inspector is the rest of a record's line, since a staff member's name may have spaces in it.
- `RECORD` and `DUE` show what's in force, even if it isn't saved yet. `DUE` lists the records as they were at one moment.
- There's no limit on the number of records. If memory is short, a long `DUE` waits for it, and may end in `BYE server_full`.
- A change by staff takes effect before it's saved. After `ERR not_saved` it's still in force, but a restart may undo it.
- While a change is being saved, that connection's next request waits, even if it's an `UNCLEAN`. Other staff don't wait, so one may give a mark back before another hears that it was withdrawn.
- The panel holds 1,000 cylinders at most, and one station may take them all.
- After a restart no valve is open, and stations register their cylinders again.
- A second Ctrl-Z does nothing, while a second Ctrl-C ends the server at once.
