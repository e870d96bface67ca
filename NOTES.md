# Notes

## Open questions
None.

## Rules that must always hold
1. Gas richer than 40% oxygen never flows into a cylinder that isn't marked oxygen-clean.
2. By the time staff get `OK` to a change, such as withdrawing a clean mark, every valve that it forbids is closed, and a restart won't undo it.
3. No cylinder is open to two banks at once.
4. No cylinder is filled past its rated pressure, or past its recorded rating whatever a station says. For a fill within the limit, that holds even across a lost connection.
5. No gas flows into a cylinder whose inspection is overdue.
6. No valve stays open for a station that has gone silent or gone away, and none opens on a reading that is as old as `--silence`.
7. No valve stays open on a reading that is more than 10 bar under the one before it, and no later rise is measured from that reading.
8. A reading that has risen faster than the limit, by more than `--gauge-step` can explain, closes the cylinder's valve, and no valve opens onto a cylinder that is still that far ahead.
9. However a station closes, reopens and waits, its readings get at most one step ahead of the limit between two openings, and two steps at any reading.
10. A cylinder whose readings keep within the limit never has to wait. A fill that really keeps within it is never stopped or held back because of its gauge's steps, or for an old rise whose wait it has served.

## Other rules
### Whips and valves
- A cylinder is on one whip at a time, and only the connection that registered it may use it. After a broken link, it's free once the old connection ends or times out, and staff have no request that frees it sooner.
- The panel holds 1,000 cylinders at most, and one station may take them all.
- `OPEN` checks `unknown_bank`, `not_registered`, `already_open`, `no_record`, `overdue`, `not_clean`, `full`, `needs_reading` and `too_fast`, in that order.
- A reading closes a valve with the first that applies of `bad_reading`, `full`, `too_fast` and `near_rated`.
- A closing by `INSPECT`, `FORGET` or a due time sends one notice, with the first that applies of `no_record`, `overdue`, `not_clean`, `full` and `near_rated`.

### Readings
- Each reading is taken to be as old as it can be, so a fill that's slower than the limit may stop short of the rating. With a reading each second and a limit of 20, that's by up to two thirds of a bar.
- After `silent`, `near_rated` or any closing by staff or a due time, a cylinder near its rating may need two new readings, since the first may have been on its way already.
- After a lost connection, the next `REGISTER` of a cylinder is taken to be late, from any station and however long afterward. The last request may have lost its reply, so that holds even if it was a `READING` or a `CLOSE`. After `UNREGISTER`, it holds only for a new connection of the same station.
- If a valve opens or stays open on a pressure that is too low, such as a late `REGISTER` or a false dip of up to 10 bar, the next true reading can be too fast.
- The 10 bar that a reading may fall is the same whatever `--gauge-step` is, and however long ago the reading before it came.

### The limit
- One limit applies to every gas, including pure oxygen. Stations aren't told when it changes, and can't ask for it.
- A new limit applies from each fill's next reading. A higher one also brings `near_rated` forward at once, and a lower one doesn't put it off.

### Records
- Due times go by the server's clock alone. If it's set back before a due time, that cylinder isn't overdue any more.
- A time has a capital `T` and `Z`, and no fraction, offset, leap second or `24:00:00`.
- The inspector is the rest of a record's line, since a staff member's name may have spaces in it.
- `DUE` lists the records as they were at one moment.
- There's no limit on the number of records. If memory is short, a long `DUE` waits for it, and may end in `BYE server_full`.

### Saving and stopping
- A change by staff takes effect before it's saved, and `RECORD` and `DUE` show it from then. After `ERR not_saved` it's still in force, but a restart may undo it. Staff have to send it again, since the server doesn't save it when the disk recovers.
- While a change is being saved, that connection's next request waits, even if it's an `UNCLEAN`. Other staff don't wait, so one may give a mark back before another hears that it was withdrawn.
- After a restart, no valve is open and no cylinder is registered.
- A second Ctrl-Z does nothing, while a second Ctrl-C ends the server at once.
