# Reviews

## 2027-01-07, at d8c66e3
Tried on the built server:
- **Steps.** 25 ways to give `--gauge-step`. 60 fills against a real pressure, 20 at a time, with steps of 0.1, 1 and 5 bar, at 2 to 18 bar a minute, read every 20 ms to 3 s, with closing and registering again along the way. None was too fast or passed its rating. Then fills that follow a fast rise, where both bugs are.
- **Input and callers.** Odd times, pressures and limits, a stranger, a token for the wrong role, another station's cylinder, a log that nobody reads, and a shutdown with 1,000 open valves.
- **Data.** Five kills and shutdowns while four staff saved 63,802 inspections, a second server on the same folder, and each data file cut in half. Nothing acknowledged was lost, and a cut journal exits with code 4.

### Bugs
Both use a limit of 20 and `--gauge-step 1`, and times count from the first opening. Both stop a good fill, and neither lets in gas that should be kept out.

**1. After a wait, closing and reopening takes away a step that the fill hasn't used, so a slow fill is closed as `too_fast`.** This is the ticket's case 4, and then a change of bank. The real pressure is 52.9 after the jump, and rises at 6 bar a minute from 4 s.

    0 s  REGISTER E 207 clean 50, OPEN E air
    0 s  READING E 52             CLOSED E too_fast, OK closed
    0 s  READING E 52             OK closed
    4 s  OPEN E air               OK
    4 s  CLOSE E, READING E 52    OK, OK closed
    4 s  OPEN E ean32             OK
    5 s  READING E 53             CLOSED E too_fast, OK closed

The last reading should get `OK open`, as it does without the `CLOSE` and the second `OPEN`. The cylinder has served its wait, and has really gained 0.1 bar in the second since. NOTES.md's rule 13 and the ticket say that a gauge's steps never stop a fill that keeps within the limit, and the ticket adds "that goes for the first reading after an opening too".

It also happens with `--gauge-step 5`. A jump from 50 to 60 waited until 15 s, and the fill went on from a real 64 at 10 bar a minute. It changed bank at 16 s, was closed at 22 s on the gauge's first step, and then got `ERR too_fast` again.

**2. A fill whose wait was ended by a lower reading doesn't start with a whole step, and is closed at its gauge's first one.** The real pressure jumps to 52.1, cools to 51.9, and rises at 6 bar a minute from 1 s.

    0 s  REGISTER G 207 clean 50, OPEN G air
    0 s  READING G 52             CLOSED G too_fast, OK closed
    0 s  READING G 52             OK closed
    0 s  OPEN G air               ERR too_fast
    1 s  READING G 51             OK closed
    1 s  OPEN G air               OK
    2 s  READING G 52             CLOSED G too_fast, OK closed

The last reading should get `OK open`. README.md says "The wait ends by itself, or on a low enough reading, and a fill that has waited starts with a whole step". NOTES.md says the same of "a valve that opens after a wait", and rule 13 applies too.

### For the owner to decide
README.md or NOTES.md names each of these gaps. Each was seen at a limit of 20.
- **A cylinder can get two steps ahead of the limit with its valve open, and without a wait to speak of.** With `--gauge-step 5` and a finer gauge: open at 50, `READING 55`, `CLOSE`, and 0.1 s later `READING 55.02`, `OPEN`, `READING 60.02` gets `OK open`. That's 10 bar in 0.1 s, while the ticket closes a valve on a jump that one step can't explain.
- **One fast rise can cost two waits.** With `--gauge-step 5`, a jump from 50 to 60 waits until 15 s. The next fill reads 65 at 17 s, which may be a real rise of 0.1 bar. If the station then changes bank, `OPEN` gets `ERR too_fast` until 30 s. NOTES.md means this to happen, but its rule 13 reads as if it can't.
- **A fill stops up to a step short.** With `--gauge-step 5`, a 200 bar cylinder that reads 195 gets `ERR full that cylinder is at its rated pressure`. This is NOTES.md's open question.
- **A restart that leaves out `--gauge-step` gives no warning.** A 207 bar cylinder that goes on reading 205 then keeps its valve open, though on a 5 bar gauge it may hold 209.
- **Bunched readings close a good fill.** With 1 bar steps, 50, 51, 51 and 52 arriving together 4 s after the opening get `too_fast`.
- **One false low reading holds a cylinder back for minutes.** In a fill at 150, `READING 0` gets `OK open` and becomes the base. The next true reading is `too_fast`, and so is `OPEN`, which by the rule lasts over 7 minutes.
- **A fill over the limit can pass its rating.** A 207 bar cylinder opened at 200 was still open 9 s later, when it read 215.
- **A mistyped serial escapes a withdrawn mark and an overdue record.** `AL8017` got oxygen while `AL80-17` was unclean and overdue. `--require-record rich` refused it, but isn't the default.
- **A restart ends a wait, and `FORGET` puts an overdue cylinder back in service.** Both opened at once.

## 2027-01-07, a second review, at 255ce17
The code hasn't changed since the review above, so its two bugs stand. This one looked elsewhere, on the built server:
- **Links.** A link that stalls during a fill, with and without a new connection, which is where the bug is. Half-closed connections, half a line, the idle timeout, and 600 strangers against 256 file descriptors.
- **Input.** Odd tokens, names and settings, serials that look like HTTP or paths, lines of 256 and 257 bytes, and bytes that aren't text.
- **Data.** A folder from the build before the records, and going back to that build. A folder reached through a link, and one removed, replaced, overwritten or emptied while in use. Writes that fail and then recover. Each case kept the data, or gave `ERR not_saved` or a refusal to start. Only a change within 20 ms of both a save and a swap of the folder got `OK`, and it was in the folder that had been moved away.
- **Size.** 1,000 fills, each read five times a second with 0.1 bar steps: all 75,000 readings got `OK open`. With 200,000 records and eight staff asking `DUE` at once, a station waited 27 ms at most.
- **Stopping.** A real terminal closed or paused with Ctrl-S, two signals at once, and 12 shutdowns during long `DUE`s.

Setting the clock and a slow disk weren't tried.

### Bugs
**1. A station that reconnects over a stalled link fills a cylinder past its rating, though the fill keeps within the limit.** The settings are the defaults. Gas flows at 18 bar a minute just while the server's log has the valve open. The link holds everything up from just after the first opening until 8 s, and then delivers it in the order in which it was sent.

    Sent  Arrives  Request                          Reply                      Real
     0 s    0 s    REGISTER A 207 clean 204         OK clean                   204.0
     0 s    0 s    OPEN A air                       OK                         204.0
     0 s    8 s    (the station hangs up, connects again and reads its gauge)
     0 s    8 s    STATION left-0123456789abcdef    OK left
     0 s    8 s    REGISTER A 207 clean 204         OK clean                   206.4
     8 s    8 s    OPEN A air                       OK                         206.4
    11 s   11 s    READING A 207.30                 CLOSED A full, OK closed   207.3

If that last reading doesn't come, the valve stays open until 17 s, when the cylinder holds 209.1.

The cylinder should never pass 207, so the second `OPEN` should get `ERR needs_reading`, or its valve should close in time. SPEC.md and NOTES.md's rule 5 say that no cylinder is filled past its rating. The station read its gauge after the reply to its last request about the cylinder, and README.md says "The server then allows for any delay on the way". NOTES.md says that each reading "is taken to be as old as it can be", and that the pressure in `REGISTER` counts as one. When the same 204 is held up for the same 8 s as a `READING` on the old connection, the fill stops at 206.7.

No claim is false, since README.md says that the proofs take the pressure not to rise between a reading and the opening on it. But here it rose through the server's own valve, and the station did all that README.md asks of it.

### For the owner to decide
The review above lists none of these. README.md or NOTES.md names each but the first. The limit is 20 unless it's given.
- **Ctrl-Z leaves valves open, and nobody is told.** With `--silence 2s`, oxygen was open onto a 207 bar cylinder at 206. After 15 s of suspension it still was, and it closed only once the server was resumed. The server isn't dead and no connection is lost, so neither of README.md's safeguards applies.
- **A stuck gauge keeps a valve open.** A cylinder with a record of 207 read 206 each second, and still got `OK open` after 12 s. At the limit, it would have held 210.
- **Raising the limit for a moment ends a wait.** After a jump from 50 to 65, which should wait 45 s, `LIMIT 1000` let oxygen open again after 1 s. The fill went on after `LIMIT 20`.
- **Lowering the limit closes a fill that kept to the old one.** Under `LIMIT 60`, a cylinder rose 1.5 bar in 2 s. After `LIMIT 20`, that reading and the next `OPEN` were both `too_fast`. Stations aren't told of a new limit, and can't ask for it.
- **A change that got `ERR not_saved` isn't saved when the disk recovers.** `LIMIT 10` got that, and later changes got `OK`. After a restart the limit was 20 again.
- **A broken link keeps a cylinder from other stations for a minute.** `REGISTER` still got `ERR already_registered` after 45 s of silence, and the old connection ended at 60 s. Staff have no request that frees it.
