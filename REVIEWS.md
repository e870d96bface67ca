# Reviews

## 2027-01-07, at d8c66e3
Tried on the built server:
- **Steps.** 25 ways to give `--gauge-step`. 60 fills against a real pressure, 20 at a time, with steps of 0.1, 1 and 5 bar, at 2 to 18 bar a minute, read every 20 ms to 3 s, with closing and registering again along the way. None was too fast or passed its rating. Then fills that follow a fast rise, where both bugs are.
- **Input and callers.** Odd times, pressures and limits, a stranger, a token for the wrong role, another station's cylinder, a log that nobody reads, and a shutdown with 1,000 open valves.
- **Data.** Five kills and shutdowns while four staff saved 63,802 inspections, a second server on the same folder, and each data file cut in half. Nothing acknowledged was lost, and a cut journal exits with code 4.

### Bugs
Both use a limit of 20 and `--gauge-step 1`, and times count from the first opening. Both stop a good fill, and neither lets in gas that should be kept out.

**1. After a wait, closing and reopening takes away a step that the fill hasn't used, so a slow fill is closed as `too_fast`.** This is the ticket's case 4, and then a change of bank. The real pressure is 52.9 after the jump, and rises at 6 bar a minute from 4 s.

    0 s  REGISTER E 207 clean 50, OPEN E air
    0 s  READING E 52             CLOSED E too_fast, OK closed
    0 s  READING E 52             OK closed
    4 s  OPEN E air               OK
    4 s  CLOSE E, READING E 52    OK, OK closed
    4 s  OPEN E ean32             OK
    5 s  READING E 53             CLOSED E too_fast, OK closed

The last reading should get `OK open`, as it does without the `CLOSE` and the second `OPEN`. The cylinder has served its wait, and has really gained 0.1 bar in the second since. NOTES.md's rule 13 and the ticket say that a gauge's steps never stop a fill that keeps within the limit, and the ticket adds "that goes for the first reading after an opening too".

It also happens with `--gauge-step 5`. A jump from 50 to 60 waited until 15 s, and the fill went on from a real 64 at 10 bar a minute. It changed bank at 16 s, was closed at 22 s on the gauge's first step, and then got `ERR too_fast` again.

**2. A fill whose wait was ended by a lower reading doesn't start with a whole step, and is closed at its gauge's first one.** The real pressure jumps to 52.1, cools to 51.9, and rises at 6 bar a minute from 1 s.

    0 s  REGISTER G 207 clean 50, OPEN G air
    0 s  READING G 52             CLOSED G too_fast, OK closed
    0 s  READING G 52             OK closed
    0 s  OPEN G air               ERR too_fast
    1 s  READING G 51             OK closed
    1 s  OPEN G air               OK
    2 s  READING G 52             CLOSED G too_fast, OK closed

The last reading should get `OK open`. README.md says "The wait ends by itself, or on a low enough reading, and a fill that has waited starts with a whole step". NOTES.md says the same of "a valve that opens after a wait", and rule 13 applies too.

### For the owner to decide
README.md or NOTES.md names each of these gaps. Each was seen at a limit of 20.
- **A cylinder can get two steps ahead of the limit with its valve open, and without a wait to speak of.** With `--gauge-step 5` and a finer gauge: open at 50, `READING 55`, `CLOSE`, and 0.1 s later `READING 55.02`, `OPEN`, `READING 60.02` gets `OK open`. That's 10 bar in 0.1 s, while the ticket closes a valve on a jump that one step can't explain.
- **One fast rise can cost two waits.** With `--gauge-step 5`, a jump from 50 to 60 waits until 15 s. The next fill reads 65 at 17 s, which may be a real rise of 0.1 bar. If the station then changes bank, `OPEN` gets `ERR too_fast` until 30 s. NOTES.md means this to happen, but its rule 13 reads as if it can't.
- **A fill stops up to a step short.** With `--gauge-step 5`, a 200 bar cylinder that reads 195 gets `ERR full that cylinder is at its rated pressure`. This is NOTES.md's open question.
- **A restart that leaves out `--gauge-step` gives no warning.** A 207 bar cylinder that goes on reading 205 then keeps its valve open, though on a 5 bar gauge it may hold 209.
- **Bunched readings close a good fill.** With 1 bar steps, 50, 51, 51 and 52 arriving together 4 s after the opening get `too_fast`.
- **One false low reading holds a cylinder back for minutes.** In a fill at 150, `READING 0` gets `OK open` and becomes the base. The next true reading is `too_fast`, and so is `OPEN`, which by the rule lasts over 7 minutes.
- **A fill over the limit can pass its rating.** A 207 bar cylinder opened at 200 was still open 9 s later, when it read 215.
- **A mistyped serial escapes a withdrawn mark and an overdue record.** `AL8017` got oxygen while `AL80-17` was unclean and overdue. `--require-record rich` refused it, but isn't the default.
- **A restart ends a wait, and `FORGET` puts an overdue cylinder back in service.** Both opened at once.
