// Why a request was refused. The client gets "ERR", the case's name and its explanation.
pub table Refusal    | explanation: Str {
  unknown_command    | "there is no such command"
  bad_arguments      | "the arguments don't fit the command"
  bad_serial         | "a serial is 1 to 32 letters, digits or - _ . /"
  bad_pressure       | "a pressure is 0 to 1000 bar, with at most two decimals"
  bad_limit          | "a limit is a whole number of bars per minute, from 1 to 1000"
  bad_date           | "a time is like 2028-01-07 or 2028-01-07T17:30:00Z, from 2000 to 2999"
  not_signed_in      | "begin with STATION or STAFF and a token"
  bad_token          | "that token isn't known"
  try_later          | "this address has tried too many wrong tokens"
  stations_only      | "only a station may do that"
  staff_only         | "only staff may do that"
  already_registered | "that cylinder is already on a whip"
  not_registered     | "that cylinder isn't on one of this station's whips"
  panel_full         | "the panel has too many cylinders"
  unknown_bank       | "the panel has no such bank"
  already_open       | "a bank is already open onto that cylinder"
  no_record          | "that cylinder has no inspection record"
  overdue            | "that cylinder's inspection is overdue"
  not_clean          | "gas over 40% oxygen needs an oxygen-clean cylinder"
  full               | "that cylinder is at or too near its rated pressure"
  needs_reading      | "send a reading first, since the last one is out of date"
  too_fast           | "that cylinder has risen faster than the limit, so it has to wait"
  not_saved          | "the change is in force, but a restart may undo it, so send it again"
}
