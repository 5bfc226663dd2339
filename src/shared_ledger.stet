// The one ledger of a run, which all of the driver's tasks share.
import ./ledger { Ledger }

pub shared port SharedLedger = Ledger {
  first_due,
  next,
  may_send,
  note_busy,
  note_failure,
  note_too_large,
  settle,
  stop,
  is_stopped,
  has_room,
  snapshot,
}
