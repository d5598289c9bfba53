// How a write that repeats an Idempotency-Key is done once, and gets the first reply.
//
// `database.write` keeps the response that a write returns. It gives that back to a repeat, and
// doesn't run the write again. Most routes need nothing more. But a finding's or a report's reply
// can be too long to keep. So those writes return just enough to find their rows, and the reply is
// made from the rows afterward, both the first time and on a repeat. The rows mustn't ever change.
import error
import json { Json }
import server/http { Response, SignedIn }
import ./access { Viewer }
import ./state { State, database }

// A key and its response stay in memory for a day, and no quota counts them, so these two limits
// are what bound them. This one is enough for all of an auditor's findings, and twenty other writes
// for each of her audits.
pub const max_keys_per_member = 120_000

// In bytes. A repeat of a write that returned more gets 409.
pub const max_kept_reply = 2_000

// Replies with 201 and what `show` makes of the saved audit. `kept` is what `database.write` gave.
// A report's write returns an empty body, since the audit's id is enough to find it.
pub fn reply_from_rows<T: Json + Owned>(
  kept: Response,
  caller: SignedIn<Text>,
  id: Str,
  show: fn(State, Viewer) -> T fails error.Error,
) -> Response {
  saved = database.state()
  reply = http.json_of(201, show(saved, access.viewer_for(saved, caller, id)))
  if kept.is_repeat { reply.as_repeat() } else { reply }
}

// A finding's write returns which of the line's findings it was, and the extra lines' indexes. Keys
// outlast an upgrade, so a later release has to read this too.
pub data Receipt is Json { revision: Int, extra: List<Size> }

// Does the same for a finding, whose `show` also needs the receipt.
pub fn reply_from_receipt<T: Json + Owned>(
  take kept: Response,
  caller: SignedIn<Text>,
  id: Str,
  show: fn(State, Viewer, Receipt) -> T,
) -> Response {
  match kept_for_finding(kept) {
    :whole_reply => kept
    :receipt(receipt) =>
      reply_from_rows(kept, caller, id, (state, viewer) => show(state, viewer, receipt))
  }
}

// A release from before there were receipts kept the whole reply, which is then sent as it is.
type KeptForFinding = receipt(Receipt) | whole_reply

fn kept_for_finding(kept: Response) -> KeptForFinding {
  body = kept.bytes()?.utf8() else panic("a finding's write returns JSON")
  if body.starts_with(`{"finding":`) { return :whole_reply }
  :receipt(json.try_decode<Receipt>(body) else panic("a finding's write returns a receipt"))
}
