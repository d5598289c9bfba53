// What's kept so that a write which repeats an Idempotency-Key is done once. A key and its reply
// stay in memory for a day, and no quota counts them, so these two limits are what bound them.
import server/http { Response }

// That's enough for all of an auditor's findings, and twenty other writes for each of her audits.
pub const max_keys_per_member = 120_000

// In bytes. A repeat of a write that returned more gets 409. So a route with a long reply returns
// just enough from its write to find the rows, and shows those afterward. They mustn't ever change.
pub const max_kept_reply = 2_000

// Sends `reply` in place of the short one that a write returned.
pub fn in_place_of(kept: Response, take reply: Response) -> Response {
  if kept.is_repeat { reply.as_repeat() } else { reply }
}
