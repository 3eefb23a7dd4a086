// A write that's sent again under its Idempotency-Key is only done once. The server library sees to
// that, and keeps each key for a day.
import server/db { Tx }

// Keeps this request's key for 30 days, if it has one. The trigger `keep_key_longer` does that as
// the library saves the key.
//
// `Tx.once` takes a lifetime, but its keys are apart from the usual ones. It would miss a key that
// was used on another route, or with an earlier build.
pub fn keep_key_for_30_days(edit tx: Tx) {
  tx.execute("select set_config('cups.keep_key_longer', 'on', true)")
}
