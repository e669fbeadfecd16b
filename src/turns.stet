// Chaining is slow and large, so it mustn't take every connection, or one caller every turn.
import error
import server/db { Tx }
import server/slots

// Reads the database as it was at one moment, when it's this caller's turn. An ordinary snapshot
// would be ended after 3 seconds of chaining.
pub fn read_in_turn<R>(work: concurrent fn(edit Tx) -> R fails error.Error) -> R {
  slots.run_when_free("chaining", () => 4, forever, max_per_tenant: 2, () => {
    var no_output = ()
    db.long_snapshot(edit no_output, (tx, _) => work(edit tx))
  }) else fail error.unavailable("the time ran out while other reports were running")
}
