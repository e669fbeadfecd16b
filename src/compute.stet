import cores
import error
import tasks

// Runs `work` on a helper thread, so that a large report doesn't hold up other requests. It's
// inline so that a caller's proof can see what `work` returns.
pub inline fn aside<R: Copy + Owned>(work: pure fn() -> R allowing tasks.Pauses) -> R {
  cores.compute(work) else fail error.unavailable("the server is too busy, or the time ran out")
}
