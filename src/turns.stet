// Shares the helper threads among the fits of all connections. A turn is a short time with one
// helper, and a fit that needs more goes to the back of the queue.
import cores
import semaphore { Semaphore }
import tasks

// There's a permit for each helper thread, and they're given out in order. Fits queue here, and not
// in the helpers' own queue, so that one can keep its thread from one round to the next.
pub shared port Helpers = Semaphore

// The places that one connection has in that queue.
pub shared port QueuePlaces = Semaphore

// A connection gets only enough places to keep the helpers busy, so that one with many fits doesn't
// crowd out the others.
pub fn places_for_connection() -> Semaphore { Semaphore.new(cores.count()) }

// A turn is one round, or as many as fit in this time. So a small fit only needs a few turns.
const turn_length = 250ms

pub type Turn { ends: MonotonicTime }

// How much of the turn would be left after another round as long as the one that has just run.
pub fn Turn.time_to_spare(self, round_began: MonotonicTime) -> Duration {
  now = Clock.monotonic()
  (@ends - now) - (now - round_began)
}

// Waits for a place in the queue, and then for a helper. Returns none if the task is canceled
// first.
pub fn with_turn<R: Owned>(work: fn(Turn) -> R?) -> R? {
  semaphore.with_permit(QueuePlaces, () => semaphore.with_permit(Helpers, () => {
    work(Turn { ends: Clock.monotonic() + turn_length })
  })) catch tasks.CancelReason(_) {
    none
  }
}
