// Runs one connection's searches on helper threads, and posts what they find.
import cores
import semaphore
import tasks
import ./board { Fits, Job }
import ./obstacle
import ./reply { Done, Reply }
import ./search/search { Search }

// The helper threads serve all connections in order. A connection may queue only enough work to
// keep them busy, so that one with many fits doesn't crowd out the others.
shared port Turns = semaphore.Semaphore

// Returns once it's canceled.
pub fn run_jobs() {
  with Turns = semaphore.Semaphore.new(cores.count()) {
    tasks.workers(
      max_tasks: 2 * board.max_fits,  // Canceled searches may still be ending.
      () => Fits.notify().wait_for_item(() => Fits.next_job()),
      job => Fits.finish(job.ticket, Reply.done(run_job(job)).line()),
    )
  }
}

fn run_job(job: Job) -> Done {
  done = tasks.isolated(() => stream_suggestions(job)) catch tasks.StopReport(report) {
    Log.line("a search was stopped: {report}")
    return Done { id: job.id, outcome: :failed }
  }

  done else Done { id: job.id, outcome: :canceled }
}

// Returns none if the call is canceled.
fn stream_suggestions(job: Job) -> Done? {
  blocker = try in_turn(job, () => cores.compute(() => obstacle.find(job.brief)))
  if blocker is some(found) {
    return Done { id: job.id, outcome: :impossible, reason: "{found}" }
  }

  var progress = Search.new()
  while not progress.is_finished() {
    // The searches of a client that isn't reading wait for it, so that its mail can't pile up.
    if not Fits.notify().wait_until(forever, () => not Fits.has_mail()) { return none }

    (next, line) = try in_turn(job, () => cores.compute(() => run_round(progress, job)))
    if line is some(text) { Fits.post(job.ticket, text) }
    progress = next
  }

  Done { id: job.id, outcome: if progress.fewest_changes is none { :none_found } else { :found } }
}

// Returns none if the call is canceled before its turn.
fn in_turn<R: Owned>(job: Job, work: fn() -> R?) -> R? {
  semaphore.with_permit(Turns, () => {
    if not Fits.is_open(job.ticket) { return none }
    work()
  }) catch tasks.CancelReason(_) {
    none
  }
}

fn run_round(take progress: Search, job: Job) -> (Search, Text?) {
  found = progress.run_round(job.brief)
  (progress, found.map(best => Reply.suggestion(reply.Alteration.of(job.id, best)).line()))
}
