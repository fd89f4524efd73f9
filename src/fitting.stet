// Runs one connection's searches on helper threads, and posts what they find.
import cores
import tasks
import ./board { Fits, Job }
import ./ending { is_true_ending }
import ./reply { Alteration, Done, Reply, honors, says }
import ./search/plain_weave { allows_plain_weave }
import ./search/search { Search }
import ./turns { QueuePlaces, Turn }

// Returns once it's canceled.
pub fn run_jobs() {
  with QueuePlaces = turns.places_for_connection() {
    tasks.workers(
      max_tasks: 2 * board.max_fits,  // Canceled searches may still be ending.
      () => Fits.notify().wait_for_item(() => Fits.next_job()),
      job => finish_job(job),
    )
  }
}

fn finish_job(job: Job) {
  claim Fits.finish(ticket: job.ticket) called
  claim before Fits.finish(ticket, line) {
    ticket == job.ticket
      and any done: Done { says(line, :done(done)) and is_true_ending(done, job) }
  }

  Fits.finish(job.ticket, Reply.done(run_job(job)).line())
}

fn run_job(job: Job) -> Done {
  claim is_true_ending(result, job)

  done = tasks.isolated(() => stream_suggestions(job)) catch tasks.StopReport(report) {
    Log.line("a search was stopped: {report}")
    return Done { id: job.id, outcome: :failed }
  }

  done else Done { id: job.id, outcome: :canceled }
}

// Returns none if the call is canceled.
fn stream_suggestions(job: Job) -> Done? {
  claim before Fits.post(ticket, line) {
    ticket == job.ticket and any changed: Int { suggests(line, job, changed) }
  }

  claim if result is some(done) { is_true_ending(done, job) }
  claim if result is some(done) { done.outcome is :found | :none_found | :impossible }
  claim if result is some(done) { (done.outcome is :found) == (Fits.post called) }

  ruled_out = try in_turn(job, _ => cores.compute(() => ending.rule_out(job)))
  if ruled_out is some(done) { return done }

  var progress = Search.new()
  while not progress.is_finished() {
    invariant (progress.fewest_changes is not none) == (Fits.post called)
    invariant if allows_plain_weave(job.brief) {
      progress.is_new() or progress.fewest_changes is not none
    }

    // The searches of a client that isn't reading wait for it, so that its mail can't pile up.
    if not Fits.notify().wait_until(forever, () => not Fits.has_mail()) { return none }
    progress = try in_turn(job, turn => run_turn(progress, job, turn))
  }

  Done { id: job.id, outcome: if progress.fewest_changes is none { :none_found } else { :found } }
}

// Returns none if the call is canceled before its turn.
fn in_turn<R: Owned>(job: Job, work: fn(Turn) -> R?) -> R? {
  turns.with_turn(turn => if Fits.is_open(job.ticket) { work(turn) } else { none })
}

// Runs a turn's rounds, and posts what they find. Returns none if the call is canceled.
fn run_turn(take progress: Search, job: Job, turn: Turn) -> Search? {
  claim before Fits.post(ticket, line) {
    ticket == job.ticket and any changed: Int { suggests(line, job, changed) }
  }

  spec had_found = (old progress).fewest_changes is not none
  claim if result is some(after) {
    (after.fewest_changes is not none) == (had_found or Fits.post called)
  }

  spec must_find = allows_plain_weave(job.brief) and (had_found or (old progress).is_new())
  claim if result is some(after) and must_find { after.fewest_changes is not none }

  loop {
    invariant (progress.fewest_changes is not none) == (had_found or Fits.post called)
    invariant if must_find { progress.is_new() or progress.fewest_changes is not none }

    began = Clock.monotonic()
    (next, line) = try cores.compute(() => advance(progress, job))
    if line is some(text) { Fits.post(job.ticket, text) }
    progress = next

    time_to_spare = turn.time_to_spare(began)
    if progress.is_finished() or time_to_spare <= 0s { return progress }

    // A client that's slow to read loses its turn, so that it doesn't hold up other connections.
    if not Fits.notify().wait_until(time_to_spare, () => not Fits.has_mail()) { return progress }
    if not Fits.is_open(job.ticket) { return none }
  }
}

// The line is a suggestion with the job's id, which meets the job's brief with this many changes.
spec fn suggests(line: [u8], job: Job, changed: Int) -> Bool {
  any offer: Alteration {
    says(line, :suggestion(offer))
      and offer.id == job.id
      and honors(offer, job.brief)
      and offer.changed == changed
  }
}

// Takes the search one round further, and returns the line for any suggestion that it made.
fn advance(take progress: Search, job: Job) -> (Search, Text?) {
  claim if result.1 is some(line) {
    result.0.fewest_changes is some(changed)
      and suggests(line, job, changed)
      and if (old progress).fewest_changes is some(before) { changed < before }
  } else {
    result.0.fewest_changes == (old progress).fewest_changes
  }

  found = progress.run_round(job.brief)
  repeat = job.brief.strip_repeat()
  (progress, found.map(best => Reply.suggestion(Alteration.of(job.id, best, repeat)).line()))
}
