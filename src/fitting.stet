// Runs one connection's searches on helper threads, and posts what they find.
import cores
import tasks
import ./board { Fits, Job }
import ./obstacle
import ./reply { Done, Outcome, Reply }
import ./search/search { Search }

// Returns once it's canceled.
pub fn run_jobs() {
  tasks.workers(
    max_tasks: board.max_fits,
    () => Fits.notify().wait_for_item(() => Fits.next_job()),
    job => {
      done = tasks.isolated(() => run_job(job)) catch tasks.StopReport(report) {
        Log.line("a search was stopped: {report}")
        Done { id: job.id, outcome: :failed }
      }

      Fits.finish(job.ticket, Reply.done(done).line())
    },
  )
}

fn run_job(job: Job) -> Done {
  match cores.compute(() => obstacle.find(job.brief)) {
    none => Done { id: job.id, outcome: :canceled }
    some(some(found)) => Done { id: job.id, outcome: :impossible, reason: "{found}" }
    some(none) => Done { id: job.id, outcome: stream_suggestions(job) }
  }
}

fn stream_suggestions(job: Job) -> Outcome {
  var progress = Search.new()
  while not progress.is_finished() {
    // The searches of a client that isn't reading wait for it, so that its mail can't pile up.
    is_sent = Fits.notify().wait_until(forever, () => not Fits.has_mail())
    if not is_sent or not Fits.is_open(job.ticket) { return :canceled }

    (next, line) = cores.compute(() => run_round(progress, job)) else return :canceled
    if line is some(text) { Fits.post(job.ticket, text) }
    progress = next
  }

  if progress.fewest_changes is none { :none_found } else { :found }
}

fn run_round(take progress: Search, job: Job) -> (Search, Text?) {
  found = progress.run_round(job.brief)
  (progress, found.map(best => Reply.suggestion(reply.Alteration.of(job.id, best)).line()))
}
