// What a fit's `done` may say, and how a fit ends if an obstacle rules it out.
import ./board { Job }
import ./brief { Brief }
import ./obstacle { Obstacle, has_hopeless_repeat, has_protected_clash }
import ./reason { explain }
import ./reply { Done }
import ./search/plain_weave { allows_plain_weave }
import ./suggestion { is_impossible }

// The ending has the job's id. It's only `impossible` if that's so, and it never says that there's
// nothing to suggest where plain weave would do.
pub spec fn is_true_ending(done: Done, job: Job) -> Bool {
  done.id == job.id and match done.outcome {
    :found => not is_plainly_impossible(job.brief)
    :none_found => not is_plainly_impossible(job.brief) and not allows_plain_weave(job.brief)
    :impossible => is_impossible(job.brief)
      and not allows_plain_weave(job.brief)
      and gives_true_reason(done, job.brief)
    :canceled | :failed => true
  }
}

// These obstacles are never missed.
spec fn is_plainly_impossible(brief: Brief) -> Bool {
  has_hopeless_repeat(brief) or has_protected_clash(brief)
}

spec fn gives_true_reason(done: Done, brief: Brief) -> Bool {
  any found: List<Obstacle> {
    not found.is_empty()
      and (every one in found { obstacle.is_true_of(one, brief) })
      and explain(found) returns _
      and done.reason == explain(found)
  }
}

// Returns the `impossible` ending, or none if no obstacle is found and the search has to run.
pub fn rule_out(job: Job) -> Done? {
  claim match result {
    some(done) => done.outcome is :impossible and is_true_ending(done, job)
    none => not is_plainly_impossible(job.brief)
  }

  found = obstacle.find_all(job.brief)
  if found.is_empty() { return none }
  Done { id: job.id, outcome: :impossible, reason: explain(found) }
}
