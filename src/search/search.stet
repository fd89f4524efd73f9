// Looks for the cloth nearest to a design that meets its brief. Finding the very nearest is
// NP-hard, so this is a local search. It runs in short rounds, so that its caller can send what's
// been found so far, or stop. It counts work and not time, so a brief always gets the same answers.
import random { Rng }
import ../brief { Brief, is_pinned }
import ../selvedge
import ../setup { Setup }
import ../suggestion { Suggestion, meets, solves }
import ./plain_weave { allows_plain_weave }
import ./polish { Trial, polish }
import ./rough
import ./twill

const max_rounds = 40
const trials_per_round = 50
const max_stale_trials = 100       // After these, even a worse trial takes the lead.
const work_per_round = 30_000_000  // in cells visited

pub type Search {
  rng: Rng = random.new(1),
  rounds: Int = 0,
  forced_changes: Int = 0,  // those that the selvedge makes, whatever else is done
  leader: Trial? = none,
  stale_trials: Int = 0,                     // since the leader last improved
  pub readonly fewest_changes: Int? = none,  // among the suggestions so far
}
  claim @rounds >= 0 and if @rounds == 0 { @fewest_changes is none }

pub fn Search.new() -> Search { Search {} }

pub spec fn Search.is_new(self) -> Bool { @rounds == 0 }

// The design with just the forced changes is tried first, so one more can't be beaten either.
pub fn Search.is_finished(self) -> Bool {
  @rounds >= max_rounds or (@fewest_changes is some(fewest) and fewest <= @forced_changes + 1)
}

// Returns a suggestion if this round found one with fewer changes than any before it.
pub fn Search.run_round(edit self, brief: Brief) -> Suggestion? {
  claim if result is some(found) {
    meets(found, brief)
      and (old self).is_beaten_by(found.changed)
      and @fewest_changes == found.changed
  } else {
    @fewest_changes == old @fewest_changes
  }

  // A design that already meets its brief comes back as it is.
  claim if (old self).is_new() and any setup: Setup { solves(brief, setup, brief.design) } {
    result is some(found) and found.grid == brief.design and found.changed == 0
  }

  // And one that only lacks its selvedge comes back with just that drawn in.
  claim if (old self).is_new() and brief.selvedge is some(edge) {
    if any setup: Setup { solves(brief, setup, selvedge.draw_on(edge, brief.design)) } {
      result is some(found) and found.grid == selvedge.draw_on(edge, brief.design)
    }
  }

  claim if (old self).is_new() and allows_plain_weave(brief) { result is not none }

  // The search aims at the design with its selvedge, but what it finds is held to the brief itself.
  edged = brief.selvedge.map(edge => brief.pin(edge))
  pinned = edged else brief
  proof selvedge.shows_in_grid(brief.design, brief.selvedge, brief.repeat.down)
  found = if @rounds == 0 { @first_round(brief, pinned) } else { @trial_round(brief, pinned) }
  @rounds += 1

  best = try found
  if not @is_beaten_by(best.changed) { return none }
  @fewest_changes = best.changed
  best
}

// The first round tries the design as it's drawn, then the better of the trials and the nearest
// twill, and plain weave if all of those fail.
fn Search.first_round(edit self, brief: Brief, pinned: Brief) -> Suggestion? {
  proved require is_pinned(pinned)

  if brief.selvedge is not none {
    @forced_changes = brief.design.differences(pinned.design).marked_count()
  }

  if Suggestion.vet(brief, pinned.design) is some(as_drawn) { return as_drawn }

  // The twill never leads the trials, so it can't make them end any worse.
  polished = @trial_round(brief, pinned)
  better_of(polished, twill.suggest(brief)) else plain_weave.suggest(brief)
}

// Runs more trials, which is all that a later round does.
fn Search.trial_round(edit self, brief: Brief, pinned: Brief) -> Suggestion? {
  proved require is_pinned(pinned)

  Suggestion.vet(brief, @best_trial(pinned).setup.weave())
}

// Returns the one with fewer changes, or the first if they tie.
fn better_of(take first: Suggestion?, take second: Suggestion?) -> Suggestion? {
  if first is some(a) and (second is not some(b) or a.changed <= b.changed) {
    first
  } else {
    second
  }
}

fn Search.is_beaten_by(self, changed: Int) -> Bool { changed < (@fewest_changes else return true) }

fn Search.best_trial(edit self, pinned: Brief) -> Trial {
  proved require is_pinned(pinned)

  (height, width) = (pinned.design.height(), pinned.design.width)
  sweep_work = height * width + pinned.loom.shafts * pinned.loom.pedals * (height + width)
  var best = @run_trial(pinned), sweeps = best.sweeps
  for _ in 1..trials_per_round {
    if sweeps * sweep_work >= work_per_round { break }
    trial = @run_trial(pinned)
    sweeps += trial.sweeps
    if trial.score() < best.score() { best = trial }
  }

  best
}

// Most trials vary the leading setup, and the rest start afresh.
fn Search.run_trial(edit self, pinned: Brief) -> Trial {
  proved require is_pinned(pinned)

  start = if @leader is some(leader) and @rng.chance(0.7) {
    rough.from_setup(pinned.design, leader.setup, edit @rng)
  } else {
    rough.from_design(pinned, edit @rng)
  }

  trial = polish(pinned, start, edit @rng)
  @stale_trials += 1
  match @leader?.score() {
    some(lead) if lead <= trial.score() and @stale_trials < max_stale_trials => {
      if lead == trial.score() { @leader = trial }
    }
    else => {
      @leader = trial
      @stale_trials = 0
    }
  }

  trial
}
