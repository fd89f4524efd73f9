import json
import semaphore
import sim
import ./board { Board, Ticket }
import ./samples { drawn, unprotected }
import ./turns { Helpers }

with Helpers = semaphore.Semaphore.new(cores.count())

fn start(id: Str, design: Str) {
  expect Fits.start(id, Frozen.of(unprotected(drawn(design), 2, 2, 3))) == :started
}

// Takes the mail until every call is done, as a client that's reading would.
fn read_all() -> List<Reply> {
  var mail = ""
  while not Fits.is_empty() {
    expect Fits.notify().wait_until(1s, () => Fits.has_mail())
    mail.add(Fits.take_mail())
  }

  mail.lines().map(line => json.decode<Reply>(line))
}

// A search asks whether it's open once it has its turn, so this panics while it holds one.
shared type FaultyBoard {}

FaultyBoard is Fits {
  forward start, ticket_of, next_job, post, finish, take_mail, has_mail, is_empty, notify

  fn is_open(self, ticket: Ticket) -> Bool {
    if Fits.ticket_of("doomed") == ticket { panic("a planted fault") }
    Fits.is_open(ticket)
  }
}

test "a search that panics ends as failed, gives back its turn, and harms no other" {
  // There are more failures than turns or workers.
  failures = max(cores.count(), 2 * board.max_fits) + 1
  sim.allow_panics(failures)
  with Fits = Board.new() {
    with Fits = FaultyBoard {} {
      tasks.cancel_when(() => {
        start("sound", "#.# .#.")
        alone = read_all()
        expect alone is [:suggestion(_), :done(Done { outcome: :found, .. })]

        failed = Reply.done(Done { id: "doomed", outcome: :failed })
        for _ in 0..failures {
          start("doomed", "#.# .#.")
          start("sound", "#.# .#.")
          replies = read_all()
          expect replies.size == 3 and replies.filter(sent => sent != failed) == alone
        }
      }, run_jobs)
    }
  }
}

test "connections that aren't reading keep no helper from another" {
  set_time_limit(120s)
  _ = tasks.cancel_when(
    () => {
      _ = tasks.sleep(2s)
      with Fits = Board.new() {
        tasks.cancel_when(() => {
          start("a", "#.# .#.")
          expect read_all() is [:suggestion(_), :done(Done { outcome: :found, .. })]
        }, run_jobs)
      }
    },
    () => tasks.each_index(cores.count() + 1, _ => {
      with Fits = Board.new() {
        start("stalled", "###. #### #.#.")
        run_jobs()
      }
    }),
  )
}

test "a search pauses while its mail is unread, and then goes on as if it hadn't" {
  set_time_limit(120s)
  design = drawn("##.#... .#.##.# #....#. .##..#. .##..#. ##.#.## .......")
  brief = Frozen.of(unprotected(design, 3, 3, 2))
  with Fits = Board.new() {
    tasks.cancel_when(() => {
      expect Fits.start("a", brief) == :started
      prompt = read_all()
      expect prompt is [:suggestion(_), :suggestion(_), .., :done(_)]

      expect Fits.start("a", brief) == :started
      _ = tasks.sleep(30s)
      expect Fits.take_mail() == prompt[0].line()
      expect read_all() == prompt[1..]
    }, run_jobs)
  }
}
