// The `fit` calls in progress on one connection, and their replies that haven't been sent yet.
// Searches post here, and only the connection's own task writes to its socket.
import tasks { Notify }
import ./brief { Brief }

pub const max_fits = 16

pub shared port Fits = Board {
  start,
  ticket_of,
  next_job,
  post,
  finish,
  take_mail,
  has_mail,
  is_open,
  is_empty,
  notify,
}

// A client may use an id again while a canceled search is still ending, so searches go by a ticket.
pub type Ticket = distinct Int

pub data Job { ticket: Ticket, id: Text, brief: Frozen<Brief> }

pub type Board {
  changed: Notify,
  open: Map<Ticket, Text> = Map(),  // the id of each call that isn't done
  waiting: Deque<Job> = Deque(),    // the open calls that no worker has taken
  mail: Text = "",
  started: Int = 0,
}
  claim @open.size <= max_fits
  // No two open calls have the same id, and no ticket is given out twice.
  claim every ticket, id in @open {
    Int(ticket) <= @started and every other, other_id in @open { other == ticket or other_id != id }
  }
  // A call that's done is never opened again.
  claim every method {
    @started >= old @started
      and every ticket, id in @open { Int(ticket) > old @started or (old @open).get(ticket) == id }
  }
  // A waiting job's replies will carry the id of the call that its ticket stands for.
  claim every job in @waiting { @open.get(job.ticket) == job.id }

pub fn Board.new() -> Board { Board { changed: Notify.new() } }

pub type Admission = started | id_in_use | too_many

pub fn Board.start(edit self, id: Str, take brief: Frozen<Brief>) -> Admission {
  claim (result is :id_in_use) == any _, open_id in old @open { open_id == id }
  claim if result is not :id_in_use { (result is :started) == (old @open.size < 16) }
  claim if result is :started {
    @waiting.items()
        == (old @waiting).items() + [Job { ticket: Ticket(@started), id, brief: old brief }]
      and @started > old @started
  } else {
    identical(@waiting, old @waiting) and identical(@open, old @open)
  }

  if @ticket_of(id) is not none { return :id_in_use }
  if @open.size >= max_fits { return :too_many }
  @started += 1
  ticket = Ticket(@started)
  @open[ticket] = id
  @waiting.push_back(Job { ticket, id, brief })
  @changed.wake_all()
  :started
}

pub fn Board.ticket_of(self, id: Str) -> Ticket? {
  claim match result {
    some(ticket) => @open.get(ticket) == id
    none => every _, open_id in @open { open_id != id }
  }

  for ticket, open_id in @open {
    if open_id == id { return ticket }
  }

  none
}

pub fn Board.next_job(edit self) -> Job? {
  claim match result {
    some(job) => (old @waiting).items() == [job] + @waiting.items()
    none => (old @waiting).is_empty()
  }

  @waiting.pop_front()
}

// Nothing is sent for a call after its last line.
pub fn Board.post(edit self, ticket: Ticket, line: Str) {
  claim @mail == if @open.has(ticket) { old @mail + line } else { old @mail }

  if not @is_open(ticket) { return }
  @mail.add(line)
  @changed.wake_all()
}

pub fn Board.finish(edit self, ticket: Ticket, last_line: Str) {
  claim @mail == if (old @open).has(ticket) { old @mail + last_line } else { old @mail }
  claim not @open.has(ticket)
  claim every other: Ticket {
    other == ticket or @open.get(other) == (old @open).get(other)
  }

  claim every job in old @waiting { job.ticket == ticket or @waiting.items().has(job) }

  @post(ticket, last_line)
  @open.swap_remove(ticket)
  @waiting.retain(job => job.ticket != ticket)
}

pub fn Board.take_mail(edit self) -> Text {
  claim result == old @mail and @mail.is_empty()

  if @has_mail() { @changed.wake_all() }
  replace(edit @mail, "")
}

pub fn Board.has_mail(self) -> Bool { not @mail.is_empty() }

pub fn Board.is_open(self, ticket: Ticket) -> Bool { @open.has(ticket) }

pub fn Board.is_empty(self) -> Bool { @open.is_empty() and not @has_mail() }

// This is woken when a job or mail is added, and when mail is taken.
pub fn Board.notify(self) -> Notify { @changed }
