// The `fit` calls in progress on one connection, and their replies that haven't been sent yet.
// Searches post here, and only the connection's own task writes to its socket.
import tasks { Notify }
import ./brief { Brief }

pub const max_fits = 16

pub shared port Fits = Board {
  start,
  ticket_of,
  next_job,
  post,
  finish,
  take_mail,
  has_mail,
  is_open,
  is_empty,
  notify,
}

// A client may use an id again while a canceled search is still ending, so searches go by a ticket.
pub type Ticket = distinct Int

pub data Job { ticket: Ticket, id: Text, brief: Frozen<Brief> }

pub type Board {
  changed: Notify,
  open: Map<Ticket, Text> = Map(),  // the id of each call that isn't done
  waiting: Deque<Job> = Deque(),    // the open calls that no worker has taken
  mail: Text = "",
  started: Int = 0,
}
  claim @open.size <= max_fits

pub fn Board.new() -> Board { Board { changed: Notify.new() } }

pub type Admission = started | id_in_use | too_many

pub fn Board.start(edit self, id: Str, take brief: Frozen<Brief>) -> Admission {
  if @ticket_of(id) is not none { return :id_in_use }
  if @open.size >= max_fits { return :too_many }
  @started += 1
  ticket = Ticket(@started)
  @open[ticket] = id
  @waiting.push_back(Job { ticket, id, brief })
  @changed.wake_all()
  :started
}

pub fn Board.ticket_of(self, id: Str) -> Ticket? {
  for ticket, open_id in @open {
    if open_id == id { return ticket }
  }

  none
}

pub fn Board.next_job(edit self) -> Job? { @waiting.pop_front() }

// Nothing is sent for a call after its last line.
pub fn Board.post(edit self, ticket: Ticket, line: Str) {
  if not @is_open(ticket) { return }
  @mail.add(line)
  @changed.wake_all()
}

pub fn Board.finish(edit self, ticket: Ticket, last_line: Str) {
  @post(ticket, last_line)
  @open.swap_remove(ticket)
  @waiting.retain(job => job.ticket != ticket)
}

pub fn Board.take_mail(edit self) -> Text {
  if @has_mail() { @changed.wake_all() }
  replace(edit @mail, "")
}

pub fn Board.has_mail(self) -> Bool { not @mail.is_empty() }

pub fn Board.is_open(self, ticket: Ticket) -> Bool { @open.has(ticket) }

pub fn Board.is_empty(self) -> Bool { @open.is_empty() and not @has_mail() }

// This is woken when a job or mail is added, and when mail is taken.
pub fn Board.notify(self) -> Notify { @changed }
