import ./samples { drawn, unprotected }

fn Board.start_sample(edit self, id: Str) -> Admission {
  @start(id, Frozen.of(unprotected(drawn("#"), 1, 1, 1)))
}

test "an id and a place are held until their call is done" {
  var fits = Board.new()
  for n in 0..16 { expect fits.start_sample("{n}") == :started }
  expect fits.start_sample("3") == :id_in_use
  expect fits.start_sample("16") == :too_many

  fits.finish(fits.ticket_of("3") else panic("it isn't open"), "done\n")
  expect fits.start_sample("3") == :started
  expect fits.waiting.size == 16
}

test "a canceled search can't speak for the next call with its id" {
  var fits = Board.new()
  expect fits.start_sample("a") == :started
  job = fits.next_job() else panic("there's no job")
  fits.finish(job.ticket, "canceled\n")
  expect fits.start_sample("a") == :started

  fits.post(job.ticket, "late suggestion\n")
  fits.finish(job.ticket, "late end\n")
  expect fits.take_mail() == "canceled\n"
  expect fits.ticket_of("a") is not none
}
