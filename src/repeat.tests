import ./samples { laid_out }

test "a mirror doesn't double the line where it turns" {
  expect laid_out(3, Copies { times: 3, way: :straight }) == [0, 1, 2, 0, 1, 2, 0, 1, 2]
  expect laid_out(3, Copies { times: 3, way: :mirror }) == [0, 1, 2, 1, 0, 1, 2]
}

test "lines are counted as if the copies were laid end to end" {
  (size, copies) =
    (each(1..6), Copies { times: each(1, 2, 3, 4, 5, 9_999, 10_000), way: each(Way.all) })
  lines = laid_out(size, copies)
  expect copies.span(size) == lines.size
  expect List.filled_by(lines.size, at => Int(copies.line_at(size, at))) == lines
  for line in 0..size {
    expect copies.uses(size, line) == lines.count(woven => woven == line)
  }
}
