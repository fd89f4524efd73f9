// Checks the built server, for what a simulation can't show: real sockets, searches that take time,
// and the largest sizes. It weaves and measures each reply itself, with none of the server's code.
// PROGRAM is the server's path, and PORT is a free port.
import exec
import json { Json }
import net
import random
import settings
import streams
import tasks
import unix

data Setup { threading: List<Int>, tie_up: List<Text>, pedal_order: List<Int> }
data Float { row: Int, column: Int, length: Int, face: Text, seam: Bool? = none }
data Strip { rows: Int, columns: Int, heddles: List<Int>, changed: Int? }

// The fields of every kind of reply.
data Reply is Json {
  reply: Text,
  id: Text?,
  outcome: Text?,
  message: Text?,
  setup: Setup?,
  strip: Strip?,
  changed: Int?,
  changes: List<Text> = [],
  grid: List<Text> = [],
  warp: List<Float> = [],
  weft: List<Float> = [],
}

data Loom { shafts: Int, pedals: Int }
data Limits { warp: Int, weft: Int }
data Copies { times: Int, way: Text }
data Repeat { down: Copies, across: Copies }

data Call is Json {
  id: Text,
  call: Text,
  grid: List<Text>? = none,
  protected: List<Text>? = none,
  max_float: Limits? = none,
  loom: Loom? = none,
  repeat: Repeat? = none,
  selvedge: Int? = none,
}

type Client { socket: net.Conn, lines: streams.LineReader }

fn Client.new(port: net.Port) -> Client {
  Client { socket: net.connect("127.0.0.1", port), lines: streams.LineReader.new(32 << 20) }
}

fn Client.send(self, call: Call) { @socket.add("{json.encode(call)}\n".bytes) }

// Pads the call to the longest line that's allowed.
fn Client.send_longest(self, call: Call) {
  line = json.encode(call).pad_end(1 << 20)
  tasks.limit_waits(30s, () => @socket.add("{line}\n".bytes))
}

fn Client.receive(edit self) -> Reply {
  ensure(tasks.limit_waits(120s, () => @socket.next_line(edit @lines)), "the server hung up")
  json.decode<Reply>(@lines.line())
}

fn ensure(holds: Bool, problem: Str) {
  if not holds { panic("{problem}") }
}

fn draw(height: Int, width: Int, is_marked: fn(Int, Int) -> Bool) -> List<Text> {
  List.filled_by(
    height,
    y => List.filled_by(width, x => if is_marked(y, x) { "#" } else { "." }).join(""),
  )
}

fn weave(setup: Setup) -> List<Text> {
  Setup { threading, tie_up, pedal_order } = setup
  draw(
    pedal_order.size,
    threading.size,
    (y, x) => tie_up[pedal_order[y] - 1][threading[x] - 1] == '#',
  )
}

fn noise(height: Int, width: Int) -> List<Text> {
  var rng = random.new(7)
  draw(height, width, (_, _) => rng.chance(0.5))
}

fn fit_call(design: List<Text>, warp: Int, weft: Int, shafts: Int, pedals: Int) -> Call {
  Call {
    id: "",
    call: "fit",
    grid: design,
    max_float: Limits { warp, weft },
    loom: Loom { shafts, pedals },
  }
}

fn basket_weave() -> List<Text> { draw(512, 512, (y, x) => (y / 2 + x / 2) % 2 == 0) }

// The reply has as many loose threads as any can.
fn densest_floats() -> Call {
  Call { id: "a", call: "floats", grid: basket_weave(), max_float: Limits { warp: 1, weft: 1 } }
}

fn check_largest_quick_calls(port: net.Port) {
  var client = Client.new(port)
  for design in [noise(4096, 64), noise(64, 4096)] {
    client.send(Call { id: "a", call: "draft", grid: design })
    ensure(client.receive().setup.map(setup => weave(setup)) == design, "a draft is wrong")
  }

  basket = basket_weave()
  client.send(densest_floats())
  Reply { warp, weft, .. } = client.receive()
  ensure(warp.size == 512 * 256 and weft.size == 512 * 256, "floats are missing")

  // In a basket weave, each thread changes face at every second cell.
  for at, float in warp {
    (x, y) = (at / 256, at % 256 * 2)
    face = if basket[y][x] == '#' { "front" } else { "back" }
    ensure(float == Float { row: y + 1, column: x + 1, length: 2, face }, "a warp float is wrong")
  }

  for at, float in weft {
    (y, x) = (at / 256, at % 256 * 2)
    face = if basket[y][x] == '#' { "back" } else { "front" }
    ensure(float == Float { row: y + 1, column: x + 1, length: 2, face }, "a weft float is wrong")
  }

  client.send(Call { id: "a", call: "draft", grid: noise(513, 512) })
  ensure(
    client.receive().message == `"grid": may have at most 262144 cells`,
    "a grid was too large",
  )
}

const longest_repeat = Repeat {
  down: Copies { times: 10_000, way: "straight" },
  across: Copies { times: 10_000, way: "mirror" },
}

// How often each of the grid's lines is woven, found by going through every copy.
fn uses(lines: Int, copies: Copies) -> List<Int> {
  var counts = List.filled(lines, 1)
  for nth in 2..=copies.times {
    turning_line = if nth % 2 == 0 { lines - 1 } else { 0 }
    for line in 0..lines {
      if copies.way == "straight" or line != turning_line { counts[line] += 1 }
    }
  }

  counts
}

fn check_strip(repeat: Repeat, reply: Reply) {
  setup = reply.setup else panic("a reply has no setup")
  (rows, columns) =
    (uses(setup.pedal_order.size, repeat.down), uses(setup.threading.size, repeat.across))
  var heddles = List.filled(setup.tie_up[0].size, 0), total = 0
  for x, shaft in setup.threading { heddles[shaft - 1] += columns[x] }
  for y, marks in reply.changes {
    for x, mark in marks.bytes {
      if mark == '#' { total += rows[y] * columns[x] }
    }
  }

  counted = Strip {
    rows: rows.sum(),
    columns: columns.sum(),
    heddles,
    changed: reply.changed.map(_ => total),
  }

  ensure(reply.strip == counted, "a strip is miscounted")
}

// Each of these strips has trillions of cells.
fn check_largest_repeats(port: net.Port) {
  var client = Client.new(port)
  for design in [noise(4096, 64), noise(64, 4096)] {
    client.send(Call { id: "a", call: "draft", grid: design, repeat: longest_repeat })
    check_strip(longest_repeat, client.receive())
  }

  // A basket weave's straight seam joins nothing, and its mirror lengthens each row's outer floats.
  client.send(Call { ..densest_floats(), repeat: longest_repeat })
  Reply { warp, weft, .. } = client.receive()
  ensure(warp.size == 512 * 256 and weft.size == 512 * 256, "floats are missing")
  ensure(warp.all(float => float.length == 2 and float.seam is none), "a warp float is wrong")
  for float in weft {
    turns = float.column is 1 | 511
    ensure(
      float.length == (if turns { 3 } else { 2 }) and (float.seam == true) == turns,
      "a weft float is wrong",
    )
  }
}

// Fits the largest grid, of twill diamonds with protected centers, to three looms at once. The
// first loom also gets it as the longest repeat, and the second with the widest selvedge.
fn check_largest_fits(port: net.Port) {
  distance = List.filled_by(64, at => (at - 32).abs())
  design =
    draw(1024, 256, (y, x) => ((x + y) % 4 == 0) != (distance[y % 64] + distance[x % 64] < 24))
  protected = draw(1024, 256, (y, x) => distance[y % 64] + distance[x % 64] < 6)
  var client = Client.new(port), running = Map<Text, Call>(), fewest = Map<Text, Int>()
  for (shafts, pedals) in [(8, 8), (12, 16), (24, 20)] {
    call = Call { ..fit_call(design, warp: 6, weft: 5, shafts, pedals), id: "{shafts}", protected }
    client.send(call)
    running[call.id] = call
  }

  repeated = Call { ..running["8"], id: "repeat", repeat: longest_repeat }
  edged = Call { ..running["12"], id: "selvedge", repeat: longest_repeat, selvedge: 8 }
  for call in [repeated, edged] {
    client.send(call)
    running[call.id] = call
  }

  while not running.is_empty() {
    reply = client.receive()
    id = reply.id else panic("a reply has no id")
    call = running.get(id) else panic("a reply came after its call was done")
    if reply.changed is some(changed) {
      check_suggestion(call, reply)
      if fewest.get(id) is some(before) { ensure(changed < before, "a suggestion is no better") }
      fewest[id] = changed
    } else {
      ensure(reply.outcome == "found" and fewest.has(id), "a loom got no suggestion")
      running.swap_remove(id)
    }
  }
}

fn check_suggestion(call: Call, reply: Reply) {
  Call {
    grid: some(design),
    protected: some(protected),
    max_float: some(limits),
    loom: some(loom),
    ..,
  } = call else panic("that isn't a fit")

  (cloth, setup) = (reply.grid, reply.setup else panic("a suggestion has no setup"))
  (height, width) = (design.size, design[0].size)
  ensure(cloth.size == height and cloth[0].size == width, "the grid changed its size")
  ensure(weave(setup) == cloth, "the setup doesn't weave its grid")
  ensure(setup.tie_up.size <= loom.pedals and setup.tie_up[0].size <= loom.shafts, "it doesn't fit")

  changes = draw(height, width, (y, x) => cloth[y][x] != design[y][x])
  ensure(reply.changes == changes and reply.changed == changes.join("").count("#"), "a miscount")
  harmed = draw(height, width, (y, x) => changes[y][x] == '#' and protected[y][x] == '#')
  ensure(not harmed.join("").contains("#"), "a protected cell changed")

  columns = draw(width, height, (x, y) => cloth[y][x] == '#')
  ensure(are_tight(columns, limits.warp) and are_tight(cloth, limits.weft), "a thread is loose")

  if call.selvedge is some(edge) {
    (odd, even) =
      (draw(1, height, (_, y) => y % 2 == 0)[0], draw(1, height, (_, y) => y % 2 == 1)[0])
    for x in 1..=width {
      if x > edge and x <= width - edge { continue }
      ensure(columns[x - 1] == if x % 2 == 1 { odd } else { even }, "the selvedge is ragged")
    }
  }

  repeat = call.repeat else return ensure(reply.strip is none, "a lone grid has a strip")
  check_strip(repeat, reply)
  warp = columns.map(thread => first_copies(thread, repeat.down))
  weft = cloth.map(thread => first_copies(thread, repeat.across))
  ensure(are_tight(warp, limits.warp) and are_tight(weft, limits.weft), "a seam is loose")
}

// Three copies show every seam, as long as the limit is shorter than the thread.
fn first_copies(thread: Str, copies: Copies) -> Text {
  if copies.way == "straight" { return thread.repeat(3) }
  "{thread}{thread.bytes.reversed()[1..].utf8_lossy()}{thread[1..]}"
}

fn are_tight(threads: [Text], limit: Int) -> Bool {
  (over, under) = ("#".repeat(limit + 1), ".".repeat(limit + 1))
  not threads.any(thread => thread.contains(over) or thread.contains(under))
}

// Returns each fit's replies, once all are done. An id is the fit's position.
fn run_fits(port: net.Port, calls: [Call]) -> List<List<Reply>> {
  var client = Client.new(port)
  var replies = List.filled(calls.size, List<Reply>())
  var running = calls.size
  for at, call in calls { client.send(Call { ..call, id: "{at}" }) }
  while running > 0 {
    reply = client.receive()
    at = reply.id?.to_int() else panic("a reply has no id")
    if reply.reply != "suggestion" { running -= 1 }
    replies[at].push(Reply { ..reply, id: none })
  }

  replies
}

// Here the searches' rounds really run side by side, on whichever thread is free.
fn check_fits_on_a_busy_server(port: net.Port) {
  calls = [4, 6, 8].map(shafts => Call {
    ..fit_call(noise(20, 16), warp: 4, weft: 3, shafts, pedals: 6),
    protected: draw(20, 16, (y, x) => y < 2 and x < 2),
  })

  alone = calls.map(call => run_fits(port, [call])[0])
  for at, replies in alone {
    ensure(replies.size > 2, "a fit should have improved on its first suggestion")
    for reply in replies[..replies.size - 1] { check_suggestion(calls[at], reply) }
  }

  for busy in tasks.map_index(6, _ => run_fits(port, calls)) {
    ensure(busy == alone, "a busy server gave other suggestions")
  }
}

// Returns a fit's replies on a connection of its own, and how long they took.
fn time_fit(port: net.Port, call: Call) -> (List<Reply>, Duration) {
  began = Clock.monotonic()
  replies = run_fits(port, [call])[0]
  (replies, Clock.monotonic() - began)
}

// Runs four of the largest fits on each of four connections, until it's canceled. Each that ends is
// started again, so that a fast machine doesn't get a lighter load.
fn keep_busy(port: net.Port) {
  large = fit_call(noise(1024, 256), warp: 5, weft: 5, shafts: 8, pedals: 8)
  tasks.each_index(4, _ => {
    var client = Client.new(port)
    for n in 0..4 { client.send(Call { ..large, id: "{n}" }) }
    loop {
      Reply { id, outcome, .. } = client.receive()
      if outcome is not none {
        client.send(Call { ..large, id: id else panic("it has no id") })
      }
    }
  }) catch e {
    ensure(tasks.is_canceled(), "{e}")
  }
}

// A fit that takes under half a second alone ends within ten, whatever its size, loom and limits.
fn check_small_fits_among_large_ones(port: net.Port) {
  server = start_server(port, [exec.EnvVar { name: "STET_CORES", value: "4" }])
  twill: List<Text> = ["##..##", ".##..#", "..##..", "#..##."]
  tiny = Call { ..fit_call(twill, warp: 2, weft: 2, shafts: 8, pedals: 8), selvedge: 1 }
  (tiny_alone, _) = time_fit(port, tiny)
  ensure(tiny_alone is [.., best, _] and best.changed == 6, "a tiny fit missed its answer")

  var rng = random.new(7), small: List<(Call, List<Reply>)> = [(tiny, tiny_alone)]
  for side in [8, 16, 24, 32, 40, 48, 56, 64, 80] {
    (width, limit, parts) = (rng.between(side / 2, side), rng.between(2, 6), rng.between(2, 12))
    call = fit_call(noise(side, width), warp: limit, weft: limit, shafts: parts, pedals: parts)
    (alone, took) = time_fit(port, call)
    if took < 500ms { small.push((call, alone)) }
  }

  tasks.cancel_when(
    () => {
      _ = tasks.sleep(1s)
      _ = tasks.map(small, max_tasks: 3, ((call, alone)) => {
        (busy, took) = time_fit(port, call)
        ensure(took < 10s, "a small fit took {took} among large ones")
        ensure(busy == alone, "a busy server gave other suggestions")
      })
    },
    () => keep_busy(port),
  )

  _ = exec.stop(server, :term, 10s)
}

// The first reply fills the sockets' buffers, and then come 16 of the longest lines. The client
// reads nothing until it has sent them all and closed its sending side.
fn check_largest_batch(port: net.Port) {
  fit = Call {
    ..fit_call(basket_weave(), warp: 2, weft: 2, shafts: 2, pedals: 2),
    protected: basket_weave(),
  }

  var client = Client.new(port)
  client.send(densest_floats())
  for n in 0..16 { client.send_longest(Call { ..fit, id: "{n}" }) }
  Net.shutdown(client.socket)
  ensure(client.receive().warp.size == 512 * 256, "floats are missing")
  var suggested = Set<Text>(), ended = Set<Text>()
  while ended.size < 16 {
    reply = client.receive()
    if reply.reply == "working" { continue }
    id = reply.id else panic("a reply has no id")
    if reply.reply == "suggestion" {
      check_suggestion(fit, reply)
      ensure(suggested.add(id), "a design that fits got two suggestions")
    } else {
      ensure(reply.outcome == "found" and suggested.has(id), "a fit in a batch got no suggestion")
      ensure(ended.add(id), "a fit ended twice")
    }
  }
}

// Only plain weave meets these limits, and the protected cells rule that out. The server doesn't
// spot it, so the search runs for many seconds and sends nothing.
fn hopeless_fit() -> Call {
  Call {
    ..fit_call(noise(4096, 64), warp: 1, weft: 1, shafts: 64, pedals: 64),
    id: "slow",
    protected: draw(4096, 64, (y, x) => y == 0 and x % 2 == 0),
  }
}

fn check_calls_during_a_fit(port: net.Port) {
  var client = Client.new(port)
  client.send(hopeless_fit())
  client.send(Call { id: "quick", call: "draft", grid: noise(8, 8) })
  ensure(client.receive().id == "quick", "a quick call waited for a fit")
  client.send(Call { id: "slow", call: "cancel" })
  ensure(client.receive().outcome == "canceled", "the fit wasn't canceled")
}

// Each line is nearly as long as a line may be, and is as wide or as deep as JSON gets.
fn check_largest_refusals(port: net.Port) {
  twice = `{"warp":1,"warp":1}`
  var client = Client.new(port)
  client.send(hopeless_fit())
  for (grid, words) in [
    ("[{twice}{",0".repeat(520_000)}]", `warp": appears twice`),
    ("\{{List.filled_by(90_000, n => "\"{n}\":0,").join("")}\"7\":0}", `"grid.7": appears twice`),
    ("[".repeat(9990) + twice + "]".repeat(9990), `warp": appears twice`),
    (`{"a":`.repeat(170_000) + twice + "}".repeat(170_000), "must be a list"),
    ("[".repeat(520_000) + twice + "]".repeat(520_000), "must be a string"),
    (`["#"],"NAME":1`.replace("NAME", "n".repeat(1_040_000)), `n...": isn't allowed here`),
  ] {
    line = "\{\"id\":\"x\",\"call\":\"draft\",\"grid\":{grid}}\n"
    tasks.limit_waits(30s, () => client.socket.add(line.bytes))
    Reply { id, message, .. } = client.receive()
    ensure(id == "x" and message?.ends_with(words) == true, "a large slip wasn't named")
  }

  client.send(Call { id: "slow", call: "cancel" })
  ensure(client.receive().outcome == "canceled", "a refusal ended a fit")
}

// A connection holds the most when all of its searches run at once, its unread input is at its
// limit, and it's building the largest reply.
fn check_most_memory(port: net.Port) {
  server = start_server(port, [exec.EnvVar { name: "STET_CORES", value: "16" }])
  var client = Client.new(port)
  fit = hopeless_fit()
  for n in 0..16 { client.send(Call { ..fit, id: "{n}" }) }
  _ = tasks.sleep(2s)

  floats = densest_floats()
  for _ in 0..17 { client.send_longest(floats) }
  _ = tasks.sleep(1s)
  for _ in 0..17 {
    ensure(client.receive().warp.size == 512 * 256, "floats are missing")
  }

  _ = exec.stop(server, :term, 10s)
}

fn check_unfinished_line(port: net.Port) {
  var client = Client.new(port)
  client.socket.add(`{"id":"a"`.bytes)
  Net.shutdown(client.socket)
  ensure(client.receive().message == "the last line didn't end with a newline", "a line was lost")
}

fn check_long_line(port: net.Port) {
  var client = Client.new(port)
  client.socket.add("{" ".repeat((1 << 20) + 1)}\n".bytes)
  Reply { id, message, .. } = client.receive()
  ensure(id is none and message == "a line may have at most 1048576 bytes", "a line was too long")
}

// This much memory has room for two connections.
fn check_full_server(port: net.Port) {
  server = start_server(port, [exec.EnvVar { name: "STET_MEMORY", value: "256M" }])
  call = Call { id: "a", call: "draft", grid: noise(2, 2) }
  var clients = List<Client>()
  for place in 0..3 {
    var client = Client.new(port)
    client.send(call)
    Reply { id, message, .. } = client.receive()
    if place < 2 {
      ensure(id == "a", "a server with room turned a client away")
      clients.push(client)
    } else {
      ensure(id is none and message == "the server is full", "a full server didn't say so")
    }
  }

  for edit client in clients {
    client.send(call)
    ensure(client.receive().reply == "draft", "a client lost its place to a newcomer")
  }

  _ = exec.stop(server, :term, 10s)
}

fn start_server(port: net.Port, variables: List<exec.EnvVar> = []) -> exec.Child {
  program = Env.get("PROGRAM") else panic("PROGRAM isn't set")
  command = exec.any_program(program, ["--listen", "127.0.0.1:{port}"])
  :started(server) = exec.start(command, exec.Start {
    output: :pipe,
    error: :inherit,
    settings: variables,
  }) else panic("the server didn't start")

  if Exec.stream(server, :output)?.next() is none { panic("the server didn't start") }
  server
}

fn main() {
  port = settings.port("PORT") else panic("PORT isn't set")
  check_most_memory(net.Port(port + 1))
  check_full_server(net.Port(port + 2))
  check_small_fits_among_large_ones(net.Port(port + 3))

  server = start_server(port)
  check_largest_quick_calls(port)
  check_largest_repeats(port)
  check_largest_fits(port)
  check_fits_on_a_busy_server(port)
  check_largest_batch(port)
  check_calls_during_a_fit(port)
  check_largest_refusals(port)
  check_unfinished_line(port)
  check_long_line(port)

  // This client only listens, and its fit is still running at the shutdown.
  var listener = Client.new(port)
  listener.send(hopeless_fit())
  Net.shutdown(listener.socket)
  ensure(listener.receive().reply == "working", "a listening client heard nothing")

  // On Windows, :term is a kill.
  stopped = exec.stop(server, :term, 10s)
  ensure(stopped is :exited(0) or Process.system() is :windows, "the server didn't stop cleanly")
}
