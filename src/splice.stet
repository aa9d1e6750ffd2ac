// Carries bytes both ways between a visitor and a demo. `carry` runs a pump in each direction, and
// `watch` looks for a side that has gone unnoticed. Whichever returns first ends the visit.
//
// A side that has closed cleanly also comes to look broken, once its system has forgotten the
// connection or it's sent something more. Only reading to the end of its bytes tells the two apart.
import net
import tasks

const health_check_interval = 1m
const last_words_time = 1s
const chunk_size = 64 << 10

// Once one side is gone, a slow reader has this long to read what its own system has taken in.
const reading_time = 2m

// A system gives up on what a closed socket has yet to send if none is taken for a few minutes. So
// at each check, the relay reads this much ahead of a slow reader, until it holds `max_read_ahead`.
const read_ahead_step = 256 << 10
const max_read_ahead = 8 << 20

pub data BrokenOff {}

// How a visit ended, as `carry` or `watch` saw it.
type Outcome =
  | both_finished  // Both sides finished sending.
  | one_left       // One side closed cleanly and has gone, and the other has all that it sent.
  | cut_short      // A side broke off, or this task was canceled.

shared port Streams = Progress {
  stage,
  set_stage,
  size_read_ahead,
  add_read_ahead,
  take_read_ahead,
}

// What a side's pump is doing.
type Stage = writing | reading | ended

type Progress {
  stages: Map<net.ConnKey, Stage> = Map(),
  read_ahead: Map<net.ConnKey, Deque<List<u8>>> = Map(),
}

fn Progress.stage(self, source: net.ConnKey) -> Stage { @stages.get(source) else :writing }

fn Progress.set_stage(edit self, source: net.ConnKey, stage: Stage) { @stages[source] = stage }

fn Progress.size_read_ahead(self, source: net.ConnKey) -> Int {
  chunks = @read_ahead.get(source) else return 0
  chunks.map(chunk => chunk.size).sum()
}

fn Progress.add_read_ahead(edit self, source: net.ConnKey, take chunk: List<u8>) {
  @read_ahead.get_or_insert(source, Deque()).push_back(chunk)
}

fn Progress.take_read_ahead(edit self, source: net.ConnKey) -> List<u8>? {
  edit chunks = @read_ahead.get(source) else return none
  chunks.pop_front()
}

fn key(side: net.Conn) -> net.ConnKey { side.id().key() }

// Returns once both sides have finished sending, or one has closed, gone and had all its bytes
// delivered. It fails if either breaks off. `early` is what has already been read from the visitor,
// who may still have bytes on their way afterward.
pub fn run(visitor: net.Conn, demo: net.Conn, early: [u8]) {
  // The early bytes go to the demo, and each side only hears from the other.
  claim before pump(first, source, sink) {
    (source == visitor and sink == demo and first == early)
      or (source == demo and sink == visitor and first.is_empty())
  }

  // Whoever is sent a stream mustn't take part of it for the whole, even if the relay dies.
  claim before net.Conn.add(sink, _) { Net.reset_on_close(sink) called }

  Net.reset_on_close(visitor)
  Net.reset_on_close(demo)

  with Streams = Progress {} {
    // Either side may stop reading for as long as it likes, as it could without the relay.
    (carried, watched) = tasks.idle_write_timeout(
      forever,
      () => tasks.race(() => carry(visitor, demo, early), () => watch(visitor, demo)),
    )
    if carried is :cut_short and watched is :cut_short { fail BrokenOff {} }
  }
}

// A system soon gives up on what a closed socket has yet to send, so call this before closing one.
pub fn wait_until_received(sink: net.Conn) { wait_until(sink, () => Net.unacked_bytes(sink) == 0) }

// It also ends if `sink` breaks.
fn wait_until(sink: net.Conn, is_done: fn() -> Bool) {
  var pause = 1ms
  while not is_done() and Net.peek(sink) is not :broken and tasks.sleep(pause) is :woke {
    pause = min(pause * 2, 1s)
  }
}

fn carry(visitor: net.Conn, demo: net.Conn, early: [u8]) -> Outcome {
  _ = tasks.all(() => pump(early, visitor, demo), () => pump([], demo, visitor)) catch _ {
    return :cut_short
  }

  wait_until_received(demo)
  :both_finished
}

// A pump doesn't read from a side that has finished sending, or whose bytes the other won't take.
// So without this its death would go unseen, and keep the demo awake.
fn watch(visitor: net.Conn, demo: net.Conn) -> Outcome {
  while tasks.sleep(health_check_interval) is :woke {
    if Net.peek(visitor) is :broken { return see_off(visitor, demo) }
    if Net.peek(demo) is :broken { return see_off(demo, visitor) }
    read_ahead_one_step(visitor)
    read_ahead_one_step(demo)
  }

  :cut_short
}

// If the side that has gone had closed cleanly, this waits for the other to get all that it sent.
fn see_off(gone: net.Conn, other: net.Conn) -> Outcome {
  if read_ahead_to_end(gone) is not :closed { return :cut_short }
  if has_all_arrived(gone, other) { return :one_left }

  wait_until(other, () => has_all_arrived(gone, other))
  if Net.peek(other) is :broken { return :cut_short }
  if tasks.sleep(reading_time) is :woke { :one_left } else { :cut_short }
}

fn has_all_arrived(source: net.Conn, sink: net.Conn) -> Bool {
  Streams.stage(key(source)) is :ended and Net.unacked_bytes(sink) == 0
}

// How a side's bytes end, if reading has got that far.
type Ending = closed | broken | unknown

fn read_ahead_one_step(source: net.Conn) {
  space = max_read_ahead - Streams.size_read_ahead(key(source))
  _ = read_ahead(source, min(read_ahead_step, space))
}

// Nothing more comes from a side that has gone, so this reads no more than the system was holding.
// The ending is only unknown if the task is canceled.
fn read_ahead_to_end(gone: net.Conn) -> Ending {
  loop {
    ending = read_ahead(gone, Int.max_value())
    if ending is not :unknown or tasks.sleep(1ms) is not :woke { return ending }
  }
}

// Stores what has arrived for the source's pump, unless that's reading. This never waits.
fn read_ahead(source: net.Conn, max_bytes: Int) -> Ending {
  var left = max_bytes
  while left > 0 and Streams.stage(key(source)) is not :reading {
    var chunk = List<u8>()
    match Net.read_some(source, edit chunk, min(left, chunk_size)) {
      :ok(0) => break
      :ok(size) => left -= size
      :closed => return :closed
      :broken => return :broken
    }

    Streams.add_read_ahead(key(source), chunk)
  }

  :unknown
}

fn pump(early: [u8], source: net.Conn, sink: net.Conn) {
  claim before next_chunk(socket) { socket == source }
  claim before net.Conn.add(socket, _) { socket == sink }
  claim before Net.shutdown(socket) { socket == sink }

  // It only returns once it has passed on the end.
  claim if succeeds { Net.shutdown called }

  // The early bytes are written first. Each chunk is then written whole and once, before the next
  // is taken, and the end is only passed on when the source has ended.
  claim before net.Conn.add(_, bytes) {
    if next_chunk never called {
      bytes == early
    } else {
      last next_chunk returned some(chunk) and bytes == chunk
    }
  }

  claim before next_chunk(_) { net.Conn.add.calls.size == next_chunk.calls.size + 1 }
  claim before Net.shutdown(_) {
    last next_chunk returned none and net.Conn.add.calls.size == next_chunk.calls.size
  }

  deliver(source, sink, early)
  while next_chunk(source) is some(chunk) { deliver(source, sink, chunk) }
  Net.shutdown(sink)
  Streams.set_stage(key(source), :ended)
}

fn next_chunk(source: net.Conn) -> List<u8>? {
  claim before net.Conn.next(socket) { socket == source }

  // What was read ahead comes first. Otherwise this is the outcome of one read.
  claim if succeeds {
    if last Streams.take_read_ahead returned some(chunk) {
      result == chunk and net.Conn.next never called
    } else {
      net.Conn.next.calls.size == 1 and last net.Conn.next returned fresh and result == fresh
    }
  }

  if Streams.take_read_ahead(key(source)) is some(chunk) { return chunk }
  Streams.set_stage(key(source), :reading)
  chunk = source.next()
  Streams.set_stage(key(source), :writing)
  chunk
}

// A failure here cancels the other pump. So that gets a moment to pass on why `sink` broke off, as
// when a demo refuses an upload, or as long as it needs if `sink` had closed cleanly.
fn deliver(source: net.Conn, sink: net.Conn, bytes: [u8]) {
  sink.add(bytes) catch e {
    if tasks.sleep(last_words_time) is :woke and read_ahead_to_end(sink) is :closed {
      tasks.cancel_when(
        () => wait_until(source, () => has_all_arrived(sink, source)),
        () => discard(source),
      )
    }

    fail e
  }
}

// A side may not read until its own write has gone through. This goes on until it's canceled.
fn discard(source: net.Conn) {
  var unwanted = List<u8>()
  while Net.read(source, edit unwanted, chunk_size) is :ok(_) { unwanted.clear() }
  _ = tasks.sleep(forever)
}
