// Carries bytes both ways between a visitor and a demo.
import net
import tasks

const health_check_interval = 1m
const last_words_time = 1s

// Returns once both sides have finished sending, and fails if either breaks off. `early` is what
// has already been read from the visitor.
pub fn run(visitor: net.Conn, demo: net.Conn, early: [u8]) {
  // The early bytes go to the demo, and each side only hears from the other.
  claim before pump(first, source, sink) {
    (source == visitor and sink == demo and first == early)
      or (source == demo and sink == visitor and first.is_empty())
  }

  // Whoever is sent a stream mustn't take part of it for the whole, even if the relay dies.
  claim before net.Conn.add(sink, _) { Net.reset_on_close(sink) called }

  Net.reset_on_close(visitor)
  Net.reset_on_close(demo)

  // Either side may stop reading for as long as it likes, as it could without the relay.
  _ = tasks.idle_write_timeout(
    forever,
    () => tasks.cancel_when(
      () => tasks.all(() => pump(early, visitor, demo), () => pump([], demo, visitor)),
      () => wait_until_broken(visitor, demo),
    ),
  )
}

// Nothing reads from a side that has finished sending, or whose bytes the other side won't take. So
// without this its death would go unseen, and keep the demo awake.
fn wait_until_broken(visitor: net.Conn, demo: net.Conn) {
  while tasks.sleep(health_check_interval) is :woke {
    if Net.peek(visitor) is :broken or Net.peek(demo) is :broken { return }
  }
}

fn pump(early: [u8], source: net.Conn, sink: net.Conn) {
  claim before net.Conn.next(socket) { socket == source }
  claim before net.Conn.add(socket, _) { socket == sink }
  claim before Net.shutdown(socket) { socket == sink }

  // It only returns once it has passed on the end.
  claim if succeeds { Net.shutdown called }

  // The early bytes are written first. Each chunk is then written whole and once, before the next
  // is read, and the end is only passed on when the source has ended.
  claim before net.Conn.add(_, bytes) {
    if net.Conn.next never called {
      bytes == early
    } else {
      last net.Conn.next returned some(chunk) and bytes == chunk
    }
  }

  claim before net.Conn.next(_) { net.Conn.add.calls.size == net.Conn.next.calls.size + 1 }
  claim before Net.shutdown(_) {
    last net.Conn.next returned none and net.Conn.add.calls.size == net.Conn.next.calls.size
  }

  deliver(sink, early)
  while source.next() is some(chunk) { deliver(sink, chunk) }
  Net.shutdown(sink)
}

// A side that has broken off may have said why first, as a demo does that refuses an upload. A
// failure here cancels the other pump, so that gets a moment to pass those words on.
fn deliver(sink: net.Conn, bytes: [u8]) {
  sink.add(bytes) catch e {
    _ = tasks.sleep(last_words_time)
    fail e
  }
}
