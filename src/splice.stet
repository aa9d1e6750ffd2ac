// Carries bytes both ways between a visitor and a demo.
import error
import net
import tasks

const health_check_interval = 1m

// Returns once both sides have finished sending, and fails as soon as either breaks off. `early` is
// what has already been read from the visitor.
pub fn run(visitor: net.Conn, demo: net.Conn, early: [u8]) {
  // The demo mustn't mistake a stream that broke off for a whole one.
  Net.reset_on_close(demo)

  // Either side may stop reading for as long as it likes, as it could without the relay.
  _ = tasks.idle_write_timeout(
    forever,
    () => tasks.all(() => pump(early, visitor, demo), () => pump([], demo, visitor)),
  )
}

fn pump(early: [u8], source: net.Conn, sink: net.Conn) {
  // The early bytes are written first. Each chunk is then written whole and once, before the next
  // is read, and the end is only passed on when the source has ended.
  claim before net.Conn.add(_, bytes) {
    if next_chunk never called {
      bytes == early
    } else {
      last next_chunk returned some(chunk) and bytes == chunk
    }
  }

  claim before next_chunk(_, _) { net.Conn.add.calls.size == next_chunk.calls.size + 1 }
  claim before Net.shutdown(_) {
    last next_chunk returned none and net.Conn.add.calls.size == next_chunk.calls.size
  }

  sink.add(early)
  while next_chunk(source, sink) is some(chunk) { sink.add(chunk) }
  Net.shutdown(sink)
}

// Nothing reads from a side that has finished sending, so its death would go unseen, and keep the
// demo awake. So while the source is quiet, this looks at the sink now and then.
fn next_chunk(source: net.Conn, sink: net.Conn) -> List<u8>? {
  loop {
    return tasks.limit_waits(health_check_interval, () => source.next()) catch e {
      if e.cause is not :timed_out or tasks.is_canceled() { fail e }
      if Net.peek(sink) is :broken { fail error.other("the other side is gone") }
      continue
    }
  }
}
