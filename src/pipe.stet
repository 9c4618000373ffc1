// One of a child's output streams. Only this module reads them, so `received` is all that was read.
import error
import exec
import net
import ./sizes { kib }

const chunk_bytes = 64 * kib

// It's unique, since what a copy read would be missing from this one.
pub unique type Pipe {
  pub readonly conn: net.ConnId,
  pub readonly is_open: Bool = true,
  pub readonly received: ProofOnly<List<u8>> = proof_only([]),
}

pub fn Pipe.of(child: exec.Child, stream: exec.Stream) -> Pipe {
  claim Exec.stream(of: stream) returned some(result.conn)
  claim result.is_open and result.received.is_empty()

  Pipe { conn: Exec.stream(child, stream) else panic("the stream is a pipe") }
}

// Returns what has arrived, which may be nothing. It never waits.
pub fn Pipe.read(edit self) -> List<u8> {
  claim @conn == old @conn and if succeeds { @received == old @received + result }

  // It returns just what the system gave it, and is only closed once the system says so.
  claim Net.read_some.calls.size == if old @is_open { 1 } else { 0 }
  claim if succeeds and not old @is_open { result.is_empty() and not @is_open }
  claim if succeeds {
    every Net.read_some(conn, chunk, _) returned status {
      conn == @conn and chunk == result and @is_open == (status is not :closed)
    }
  }

  var chunk = List<u8>()
  if not @is_open { return chunk }
  chunk.reserve(chunk_bytes)
  match Net.read_some(@conn, edit chunk, chunk_bytes) {
    :ok(_) => {}
    :closed => @is_open = false
    :broken => fail error.other("can't read the solution's output")
  }

  @received = proof_only(@received + chunk)
  chunk
}

// What to wait for before the next read, unless there's nothing more to come.
pub fn Pipe.awaited(self) -> exec.Awaited? {
  if @is_open { :readable(@conn) } else { none }
}
