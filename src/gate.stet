// Lets nothing be written to the network after a signal or an early stop.
import net { Conn, Net }
import sockets { SignalQueue }
import ./interrupt { Interrupt, has_come }
import ./stop { is_stopping }

// Goes between the HTTP client and the network. The client connects and sends in one call, so this
// is the only place to hold back a request that was still connecting.
pub data Gate { signals: read SignalQueue }

// A busy driver, or one that has just been resumed, can get here before `wait_for_first` has had a
// turn. So this looks in the queue itself.
fn Gate.is_shut(self) -> Bool {
  claim last is_stopping returned result

  if not has_come() and @signals.next(wait: 0s) is some(signal) { Interrupt.keep(signal) }
  is_stopping()
}

pub Gate is Net {
  fn write(self, c: Conn, bytes: [u8]) -> Net.write {
    claim before Net.write(_, _) { last Gate.is_shut returned false }

    if @is_shut() { :canceled } else { Net.write(c, bytes) }
  }

  fn write_pieces(self, c: Conn, pieces: [[u8]]) -> Net.write_pieces {
    claim before Net.write_pieces(_, _) { last Gate.is_shut returned false }

    if @is_shut() { :canceled } else { Net.write_pieces(c, pieces) }
  }

  fn write_counted(self, c: Conn, bytes: [u8], idle: Duration) -> Net.write_counted {
    claim before Net.write_counted(_, _, _) { last Gate.is_shut returned false }

    if @is_shut() { :canceled } else { Net.write_counted(c, bytes, idle) }
  }

  // This one may not wait, so it can't look in the queue.
  fn write_some(self, c: Conn, bytes: [u8]) -> Net.write_some {
    claim before Net.write_some(_, _) { last is_stopping returned false }

    if is_stopping() { :closed } else { Net.write_some(c, bytes) }
  }

  forward listen, listen_as, accept, connect, connect_public, read, read_some, peek, wait_for_any
  forward wait_for_close, bytes_written, unacked_bytes, peer_key, cancel_on_close, shutdown
  forward cancel_holder, close, reset_on_close, is_open, keep_open, attach_to_task
}
