// What the driver keeps of a response that came.
import ./busy

pub data Answer {
  status: u16,
  is_broken_off: Bool = false,       // The service ended it before its body was whole.
  wait: Duration = busy.usual_wait,  // how long to leave a busy service before asking again
}
