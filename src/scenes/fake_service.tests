// The service that the scenes call: what it can be told to answer, and when requests reached it.
import server/scenarios { Behavior, FakeResponse, PeerRequest, Peers, set_peer_behavior }

// A scene's wall clock strays by up to a millisecond, so this uses the same clock as the driver.
pub data Arrival { number: Int, at: MonotonicTime }

pub shared type FakeService {
  pub arrivals: List<Arrival> = [],
  pub status: Int = 200,
  pub exceptions: Map<Int, FakeResponse> = Map(),  // by the request's number
  // given in turn, before a request's usual response
  pub at_first: Map<Int, List<FakeResponse>> = Map(),
}

pub FakeService is Peers {
  fn respond(edit self, request: PeerRequest) -> FakeResponse {
    expect request.route == ["GET", "work"] and request.query.get("size") == "2"
    number = request.header("x-request-number")?.to_int() else panic("every request is numbered")
    @arrivals.push(Arrival { number, at: Clock.monotonic() })
    if edit @at_first.get(number) is some(turns) and not turns.is_empty() { return turns.remove(0) }
    @exceptions.get(number) else FakeResponse { status: @status }
  }
}

with Peers = FakeService {}

pub type HeaderCount = Int where 0 <= it <= 2000
pub type HeaderSize = Int where 1 <= it <= 400

pub fn padding(count: HeaderCount, size: HeaderSize = 1) -> List<(Text, Text)> {
  List.filled_by(count, number => ("x-{number}", "y".repeat(size)))
}

// A 503 that announces 20,000,000 bytes, and is in no hurry to send them.
pub fn answer_with_too_much() {
  Peers.status = 503
  set_peer_behavior("service", Behavior { body: "x".repeat(20_000_000), send_duration: 1000h })
}

pub fn asking_to_wait(retry_after: Str, status: Int = 503) -> FakeResponse {
  FakeResponse { status, headers: [("Retry-After", retry_after)] }
}

// The connection closes after three bytes of its body.
pub fn broken_off(response: FakeResponse) -> FakeResponse {
  promise: List<(Text, Text)> = [("content-length", "1000"), ("connection", "close")]
  FakeResponse { ..response, headers: response.headers + promise, body: "cut" }
}

// A scene rounds waits up to whole milliseconds, in both the driver and the service.
pub const rounding = 2ms

pub fn is_about(measured: Duration, exact: Duration) -> Bool {
  exact <= measured <= exact + rounding
}

pub fn arrived_at(due: [Duration]) -> Bool {
  times = Peers.arrivals.map(it => it.at - Peers.arrivals[0].at)
  times.size == due.size and every i in 0..due.size { is_about(times[i], due[i]) }
}

// Returns the times between one request's arrivals.
pub fn gaps(number: Int) -> List<Duration> {
  times = Peers.arrivals.filter(it => it.number == number).map(it => it.at)
  List.filled_by(times.size - 1, i => times[i + 1] - times[i])
}

pub fn came_again_after(number: Int, waits: [Duration]) -> Bool {
  measured = gaps(number)
  measured.size == waits.size and every i in 0..waits.size { is_about(measured[i], waits[i]) }
}
