// Makes one attempt at a request to the service under test.
import client
import net { Net }
import sockets { Sockets }
import system
import tasks
import tls { Tls }
import web
import ./answer { Answer }
import ./busy
import ./ledger { Cap }

pub type Attempt =
  | answered(Answer)
  | too_large(status: u16)  // A response began, but there's no telling when or whether it ended.
  | failed(reason: Text)

pub type Service { api: web.Client }
  claim @api.retry is none

pub fn at(url: Url) -> Service {
  // This gives a TLS handshake 25 s, which is the most that the client allows, in place of 10 s.
  network = web.Network { connect_timeout: forever }
  Service { api: web.Client { site: web.site(url), network } }
}

// The pool can keep a connection for each request in flight. It mustn't ration new ones to spare a
// struggling service, since that would lighten the load.
pub fn new_pool(max_in_flight: Cap) -> client.Connections {
  client.new_pool(max_idle: max_in_flight, handshake_limit: false, quiet: true)
}

// The first TLS handshake starts a helper program and loads the trusted certificates, which takes
// many times as long as a handshake does. So this begins one on a pair of local sockets, and drops
// it once its first byte is out. If it fails, the attempts will too, and they'll say why.
pub fn Service.warm_up(self) {
  // It reaches nobody, not even the service.
  claim never uses network except [Sockets.pair, Tls.connect, Net.read, Net.close]
  claim before Tls.connect(near) {
    last Sockets.pair returned :ok(made, _) and identical(made, near)
  }

  destination = @api.site.destination() else return
  if not destination.tls { return }
  :ok(near, far) = Sockets.pair() else return
  var hello = List<u8>()
  _ = tasks.race(
    () => Net.read(far, edit hello, 1),
    () => Tls.connect(near, destination.host, [], none, none),
  )
}

// Sends a GET, and returns once the whole response has come or is known to be too large. The
// attempt ends early at the task's deadline, which is the only time limit apart from the
// handshake's.
pub fn Service.attempt(self, number: Int) -> Attempt {
  claim never uses network except [web.Client.open, web.Call.next, web.Http.close]
  claim web.Client.open.calls.size == 1
  claim before web.Client.open(api, _, sent, _) {
    api.retry is none and sent.effect == :once and sent.max_redirects == 0
  }

  // An answer is a body that was read to its end, or an ending that `judge` accepts. Either of
  // these options would have the client pass off the start of a response as all of it.
  claim read_response returned result or judge returned result
  claim before web.Client.open(_, _, sent, _) { not sent.truncate_body and not sent.status_only }

  request = web.Request {
    headers: [("x-request-number", "{number}")],
    effect: :once,  // The client mustn't resend it unseen, since the driver counts each retry.
    timeout: forever,
    max_body: system.no_limit,
    allow_close_delimited: true,  // A body with no length is whole even if TLS wasn't closed.
  }

  read_response(@api, request) catch ending { judge(ending) }
}

// A 2xx's body is thrown away a piece at a time, so a large one takes no memory. With any other
// status, `open` reads up to 16 MiB of the body itself, and fails with the response.
fn read_response(api: web.Client, request: web.Request) -> Attempt {
  claim if succeeds { last web.Call.next returned false }
  claim if succeeds {
    any web.Call.next(finished, _, _) returned false {
      result is :answered(answer)
        and answer.status == finished.response.status
        and not answer.is_broken_off
    }
  }

  var call = api.open("/", request), piece = List<u8>()
  while call.next(edit piece) { piece.clear() }
  :answered(Answer { status: call.response.status })
}

// Any status is an answer, even if the service broke its body off. But a body that we stopped
// reading or waiting for hasn't arrived.
fn judge(ending: web.SendResult) -> Attempt {
  claim if result is :answered(Answer { status, .. }) | :too_large(status) {
    ending.status() == status
  }

  claim (result is :too_large(_)) == (ending is :too_large(_, _) | :truncated(_, :bad_framing))

  claim if result is :answered(answer) { answer.is_broken_off == (ending is not :response(_)) }

  // A busy response has the wait that its headers give, unless its body was broken off.
  claim if result is :answered(answer) and answer.status is 429 | 503 {
    answer.wait == if ending is :response(whole) { busy.wait_after(whole.headers) } else { 100ms }
  }

  // Only the service can end a response. If the client stopped reading first, for whatever reason,
  // the rest may have stalled.
  claim (result is :answered(_))
    == (ending is :response(_) | :truncated(_, :ended_early | :unmarked_end | :stream_reset(_)))

  match ending {
    :response(response) if busy.is_busy(response.status) => {
      :answered(Answer { status: response.status, wait: busy.wait_after(response.headers) })
    }
    :response(response) => :answered(Answer { status: response.status })
    :truncated(status, :ended_early | :unmarked_end | :stream_reset(_)) =>
      :answered(Answer { status, is_broken_off: true })
    // The client calls it bad framing when trailers or chunk extensions are over its limits.
    :too_large(status, _) | :truncated(status, :bad_framing) => :too_large(status)
    :truncated(_, _) => :failed(ending.describe())
    :not_sent(_) | :invalid(_) | :lost(_) | :timed_out | :canceled(_) => :failed(ending.describe())
  }
}
