// The responses of a run, counted by their status.

pub type StatusCounts { pub readonly by_status: Map<u16, Int> = Map() }

// Each is a table in the report.
pub data Responses {
  completed: StatusCounts = StatusCounts.new(),   // those that completed their requests
  broken_off: StatusCounts = StatusCounts.new(),  // those among `completed` that weren't whole
  busy: StatusCounts = StatusCounts.new(),        // busy responses that completed nothing
  too_large: StatusCounts = StatusCounts.new(),   // those that weren't read
}

pub fn StatusCounts.new() -> StatusCounts { StatusCounts {} }

pub fn StatusCounts.is_empty(self) -> Bool { @by_status.is_empty() }

pub fn StatusCounts.add(edit self, status: u16) {
  claim @has_added(old self, status) and @total() == (old self).total() + 1

  @by_status.get_or_insert(status, 0) += 1
}

pub spec fn StatusCounts.total(self) -> Int { @by_status.values().sum() }

// Whether the only change is one more with this status. If that's none, there's no change.
pub spec fn StatusCounts.has_added(self, before: StatusCounts, status: u16?) -> Bool {
  every code: u16 {
    gained = if status == code { 1 } else { 0 }
    (@by_status.get(code) else 0) == (before.by_status.get(code) else 0) + gained
  }
}

pub spec fn Responses.is_empty(self) -> Bool {
  @completed.is_empty() and @broken_off.is_empty() and @busy.is_empty() and @too_large.is_empty()
}
