// The limits that a program was opened with, and how it stands against them.

// A program is shut out once `count` of its jobs have hung or overrun within `span`.
pub data OffenceLimit { count: Int, span: Duration } where count > 0 and span > 0s

pub data Limits { time: Duration? = none, offences: OffenceLimit? = none }

pub type Conduct {
  pub readonly limits: Limits,
  // The dates of the offences that still counted at the latest one, oldest first.
  offences: Deque<Duration> = Deque(),
  pub readonly is_shut_out: Bool = false,
}

pub fn Conduct.new(limits: Limits) -> Conduct { Conduct { limits } }

// How long one of the program's jobs may run, if there's any limit. Once the program is shut out,
// that counts from then.
pub fn Conduct.allowance(self, patience: Duration) -> Duration? {
  if @is_shut_out { patience } else { @limits.time }
}

// Returns whether the program has to be shut out for it.
pub fn Conduct.note_offence(edit self, now: Duration) -> Bool {
  limit = @limits.offences else return false
  if @is_shut_out { return false }
  while @offences.first() is some(date) and now - date >= limit.span { @offences.pop_front() }
  @offences.push_back(now)
  @offences.size >= limit.count
}

pub fn Conduct.shut_out(edit self) { @is_shut_out = true }
