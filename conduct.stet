// The limits that a program was opened with, and how it stands against them.

pub type Conduct { pub readonly time_limit: Duration?, pub readonly is_shut_out: Bool = false }

pub fn Conduct.new(time_limit: Duration? = none) -> Conduct { Conduct { time_limit } }

// How long one of the program's jobs may run, if there's any limit. Once the program is shut out,
// that counts from then.
pub fn Conduct.allowance(self, patience: Duration) -> Duration? {
  if @is_shut_out { patience } else { @time_limit }
}

pub fn Conduct.shut_out(edit self) { @is_shut_out = true }
