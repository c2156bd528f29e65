// The limits that a program was opened with, and how it stands against them.

pub type Conduct { pub readonly time_limit: Duration? }

pub fn Conduct.new(time_limit: Duration? = none) -> Conduct { Conduct { time_limit } }

// How long one of the program's jobs may run, if there's any limit.
pub fn Conduct.allowance(self) -> Duration? { @time_limit }
