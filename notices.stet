// What programs are told about their jobs.

// Ids rise in the order of submission, across both engines, and never wrap.
pub type JobId = distinct Int

// It comes before every job, so it always counts as having ended.
pub const no_job: JobId = 0

pub data Notice { job: JobId, outcome: Outcome }

pub type Outcome = finished | failed(Loss)

// Only `hung` and `overran` are the job's own fault.
pub type Loss =
  | hung
  | overran  // It ran for longer than its program is allowed.
  | shut_out  // Its program was shut out, so it couldn't start, or start again.
  | interrupted  // A chip reset cut it short, and it can't be rerun, since it writes what it reads.
  | input_lost(JobId)  // It never ran, because it reads the output of that job, which failed.
  | device_lost  // The accelerator couldn't be recovered.
