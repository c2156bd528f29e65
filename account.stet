// What the driver tells its caller about a recovery, and how that prints.

part of unhang

// An account of one reset, for the system's log. Programs get notices instead.
pub data Recovery {
  findings: List<Finding>,
  remedy: Remedy,
  lost: Size,
  kept: Size,
  shut_out: List<Program> = [],  // The programs that it shut out for their offences.
}

// Other packages may not print an account or a finding by its parts, so each has its own text.
Recovery is Shown {
  fn text(self) -> LogLine {
    Recovery { findings, remedy, lost, kept, shut_out } = self
    cost: LogLine = "lost: {lost}, kept: {kept}, shut_out: {shut_out}"
    "Recovery \{ findings: {findings}, remedy: {remedy}, {cost} \}"
  }
}

// What a busy engine's first job was found to be doing.
pub data Finding { engine: Engine, job: JobId, program: Program, verdict: Verdict }

Finding is Shown {
  fn text(self) -> LogLine {
    Finding { engine, job, program, verdict } = self
    "Finding \{ engine: {engine}, job: {job}, program: {program}, verdict: {verdict} \}"
  }
}

// From mildest to harshest.
pub type Remedy = engine_reset | chip_reset | shutdown

spec fn blames(findings: [Finding], job: JobId, verdict: Verdict) -> Bool {
  any finding in findings { finding.job == job and finding.verdict == verdict }
}

// The loss that the findings give a job, if they blame it.
spec fn blame(findings: [Finding], job: JobId) -> Loss? {
  if blames(findings, job, :job_hung) { return :hung }
  if blames(findings, job, :job_overran) { :overran } else { none }
}

// Says that no job has two verdicts.
spec fn agree(findings: [Finding]) -> Bool {
  every one in findings {
    every other in findings { one.job != other.job or one.verdict == other.verdict }
  }
}
