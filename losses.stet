// Works out which jobs have to fail because others did.

import ./notices { JobId, Loss }

// Says that one job reads what an earlier one writes.
pub data Link { source: JobId, reader: JobId } where source < reader

// Adds each job that needs a lost job's output, however indirectly.
pub fn spread(edit lost: Map<JobId, Loss>, links: [Link]) {
  // No job that's left reads the output of one that's lost.
  claim every link in links {
    if lost.has(link.source) { lost.has(link.reader) }
  }

  // A job is only added if it reads a lost job's output, and its loss names that job.
  claim every job, loss in lost {
    (old lost).has(job) or any link in links {
      link.reader == job and lost.has(link.source) and loss == :input_lost(link.source)
    }
  }

  claim every job, loss in old lost { lost.get(job) == loss }

  // In this order, a job's fate is settled before any link from it comes up.
  for link in links.sorted_by(each_link => each_link.reader) {
    if lost.has(link.source) and not lost.has(link.reader) {
      lost[link.reader] = :input_lost(link.source)
    }
  }
}
