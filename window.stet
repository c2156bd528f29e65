// What a wrapped wait means, and why it keeps that meaning. Only claims use this.

import ./device { Sequence, ring_size }
import ./notices { JobId, no_job }

// An engine's unfinished jobs, of which the first `sent` are numbered on from `completed`.
pub spec data Window { ids: List<JobId>, completed: Sequence, sent: Int }

// Says that the jobs up to `after` are just the first `count`.
pub spec fn Window.has_just(self, count: Int, after: JobId) -> Bool {
  every k in 0..@ids.size { (@ids[k] <= after) == (k < count) }
}

// Says that the wait names the last of these jobs up to `after`, or else that none of those is
// left. It also has to be close enough to stay under 128 behind until the ring's next lap.
pub spec fn Window.is_right_wait(self, wait: Sequence?, after: JobId) -> Bool {
  opaque

  target = wait else return @has_just(0, after)
  last_sent = Int(@completed) + @sent
  behind = (last_sent - Int(target) + 256) % 256
  @has_just(@sent - behind, after)
    and behind < ring_size + last_sent % ring_size
    and after != no_job
}

// However many of its packets this engine has completed, the other engine's wrapped comparison
// passes exactly when no job up to `after` is left. So it neither starts early nor waits forever.
pub proof fn right_waits_compare_rightly(
  window: Window,
  wait: Sequence?,
  after: JobId,
  done: Size,
) {
  require done <= window.sent <= min(window.ids.size, ring_size)
  require window.is_right_wait(wait, after)
  claim (if wait is some(target) { window.completed.plus(done).has_reached(target) } else { true })
    == every k in done..window.ids.size { after < window.ids[k] }
}

pub proof fn awaited_jobs_have_been_sent(window: Window, wait: Sequence?, after: JobId) {
  require window.sent >= 0 and window.is_right_wait(wait, after)
  claim every k in window.sent..window.ids.size { after < window.ids[k] }
}

pub proof fn a_new_wait_is_right(window: Window, count: Size, after: JobId) {
  require count <= window.sent <= min(window.ids.size, ring_size) and window.has_just(count, after)
  require every id in window.ids { no_job < id }
  claim window.is_right_wait(none, no_job)
  claim count == 0 or window.is_right_wait(window.completed.plus(count), after)
}

pub proof fn retiring_keeps_waits(was: Window, now: Window) {
  require 0 < was.sent <= was.ids.size
  require now.ids == was.ids[1..]
    and now.completed == was.completed.plus(1)
    and now.sent == was.sent - 1
  claim every wait: Sequence? {
    every after: JobId {
      not was.is_right_wait(wait, after) or now.is_right_wait(wait, after)
    }
  }
}

pub proof fn pushing_keeps_waits(was: Window, now: Window, id: JobId) {
  require 0 <= was.sent <= was.ids.size
  require now.ids == was.ids + [id] and now.completed == was.completed and now.sent == was.sent
  claim every wait: Sequence? {
    every after: JobId {
      if after < id and was.is_right_wait(wait, after) { now.is_right_wait(wait, after) }
    }
  }
}

// Only a wait that isn't met yet is sure to be close enough when a new lap starts.
pub proof fn sending_keeps_waits(was: Window, now: Window) {
  require 0 <= was.sent < min(was.ids.size, ring_size)
  require now.ids == was.ids and now.completed == was.completed and now.sent == was.sent + 1

  spec starts_lap = (Int(now.completed) + now.sent) % ring_size == 0
  claim every wait: Sequence? {
    every after: JobId {
      if was.is_right_wait(wait, after)
          and (not starts_lap or after == no_job or was.ids[0] <= after) {
        now.is_right_wait(wait, after)
      }
    }
  }
}
