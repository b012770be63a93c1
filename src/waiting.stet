// The free repairs that the shop put off on a device, and still owes.
import json { Json }
import time { Date }
import ./facts { waiting_since }
import ./faults { Report, are_open_after }
import ./history { History }
import ./jobs { Job }
import ./rules { lists_waiting }

// The job and date are those of the visit that first put the work off.
pub data WaitingWork { part: Text, job: Text, date: Date }

pub WaitingWork is Json

// For each part with waiting work, the position in the history of the job that first put it off.
pub type Waits = Map<Text, Int>

// Whether these are just the waits that the jobs leave.
pub spec fn are_waiting_after(waits: Waits, jobs: [Job]) -> Bool {
  opaque
  every part: Text { waits.get(part) == waiting_since(jobs, part) }
}

// Returns the waits that are left once `job` has followed the `earlier` ones. `reports` are the
// faults that were open before it.
pub fn waits_after(
  take waits: Waits,
  reports: Map<Text, Report>,
  earlier: [Job],
  job: Job,
) -> Waits {
  proved require are_waiting_after(waits, earlier), are_open_after(reports, earlier)
  proved require job.repairs.all_distinct(repair => repair.part)
  claim are_waiting_after(result, earlier + [job])

  var left = waits
  left.retain((part, _) => not ends(job, part, has_open_fault: reports.has(part)))
  spec kept = left
  for at, part in job.postponed {
    invariant every other: Text {
      is_new = job.postponed[..at].has(other) and not kept.has(other)
      left.get(other) == if is_new { some(earlier.size) } else { kept.get(other) }
    }

    if not left.has(part) { left[part] = earlier.size }
  }

  left
}

fn ends(job: Job, part: Text, has_open_fault: Bool) -> Bool {
  if job.recovered.has(part) or (job.cleared.has(part) and not has_open_fault) { return true }

  // Labor that's marked as needed was for something else, such as damage.
  job.repair_of(part) is some(repair) and (repair.fitted is not none or not repair.is_needed)
}

pub fn list_waiting(history: History) -> List<WaitingWork> {
  claim lists_waiting(history.jobs, result)

  parts = history.waits.keys().sorted()
  prove every part: Text { history.waits.get(part) == waiting_since(history.jobs, part) }
  prove every part: Text { parts.has(part) == history.waits.has(part) }
  prove every part: Text { waiting_since(history.jobs, part) is none or parts.has(part) }
  parts.map(part => {
    job = history.jobs[history.waits[part]]
    WaitingWork { part, job: job.id, date: job.date }
  })
}
