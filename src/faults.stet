// The faults that were reported on a device, and that no later job has closed.
import json { Json }
import time { Date }
import ./facts { open_fault }
import ./history { History }
import ./jobs { Cause, Job }
import ./rules { lists_open_faults }

pub data OpenFault { part: Text, cause: Cause, job: Text, date: Date }

pub OpenFault is Json

// `reported_in` is a position in the history, since two jobs may share a date.
pub data Report { cause: Cause, reported_in: Int }

// Whether these are the reports of just the faults that the jobs leave open.
pub spec fn are_open_after(reports: Map<Text, Report>, jobs: [Job]) -> Bool {
  opaque
  every part: Text {
    reports.get(part)?.cause == open_fault(jobs, part)?.cause
      and reports.get(part)?.reported_in == open_fault(jobs, part)?.at
  }
}

// Returns the reports that are open once `job` has followed the `earlier` ones.
pub fn reports_after(
  take reports: Map<Text, Report>,
  earlier: [Job],
  job: Job,
) -> Map<Text, Report> {
  proved require are_open_after(reports, earlier)
  proved require job.repairs.all_distinct(repair => repair.part)
  proved require job.unrepaired.all_distinct(fault => fault.part)
  claim are_open_after(result, earlier + [job])

  var open = reports
  open.retain((part, report) => not closes(job, part, report.cause))
  spec kept = open
  for at, fault in job.unrepaired {
    invariant every part: Text {
      found = job.unrepaired[..at].first_where(other => other.part == part)
      if found is some(new) and is_news(kept.get(part)?.cause, new.cause) {
        open.get(part)?.cause == new.cause and open.get(part)?.reported_in == earlier.size
      } else {
        open.get(part) == kept.get(part)
      }
    }

    if is_news(open.get(fault.part)?.cause, fault.cause) {
      open[fault.part] = Report { cause: fault.cause, reported_in: earlier.size }
    }
  }

  open
}

// Finding a fault again changes nothing, except that damage replaces another cause.
fn is_news(known: Cause?, found: Cause) -> Bool {
  known is none or (found == :damage and known != :damage)
}

// Labor alone doesn't mend damage, unless it's marked as needed.
fn closes(job: Job, part: Text, cause: Cause) -> Bool {
  if job.cleared.has(part) { return true }

  job.repair_of(part) is some(repair)
    and (cause != :damage or repair.fitted is not none or repair.is_needed)
}

pub fn list_open_faults(history: History) -> List<OpenFault> {
  claim lists_open_faults(history.jobs, result)

  history.reports.keys().sorted().map(part => {
    report = history.reports[part]
    job = history.jobs[report.reported_in]
    OpenFault { part, cause: report.cause, job: job.id, date: job.date }
  })
}
