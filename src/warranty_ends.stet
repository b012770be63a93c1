// A past repair with no `covered_until` follows the terms until a return fixes its end. Earlier
// jobs are never edited, so the date is kept in the return's own job.
import time { Date }
import ./facts { as_fixed, ends_in, last_day_promised, last_day_written }
import ./jobs { Job, Repair, WarrantyEnd }
import ./rules { fixes_open_ends }
import ./terms { Terms }

pub fn promised_until(terms: Terms, job: Job, repair: Repair) -> Date {
  claim succeeds == (last_day_promised(terms, job, repair) is not none)
  claim if succeeds { last_day_promised(terms, job, repair) == some(result) }

  repair.covered_until
    else terms.warranty_end(repair.part, job.date, is_rework: repair.redoes is not none)
}

// Returns one device's jobs, with each end that a return has fixed written into its repair.
pub fn with_fixed_ends(jobs: [Job]) -> List<Job> {
  claim result == jobs.map(job => as_fixed(ends_in(jobs), job))

  ends = jobs.flat_map(job => job.warranty_ends)
  jobs.map(job => with_ends(ends, job))
}

fn with_ends(ends: [WarrantyEnd], job: Job) -> Job {
  claim result == as_fixed(ends, job)

  repairs =
    job.repairs.map(repair => Repair { ..repair, covered_until: latest_end(ends, job, repair) })
  Job { ..job, repairs }
}

// A repair only has two dates if one was added by hand, and that mustn't take cover away.
fn latest_end(ends: [WarrantyEnd], job: Job, repair: Repair) -> Date? {
  claim result == last_day_written(ends, job, repair)

  var latest = repair.covered_until
  for end in ends {
    if end.job == job.id and end.part == repair.part {
      latest = max(end.covered_until, latest else end.covered_until)
    }
  }

  latest
}

// Returns the end that today's terms give to each repair that `with_fixed_ends` left without one.
pub fn ends_to_fix(terms: Terms, jobs: [Job]) -> List<WarrantyEnd> {
  claim succeeds
    == jobs.all(job => job.repairs.all(repair => last_day_promised(terms, job, repair) is not none))
  claim if succeeds { fixes_open_ends(terms, jobs, result) }

  jobs.flat_map(job => {
    job.repairs.filter(repair => repair.covered_until is none).map(repair => {
      WarrantyEnd {
        job: job.id,
        part: repair.part,
        covered_until: promised_until(terms, job, repair),
      }
    })
  })
}
