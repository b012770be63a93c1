// What's still to be done on a device. A finding that has no fix becomes waiting work if it's
// warranty work, and otherwise an open fault. A job lists the first as `postponed`, and the second
// as `unrepaired`.
part proofs/pending

import json { Json }
import time { Date }
import ./facts { open_fault, waiting_since }
import ./history { History }
import ./jobs { Cause, Fault, Job }
import ./rules { lists_open_faults, lists_waiting_work }

// A part may have both at once.
pub data Pending { open_fault: Open? = none, waiting_work: Waiting? = none }

// `since` is the position in the history of the job that it dates from, as two may share a date.
pub data Open { cause: Cause, since: Int }
pub data Waiting { since: Int }

pub type PendingParts = Map<Text, Pending>

// These are how a settlement lists the two.
pub data OpenFault { part: Text, cause: Cause, job: Text, date: Date }
pub data WaitingWork { part: Text, job: Text, date: Date }

pub OpenFault is Json
pub WaitingWork is Json

pub fn pending_on(parts: PendingParts, part: Str) -> Pending { parts.get(part) else Pending {} }

pub fn Pending.is_empty(self) -> Bool { @open_fault is none and @waiting_work is none }
pub fn Pending.has_open_damage(self) -> Bool { @open_fault?.cause == :damage }

// Clearing a part closes its open fault, or if it has none, ends its waiting work.
pub fn Pending.after_clearing(self) -> Pending {
  if @open_fault is not none { Pending { ..self, open_fault: none } } else { Pending {} }
}

// Returns what's pending once `job` has followed the `earlier` ones.
pub fn pending_after(take parts: PendingParts, earlier: [Job], job: Job) -> PendingParts {
  proved require are_pending_after(parts, earlier)
  proved require job.repairs.all_distinct(repair => repair.part)
  proved require job.unrepaired.all_distinct(fault => fault.part)
  claim are_pending_after(result, earlier + [job])

  var left = parts
  for part, edit pending in left { pending = pending.left_by(job, part) }
  left.retain((_, pending) => not pending.is_empty())

  prove every part: Text {
    pending_on(left, part) == pending_on(old parts, part).left_by(job, part)
  }

  opened = with_open_faults(left, job.unrepaired, since: earlier.size)
  with_waiting_work(opened, job.postponed, since: earlier.size)
}

// Returns what the job doesn't clear, repair or take out.
fn Pending.left_by(self, job: Job, part: Text) -> Pending {
  var left = if job.cleared.has(part) { @after_clearing() } else { self }
  if job.recovered.has(part) { left.waiting_work = none }

  // A new part ends both. Labor that's marked as needed is taken to be work on damage, so only
  // that closes damage, and only other labor ends waiting work.
  repair = job.repair_of(part) else return left
  if repair.fitted is not none { return Pending {} }
  if repair.is_needed or not left.has_open_damage() { left.open_fault = none }
  if not repair.is_needed { left.waiting_work = none }

  left
}

fn with_open_faults(take parts: PendingParts, faults: [Fault], since: Int) -> PendingParts {
  proved require faults.all_distinct(fault => fault.part)
  claim have_faults_added(result, old parts, faults, since)

  var added = parts
  for at, fault in faults {
    invariant have_faults_added(added, old parts, faults[..at], since)

    added[fault.part] = pending_on(added, fault.part).with_open_fault(fault.cause, since)
  }

  added
}

fn with_waiting_work(take parts: PendingParts, postponed: [Text], since: Int) -> PendingParts {
  claim have_work_added(result, old parts, postponed, since)

  var added = parts
  for part in postponed {
    added[part] = pending_on(added, part).with_waiting_work(since)
  }

  added
}

// Finding an open fault again changes nothing, except that damage replaces another cause.
fn Pending.with_open_fault(self, cause: Cause, since: Int) -> Pending {
  is_news = @open_fault is none or (cause == :damage and not @has_open_damage())
  if is_news { Pending { ..self, open_fault: Open { cause, since } } } else { self }
}

// Finding waiting work again changes nothing.
fn Pending.with_waiting_work(self, since: Int) -> Pending {
  Pending { ..self, waiting_work: @waiting_work else Waiting { since } }
}

pub fn list_open_faults(history: History) -> List<OpenFault> {
  claim lists_open_faults(history.jobs, result)

  parts = parts_where(history.pending, pending => pending.open_fault is not none)
  prove every part: Text {
    parts.has(part) == (open_fault(history.jobs, part) is not none)
  }

  parts.map(part => {
    open = pending_on(history.pending, part).open_fault else panic("the part has one")
    job = history.jobs[open.since]
    OpenFault { part, cause: open.cause, job: job.id, date: job.date }
  })
}

pub fn list_waiting_work(history: History) -> List<WaitingWork> {
  claim lists_waiting_work(history.jobs, result)

  parts = parts_where(history.pending, pending => pending.waiting_work is not none)
  prove every part: Text {
    parts.has(part) == (waiting_since(history.jobs, part) is not none)
  }

  parts.map(part => {
    waiting = pending_on(history.pending, part).waiting_work else panic("the part has some")
    job = history.jobs[waiting.since]
    WaitingWork { part, job: job.id, date: job.date }
  })
}

// Returns the parts in order of name.
fn parts_where(parts: PendingParts, is_wanted: pure fn(Pending) -> Bool) -> List<Text> {
  claim every part: Text {
    result.has(part) == (parts.has(part) and is_wanted(pending_on(parts, part)))
  }

  claim every at in 1..result.size { result[at - 1] < result[at] }

  parts.keys().filter(part => is_wanted(pending_on(parts, part))).sorted()
}

// Whether the parts have just the open faults and the waiting work that the jobs leave.
pub spec fn are_pending_after(parts: PendingParts, jobs: [Job]) -> Bool {
  opaque
  every part: Text { pending_on(parts, part).is_right(jobs, part) }
}

spec fn Pending.is_right(self, jobs: [Job], part: Text) -> Bool {
  @open_fault?.cause == open_fault(jobs, part)?.cause
    and @open_fault?.since == open_fault(jobs, part)?.since
    and @waiting_work?.since == waiting_since(jobs, part)
}
