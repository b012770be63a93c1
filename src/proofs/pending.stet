// Why what's pending is what the rules give from the jobs.
part of pending

spec fn have_faults_added(
  after: PendingParts,
  before: PendingParts,
  faults: [Fault],
  since: Int,
) -> Bool {
  every part: Text {
    was = pending_on(before, part)
    found = faults.first_where(fault => fault.part == part)
    pending_on(after, part)
      == if found is some(fault) { was.with_open_fault(fault.cause, since) } else { was }
  }
}

spec fn have_work_added(
  after: PendingParts,
  before: PendingParts,
  postponed: [Text],
  since: Int,
) -> Bool {
  every part: Text {
    was = pending_on(before, part)
    pending_on(after, part) == if postponed.has(part) { was.with_waiting_work(since) } else { was }
  }
}
