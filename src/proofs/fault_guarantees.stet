// How the guarantees about open faults follow from the rules that `reopen` claims.
part of fault_guarantees

spec fn list_each_part_once(jobs: [Job]) -> Bool {
  every job in jobs { job.unrepaired.all_distinct(fault => fault.part) }
}

proof fn lists_faults_once(terms: Terms, jobs: [Job]) {
  require validity.fit_together(terms, jobs)
  claim list_each_part_once(jobs)
}

proof fn records_faults_once(terms: Terms, jobs: [Job], visit: Visit, faults: [Fault]) {
  require validity.is_valid_visit(terms, jobs, visit),
    rules.records_unrepaired(terms, jobs, visit, faults)
  claim faults.all_distinct(fault => fault.part)
}

proof fn stays_open(jobs: [Job], position: Int, fault: Fault) {
  require list_each_part_once(jobs), is_open_since(jobs, position, fault)
  claim open_fault(jobs, fault.part) is some(open)
    and (open.cause == :damage or fault.cause != :damage)
    and (open.since <= position or open.cause == :damage)

  if position < jobs.size - 1 { stays_open(jobs[..jobs.size - 1], position, fault) }
}
