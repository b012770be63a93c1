// Follows devices through generated jobs and returns, beside a plain model of the shop's rules. The
// model counts days and job numbers, and keeps its own books without reading the library's records.
import ./diagnosis { Reason, Verdict }
import ./jobs { Cause, Fault, Job, NewPart, Repair }
import ./parts { Fate }
import ./repairs { Settlement, reopen }
import ./samples { day, shop_terms }
import ./terms { Days, SupplierTerms, Terms }
import ./visit { Finding, Fix, Visit }

type Part = battery | port | power_chip | screen

// These add up to the edges of every period in the terms.
table Period | days: Days {
  same_day   | 0
  one_day    | 1
  weeks      | 14
  month      | 30
  quarter    | 90
  long       | 275
}

type Device = phone | tablet | laptop
type Symptom = no_charge | drains | no_picture
type Work = acme | bazaar | labor | declined

// What's wrong with a part, and what's done about it. It becomes a finding, or a repair by hand.
data Problem { part: Part, cause: Cause, work: Work, price: u16, cost: u16 }

type Supplier = acme | bazaar

// A change that the owner makes to the terms.
type Change =
  | warranty(Part, Period)
  | rework(Period)
  | toggle_reusable(Part)
  | toggle_cause(Part, Symptom)
  | supplier(Supplier, Deal)

data Deal { warranty: Period, labor: u16, returns: Period?, fee: u16 }

// A step that isn't a return is a job that the owner entered by hand.
data Step {
  is_return: Bool,
  device: Device,
  // The time since the step before.
  elapsed: Period,
  changes: (Change?, Change?),
  symptoms: (Symptom, Symptom),
  problems: (Problem, Problem?, Problem?),
  // A fault that a job that's entered by hand lists as unrepaired.
  noted: (Part, Cause)?,
  cleared: Part?,
  needed: Part?,
  is_removable: Bool,
  discount: u16?,
  // How far from the end of the past jobs its job is listed.
  listed_back: u8,
}

data Sale {
  job: Int,
  day: Int,
  part: Part,
  symptoms: List<Symptom>,
  paid: Int,
  has_part: Bool,
  // The latest end of its warranty that was written down.
  written_until: Int,
  // A sale that was entered with no end date follows the terms until the next return.
  follows_terms: Bool,
  is_needed: Bool,
}

data Inside { job: Int, bought_in: Int, day: Int, supplier: Text, cost: Int }

data Open { cause: Cause, job: Int, day: Int }

data Waiting { job: Int, day: Int }

// One device's books.
data Books {
  device: Device,
  // The model reads the fields of these, and calls none of their methods.
  terms: Terms,
  is_known: Bool = false,
  job: Int = 0,
  today: Int = 0,
  // A sale is struck out when it's credited.
  sales: List<Sale> = [],
  // For each job, the customer's money that the shop still has.
  till: Map<Int, Int> = Map(),
  touched_in: Map<Part, Int> = Map(),
  inside: Map<Part, Inside> = Map(),
  // Free repairs that are still to be done.
  waiting: Map<Part, Waiting> = Map(),
  open: Map<Part, Open> = Map(),
}

data Expected {
  billed: List<Int> = [],
  reasons: List<(Verdict, Reason)> = [],
  credits: List<(Text, Text, Int)> = [],
  fates: List<(Text, Text, Fate, Int)> = [],
  claims: List<(Text, Int)> = [],
  discount: Int = 0,
  value: Int = 0,
}

fn Expected.dispose_of(edit self, part: Part, inside: Inside, fate: Fate, cents: Int = 0) {
  @fates.push(("J{inside.job}", part.name, fate, cents))
  if cents > 0 {
    ground = if fate == :returned { "returned" } else { "defective" }
    @claims.push(("{inside.supplier} J{inside.job} {part.name} {ground}", cents))
  }
}

fn Expected.verdicts(self) -> List<Verdict> {
  var found = @reasons.map(each => each.0)
  if not @credits.is_empty() { found.push(:mistaken_diagnosis) }
  [Verdict.warranty, :mistaken_diagnosis, :new_fault].filter(verdict => found.has(verdict))
}

fn Step.reported(self) -> List<Symptom> { Set.of([@symptoms.0, @symptoms.1]).keys() }

fn Step.distinct_problems(self) -> List<Problem> {
  var problems = List<Problem>()
  for maybe in [some(@problems.0), @problems.1, @problems.2] {
    if maybe is some(problem) and not problems.any(other => other.part == problem.part) {
      problems.push(problem)
    }
  }

  problems
}

fn Problem.new_part(self) -> NewPart? {
  if @work is :acme | :bazaar { NewPart { supplier: @work.name, cost_cents: @cost } } else { none }
}

fn Books.change_terms(edit self, change: Change) {
  match change {
    :warranty(part, period) => @terms.parts[part.name].warranty_days = period.days
    :rework(period) => @terms.rework_days = period.days
    :toggle_reusable(part) => @terms.parts[part.name].is_reusable = not @is_reusable(part)
    :toggle_cause(part, symptom) => if @explains(part, symptom) {
      @terms.symptoms[symptom.name].retain(other => other != part.name)
    } else {
      @terms.symptoms[symptom.name].push(part.name)
    }
    :supplier(supplier, deal) => @terms.suppliers[supplier.name] = SupplierTerms {
      warranty_days: deal.warranty.days,
      labor_cents: deal.labor,
      return_days: deal.returns?.days,
      restocking_fee_cents: deal.fee,
    }
  }
}

fn Books.explains(self, part: Part, symptom: Symptom) -> Bool {
  @terms.symptoms[symptom.name].has(part.name)
}

fn Books.is_reusable(self, part: Part) -> Bool { @terms.parts[part.name].is_reusable }
fn Books.days_for(self, part: Part) -> Int { @terms.parts[part.name].warranty_days }

fn Books.days_left(self, sale: Sale) -> Int {
  by_terms = if sale.follows_terms { sale.day + @days_for(sale.part) } else { sale.day }
  max(sale.written_until, by_terms) - @today
}

fn Books.covers(self, sale: Sale) -> Bool { @days_left(sale) >= 0 }

fn Books.has_open_damage(self, part: Part) -> Bool { @open.get(part)?.cause == :damage }

fn Books.leave_open(edit self, part: Part, cause: Cause) {
  if not @open.has(part) or (cause == :damage and not @has_open_damage(part)) {
    @open[part] = Open { cause, job: @job, day: @today }
  }
}

fn Books.leave_waiting(edit self, part: Part) {
  if not @waiting.has(part) { @waiting[part] = Waiting { job: @job, day: @today } }
}

fn Books.clear(edit self, part: Part) {
  if @open.swap_remove(part) is none { _ = @waiting.swap_remove(part) }
}

fn Books.fit(edit self, problem: Problem, bought_in: Int, is_needed: Bool = false) {
  is_replaced = problem.work is :acme | :bazaar
  if is_replaced or is_needed or not @has_open_damage(problem.part) {
    _ = @open.swap_remove(problem.part)
  }

  @touched_in[problem.part] = @job
  if is_replaced or not is_needed { _ = @waiting.swap_remove(problem.part) }
  if is_replaced {
    @inside[problem.part] = Inside {
      job: @job,
      bought_in,
      day: @today,
      supplier: problem.work.name,
      cost: problem.cost,
    }
  }
}

fn Books.sell(
  edit self,
  problem: Problem,
  symptoms: [Symptom],
  paid: Int,
  days: Int?,
  is_needed: Bool = false,
) {
  @sales.push(Sale {
    job: @job,
    day: @today,
    part: problem.part,
    symptoms,
    paid,
    has_part: problem.work is :acme | :bazaar,
    written_until: @today + (days else 0),
    follows_terms: days is none,
    is_needed,
  })

  @fit(problem, @job, is_needed)
}

fn Books.confirm(edit self, part: Part) {
  for edit sale in @sales {
    if sale.part == part { sale.is_needed = true }
  }
}

fn Books.was_covered_at(self, sale: Sale, part: Part) -> Bool {
  @sales.any(earlier => {
    earlier.part == part and earlier.job < sale.job and sale.day <= @today + @days_left(earlier)
  })
}

fn Books.brings_back(self, part: Part, sale: Sale, step: Step) -> Bool {
  step.reported().any(symptom => sale.symptoms.has(symptom) and @explains(part, symptom))
}

fn Books.problems_taken(self, step: Step) -> List<Problem> {
  step.distinct_problems().map(problem => {
    is_damage =
      problem.cause == :defect and @has_open_damage(problem.part) and not @waiting.has(problem.part)
    Problem { ..problem, cause: if is_damage { :damage } else { problem.cause } }
  })
}

fn Books.cancels(self, problem: Problem, sale: Sale, step: Step) -> Bool {
  problem.part == sale.part and (problem.cause != :damage or @brings_back(problem.part, sale, step))
}

fn Books.overlooked(self, sale: Sale, problem: Problem, step: Step) -> Bool {
  if sale.is_needed or not @covers(sale) or @waiting.has(sale.part) { return false }
  if @problems_taken(step).any(other => @cancels(other, sale, step)) { return false }

  again = Problem { part: sale.part, cause: :damage, work: :declined, price: 0, cost: 0 }
  if @has_open_damage(sale.part) and @cancels(again, sale, step) { return false }
  if problem.cause == :damage or (@touched_in.get(problem.part) else -1) >= sale.job {
    return false
  }

  if problem.cause == :workmanship and not @was_covered_at(sale, problem.part) { return false }
  if problem.cause == :defect and @has_open_damage(problem.part) { return false }
  if problem.cause == :defect and (@open.get(problem.part)?.job else @job) <= sale.job {
    return false
  }

  if problem.cause == :defect and (@waiting.get(problem.part)?.job else @job) <= sale.job {
    return false
  }

  @brings_back(problem.part, sale, step)
}

// Returns what the supplier pays for the part that comes out.
fn Books.take_out_faulty(self, problem: Problem, edit expected: Expected) -> Int {
  if problem.work is :labor | :declined { return 0 }
  bad = @inside.get(problem.part) else return 0
  deal = @terms.suppliers[bad.supplier]
  if problem.cause != :defect
      or @has_open_damage(problem.part)
      or @today - bad.day > deal.warranty_days {
    expected.dispose_of(problem.part, bad, :scrapped)
    return 0
  }

  claimed = bad.cost + deal.labor_cents
  expected.dispose_of(problem.part, bad, :claimed, claimed)
  claimed
}

// `before` is the books as they stood when the device came in.
fn Books.mend(edit self, before: Books, step: Step, problem: Problem, edit expected: Expected) {
  is_done = problem.work != :declined
  price = if is_done { Int(problem.price) } else { 0 }
  claimed = before.take_out_faulty(problem, edit expected)
  expected.value += price

  covering = before.sales.find_last_where(sale => sale.part == problem.part and before.covers(sale))
  if problem.cause != :damage and covering is some(at) {
    expected.reasons.push((:warranty, :covered))
    expected.billed.push(0)
    if is_done {
      @sales[at].written_until = max(@sales[at].written_until, @today + @terms.rework_days)
      bought = before.sales.find_last_where(sale => sale.part == problem.part and sale.has_part)
      @fit(problem, before.sales[bought else at].job)
    } else {
      @leave_waiting(problem.part)
    }
  } else if problem.cause != :damage and before.waiting.has(problem.part) {
    expected.reasons.push((:warranty, :postponed))
    expected.billed.push(0)
    if is_done { @sell(problem, [], 0, @terms.rework_days) }
  } else if problem.cause == :workmanship and before.sales.any(sale => before.covers(sale)) {
    expected.reasons.push((:warranty, :shop_caused))
    expected.billed.push(0)
    if is_done { @sell(problem, [], 0, @terms.rework_days) } else { @leave_waiting(problem.part) }
  } else {
    if before.sales.any(sale => before.overlooked(sale, problem, step)) {
      expected.reasons.push((:mistaken_diagnosis, :missed))
    } else if problem.cause == :damage {
      expected.reasons.push(
        (:new_fault, if before.has_open_damage(problem.part) { :old_damage } else { :damage })
      )
    } else {
      expected.reasons.push(
        (:new_fault, if before.open.has(problem.part) { :advised } else { :not_covered })
      )
    }

    paid = max(price - claimed, 0)
    expected.billed.push(paid)
    if is_done {
      cured = step.reported().filter(symptom => @explains(problem.part, symptom))
      @sell(problem, cured, paid, @days_for(problem.part), is_needed: problem.cause == :damage)
    } else {
      @leave_open(problem.part, problem.cause)
    }
  }
}

fn Books.give_back(edit self, before: Books, sale: Sale, step: Step, edit expected: Expected) {
  cents = min(sale.paid, @till[sale.job])
  @till[sale.job] -= cents
  expected.credits.push(("J{sale.job}", sale.part.name, cents))
  expected.value += cents
  @sales.retain(other => (other.job, other.part) != (sale.job, sale.part))
  spare = @inside.get(sale.part) else return
  if spare.bought_in != sale.job { return }
  is_damaged =
    step.distinct_problems().any(problem => problem.part == sale.part and problem.cause == :damage)
  if cents == 0
      or is_damaged
      or before.open.has(sale.part)
      or not step.is_removable
      or not @is_reusable(sale.part) {
    expected.dispose_of(sale.part, spare, :left_in)
    return
  }

  _ = @inside.swap_remove(sale.part)
  deal = @terms.suppliers[spare.supplier]
  if @today - spare.day <= (deal.return_days else -1) and spare.cost > deal.restocking_fee_cents {
    expected.dispose_of(sale.part, spare, :returned, spare.cost - deal.restocking_fee_cents)
  } else {
    expected.dispose_of(sale.part, spare, :restocked)
  }
}

fn Books.settle(edit self, step: Step) -> Expected {
  var expected = Expected {}
  @sales = @sales.map(sale => Sale {
    ..sale,
    written_until: @today + @days_left(sale),
    follows_terms: false,
  })

  if step.needed is some(part) { @confirm(part) }
  if step.cleared is some(part) { @clear(part) }
  before = copy self
  problems = before.problems_taken(step)
  for problem in problems { @mend(before, step, problem, edit expected) }
  expected.discount = min(Int(step.discount else 0), expected.billed.sum())
  @till[@job] = expected.billed.sum() - expected.discount
  for sale in before.sales {
    if problems.any(problem => before.overlooked(sale, problem, step)) {
      @give_back(before, sale, step, edit expected)
    }
  }

  expected
}

fn Books.enter_by_hand(edit self, step: Step) -> Job {
  if step.cleared is some(part) { @clear(part) }
  symptoms = step.reported()
  var repairs = List<Repair>()
  for problem in step.distinct_problems() {
    is_needed = step.needed == problem.part
    @sell(problem, symptoms, problem.price, none, is_needed)
    repairs.push(Repair {
      part: problem.part.name,
      symptoms: symptoms.map(symptom => Text(symptom.name)),
      paid_cents: problem.price,
      fitted: problem.new_part(),
      is_needed,
    })
  }

  var job = Job { id: "J{@job}", device: @device.name, date: day(@today), repairs }
  job.discount_cents = step.discount else 0
  @till[@job] = max(repairs.sum(repair => repair.paid_cents) - job.discount_cents, 0)
  if step.cleared is some(part) { job.cleared.push(part.name) }
  if step.noted is some((part, cause)) and repairs.all(repair => repair.part != part.name) {
    @leave_open(part, cause)
    job.unrepaired.push(Fault { part: part.name, cause })
  }

  job
}

fn Books.visit_for(self, step: Step) -> Visit {
  repaired = @touched_in.keys()
  faulty = Part.all.filter(part => @open.has(part) or @waiting.has(part))
  Visit {
    id: "J{@job}",
    device: @device.name,
    date: day(@today),
    is_first: not @is_known,
    symptoms: step.reported().map(symptom => Text(symptom.name)),
    findings: step.distinct_problems().map(problem => {
      fix = Fix { price_cents: problem.price, fitted: problem.new_part() }
      Finding {
        part: problem.part.name,
        cause: problem.cause,
        fix: if problem.work == :declined { none } else { fix },
      }
    }),
    cleared: faulty.filter(part => step.cleared == part).map(part => Text(part.name)),
    needed: repaired.filter(part => step.needed == part).map(part => Text(part.name)),
    removable: repaired.filter(_ => step.is_removable).map(part => Text(part.name)),
    discount_cents: step.discount else 0,
  }
}

fn Books.expect_agreement(self, expected: Expected, actual: Settlement) {
  expect actual.verdicts == expected.verdicts()
  expect actual.bill.lines.map(line => (line.verdict, line.reason)) == expected.reasons
  expect actual.bill.lines.map(line => Int(line.billed_cents)) == expected.billed
  expect actual.bill.credits.map(each => (each.charge.job, each.charge.part, Int(each.cents)))
    == expected.credits
  expect actual.parts.map(each => (each.fitted.job, each.part, each.fate, Int(each.claim_cents)))
    == expected.fates
  expect actual.supplier_claims.map(each => {
    ("{each.supplier} {each.fitted_in} {each.part} {each.ground.name}", Int(each.cents))
  }) == expected.claims

  paid = expected.billed.sum() - expected.discount
  expect actual.bill.discount_cents == expected.discount
  expect actual.bill.due_cents == paid - expected.credits.sum(each => each.2)

  split = actual.split
  expect split.value_cents == expected.value
  expect split.customer_cents == paid
  expect split.supplier_cents == expected.claims.sum(each => each.1)
  expect split.customer_cents + split.supplier_cents + split.shop_cents == expected.value

  // The parts are declared in order of name.
  expect actual.open_faults.map(each => (each.part, each.cause, each.job, each.date))
    == Part.all.filter_map(part => {
      @open.get(part).map(open => (Text(part.name), open.cause, "J{open.job}", day(open.day)))
    })

  expect actual.waiting.map(each => (each.part, each.job, each.date))
    == Part.all.filter_map(part => {
      @waiting.get(part).map(work => (Text(part.name), "J{work.job}", day(work.day)))
    })

  expect actual.warranties.size == @touched_in.size
  for part, _ in @touched_in {
    warranty = actual.warranties.first_where(each => each.part == part.name) else panic("listed")
    left = @sales.filter(sale => sale.part == part).map(sale => @days_left(sale))
    expect warranty.days_left == left.filter(days => days >= 0).max()
    expect warranty.covered_until == warranty.days_left.map(days => day(@today + days))
    expect warranty.is_suspended == (@has_open_damage(part) and left.any(days => days >= 0))

    supplier_left =
      @inside.get(part).map(it => it.day + @terms.suppliers[it.supplier].warranty_days - @today)
    expect warranty.supplier_days_left
      == if (supplier_left else -1) < 0 or @has_open_damage(part) { none } else { supplier_left }
  }
}

// Time passes and the terms change for every device, whichever one comes in.
fn Books.move_on(edit self, step: Step) {
  @job += 1
  @today += step.elapsed.days
  for maybe in [step.changes.0, step.changes.1] {
    if maybe is some(change) { @change_terms(change) }
  }
}

// A job can go anywhere, except before an earlier one of the same device and day.
fn list_job(edit past: List<Job>, take job: Job, back: Int) {
  tied = past.find_last_where(other => other.device == job.device and other.date == job.date)
  past.insert(max(past.size - back, (tied else -1) + 1), job)
}

fn live_through(steps: [Step]) {
  var shop = Device.all.map(device => Books { device, terms: shop_terms() }), past = List<Job>()
  for step in steps {
    for edit each in shop { each.move_on(step) }
    edit books = shop[Int(step.device)]
    if not step.is_return {
      list_job(edit past, books.enter_by_hand(step), step.listed_back)
    } else if not books.is_known
        and step.distinct_problems().any(problem => problem.cause == :workmanship) {
      expect reopen(books.terms, past, books.visit_for(step)) fails :no_earlier_work(_, _)
      list_job(edit past, books.enter_by_hand(step), step.listed_back)
    } else {
      actual = reopen(books.terms, past, books.visit_for(step))
      expected = books.settle(step)
      books.expect_agreement(expected, actual)
      list_job(edit past, actual.record, step.listed_back)
    }

    books.is_known = true
  }

  expect_no_harm(past)
}

// These look only at the records, and know nothing of how a return is classified.
fn expect_no_harm(past: [Job]) {
  credits = past.flat_map(each => each.credits)
  expect Set.of(credits.map(credit => credit.charge)).size == credits.size
  expect credits.sum(credit => credit.cents)
    <= past.sum(each => max(each.repairs.sum(repair => repair.paid_cents) - each.discount_cents, 0))

  for job in past {
    for part in job.recovered {
      expect job.credits.any(credit => credit.charge.part == part and credit.cents > 0)
    }
  }

  claims = past.flat_map(each => each.supplier_claims)
  expect Set.of(claims.map(claimed => (claimed.fitted_in, claimed.part))).size == claims.size
}

fn Step.with_no_charge(self) -> Step {
  Step { ..self, device: :phone, symptoms: (:no_charge, @symptoms.1) }
}

// The phone is back in two weeks, and still won't charge.
fn Step.soon(self) -> Step {
  Step { ..@with_no_charge(), elapsed: :weeks, changes: (none, none) }
}

fn Step.finding_only(self, problem: Problem) -> Step {
  Step { ..@soon(), is_return: true, problems: (problem, none, none), needed: none }
}

test "a phone's whole life agrees with the model" (steps: List<Step>) {
  live_through(steps.map(step => Step { ..step, device: :phone }))
}

test "the devices of one shop each agree with their own books" (steps: List<Step>) {
  live_through(steps)
}

// Mistaken diagnoses need one symptom to keep coming back, which few generated lives have.
test "a phone that never charges agrees with the model" (steps: List<Step>) {
  live_through(steps.map(step => Step {
    ..step.with_no_charge(),
    is_return: true,
    problems: (Problem { ..step.problems.0, cause: :defect }, none, step.problems.2),
  }))
}

// Few generated lives come back soon enough for two repairs' warranties to overlap.
test "a phone that's back every month agrees with the model" (steps: List<Step>) {
  live_through(steps.map(step => Step { ..step.with_no_charge(), elapsed: :month }))
}

// Open faults pile up, and meet warranty work that's waiting, only if repairs are often put off.
test "a phone whose repairs are often put off agrees with the model" (steps: List<Step>) {
  live_through(steps.map(step => Step {
    ..step.soon(),
    problems: (
      step.problems.0,
      step.problems.1.map(problem => Problem { ..problem, work: :declined }),
      step.problems.2,
    ),
  }))
}

// Few generated lives meet waiting work at all, and this one begins with it.
test "a phone that's owed a repair agrees with the model" (first: Step, steps: List<Step>) {
  defect = Problem { ..first.problems.0, cause: :defect, work: :acme }
  start = [first.finding_only(defect), first.finding_only(Problem { ..defect, work: :declined })]
  live_through(start + steps.map(step => step.soon()))
}
