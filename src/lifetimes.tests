// Follows a phone through generated jobs and returns, beside a plain model of the shop's rules. The
// model counts days and job numbers, and keeps its own books without reading the library's records.
import ./jobs { Job, NewPart, Repair }
import ./repairs { Settlement, reopen }
import ./samples { day, job, shop_terms }
import ./visit { Cause, Finding, Fix, Visit }

table Part   | days: Int | is_reusable: Bool | causes: Str {
  battery    | 180       | false             | "no_charge drains"
  port       | 90        | true              | "no_charge"
  power_chip | 90        | false             | "no_charge drains no_picture"
  screen     | 90        | true              | "no_picture"
}

// These add up to the edges of every period in the terms.
table Wait | days: Int {
  same_day | 0
  one_day  | 1
  weeks    | 14
  month    | 30
  quarter  | 90
  long     | 275
}

type Symptom = no_charge | drains | no_picture
type Work = acme | bazaar | labor | declined
data Fault { part: Part, cause: Cause, work: Work, price: u16, cost: u16 }

// A step that isn't a return is a job that the owner entered by hand.
data Step {
  is_return: Bool,
  wait: Wait,
  symptoms: (Symptom, Symptom),
  faults: (Fault, Fault?, Fault?),
  needed: Part?,
  is_removable: Bool,
}

data Sale { job: Int, part: Part, symptoms: List<Symptom>, paid: Int, until: Int, is_needed: Bool }
data Inside { job: Int, bought_in: Int, day: Int, is_acme: Bool, cost: Int }

data Books {
  job: Int = 0,
  today: Int = 0,
  // A sale is struck out when it's credited.
  sales: List<Sale> = [],
  touched_in: Map<Part, Int> = Map(),
  inside: Map<Part, Inside> = Map(),
}

data Expected {
  billed: List<Int> = [],
  credits: List<(Text, Text, Int)> = [],
  claims: List<(Text, Text, Int)> = [],
  value: Int = 0,
}

fn Part.explains(self, symptom: Symptom) -> Bool { @causes.contains(symptom.name) }
fn Step.reported(self) -> List<Symptom> { Set.of([@symptoms.0, @symptoms.1]).keys() }

fn Step.distinct_faults(self) -> List<Fault> {
  var faults = List<Fault>()
  for maybe in [some(@faults.0), @faults.1, @faults.2] {
    if maybe is some(fault) and not faults.any(other => other.part == fault.part) {
      faults.push(fault)
    }
  }

  faults
}

fn Fault.new_part(self) -> NewPart? {
  if @work is :acme | :bazaar { NewPart { supplier: @work.name, cost_cents: @cost } } else { none }
}

fn Books.fit(edit self, fault: Fault, bought_in: Int) {
  @touched_in[fault.part] = @job
  if fault.work is :acme | :bazaar {
    @inside[fault.part] = Inside {
      job: @job,
      bought_in,
      day: @today,
      is_acme: fault.work == :acme,
      cost: fault.cost,
    }
  }
}

fn Books.sell(edit self, fault: Fault, symptoms: [Symptom], paid: Int, days: Int) {
  @sales.push(Sale {
    job: @job,
    part: fault.part,
    symptoms,
    paid,
    until: @today + days,
    is_needed: false,
  })

  @fit(fault, @job)
}

fn Books.confirm(edit self, part: Part) {
  for edit sale in @sales {
    if sale.part == part { sale.is_needed = true }
  }
}

fn Books.was_unnecessary(self, sale: Sale, step: Step) -> Bool {
  faults = step.distinct_faults()
  if sale.is_needed or sale.until < @today or faults.any(fault => fault.part == sale.part) {
    return false
  }

  for fault in faults {
    if fault.cause != :defect or (@touched_in.get(fault.part) else -1) >= sale.job { continue }
    for symptom in step.reported() {
      if sale.symptoms.has(symptom) and fault.part.explains(symptom) { return true }
    }
  }

  false
}

fn Books.settle(edit self, step: Step) -> Expected {
  var expected = Expected {}
  if step.needed is some(part) { @confirm(part) }
  before = copy self
  for fault in step.distinct_faults() {
    if fault.work == :declined {
      expected.billed.push(0)
      continue
    }

    var claimed = 0
    if fault.cause == :defect
        and fault.work != :labor
        and before.inside.get(fault.part) is some(bad) {
      if @today - bad.day <= (if bad.is_acme { 365 } else { 14 }) {
        claimed = bad.cost + (if bad.is_acme { 500 } else { 0 })
        if claimed > 0 {
          expected.claims.push(("J{bad.job}", fault.part.name, claimed))
        }
      }
    }

    expected.value += fault.price
    covering =
      before.sales.find_last_where(sale => sale.part == fault.part and sale.until >= @today)
    if fault.cause != :damage and covering is some(at) {
      expected.billed.push(0)
      @sales[at].until = max(@sales[at].until, @today + 30)
      @fit(fault, @sales[at].job)
    } else if fault.cause == :workmanship and before.sales.any(sale => sale.until >= @today) {
      expected.billed.push(0)
      @sell(fault, [], 0, 30)
    } else {
      paid = max(Int(fault.price) - claimed, 0)
      expected.billed.push(paid)
      @sell(fault, step.reported().filter(each => fault.part.explains(each)), paid, fault.part.days)
      if fault.cause == :damage { @sales[@sales.size - 1].is_needed = true }
    }
  }

  for sale in before.sales.filter(sale => before.was_unnecessary(sale, step)) {
    expected.credits.push(("J{sale.job}", sale.part.name, sale.paid))
    expected.value += sale.paid
    @sales.retain(other => (other.job, other.part) != (sale.job, sale.part))
    spare = before.inside.get(sale.part) else continue
    if spare.bought_in != sale.job or not step.is_removable or not sale.part.is_reusable {
      continue
    }

    _ = @inside.swap_remove(sale.part)
    if spare.is_acme and @today - spare.day <= 30 and spare.cost > 300 {
      expected.claims.push(("J{spare.job}", sale.part.name, spare.cost - 300))
    }
  }

  expected
}

fn Books.enter_by_hand(edit self, step: Step) -> Job {
  symptoms = step.reported()
  var repairs = List<Repair>()
  for fault in step.distinct_faults() {
    @sell(fault, symptoms, fault.price, fault.part.days)
    repairs.push(Repair {
      part: fault.part.name,
      symptoms: symptoms.map(symptom => Text(symptom.name)),
      paid_cents: fault.price,
      fitted: fault.new_part(),
    })
  }

  job("J{@job}", @today, repairs)
}

fn Books.visit_for(self, step: Step) -> Visit {
  repaired = @touched_in.keys()
  Visit {
    id: "J{@job}",
    device: "phone",
    date: day(@today),
    symptoms: step.reported().map(symptom => Text(symptom.name)),
    findings: step.distinct_faults().map(fault => {
      fix = Fix { price_cents: fault.price, fitted: fault.new_part() }
      Finding {
        part: fault.part.name,
        cause: fault.cause,
        fix: if fault.work == :declined { none } else { fix },
      }
    }),
    needed: repaired.filter(part => step.needed == part).map(part => Text(part.name)),
    removable: repaired.filter(_ => step.is_removable).map(part => Text(part.name)),
  }
}

fn Books.expect_agreement(self, expected: Expected, actual: Settlement) {
  expect actual.bill.lines.map(line => Int(line.billed_cents)) == expected.billed
  expect actual.bill.credits.map(each => (each.charge.job, each.charge.part, Int(each.cents)))
    == expected.credits
  expect actual.supplier_claims.map(each => (each.fitted_in, each.part, Int(each.cents)))
    == expected.claims
  expect actual.bill.due_cents == expected.billed.sum() - expected.credits.sum(each => each.2)

  split = actual.split
  expect split.value_cents == expected.value
  expect split.customer_cents == expected.billed.sum()
  expect split.supplier_cents == expected.claims.sum(each => each.2)
  expect split.customer_cents + split.supplier_cents + split.shop_cents == expected.value

  expect actual.warranties.size == @touched_in.size
  for part, _ in @touched_in {
    warranty = actual.warranties.first_where(each => each.part == part.name) else panic("listed")
    left = @sales.filter(sale => sale.part == part).map(sale => sale.until - @today)
    expect warranty.days_left == left.filter(days => days >= 0).max()

    supplier_left =
      @inside.get(part).map(it => it.day + (if it.is_acme { 365 } else { 14 }) - @today)
    expect warranty.supplier_days_left
      == if (supplier_left else -1) < 0 { none } else { supplier_left }
  }
}

fn live_through(steps: [Step]) {
  var books = Books {}, past = List<Job>()
  for step in steps {
    books.job += 1
    books.today += step.wait.days
    if past.is_empty() or not step.is_return {
      past.push(books.enter_by_hand(step))
      continue
    }

    actual = reopen(shop_terms(), past, books.visit_for(step))
    expected = books.settle(step)
    books.expect_agreement(expected, actual)
    past.push(actual.record)
  }

  expect_no_harm(past)
}

// These look only at the records, and know nothing of how a return is classified.
fn expect_no_harm(past: [Job]) {
  credits = past.flat_map(each => each.credits)
  expect Set.of(credits.map(credit => credit.charge)).size == credits.size
  expect credits.sum(credit => credit.cents)
    <= past.sum(each => each.repairs.sum(repair => repair.paid_cents))

  claims = past.flat_map(each => each.supplier_claims)
  expect Set.of(claims.map(claimed => (claimed.fitted_in, claimed.part))).size == claims.size
}

test "a phone's whole life agrees with the model" (steps: List<Step>) { live_through(steps) }

// Mistaken diagnoses need one symptom to keep coming back, which few generated lives have.
test "a phone that never charges agrees with the model" (steps: List<Step>) {
  live_through(steps.map(step => Step {
    ..step,
    is_return: true,
    symptoms: (:no_charge, step.symptoms.1),
    faults: (Fault { ..step.faults.0, cause: :defect }, none, step.faults.2),
  }))
}
