// The shop that the tests share.
import json
import time { Date }
import ./jobs { Cause, Job, NewPart, Repair }
import ./money { Cents }
import ./repairs { Settlement, reopen }
import ./terms { Name, SupplierTerms, Terms }
import ./visit { Finding, Fix, Visit }

// ---- Its terms and prices

const example_terms: [u8] = embed "../examples/terms.json"

// These are the terms in examples/, with one more symptom, and a supplier that takes nothing back.
pub fn shop_terms() -> Terms {
  var terms = json.decode_strict<Terms>(example_terms) catch _ { panic("the example is valid") }
  terms.symptoms["drains"] = ["battery", "power_chip"]
  terms.suppliers["bazaar"] = SupplierTerms { warranty_days: 14 }
  terms
}

pub table Part | cost_cents: Cents | price_cents: Cents {
  power_chip   | 3000              | 15000
  port         | 1500              | 6500
  battery      | 2000              | 8000
  screen       | 5500              | 12000
}

pub fn Part.from_acme(self) -> NewPart { NewPart { supplier: "acme", cost_cents: @cost_cents } }

// ---- Repairs and findings

pub fn sold(part: Part, symptom: Str = "no_charge", paid_cents: Cents? = none) -> Repair {
  Repair {
    part: part.name,
    symptoms: [symptom],
    paid_cents: paid_cents else part.price_cents,
    fitted: part.from_acme(),
  }
}

pub fn port_labor(symptom: Str) -> Repair {
  Repair { ..sold(:port, symptom, paid_cents: 900), fitted: none }
}

pub fn replaced(part: Part, cause: Cause, price_cents: Cents? = none) -> Finding {
  fix = Fix { price_cents: price_cents else part.price_cents, fitted: part.from_acme() }
  Finding { part: part.name, cause, fix }
}

// The new battery costs the shop less than the one that was sold, so a claim shows which it's for.
pub fn cheaper_battery(price_cents: Cents = 8000) -> Finding {
  fitted = NewPart { supplier: "acme", cost_cents: 1500 }
  Finding { part: "battery", cause: :defect, fix: Fix { price_cents, fitted } }
}

pub fn mended(part: Part, cause: Cause) -> Finding {
  Finding { part: part.name, cause, fix: Fix { price_cents: 900 } }
}

pub fn declined(part: Part, cause: Cause) -> Finding { Finding { part: part.name, cause } }

// ---- Jobs and visits by the day's number, for tests that count days

// Day 0 is 2027-01-01.
pub fn day(number: Int) -> Date {
  Date.of(2027, 1, 1)?.plus_days(number) else panic("the tests stay inside the calendar")
}

pub fn job(id: Name, on: Int, repairs: [Repair]) -> Job {
  Job { id, device: "phone", date: day(on), repairs }
}

pub fn battery_job() -> Job { job("J1", 0, [sold(:battery)]) }

// The phone comes back because it won't charge.
pub fn comeback(id: Name, on: Int, findings: [Finding]) -> Visit {
  Visit { id, device: "phone", date: day(on), symptoms: ["no_charge"], findings }
}

// Settles each visit in turn, after the battery job, and returns the settlements.
pub fn settle_all(visits: [Visit]) -> List<Settlement> {
  var past: List<Job> = [battery_job()], settlements = List<Settlement>()
  for visit in visits {
    settlement = reopen(shop_terms(), past, visit)
    past.push(settlement.record)
    settlements.push(settlement)
  }

  settlements
}

// Settles one visit after the battery job.
pub fn settle(visit: Visit) -> Settlement { reopen(shop_terms(), [battery_job()], visit) }

pub fn amounts_due(visits: [Visit]) -> List<Int> {
  settle_all(visits).map(settlement => settlement.bill.due_cents)
}

// ---- A shop that keeps its jobs, for tests that name dates

pub fn date(text: Str) -> Date {
  json.try_decode<Date>("\"{text}\"") else panic("it's a date")
}

// The jobs are all on one phone, and are numbered from J1 as they're added.
pub data Shop { terms: Terms, jobs: List<Job> = [] }

pub fn Shop.new() -> Shop { Shop { terms: shop_terms() } }

pub fn Shop.next_id(self) -> Text { "J{@jobs.size + 1}" }

pub fn Shop.enter_by_hand(edit self, on: Str, repair: Repair) {
  @jobs.push(Job { id: @next_id(), device: "phone", date: date(on), repairs: [repair] })
}

pub fn Shop.visit(self, on: Str, findings: [Finding]) -> Visit {
  Visit { id: @next_id(), device: "phone", date: date(on), symptoms: ["no_charge"], findings }
}

pub fn Shop.quote(self, visit: Visit) -> Settlement { reopen(@terms, @jobs, visit) }

pub fn Shop.settle(edit self, visit: Visit) -> Settlement {
  settlement = @quote(visit)
  @jobs.push(settlement.record)
  settlement
}

pub fn Shop.quote_bad_port(self, on: Str) -> Settlement {
  @quote(@visit(on, [replaced(:port, :defect)]))
}

pub fn Shop.port_cover(self, on: Str) -> Date? { cover(@quote(@visit(on, [])), :port) }

// The battery was the fault all along, and there's now something wrong with another part too.
pub fn Shop.find_bad_battery(self, other: Finding) -> Settlement {
  visit = @visit("2027-01-25", [replaced(:battery, :defect), other])
  @quote(Visit { ..visit, symptoms: ["no_charge", "no_picture"], removable: [other.part] })
}

pub fn Shop.first_visit(self, findings: [Finding]) -> Visit {
  Visit { ..@visit("2027-01-04", findings), is_first: true }
}

// The fault is found at a visit with no symptoms, and is left as it is.
pub fn Shop.report(edit self, on: Str, part: Part, cause: Cause) -> Settlement {
  @settle(Visit { ..@visit(on, [declined(part, cause)]), symptoms: [] })
}

pub fn Shop.visit_with_bad_battery(self, on: Str) -> Visit {
  @visit(on, [replaced(:battery, :defect)])
}

// The battery is replaced, and the part could come out.
pub fn Shop.offer_to_remove(self, on: Str, part: Part) -> Visit {
  Visit { ..@visit_with_bad_battery(on), removable: [part.name] }
}

pub fn Shop.visit_with_no_picture(self, on: Str, finding: Finding) -> Visit {
  Visit { ..@visit(on, [finding]), symptoms: ["no_picture"] }
}

pub fn with_discount(visit: Visit, discount_cents: Cents) -> Visit {
  Visit { ..visit, discount_cents }
}

// ---- The pasts that several files begin with

pub fn Shop.after(on: Str, repair: Repair) -> Shop {
  var shop = Shop.new()
  shop.enter_by_hand(on, repair)
  shop
}

pub fn Shop.after_first(findings: [Finding]) -> Shop {
  var shop = Shop.new()
  _ = shop.settle(shop.first_visit(findings))
  shop
}

// The port is replaced, and the customer turns down a battery.
pub fn Shop.after_declined_battery() -> Shop {
  Shop.after_first([replaced(:port, :defect), declined(:battery, :defect)])
}

// J1 sells a port. J2 finds it faulty under warranty, and its repair has to wait.
pub fn Shop.with_waiting_port(on: Str, cause: Cause) -> Shop {
  var shop = Shop.after_first([replaced(:port, :defect)])
  _ = shop.settle(shop.visit(on, [declined(:port, cause)]))
  shop
}

// J1 sells a battery. J2 finds it defective under warranty, leaves that waiting, and sells a port.
pub fn Shop.with_waiting_battery() -> Shop {
  var shop = Shop.after_first([replaced(:battery, :defect)])
  _ = shop.settle(shop.visit("2027-01-10", [declined(:battery, :defect), replaced(:port, :defect)]))
  shop
}

// Both were entered by hand, so the second was charged though the first was covered.
pub fn Shop.after_two_paid_ports() -> Shop {
  var shop = Shop.after("2027-01-04", sold(:port))
  shop.enter_by_hand("2027-01-10", sold(:port))
  shop
}

// ---- What a settlement says

// Returns the value, and then the customer's, the suppliers' and the shop's shares.
pub fn shares(settlement: Settlement) -> [Int; 4] {
  split = settlement.split
  [split.value_cents, split.customer_cents, split.supplier_cents, split.shop_cents]
}

pub fn cover(settlement: Settlement, part: Part) -> Date? {
  settlement.warranties.first_where(warranty => warranty.part == part.name)?.covered_until
}

pub fn credits(settlement: Settlement) -> List<Text> {
  settlement.bill.credits.map(credit => "{credit.charge.job} {credit.charge.part} {credit.cents}")
}

pub fn fates(settlement: Settlement) -> List<Text> {
  settlement.parts.map(decision => "{decision.fitted.job} {decision.part} {decision.fate.name}")
}

pub fn lines(settlement: Settlement) -> List<Text> {
  settlement.bill.lines.map(line => "{line.part} {line.reason.name} {line.billed_cents}")
}

pub fn open_faults(settlement: Settlement) -> List<Text> {
  settlement.open_faults.map(fault => "{fault.part} {fault.cause.name} {fault.job} {fault.date}")
}

pub fn waiting_work(settlement: Settlement) -> List<Text> {
  settlement.waiting.map(work => "{work.part} {work.job} {work.date}")
}
