// The owner's worked cases and their edges, with the terms in examples/ and the shop's own prices.
import ./jobs { Cause, Fault, Job, Repair }
import ./money { Cents }
import ./repairs { Settlement }
import ./samples {
  Part, Shop, cover, credits, date, declined, fates, lines, mended, open_faults, replaced, shares,
  sold, waiting_work, with_discount,
}
import ./visit { Finding, Fix, Visit }

test "a wrong year on another device refuses nothing" {
  var shop = Shop.after("2027-01-04", sold(:port))
  shop.enter_by_hand("2027-01-04", Repair { ..sold(:port), covered_until: date("2026-04-04") })
  shop.jobs[1].device = "tablet"
  expect shop.quote_bad_port("2027-01-25").verdicts == [:warranty]
}

test "finding an open fault again changes nothing, unless damage replaces another cause" {
  (first, second, open) = each(
    (Cause.defect, Cause.defect, "battery defect J2 2027-01-18"),
    (:defect, :workmanship, "battery defect J2 2027-01-18"),
    (:workmanship, :defect, "battery workmanship J2 2027-01-18"),
    (:defect, :damage, "battery damage J3 2027-02-01"),
    (:workmanship, :damage, "battery damage J3 2027-02-01"),
    (:damage, :defect, "battery damage J2 2027-01-18"),
    (:damage, :damage, "battery damage J2 2027-01-18"),
  )
  var shop = Shop.after_first([])
  _ = shop.report("2027-01-18", :battery, first)
  expect open_faults(shop.report("2027-02-01", :battery, second)) == [open]
}

test "any repair closes an open fault, except that damage outlasts labor that isn't marked needed" {
  cause = each(Cause.defect, Cause.damage)
  fitted = each(none, some(Part.screen.from_acme()))
  is_needed = each(false, true)
  var shop = Shop.after_first([declined(:screen, cause)])
  shop.enter_by_hand("2027-01-18", Repair { ..sold(:screen), fitted, is_needed })
  is_open = cause == :damage and fitted is none and not is_needed
  expect shop.quote(shop.visit("2027-02-01", [])).open_faults.size == if is_open { 1 } else { 0 }
}

test "warranty work that has to wait isn't an open fault" {
  var shop = Shop.after_first([replaced(:port, :defect)])
  last = shop.settle(shop.visit("2027-01-18", [declined(:port, :defect)]))
  expect last.verdicts == [:warranty] and last.record.postponed == ["port"]
  expect last.record.unrepaired.is_empty() and last.open_faults.is_empty()
}

test "a visit can only clear a known part that has an open fault, once" {
  shop = Shop.after_declined_battery()
  visit = shop.visit("2027-01-25", [replaced(:battery, :defect)])
  expect shop.quote(Visit { ..visit, cleared: ["port"] }) fails :nothing_open("J2", "port")
  expect shop.quote(Visit { ..visit, cleared: ["prot"] }) fails :unknown_part("prot")
  expect shop.quote(Visit { ..visit, cleared: ["battery", "battery"] }) fails :repeated_part(
    "J2",
    "battery",
  )
}

test "a cleared fault stays closed, unless the same visit reports it anew" {
  var shop = Shop.after_first([declined(:battery, each(:defect, :damage))])
  clearing = Visit { ..shop.visit("2027-01-25", []), cleared: ["battery"] }
  anew = shop.quote(Visit { ..clearing, findings: [declined(:battery, :defect)] })
  expect open_faults(anew) == ["battery defect J2 2027-01-25"]

  expect shop.settle(clearing).record.cleared == ["battery"]
  expect shop.quote(shop.visit("2027-02-01", [])).open_faults.is_empty()
}

test "a battery that was turned down wasn't missed, unless its report is cleared" {
  var by_hand = Shop.after("2027-01-04", sold(:port))
  by_hand.jobs[0].unrepaired.push(Fault { part: "battery", cause: :defect })
  shop = each(Shop.after_declined_battery(), by_hand)
  visit = shop.visit_with_bad_battery("2027-01-25")
  last = shop.quote(visit)
  expect last.verdicts == [:new_fault] and lines(last) == ["battery advised 8000"]
  expect credits(last).is_empty() and last.bill.due_cents == 8000
  expect cover(last, :port) == date("2027-04-04") and last.open_faults.is_empty()

  cleared = shop.quote(Visit { ..visit, cleared: ["battery"] })
  expect lines(cleared) == ["battery missed 8000"] and credits(cleared) == ["J1 port 6500"]
  expect cleared.bill.due_cents == 1500
}

test "beside a battery that was reported, a chip can still have been missed" {
  shop = Shop.after_declined_battery()
  findings = [replaced(:battery, :defect), replaced(:power_chip, :defect)]
  last = shop.quote(shop.visit("2027-01-25", findings))
  expect lines(last) == ["battery advised 8000", "power_chip missed 15000"]
  expect credits(last) == ["J1 port 6500"] and fates(last) == ["J1 port left_in"]
  expect last.bill.due_cents == 16500 and shares(last) == [29500, 23000, 0, 6500]
}

test "a battery that was reported only after the port was sold was missed, even on the same day" {
  var shop = Shop.after_first([replaced(:port, :defect)])
  _ = shop.report(each("2027-01-18", "2027-01-04"), :battery, :defect)
  last = shop.quote(shop.visit_with_bad_battery("2027-02-01"))
  expect lines(last) == ["battery missed 8000"] and credits(last) == ["J1 port 6500"]
  expect last.bill.due_cents == 1500

  damaged = shop.quote(shop.visit("2027-02-01", [declined(:battery, :damage)]))
  expect lines(damaged) == ["battery damage 0"] and credits(damaged).is_empty()
  expect open_faults(damaged) == ["battery damage J3 2027-02-01"]
}

test "a report only protects the repairs that were sold with it or since" {
  var shop = Shop.after_first([replaced(:port, :defect)])
  _ = shop.report("2027-01-11", :battery, :defect)
  shop.enter_by_hand("2027-01-18", sold(:power_chip))
  expect credits(shop.quote(shop.visit_with_bad_battery("2027-02-01"))) == ["J1 port 6500"]
}

test "a reported part that's covered is free, and its bad fitting still shows a mistake" {
  (cause, due_cents) = each((Cause.defect, 0), (:workmanship, -8000))
  var shop = Shop.after("2027-01-04", sold(:port))
  shop.enter_by_hand("2027-01-18", sold(:battery))
  shop.jobs[1].unrepaired.push(Fault { part: "port", cause: :defect })
  last = shop.quote(shop.visit("2027-02-01", [replaced(:port, cause)]))
  expect lines(last) == ["port covered 0"] and last.bill.due_cents == due_cents
}

test "a supplier's credit comes off the price of a repair that was advised" {
  var shop = Shop.after_first([replaced(:port, :defect)])
  _ = shop.report("2027-05-01", :port, :defect)
  expect lines(shop.quote_bad_port("2027-06-01")) == ["port advised 4500"]
}

test "warranty work that's waiting stays free after damage, but the part isn't claimed" {
  var shop = Shop.after_first([replaced(:port, :defect)])
  expect shop.settle(shop.visit("2027-01-18", [declined(:port, :defect)])).open_faults.is_empty()

  _ = shop.settle(shop.visit("2027-01-25", [declined(:port, :damage)]))
  last = shop.quote_bad_port(each("2027-02-01", "2027-06-01"))
  expect last.verdicts == [:warranty] and last.bill.due_cents == 0
  expect fates(last) == ["J1 port scrapped"] and shares(last) == [6500, 0, 0, 6500]
  expect last.supplier_claims.is_empty() and last.open_faults.is_empty()
}

test "a credited part is left in whatever the cause of its open fault" {
  var shop = Shop.after("2027-01-04", sold(:port))
  fault = Fault { part: "port", cause: each(:defect, :workmanship) }
  shop.enter_by_hand("2027-01-18", Repair { ..sold(:screen), symptoms: [] })
  shop.jobs[1].unrepaired.push(fault)
  last = shop.quote(shop.offer_to_remove("2027-02-01", :port))
  expect credits(last) == ["J1 port 6500"] and fates(last) == ["J1 port left_in"]
}

fn Shop.settle_first(edit self, findings: [Finding], discount_cents: Cents) -> Settlement {
  @settle(with_discount(@first_visit(findings), discount_cents))
}

test "a discount comes off what's due and not off a line, and the shop bears it" {
  var shop = Shop.new()
  first = shop.settle_first([replaced(:port, :defect)], discount_cents: 1000)
  expect lines(first) == ["port not_covered 6500"] and first.bill.billed_cents == 6500
  expect first.bill.discount_cents == 1000 and first.bill.due_cents == 5500
  expect shares(first) == [6500, 5500, 0, 1000] and cover(first, :port) == date("2027-04-04")
}

test "a discount beyond the bill is lost, and the repair keeps its warranty" {
  var shop = Shop.new()
  offered = each(6500, 6501, 10000, Int.max_value())
  first = shop.settle_first([replaced(:port, :defect)], discount_cents: offered)
  expect first.bill.discount_cents == 6500 and first.record.discount_cents == 6500
  expect first.bill.due_cents == 0 and shares(first) == [6500, 0, 0, 6500]

  findings = [replaced(:port, :defect), replaced(:screen, :damage)]
  last = shop.settle(shop.visit("2027-01-25", findings))
  expect lines(last) == ["port covered 0", "screen damage 12000"]
  expect cover(last, :port) == date("2027-04-04") and last.split.supplier_cents == 2000
  expect last.bill.discount_cents == 0 and last.bill.due_cents == 12000
}

test "a discount adds to a refund, but only if a repair is billed" {
  shop = Shop.after_first([replaced(:battery, :defect)])
  last = shop.quote(with_discount(shop.visit("2027-01-25", [replaced(:port, :defect)]), 1000))
  expect credits(last) == ["J1 battery 8000"] and last.bill.due_cents == -2500
  expect shares(last) == [14500, 5500, 0, 9000]

  unfixed = shop.quote(with_discount(shop.visit("2027-01-25", [declined(:port, :defect)]), 1000))
  expect unfixed.bill.discount_cents == 0 and unfixed.bill.due_cents == -8000
}

test "warranty work leaves nothing to discount" {
  shop = Shop.after_first([replaced(:port, :defect)])
  last = shop.quote(with_discount(shop.visit("2027-01-25", [replaced(:port, :defect)]), 1000))
  expect last.bill.discount_cents == 0 and last.bill.due_cents == 0
  expect shares(last) == [6500, 0, 2000, 4500] and last == shop.quote_bad_port("2027-01-25")
}

test "what a supplier pays isn't discounted too" {
  shop = Shop.after_first([replaced(:port, :defect)])
  last = shop.quote(with_discount(shop.visit("2027-06-01", [replaced(:port, :defect)]), 5000))
  expect lines(last) == ["port not_covered 4500"]
  expect last.bill.discount_cents == 4500 and last.bill.due_cents == 0
  expect shares(last) == [6500, 0, 2000, 4500] and cover(last, :port) == date("2027-08-30")
}

test "a discount is never paid out as a refund" {
  (offered, paid, fate, claimed) =
    each((0, 6500, "returned", 1200), (1000, 5500, "returned", 1200), (10000, 0, "left_in", 0))
  var shop = Shop.new()
  _ = shop.settle_first([replaced(:port, :defect)], discount_cents: offered)
  visit = shop.visit("2027-01-25", [declined(:battery, :defect)])
  last = shop.settle(Visit { ..visit, removable: ["port"] })
  expect credits(last) == ["J1 port {paid}"] and last.bill.due_cents == -paid
  expect fates(last) == ["J1 port {fate}"] and shares(last) == [paid, 0, claimed, paid - claimed]
  expect shop.port_cover("2027-01-26") is none
}

test "a later visit is settled as if there had been no discount, while enough was paid" {
  findings = [replaced(:port, :defect), replaced(:screen, each(:defect, :damage))]
  var shop = Shop.new()
  _ = shop.settle_first(findings, discount_cents: each(1000, 12000))
  visit = shop.offer_to_remove("2027-02-01", :port)
  last = shop.quote(visit)
  expect credits(last) == ["J1 port 6500"] and last == Shop.after_first(findings).quote(visit)
}

test "two credits on one bill share what was paid for their job" {
  (offered, port, chip) = each((1000, 6500, 14000), (15000, 6500, 0), (16000, 5500, 0))
  findings = [replaced(:port, :defect), replaced(:power_chip, :defect)]
  var shop = Shop.new()
  _ = shop.settle_first(findings, discount_cents: offered)
  last = shop.settle(shop.visit_with_bad_battery("2027-01-25"))
  expect credits(last) == ["J1 port {port}", "J1 power_chip {chip}"]
  expect shop.port_cover("2027-01-26") is none
}

test "a second visit's credit gets what the first left of the job's payment" {
  var shop = Shop.after("2027-01-04", sold(:port))
  shop.jobs[0].repairs.push(Repair { ..sold(:screen), symptoms: ["no_picture"] })
  shop.jobs[0].discount_cents = 1000
  expect credits(shop.settle(shop.visit_with_bad_battery("2027-01-25"))) == ["J1 port 6500"]

  last = shop.settle(shop.visit_with_no_picture("2027-02-01", replaced(:power_chip, :defect)))
  expect credits(last) == ["J1 screen 11000"]
}

test "a past credit for a discounted job has to be for what was paid" {
  var shop = Shop.new()
  _ = shop.settle_first([replaced(:port, :defect)], discount_cents: 1000)
  _ = shop.settle(shop.visit_with_bad_battery("2027-01-25"))
  shop.jobs[1].credits[0].cents = each(5499, 5501, 6500)
  expect shop.quote_bad_port("2027-02-01") fails :wrong_credit("J2", _)
}

test "a job that's entered by hand may have any discount, on repairs of any size" {
  (other_cents, paid) = each((0, 0), (Int.max_value() - 500, 6000), (Int.max_value(), 6500))
  var shop = Shop.after("2027-01-04", sold(:port))
  shop.jobs[0].repairs.push(Repair { ..sold(:screen), symptoms: [], paid_cents: other_cents })
  shop.jobs[0].discount_cents = Int.max_value()
  expect credits(shop.quote(shop.visit_with_bad_battery("2027-01-25"))) == ["J1 port {paid}"]
}

test "paying to have a part's damage mended leaves its free repair owed" {
  var shop = Shop.with_waiting_port("2027-04-01", :defect)
  between = shop.settle(shop.visit("2027-04-20", [mended(:port, :damage)]))
  expect between.bill.due_cents == 900 and waiting_work(between) == ["port J2 2027-04-01"]

  last = shop.quote_bad_port("2027-09-20")
  expect lines(last) == ["port postponed 0"]
    and last.bill.due_cents == 0
    and waiting_work(last) == []
  expect cover(last, :port) == date("2027-10-20") and shares(last) == [6500, 0, 2000, 4500]
}

test "mending the defect, or replacing the part for damage, ends the wait" {
  var shop = Shop.with_waiting_port("2027-04-01", :defect)
  finding = each(mended(:port, :defect), replaced(:port, :damage))
  _ = shop.settle(shop.visit("2027-04-20", [finding]))
  expect lines(shop.quote_bad_port("2027-09-20")) == ["port not_covered 4500"]
}

test "a repair that's entered by hand ends the wait, unless it's labor that's marked as needed" {
  fitted = each(none, some(Part.port.from_acme()))
  is_needed = each(false, true)
  var shop = Shop.with_waiting_port("2027-04-01", :defect)
  shop.enter_by_hand("2027-04-20", Repair { ..sold(:port), fitted, is_needed })
  expect shop.quote_bad_port("2027-09-20").bill.due_cents
    == if is_needed and fitted is none { 0 } else { 4500 }
}

test "a port whose free repair is waiting is neither credited nor taken out" {
  var shop = Shop.with_waiting_port("2027-01-10", each(:defect, :workmanship))
  last = shop.settle(shop.offer_to_remove(each("2027-01-25", "2027-02-15"), :port))
  expect fates(last) == [] and last.supplier_claims.is_empty()
  expect lines(last) == ["battery not_covered 8000"] and credits(last).is_empty()
  expect last.bill.due_cents == 8000 and cover(last, :port) == date("2027-04-04")
  expect waiting_work(last) == ["port J2 2027-01-10"]
  expect lines(shop.quote_bad_port("2027-09-20")) == ["port postponed 0"]
}

test "no repair of a waiting part is credited, though another part's is" {
  var shop = Shop.after("2027-01-04", sold(:screen))
  shop.enter_by_hand("2027-01-05", Repair { ..sold(:screen), fitted: none })
  shop.enter_by_hand("2027-01-06", sold(:port))
  _ = shop.report("2027-01-10", :screen, :defect)
  last = shop.quote(shop.offer_to_remove("2027-02-01", :screen))
  expect credits(last) == ["J3 port 6500"] and fates(last) == ["J3 port left_in"]
}

test "a defect that was waiting when the port was sold wasn't missed, even if it's found again" {
  var shop = Shop.with_waiting_battery()
  if each(false, true) { _ = shop.report("2027-01-15", :battery, :defect) }
  last = shop.quote(shop.offer_to_remove("2027-01-25", :port))
  expect lines(last) == ["battery covered 0"] and credits(last) == []
  expect fates(last) == ["J1 battery claimed"] and cover(last, :port) == date("2027-04-10")
  expect last.bill.due_cents == 0 and shares(last) == [8000, 0, 2500, 5500]
}

test "beside a defect that's waiting, bad work or another part can still show a mistake" {
  shop = Shop.with_waiting_battery()
  finding = each(replaced(:battery, :workmanship), replaced(:power_chip, :defect))
  expect credits(shop.quote(shop.visit("2027-01-25", [finding]))) == ["J2 port 6500"]
}

test "a defect that was put off only after the port was sold was missed, even on the same day" {
  var shop = Shop.after_first([replaced(:battery, :defect)])
  sale = shop.visit("2027-01-10", [replaced(:port, :defect)])
  _ = shop.settle(Visit { ..sale, needed: ["battery"] })
  _ = shop.report(each("2027-01-15", "2027-01-10"), :battery, :defect)
  last = shop.quote(shop.visit_with_bad_battery("2027-01-25"))
  expect lines(last) == ["battery covered 0"] and credits(last) == ["J2 port 6500"]
  expect last.bill.due_cents == -6500 and shares(last) == [14500, 0, 2500, 12000]
}

test "a job that's entered by hand may repair a part and put it off anew, even twice" {
  var shop = Shop.with_waiting_port("2027-01-10", :defect)
  shop.enter_by_hand("2027-01-15", sold(:port))
  shop.jobs[2].postponed = ["port", "port"]
  expect waiting_work(shop.quote(shop.visit("2027-01-25", []))) == ["port J3 2027-01-15"]
}

fn clearing_port(visit: Visit) -> Visit { Visit { ..visit, cleared: ["port"] } }

test "a wait that's cleared is over before the visit is judged" {
  shop = Shop.with_waiting_port("2027-01-10", :defect)
  last = shop.quote(clearing_port(shop.offer_to_remove("2027-01-25", :port)))
  expect lines(last) == ["battery missed 8000"] and credits(last) == ["J1 port 6500"]
  expect fates(last) == ["J1 port returned"]
    and last.bill.due_cents == 1500
    and waiting_work(last) == []

  late = shop.visit("2027-09-20", [replaced(:port, :defect)])
  expect lines(shop.quote(clearing_port(late))) == ["port not_covered 4500"]
}

test "a defect whose wait is cleared no longer counts as reported" {
  shop = Shop.with_waiting_battery()
  last = shop.quote(Visit { ..shop.visit_with_bad_battery("2027-01-25"), cleared: ["battery"] })
  expect lines(last) == ["battery covered 0"] and credits(last) == ["J2 port 6500"]
}

test "a visit that clears a wait can report the fault anew, which waits only if it's covered" {
  shop = Shop.with_waiting_port("2027-01-10", :defect)
  covered = shop.quote(clearing_port(shop.visit("2027-04-04", [declined(:port, :defect)])))
  expect waiting_work(covered) == ["port J3 2027-04-04"] and open_faults(covered) == []

  late = shop.quote(clearing_port(shop.visit("2027-04-05", [declined(:port, :defect)])))
  expect waiting_work(late) == [] and open_faults(late) == ["port defect J3 2027-04-05"]
}

test "clearing a part closes its open fault, then ends its wait, and is then refused" {
  var shop = Shop.with_waiting_port("2027-01-10", :defect)
  both = shop.settle(shop.visit("2027-01-15", [declined(:port, :damage)]))
  expect open_faults(both) == ["port damage J3 2027-01-15"]
  expect waiting_work(both) == ["port J2 2027-01-10"]

  once = shop.settle(clearing_port(shop.visit("2027-01-20", [])))
  expect open_faults(once) == [] and waiting_work(once) == ["port J2 2027-01-10"]

  twice = shop.settle(clearing_port(shop.visit("2027-01-25", [])))
  expect waiting_work(twice) == [] and cover(twice, :port) == date("2027-04-04")
  expect shop.quote(clearing_port(shop.visit("2027-02-01", []))) fails :nothing_open("J6", "port")
}

test "a port whose damage is cleared stays in while its repair is still waiting" {
  var shop = Shop.with_waiting_port("2027-01-10", :defect)
  _ = shop.report("2027-01-15", :port, :damage)
  last = shop.quote(clearing_port(shop.offer_to_remove("2027-01-25", :port)))
  expect credits(last) == [] and fates(last) == [] and waiting_work(last) == ["port J2 2027-01-10"]
}

// J1 sells a port, and J2 replaces it.
fn Shop.after_second_port(
  on: Str,
  price_cents: Cents = 6500,
  discount_cents: Cents = 0,
  labor_cents: Cents = 500,
) -> Shop {
  var shop = Shop.after_first([replaced(:port, :defect)])
  shop.terms.suppliers["acme"].labor_cents = labor_cents
  fix = Fix { price_cents, fitted: Part.port.from_acme() }
  visit = shop.visit(on, [Finding { part: "port", cause: :defect, fix }])
  _ = shop.settle(with_discount(visit, discount_cents))
  shop
}

fn Shop.after_free_port_by_hand() -> Shop {
  var shop = Shop.after_first([replaced(:port, :defect)])
  shop.enter_by_hand("2027-03-25", Repair { ..sold(:port), paid_cents: 0 })
  shop
}

test "a credit of nothing leaves its part in, whatever made it nothing" {
  shop = each(
    Shop.after_second_port("2027-04-05", price_cents: 0),
    Shop.after_second_port("2027-04-05", discount_cents: 4500),
    Shop.after_second_port("2027-04-05", labor_cents: 5000),
    Shop.after_free_port_by_hand(),
  )
  last = shop.quote(shop.offer_to_remove("2027-04-20", :port))
  expect lines(last) == ["battery missed 8000"] and credits(last) == ["J2 port 0"]
  expect fates(last) == ["J2 port left_in"] and last.supplier_claims.is_empty()
  expect last.bill.due_cents == 8000 and shares(last) == [8000, 8000, 0, 0]
  expect cover(last, :port) is none
}

test "a part that's credited nothing stays in, though the one before it is refunded" {
  shop = Shop.after_free_port_by_hand()
  last = shop.quote(shop.offer_to_remove("2027-04-01", :port))
  expect credits(last) == ["J1 port 6500", "J2 port 0"] and fates(last) == ["J2 port left_in"]
}

test "any larger credit frees its part" {
  (discount_cents, paid) = each((0, 4500), (4499, 1))
  shop = Shop.after_second_port("2027-04-05", discount_cents: discount_cents)
  last = shop.quote(shop.offer_to_remove("2027-04-20", :port))
  expect credits(last) == ["J2 port {paid}"] and fates(last) == ["J2 port returned"]
  expect last.bill.due_cents == 8000 - paid
  expect shares(last) == [8000 + paid, 8000, 1200, paid - 1200]
}

test "a port that was replaced under warranty comes out when the first is refunded" {
  shop = Shop.after_second_port("2027-04-04")
  last = shop.quote(shop.offer_to_remove("2027-04-20", :port))
  expect credits(last) == ["J1 port 6500"] and fates(last) == ["J2 port returned"]
  expect last.bill.due_cents == 1500
}

test "a part that was reported as the shop's workmanship is claimed if it's replaced for a defect" {
  var shop = Shop.after_first([replaced(:port, :defect)])
  _ = shop.settle(shop.visit("2027-05-01", [declined(:port, :workmanship)]))
  last = shop.settle(shop.visit("2027-05-10", [replaced(:port, :defect)]))
  expect lines(last) == ["port advised 4500"] and fates(last) == ["J1 port claimed"]
  expect last.bill.due_cents == 4500 and open_faults(last) == []
  expect shares(last) == [6500, 4500, 2000, 0]
}

test "a small paid job closes a part's open defect, and covers the whole part" {
  var shop = Shop.after_first([declined(:battery, :defect)])
  _ = shop.settle(shop.visit("2027-01-10", [mended(:battery, :damage)]))
  last = shop.settle(shop.visit_with_bad_battery("2027-01-20"))
  expect lines(last) == ["battery covered 0"] and last.supplier_claims.is_empty()
  expect open_faults(last) == [] and cover(last, :battery) == date("2027-07-09")
  expect shares(last) == [8000, 0, 0, 8000]
}

test "a past clearing ends the wait instead, if labor that's entered late closed the fault first" {
  var shop = Shop.with_waiting_port("2027-01-10", :defect)
  _ = shop.settle(shop.visit("2027-01-15", [declined(:port, :damage)]))
  _ = shop.settle(clearing_port(shop.visit("2027-01-20", [])))
  expect waiting_work(shop.quote(shop.visit("2027-01-25", []))) == ["port J2 2027-01-10"]

  labor = Repair { part: "port", symptoms: [], paid_cents: 900, is_needed: true }
  shop.enter_by_hand("2027-01-18", labor)
  last = shop.settle(shop.visit("2027-01-25", []))
  expect open_faults(last) == []
    and waiting_work(last) == []
    and cover(last, :port) == date("2027-04-18")
}

test "taking a part out doesn't close its open fault, or end the shop's warranty" {
  var shop = Shop.after("2027-01-04", sold(:port))
  idle = Job { id: "J2", device: "phone", date: date("2027-01-10"), repairs: [] }
  shop.jobs.push(Job { ..idle, unrepaired: [Fault { part: "port", cause: :defect }] })
  shop.jobs.push(Job { ..idle, id: "J3", date: date("2027-01-15"), recovered: ["port"] })
  last = shop.settle(shop.visit("2027-01-25", []))
  expect open_faults(last) == ["port defect J2 2027-01-10"]
  expect cover(last, :port) == date("2027-04-04") and last.warranties[0].supplier_days_left is none
}

test "two ports that were sold by mistake are both credited, and only the later is sent back" {
  shop = Shop.after_two_paid_ports()
  last = shop.quote(shop.offer_to_remove("2027-01-25", :port))
  expect credits(last) == ["J1 port 6500", "J2 port 6500"] and fates(last) == ["J2 port returned"]
  expect last.bill.due_cents == -5000 and shares(last) == [21000, 8000, 1200, 11800]
}
