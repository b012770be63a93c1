// Rules 8 to 10. How a fault opens and closes, and what it changes while it's open.
import ../jobs { Cause, Fault, Job, Repair }
import ../samples {
  Part, Shop, cover, credits, date, declined, fates, lines, mended, open_faults, replaced, shares,
  sold,
}
import ../visit { Visit }

test "finding an open fault again changes nothing, unless damage replaces another cause" {
  (first, second, open) = each(
    (Cause.defect, Cause.defect, "battery defect J2 2027-01-18"),
    (:defect, :workmanship, "battery defect J2 2027-01-18"),
    (:workmanship, :defect, "battery workmanship J2 2027-01-18"),
    (:defect, :damage, "battery damage J3 2027-02-01"),
    (:workmanship, :damage, "battery damage J3 2027-02-01"),
    (:damage, :defect, "battery damage J2 2027-01-18"),
    (:damage, :damage, "battery damage J2 2027-01-18"),
  )
  var shop = Shop.after_first([])
  _ = shop.report("2027-01-18", :battery, first)
  expect open_faults(shop.report("2027-02-01", :battery, second)) == [open]
}

test "any repair closes an open fault, except that damage outlasts labor that isn't marked needed" {
  cause = each(Cause.defect, Cause.damage)
  fitted = each(none, some(Part.screen.from_acme()))
  is_needed = each(false, true)
  var shop = Shop.after_first([declined(:screen, cause)])
  shop.enter_by_hand("2027-01-18", Repair { ..sold(:screen), fitted, is_needed })
  is_open = cause == :damage and fitted is none and not is_needed
  expect shop.quote(shop.visit("2027-02-01", [])).open_faults.size == if is_open { 1 } else { 0 }
}

test "a small paid job closes a part's open defect, and covers the whole part" {
  var shop = Shop.after_first([declined(:battery, :defect)])
  _ = shop.settle(shop.visit("2027-01-10", [mended(:battery, :damage)]))
  last = shop.settle(shop.visit_with_bad_battery("2027-01-20"))
  expect lines(last) == ["battery covered 0"] and last.supplier_claims.is_empty()
  expect open_faults(last) == [] and cover(last, :battery) == date("2027-07-09")
  expect shares(last) == [8000, 0, 0, 8000]
}

test "taking a part out doesn't close its open fault, or end the shop's warranty" {
  var shop = Shop.after("2027-01-04", sold(:port))
  idle = Job { id: "J2", device: "phone", date: date("2027-01-10"), repairs: [] }
  shop.jobs.push(Job { ..idle, unrepaired: [Fault { part: "port", cause: :defect }] })
  shop.jobs.push(Job { ..idle, id: "J3", date: date("2027-01-15"), recovered: ["port"] })
  last = shop.settle(shop.visit("2027-01-25", []))
  expect open_faults(last) == ["port defect J2 2027-01-10"]
  expect cover(last, :port) == date("2027-04-04") and last.warranties[0].supplier_days_left is none
}

test "warranty work that has to wait isn't an open fault" {
  var shop = Shop.after_first([replaced(:port, :defect)])
  last = shop.settle(shop.visit("2027-01-18", [declined(:port, :defect)]))
  expect last.verdicts == [:warranty] and last.record.postponed == ["port"]
  expect last.record.unrepaired.is_empty() and last.open_faults.is_empty()
}

test "a battery that was turned down wasn't missed, unless its report is cleared" {
  var by_hand = Shop.after("2027-01-04", sold(:port))
  by_hand.jobs[0].unrepaired.push(Fault { part: "battery", cause: :defect })
  shop = each(Shop.after_declined_battery(), by_hand)
  visit = shop.visit_with_bad_battery("2027-01-25")
  last = shop.quote(visit)
  expect last.verdicts == [:new_fault] and lines(last) == ["battery advised 8000"]
  expect credits(last).is_empty() and last.bill.due_cents == 8000
  expect cover(last, :port) == date("2027-04-04") and last.open_faults.is_empty()

  cleared = shop.quote(Visit { ..visit, cleared: ["battery"] })
  expect lines(cleared) == ["battery missed 8000"] and credits(cleared) == ["J1 port 6500"]
  expect cleared.bill.due_cents == 1500
}

test "beside a battery that was reported, a chip can still have been missed" {
  shop = Shop.after_declined_battery()
  findings = [replaced(:battery, :defect), replaced(:power_chip, :defect)]
  last = shop.quote(shop.visit("2027-01-25", findings))
  expect lines(last) == ["battery advised 8000", "power_chip missed 15000"]
  expect credits(last) == ["J1 port 6500"] and fates(last) == ["J1 port left_in"]
  expect last.bill.due_cents == 16500 and shares(last) == [29500, 23000, 0, 6500]
}

test "a battery that was reported only after the port was sold was missed, even on the same day" {
  var shop = Shop.after_first([replaced(:port, :defect)])
  _ = shop.report(each("2027-01-18", "2027-01-04"), :battery, :defect)
  last = shop.quote(shop.visit_with_bad_battery("2027-02-01"))
  expect lines(last) == ["battery missed 8000"] and credits(last) == ["J1 port 6500"]
  expect last.bill.due_cents == 1500

  damaged = shop.quote(shop.visit("2027-02-01", [declined(:battery, :damage)]))
  expect lines(damaged) == ["battery damage 0"] and credits(damaged).is_empty()
  expect open_faults(damaged) == ["battery damage J3 2027-02-01"]
}

test "a report only protects the repairs that were sold with it or since" {
  var shop = Shop.after_first([replaced(:port, :defect)])
  _ = shop.report("2027-01-11", :battery, :defect)
  shop.enter_by_hand("2027-01-18", sold(:power_chip))
  expect credits(shop.quote(shop.visit_with_bad_battery("2027-02-01"))) == ["J1 port 6500"]
}

test "a reported part that's covered is free, and its bad fitting still shows a mistake" {
  (cause, due_cents) = each((Cause.defect, 0), (:workmanship, -8000))
  var shop = Shop.after("2027-01-04", sold(:port))
  shop.enter_by_hand("2027-01-18", sold(:battery))
  shop.jobs[1].unrepaired.push(Fault { part: "port", cause: :defect })
  last = shop.quote(shop.visit("2027-02-01", [replaced(:port, cause)]))
  expect lines(last) == ["port covered 0"] and last.bill.due_cents == due_cents
}

test "a supplier's credit comes off the price of a repair that was advised" {
  var shop = Shop.after_first([replaced(:port, :defect)])
  _ = shop.report("2027-05-01", :port, :defect)
  expect lines(shop.quote_bad_port("2027-06-01")) == ["port advised 4500"]
}

test "a credited part is left in whatever the cause of its open fault" {
  var shop = Shop.after("2027-01-04", sold(:port))
  fault = Fault { part: "port", cause: each(:defect, :workmanship) }
  shop.enter_by_hand("2027-01-18", Repair { ..sold(:screen), symptoms: [] })
  shop.jobs[1].unrepaired.push(fault)
  last = shop.quote(shop.offer_to_remove("2027-02-01", :port))
  expect credits(last) == ["J1 port 6500"] and fates(last) == ["J1 port left_in"]
}
