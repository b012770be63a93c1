// Rules 2, 11 and 12. What a discount changes, on its own visit and on later ones.
import ../jobs { Repair }
import ../money { Cents }
import ../repairs { Settlement }
import ../samples {
  Shop, cover, credits, date, declined, fates, lines, replaced, shares, sold, with_discount,
}
import ../visit { Finding, Visit }

fn Shop.settle_first(edit self, findings: [Finding], discount_cents: Cents) -> Settlement {
  @settle(with_discount(@first_visit(findings), discount_cents))
}

test "a discount comes off what's due and not off a line, and the shop bears it" {
  var shop = Shop.new()
  first = shop.settle_first([replaced(:port, :defect)], discount_cents: 1000)
  expect lines(first) == ["port not_covered 6500"] and first.bill.billed_cents == 6500
  expect first.bill.discount_cents == 1000 and first.bill.due_cents == 5500
  expect shares(first) == [6500, 5500, 0, 1000] and cover(first, :port) == date("2027-04-04")
}

test "a discount beyond the bill is lost, and the repair keeps its warranty" {
  var shop = Shop.new()
  offered = each(6500, 6501, 10000, Int.max_value())
  first = shop.settle_first([replaced(:port, :defect)], discount_cents: offered)
  expect first.bill.discount_cents == 6500 and first.record.discount_cents == 6500
  expect first.bill.due_cents == 0 and shares(first) == [6500, 0, 0, 6500]

  findings = [replaced(:port, :defect), replaced(:screen, :damage)]
  last = shop.settle(shop.visit("2027-01-25", findings))
  expect lines(last) == ["port covered 0", "screen damage 12000"]
  expect cover(last, :port) == date("2027-04-04") and last.split.supplier_cents == 2000
  expect last.bill.discount_cents == 0 and last.bill.due_cents == 12000
}

test "a discount adds to a refund, but only if a repair is billed" {
  shop = Shop.after_first([replaced(:battery, :defect)])
  last = shop.quote(with_discount(shop.visit("2027-01-25", [replaced(:port, :defect)]), 1000))
  expect credits(last) == ["J1 battery 8000"] and last.bill.due_cents == -2500
  expect shares(last) == [14500, 5500, 0, 9000]

  unfixed = shop.quote(with_discount(shop.visit("2027-01-25", [declined(:port, :defect)]), 1000))
  expect unfixed.bill.discount_cents == 0 and unfixed.bill.due_cents == -8000
}

test "warranty work leaves nothing to discount" {
  shop = Shop.after_first([replaced(:port, :defect)])
  last = shop.quote(with_discount(shop.visit("2027-01-25", [replaced(:port, :defect)]), 1000))
  expect last.bill.discount_cents == 0 and last.bill.due_cents == 0
  expect shares(last) == [6500, 0, 2000, 4500] and last == shop.quote_bad_port("2027-01-25")
}

test "what a supplier pays isn't discounted too" {
  shop = Shop.after_first([replaced(:port, :defect)])
  last = shop.quote(with_discount(shop.visit("2027-06-01", [replaced(:port, :defect)]), 5000))
  expect lines(last) == ["port not_covered 4500"]
  expect last.bill.discount_cents == 4500 and last.bill.due_cents == 0
  expect shares(last) == [6500, 0, 2000, 4500] and cover(last, :port) == date("2027-08-30")
}

test "a discount is never paid out as a refund" {
  (offered, paid, fate, claimed) =
    each((0, 6500, "returned", 1200), (1000, 5500, "returned", 1200), (10000, 0, "left_in", 0))
  var shop = Shop.new()
  _ = shop.settle_first([replaced(:port, :defect)], discount_cents: offered)
  visit = shop.visit("2027-01-25", [declined(:battery, :defect)])
  last = shop.settle(Visit { ..visit, removable: ["port"] })
  expect credits(last) == ["J1 port {paid}"] and last.bill.due_cents == -paid
  expect fates(last) == ["J1 port {fate}"] and shares(last) == [paid, 0, claimed, paid - claimed]
  expect shop.port_cover("2027-01-26") is none
}

test "a later visit is settled as if there had been no discount, while enough was paid" {
  findings = [replaced(:port, :defect), replaced(:screen, each(:defect, :damage))]
  var shop = Shop.new()
  _ = shop.settle_first(findings, discount_cents: each(1000, 12000))
  visit = shop.offer_to_remove("2027-02-01", :port)
  last = shop.quote(visit)
  expect credits(last) == ["J1 port 6500"] and last == Shop.after_first(findings).quote(visit)
}

test "two credits on one bill share what was paid for their job" {
  (offered, port, chip) = each((1000, 6500, 14000), (15000, 6500, 0), (16000, 5500, 0))
  findings = [replaced(:port, :defect), replaced(:power_chip, :defect)]
  var shop = Shop.new()
  _ = shop.settle_first(findings, discount_cents: offered)
  last = shop.settle(shop.visit_with_bad_battery("2027-01-25"))
  expect credits(last) == ["J1 port {port}", "J1 power_chip {chip}"]
  expect shop.port_cover("2027-01-26") is none
}

test "a second visit's credit gets what the first left of the job's payment" {
  var shop = Shop.after("2027-01-04", sold(:port))
  shop.jobs[0].repairs.push(Repair { ..sold(:screen), symptoms: ["no_picture"] })
  shop.jobs[0].discount_cents = 1000
  expect credits(shop.settle(shop.visit_with_bad_battery("2027-01-25"))) == ["J1 port 6500"]

  last = shop.settle(shop.visit_with_no_picture("2027-02-01", replaced(:power_chip, :defect)))
  expect credits(last) == ["J1 screen 11000"]
}

test "a past credit for a discounted job has to be for what was paid" {
  var shop = Shop.new()
  _ = shop.settle_first([replaced(:port, :defect)], discount_cents: 1000)
  _ = shop.settle(shop.visit_with_bad_battery("2027-01-25"))
  shop.jobs[1].credits[0].cents = each(5499, 5501, 6500)
  expect shop.quote_bad_port("2027-02-01") fails :wrong_credit("J2", _)
}

test "a job that's entered by hand may have any discount, on repairs of any size" {
  (other_cents, paid) = each((0, 0), (Int.max_value() - 500, 6000), (Int.max_value(), 6500))
  var shop = Shop.after("2027-01-04", sold(:port))
  shop.jobs[0].repairs.push(Repair { ..sold(:screen), symptoms: [], paid_cents: other_cents })
  shop.jobs[0].discount_cents = Int.max_value()
  expect credits(shop.quote(shop.visit_with_bad_battery("2027-01-25"))) == ["J1 port {paid}"]
}
