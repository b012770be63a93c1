// Rules 5 and 7. Which fitted parts are claimed, and which come out.
import ../jobs { Job, Repair }
import ../money { Cents }
import ../repairs { Settlement, reopen }
import ../samples {
  Part, Shop, amounts_due, cheaper_battery, comeback, cover, credits, day, declined, fates, job,
  lines, open_faults, port_labor, replaced, settle_all, shares, shop_terms, sold, with_discount,
}
import ../visit { Finding, Fix, Visit }

// J1 sells a port, and J2 replaces it.
fn Shop.after_second_port(
  on: Str,
  price_cents: Cents = 6500,
  discount_cents: Cents = 0,
  labor_cents: Cents = 500,
) -> Shop {
  var shop = Shop.after_first([replaced(:port, :defect)])
  shop.terms.suppliers["acme"].labor_cents = labor_cents
  fix = Fix { price_cents, fitted: Part.port.from_acme() }
  visit = shop.visit(on, [Finding { part: "port", cause: :defect, fix }])
  _ = shop.settle(with_discount(visit, discount_cents))
  shop
}

fn Shop.after_free_port_by_hand() -> Shop {
  var shop = Shop.after_first([replaced(:port, :defect)])
  shop.enter_by_hand("2027-03-25", Repair { ..sold(:port), paid_cents: 0 })
  shop
}

// After the `earlier` jobs the port is replaced free, and then the battery turns out to be at
// fault.
fn after_free_port(earlier: [Job], on: Int) -> Settlement {
  free = reopen(shop_terms(), earlier, comeback("J3", on, [replaced(:port, :defect)]))
  expect free.bill.due_cents == 0

  visit = comeback("J4", on + 10, [replaced(:battery, :defect)])
  reopen(shop_terms(), earlier + [free.record], Visit { ..visit, removable: ["port"] })
}

test "each battery is claimed from its supplier once" {
  battery = cheaper_battery()
  settlements = settle_all([comeback("J2", 21, [battery]), comeback("J3", 40, [battery])])
  claims = settlements.flat_map(settlement => settlement.supplier_claims)
  expect claims.map(claimed => (claimed.fitted_in, claimed.cents)) == [("J1", 2500), ("J2", 2000)]
}

test "once the shop's warranty has ended, a supplier's credit comes off the bill" {
  expect amounts_due([comeback("J2", 200, [cheaper_battery()])]) == [8000 - 2500]
  expect amounts_due([comeback("J2", 200, [cheaper_battery(price_cents: 2000)])]) == [0]
}

test "a recovered part can't be claimed later" {
  settlements = settle_all([
    comeback("J2", 21, [replaced(:port, :defect)]),
    Visit {
      ..comeback("J3", 30, [replaced(:power_chip, :defect, price_cents: 9000)]),
      removable: ["port"],
    },
    comeback("J4", 40, [replaced(:port, :defect)]),
  ])
  expect settlements[1].record.recovered == ["port"]
  expect settlements[2].parts.all(decision => decision.part != "port")
}

test "a part that was reported as the shop's workmanship is claimed if it's replaced for a defect" {
  var shop = Shop.after_first([replaced(:port, :defect)])
  _ = shop.settle(shop.visit("2027-05-01", [declined(:port, :workmanship)]))
  last = shop.settle(shop.visit("2027-05-10", [replaced(:port, :defect)]))
  expect lines(last) == ["port advised 4500"] and fates(last) == ["J1 port claimed"]
  expect last.bill.due_cents == 4500 and open_faults(last) == []
  expect shares(last) == [6500, 4500, 2000, 0]
}

test "two ports that were sold by mistake are both credited, and only the later is sent back" {
  shop = Shop.after_two_paid_ports()
  last = shop.quote(shop.offer_to_remove("2027-01-25", :port))
  expect credits(last) == ["J1 port 6500", "J2 port 6500"] and fates(last) == ["J2 port returned"]
  expect last.bill.due_cents == -5000 and shares(last) == [21000, 8000, 1200, 11800]
}

test "a credit for labor doesn't take out the free replacement of a part that was paid for" {
  (labor_on, port_until) = each((5, some(day(90))), (100, none))
  bought = job("J1", 0, [sold(:port, "drains")])
  settlement =
    after_free_port([bought, job("J2", labor_on, [port_labor("no_charge")])], labor_on + 5)
  expect settlement.bill.credited_cents == 900
  expect settlement.parts.is_empty() and settlement.record.recovered.is_empty()
  expect settlement.warranties[0].covered_until == port_until
}

test "a credit for an earlier part doesn't take out the free replacement of a later one" {
  first = Repair { ..sold(:port), covered_until: day(365) }
  second = Repair { ..sold(:port, paid_cents: 7000), is_needed: true }
  settlement = after_free_port([job("J1", 0, [first]), job("J2", 10, [second])], 110)
  expect settlement.bill.credited_cents == 6500 and settlement.parts.is_empty()
}

test "a free replacement comes out when the part that it replaced is credited" {
  bought = job("J1", 0, [sold(:port)])
  settlement = after_free_port([bought, job("J2", 5, [port_labor("drains")])], 10)
  expect settlement.bill.credited_cents == 6500 and settlement.record.recovered == ["port"]
}

test "a free part comes out with a credit for labor, if the customer never bought one" {
  settlement = after_free_port([job("J1", 0, [port_labor("no_charge")])], 10)
  expect settlement.bill.credited_cents == 900 and settlement.record.recovered == ["port"]
}

test "a port that was replaced under warranty comes out when the first is refunded" {
  shop = Shop.after_second_port("2027-04-04")
  last = shop.quote(shop.offer_to_remove("2027-04-20", :port))
  expect credits(last) == ["J1 port 6500"] and fates(last) == ["J2 port returned"]
  expect last.bill.due_cents == 1500
}

test "a credit of nothing leaves its part in, whatever made it nothing" {
  shop = each(
    Shop.after_second_port("2027-04-05", price_cents: 0),
    Shop.after_second_port("2027-04-05", discount_cents: 4500),
    Shop.after_second_port("2027-04-05", labor_cents: 5000),
    Shop.after_free_port_by_hand(),
  )
  last = shop.quote(shop.offer_to_remove("2027-04-20", :port))
  expect lines(last) == ["battery missed 8000"] and credits(last) == ["J2 port 0"]
  expect fates(last) == ["J2 port left_in"] and last.supplier_claims.is_empty()
  expect last.bill.due_cents == 8000 and shares(last) == [8000, 8000, 0, 0]
  expect cover(last, :port) is none
}

test "a part that's credited nothing stays in, though the one before it is refunded" {
  shop = Shop.after_free_port_by_hand()
  last = shop.quote(shop.offer_to_remove("2027-04-01", :port))
  expect credits(last) == ["J1 port 6500", "J2 port 0"] and fates(last) == ["J2 port left_in"]
}

test "any larger credit frees its part" {
  (discount_cents, paid) = each((0, 4500), (4499, 1))
  shop = Shop.after_second_port("2027-04-05", discount_cents: discount_cents)
  last = shop.quote(shop.offer_to_remove("2027-04-20", :port))
  expect credits(last) == ["J2 port {paid}"] and fates(last) == ["J2 port returned"]
  expect last.bill.due_cents == 8000 - paid
  expect shares(last) == [8000 + paid, 8000, 1200, paid - 1200]
}
