// Rules 1 and 2. Which earlier repairs are credited, and that each is credited once.
import ../repairs { Settlement }
import ../samples {
  Part, Shop, amounts_due, comeback, cover, credits, declined, fates, lines, replaced, settle,
  shares, sold,
}
import ../visit { Visit }

fn Shop.sell_battery(edit self, needed: [Text]) {
  _ = @settle(Visit { ..@visit("2027-01-18", [replaced(:battery, :defect)]), needed })
}

fn Shop.refit_port(edit self) -> Settlement {
  @settle(@visit("2027-02-01", [replaced(:port, :workmanship)]))
}

test "after a mistaken diagnosis the customer pays the difference, or gets it back" {
  cheaper = settle(comeback("J2", 21, [replaced(:port, :defect)]))
  expect cheaper.verdicts == [:mistaken_diagnosis]
  expect (cheaper.bill.billed_cents, cheaper.bill.credited_cents) == (6500, 8000)
  expect cheaper.bill.due_cents == -1500
  expect amounts_due([comeback("J2", 21, [replaced(:power_chip, :defect, price_cents: 9000)])])
    == [1000]
}

test "a second mistake credits the second charge, and not the first again" {
  expect amounts_due([
    comeback("J2", 21, [replaced(:port, :defect)]),
    comeback("J3", 30, [replaced(:power_chip, :defect, price_cents: 9000)]),
  ]) == [6500 - 8000, 9000 - 6500]
}

test "a charge is credited in full after its part was replaced under warranty" {
  expect amounts_due([
    comeback("J2", 170, [replaced(:battery, :defect, price_cents: 9999)]),
    comeback("J3", 200, [replaced(:port, :defect)]),
  ]) == [0, 6500 - 8000]
}

test "a customer who turns down the right repair still gets the credit, once" {
  expect amounts_due([
    comeback("J2", 21, [declined(:port, :defect)]),
    comeback("J3", 30, [replaced(:port, :defect)]),
  ]) == [-8000, 6500]
}

test "a repair of damage, or one that was found to be needed, is never credited later" {
  expect amounts_due([
    Visit { ..comeback("J2", 21, [replaced(:port, :damage)]), needed: ["battery"] },
    comeback("J3", 30, [replaced(:power_chip, :defect, price_cents: 9000)]),
  ]) == [6500, 9000]
}

test "saying that an earlier repair was needed says nothing of today's repair of that part" {
  expect amounts_due([
    Visit { ..comeback("J2", 400, [replaced(:battery, :defect)]), needed: ["battery"] },
    comeback("J3", 421, [replaced(:port, :defect)]),
  ]) == [8000, 6500 - 8000]
}

test "a defect or bad work in the repaired part cancels its credit, whatever the table says" {
  faulty = replaced(:screen, each(:defect, :workmanship))
  last = Shop.after("2027-01-04", sold(:screen)).find_bad_battery(faulty)
  expect credits(last).is_empty() and last.bill.due_cents == 8000
}

test "a battery that was sold for a badly fitted port is credited, once" {
  var shop = Shop.after("2027-01-04", sold(:port))
  shop.sell_battery(needed: ["port"])
  last = shop.refit_port()
  expect last.verdicts == [:warranty, :mistaken_diagnosis]
  expect lines(last) == ["port covered 0"] and credits(last) == ["J2 battery 8000"]
  expect last.bill.due_cents == -8000
  expect fates(last) == ["J1 port scrapped", "J2 battery left_in"] and cover(last, :battery) is none
  expect shares(last) == [14500, 0, 0, 14500]
  expect shop.refit_port().bill.due_cents == 0
}

test "the badly fitted port has to have been covered on the day that the battery was sold" {
  (fitted_on, due_cents) = each(("2026-10-20", -8000), ("2026-10-19", 0))
  var shop = Shop.after(fitted_on, sold(:port))
  shop.sell_battery(needed: ["port"])
  shop.terms.parts["port"].warranty_days = each(90, 30, 91)
  last = shop.refit_port()
  expect lines(last) == ["port shop_caused 0"] and last.bill.due_cents == due_cents
}

test "a badly fitted port that has been credited earns the battery no credit" {
  var shop = Shop.after("2027-01-04", sold(:port))
  shop.sell_battery(needed: [])
  last = shop.refit_port()
  expect credits(last).is_empty() and last.bill.due_cents == 0
}

test "bad work on the port earns a credit only if it all came before the battery" {
  (first, second, due_cents) = each((Part.port, Part.battery, -8000), (:battery, :port, 0))
  var shop = Shop.after("2027-01-04", sold(first))
  shop.enter_by_hand("2027-01-04", sold(second))
  expect shop.quote(shop.visit("2027-01-04", [replaced(:port, :workmanship)])).bill.due_cents
    == due_cents

  shop.enter_by_hand("2027-01-04", sold(:port))
  expect shop.refit_port().bill.due_cents == 0
}
