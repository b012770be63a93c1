// Rules 8, 9 and 13. Warranty work that has to wait stays free, and counts as reported.
import ../jobs { ChargeId, Credit, Job, Repair }
import ../repairs { reopen }
import ../samples {
  Part, Shop, amounts_due, cheaper_battery, comeback, cover, credits, date, declined, fates, job,
  lines, mended, replaced, shares, shop_terms, sold, waiting_work,
}
import ../visit { Visit }

test "a covered fault that has to wait is still free once the warranty has ended" {
  expect amounts_due([
    comeback("J2", 175, [declined(:battery, each(:defect, :workmanship))]),
    comeback("J3", 178, [replaced(:screen, :damage)]),
    comeback("J4", each(181, 1000), [replaced(:battery, :defect)]),
  ]) == [0, 12000, 0]
}

test "a part that the shop broke is still free after a credit has ended every warranty" {
  expect amounts_due([
    comeback("J2", 21, [declined(:screen, :workmanship), declined(:port, :defect)]),
    comeback("J3", 22, [replaced(:screen, :workmanship, price_cents: 9000)]),
  ]) == [-8000, 0]
}

test "a repair that waited is free once, and not if the part is damaged" {
  waiting = comeback("J2", 175, [declined(:battery, :defect)])
  battery = cheaper_battery()
  expect amounts_due([waiting, comeback("J3", 400, [battery]), comeback("J4", 431, [battery])])
    == [0, 0, 8000 - 2000]
  expect amounts_due([waiting, comeback("J3", 400, [replaced(:battery, :damage)])]) == [0, 8000]
}

// No visit gives such a credit, but older files have them.
test "a free repair that's waiting outlasts a past credit, unless the part was taken out" {
  (is_recovered, due_cents) = each((false, 0), (true, 6500))
  var credited = job("J3", 30, [])
  credited.credits.push(Credit { charge: ChargeId { job: "J1", part: "port" }, cents: 6500 })
  if is_recovered { credited.recovered.push("port") }
  past = [job("J1", 21, [sold(:port)]), Job { ..job("J2", 25, []), postponed: ["port"] }, credited]
  visit = comeback("J4", 40, [replaced(:port, :defect)])
  expect reopen(shop_terms(), past, visit).bill.due_cents == due_cents
}

test "warranty work that's waiting stays free after damage, but the part isn't claimed" {
  var shop = Shop.after_first([replaced(:port, :defect)])
  expect shop.settle(shop.visit("2027-01-18", [declined(:port, :defect)])).open_faults.is_empty()

  _ = shop.settle(shop.visit("2027-01-25", [declined(:port, :damage)]))
  last = shop.quote_bad_port(each("2027-02-01", "2027-06-01"))
  expect last.verdicts == [:warranty] and last.bill.due_cents == 0
  expect fates(last) == ["J1 port scrapped"] and shares(last) == [6500, 0, 0, 6500]
  expect last.supplier_claims.is_empty() and last.open_faults.is_empty()
}

test "paying to have a part's damage mended leaves its free repair owed" {
  var shop = Shop.with_waiting_port("2027-04-01", :defect)
  between = shop.settle(shop.visit("2027-04-20", [mended(:port, :damage)]))
  expect between.bill.due_cents == 900 and waiting_work(between) == ["port J2 2027-04-01"]

  last = shop.quote_bad_port("2027-09-20")
  expect lines(last) == ["port postponed 0"]
    and last.bill.due_cents == 0
    and waiting_work(last) == []
  expect cover(last, :port) == date("2027-10-20") and shares(last) == [6500, 0, 2000, 4500]
}

test "mending the defect, or replacing the part for damage, ends the wait" {
  var shop = Shop.with_waiting_port("2027-04-01", :defect)
  finding = each(mended(:port, :defect), replaced(:port, :damage))
  _ = shop.settle(shop.visit("2027-04-20", [finding]))
  expect lines(shop.quote_bad_port("2027-09-20")) == ["port not_covered 4500"]
}

test "a repair that's entered by hand ends the wait, unless it's labor that's marked as needed" {
  fitted = each(none, some(Part.port.from_acme()))
  is_needed = each(false, true)
  var shop = Shop.with_waiting_port("2027-04-01", :defect)
  shop.enter_by_hand("2027-04-20", Repair { ..sold(:port), fitted, is_needed })
  expect shop.quote_bad_port("2027-09-20").bill.due_cents
    == if is_needed and fitted is none { 0 } else { 4500 }
}

test "a job that's entered by hand may repair a part and put it off anew, even twice" {
  var shop = Shop.with_waiting_port("2027-01-10", :defect)
  shop.enter_by_hand("2027-01-15", sold(:port))
  shop.jobs[2].postponed = ["port", "port"]
  expect waiting_work(shop.quote(shop.visit("2027-01-25", []))) == ["port J3 2027-01-15"]
}

test "a port whose free repair is waiting is neither credited nor taken out" {
  var shop = Shop.with_waiting_port("2027-01-10", each(:defect, :workmanship))
  last = shop.settle(shop.offer_to_remove(each("2027-01-25", "2027-02-15"), :port))
  expect fates(last) == [] and last.supplier_claims.is_empty()
  expect lines(last) == ["battery not_covered 8000"] and credits(last).is_empty()
  expect last.bill.due_cents == 8000 and cover(last, :port) == date("2027-04-04")
  expect waiting_work(last) == ["port J2 2027-01-10"]
  expect lines(shop.quote_bad_port("2027-09-20")) == ["port postponed 0"]
}

test "no repair of a waiting part is credited, though another part's is" {
  var shop = Shop.after("2027-01-04", sold(:screen))
  shop.enter_by_hand("2027-01-05", Repair { ..sold(:screen), fitted: none })
  shop.enter_by_hand("2027-01-06", sold(:port))
  _ = shop.report("2027-01-10", :screen, :defect)
  last = shop.quote(shop.offer_to_remove("2027-02-01", :screen))
  expect credits(last) == ["J3 port 6500"] and fates(last) == ["J3 port left_in"]
}

test "a defect that was waiting when the port was sold wasn't missed, even if it's found again" {
  var shop = Shop.with_waiting_battery()
  if each(false, true) { _ = shop.report("2027-01-15", :battery, :defect) }
  last = shop.quote(shop.offer_to_remove("2027-01-25", :port))
  expect lines(last) == ["battery covered 0"] and credits(last) == []
  expect fates(last) == ["J1 battery claimed"] and cover(last, :port) == date("2027-04-10")
  expect last.bill.due_cents == 0 and shares(last) == [8000, 0, 2500, 5500]
}

test "beside a defect that's waiting, bad work or another part can still show a mistake" {
  shop = Shop.with_waiting_battery()
  finding = each(replaced(:battery, :workmanship), replaced(:power_chip, :defect))
  expect credits(shop.quote(shop.visit("2027-01-25", [finding]))) == ["J2 port 6500"]
}

test "a defect that was put off only after the port was sold was missed, even on the same day" {
  var shop = Shop.after_first([replaced(:battery, :defect)])
  sale = shop.visit("2027-01-10", [replaced(:port, :defect)])
  _ = shop.settle(Visit { ..sale, needed: ["battery"] })
  _ = shop.report(each("2027-01-15", "2027-01-10"), :battery, :defect)
  last = shop.quote(shop.visit_with_bad_battery("2027-01-25"))
  expect lines(last) == ["battery covered 0"] and credits(last) == ["J2 port 6500"]
  expect last.bill.due_cents == -6500 and shares(last) == [14500, 0, 2500, 12000]
}
