// Rules 1 and 6. What a warranty covers, and how long it lasts.
import ../jobs { Repair }
import ../repairs { reopen }
import ../samples {
  Shop, amounts_due, comeback, cover, credits, date, day, declined, fates, job, lines, open_faults,
  port_labor, replaced, settle, shop_terms, sold,
}
import ../visit { Finding, Visit }

// Returns each part with the days that are left of the shop's warranty and of the supplier's.
fn days_left(on: Int, findings: [Finding]) -> List<(Text, Int?, Int?)> {
  settle(comeback("J2", on, findings)).warranties.map(warranty => {
    (warranty.part, warranty.days_left, warranty.supplier_days_left)
  })
}

test "warranty work is free, however often it's needed" {
  battery = replaced(:battery, :defect)
  expect settle(comeback("J2", 21, [battery])).verdicts == [:warranty]
  expect amounts_due([comeback("J2", 21, [battery]), comeback("J3", 40, [battery])]) == [0, 0]
}

test "of two covered repairs of a part, free work redoes the later" {
  past = [job("J1", 0, [sold(:port, "drains")]), job("J2", 5, [port_labor("no_charge")])]
  free = reopen(shop_terms(), past, comeback("J3", 10, [replaced(:port, :defect)]))
  expect free.record.repairs[0].redoes == "J2"
}

test "a double charge that was entered by hand isn't refunded when the part fails" {
  last = Shop.after_two_paid_ports().quote_bad_port("2027-01-25")
  expect lines(last) == ["port covered 0"] and credits(last) == [] and last.bill.due_cents == 0
  expect fates(last) == ["J2 port claimed"] and last.split.supplier_cents == 2000
  expect cover(last, :port) == date("2027-04-10")
}

test "once a credit has ended the last warranty, a part that the shop broke is paid for" {
  var shop = Shop.after_first([replaced(:port, :defect)])
  visit = Visit { ..shop.visit("2027-01-10", [declined(:battery, :defect)]), removable: ["port"] }
  expect credits(shop.settle(visit)) == ["J1 port 6500"]

  last = shop.settle(shop.visit_with_no_picture("2027-01-11", replaced(:screen, :workmanship)))
  expect lines(last) == ["screen not_covered 12000"] and last.bill.due_cents == 12000
  expect cover(last, :screen) == date("2027-04-11")
  expect open_faults(last) == ["battery defect J2 2027-01-10"]
}

test "a new repair's warranty is written into its record" {
  record = settle(comeback("J2", 21, [replaced(:port, :defect)])).record
  expect record.repairs[0].covered_until == day(111)
}

test "a warranty may end on its job's date" {
  shop = Shop.after("2027-01-04", Repair { ..sold(:port), covered_until: date("2027-01-04") })
  last = shop.quote_bad_port("2027-01-25")
  expect last.verdicts == [:new_fault] and last.bill.due_cents == 4500
}

test "warranties count down to their last day, and then end" {
  expect days_left(21, []) == [("battery", 159, 344)]
  expect days_left(180, []) == [("battery", 0, 185)]
  expect days_left(181, []) == [("battery", none, 184)]
  expect days_left(366, []) == [("battery", none, none)]
}

test "a free replacement keeps the old warranty, and a paid one starts its own" {
  expect days_left(21, [replaced(:battery, :defect)]) == [("battery", 159, 365)]
  expect days_left(170, [replaced(:battery, :defect)]) == [("battery", 30, 365)]
  expect days_left(21, [replaced(:battery, :damage)]) == [("battery", 180, 365)]
}

test "a credited part loses the shop's warranty, and a part that the shop broke gains one" {
  expect days_left(21, [replaced(:port, :defect)]) == [("battery", none, 344), ("port", 90, 365)]
  expect days_left(21, [replaced(:screen, :workmanship, price_cents: 9000)])
    == [("battery", 159, 344), ("screen", 30, 365)]
}
