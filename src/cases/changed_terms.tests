// Rule 6. A settled return fixes each warranty's end, so later terms don't move it.
import ../jobs { Repair }
import ../samples { Shop, cover, date, replaced, shares, sold }

fn Shop.find_no_fault(edit self, on: Str) { _ = @settle(@visit(on, [])) }

test "shorter terms don't take back a warranty that a settled statement showed" {
  var shop = Shop.after("2027-01-04", sold(:port))
  expect cover(shop.settle(shop.visit("2027-01-25", [])), :port) == date("2027-04-04")

  shop.terms.parts["port"].warranty_days = 30
  last = shop.quote_bad_port("2027-04-04")
  expect last.verdicts == [:warranty] and last.bill.due_cents == 0
  expect shares(last) == [6500, 0, 2000, 4500]
}

test "a warranty that was only quoted follows the terms" {
  var shop = Shop.after("2027-01-04", sold(:port))
  expect shop.port_cover("2027-01-25") == date("2027-04-04")

  shop.terms.parts["port"].warranty_days = 30
  last = shop.quote_bad_port("2027-04-04")
  expect last.verdicts == [:new_fault] and last.bill.due_cents == 4500
}

test "longer terms don't lengthen a fixed warranty, even one that had ended when it was fixed" {
  var shop = Shop.after("2027-01-04", sold(:port))
  shop.find_no_fault(each("2027-01-25", "2027-04-05"))
  shop.terms.parts["port"].warranty_days = 180
  last = shop.quote_bad_port("2027-04-05")
  expect last.verdicts == [:new_fault] and last.bill.due_cents == 4500
}

test "a second return leaves a fixed end alone, even under terms that outrun the calendar" {
  var shop = Shop.after("2027-01-04", sold(:port))
  shop.find_no_fault("2027-01-04")
  shop.terms.parts["port"].warranty_days = each(0, 180, Int.max_value())
  shop.find_no_fault("2027-01-25")
  expect shop.port_cover("2027-01-26") == date("2027-04-04")
}

test "the end of free work that was entered by hand is fixed too" {
  var shop = Shop.after("2027-01-04", sold(:port))
  shop.enter_by_hand("2027-04-01", Repair { ..sold(:port), paid_cents: 0, redoes: "J1" })
  shop.find_no_fault("2027-04-02")
  shop.terms.rework_days = each(0, 90)
  expect shop.port_cover("2027-04-03") == date("2027-05-01")
}

test "a job that's entered late follows the terms until the next return, whatever its date" {
  var shop = Shop.after("2027-01-04", sold(:battery))
  shop.find_no_fault("2027-01-25")
  shop.enter_by_hand("2027-01-05", sold(:port))
  shop.terms.parts["port"].warranty_days = 30
  shop.find_no_fault("2027-01-26")
  shop.terms.parts["port"].warranty_days = 180
  expect shop.port_cover("2027-01-27") == date("2027-02-04")
}

test "free work lengthens a fixed warranty, and a credit ends it" {
  var shop = Shop.after("2027-01-04", sold(:port))
  shop.find_no_fault("2027-01-25")
  _ = shop.settle(shop.visit("2027-04-01", [replaced(:port, :defect)]))
  expect shop.port_cover("2027-04-02") == date("2027-05-01")

  _ = shop.settle(shop.visit("2027-04-02", [replaced(:battery, :defect)]))
  expect shop.port_cover("2027-04-02") is none
}

test "a date that's written in by hand can lengthen a fixed warranty, but not shorten it" {
  (written, last_day) = each(("2027-02-01", "2027-04-04"), ("2027-06-01", "2027-06-01"))
  var shop = Shop.after("2027-01-04", sold(:port))
  shop.find_no_fault("2027-01-25")
  shop.jobs[0].repairs[0].covered_until = date(written)
  expect shop.port_cover("2027-01-26") == date(last_day)
}
