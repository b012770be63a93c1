// A first visit starts a device's record.
import ../jobs { Fault }
import ../samples { Shop, cover, date, declined, lines, open_faults, replaced, shares, sold }
import ../visit { Visit }

test "a first visit is billed as a return with no history, and starts a warranty" {
  var shop = Shop.new()
  first = shop.settle(shop.first_visit([replaced(:port, :defect), declined(:battery, :defect)]))
  expect first.verdicts == [:new_fault] and first.bill.due_cents == 6500
  expect cover(first, :port) == date("2027-04-04") and shares(first) == [6500, 6500, 0, 0]
  expect first.record.unrepaired == [Fault { part: "battery", cause: :defect }]
  expect open_faults(first) == ["battery defect J1 2027-01-04"]
  expect lines(shop.quote_bad_port("2027-04-04")) == ["port covered 0"]
}

test "a visit has to say that it's the first just if it is, and can't then blame the shop" {
  var shop = Shop.new()
  port = replaced(:port, :defect)
  expect shop.quote(shop.visit("2027-01-04", [port])) fails :unknown_device("phone")

  blaming = shop.first_visit([port, declined(:battery, :workmanship)])
  expect shop.quote(blaming) fails :no_earlier_work("J1", "battery")

  _ = shop.settle(shop.first_visit(if each(true, false) { [port] } else { [] }))
  expect shop.quote(shop.first_visit([port])) fails :known_device("phone", "J1")
}

test "a first visit may follow other devices' jobs, but can't take the id of one" {
  shop = Shop.after("2027-06-01", sold(:port))
  visit = Visit { ..shop.first_visit([replaced(:port, :defect)]), device: "tablet" }
  expect lines(shop.quote(visit)) == ["port not_covered 6500"]
  expect shop.quote(Visit { ..visit, id: "J1" }) fails :repeated_job("J1")
}
