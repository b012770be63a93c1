// Rule 4. Who bears the job's value.
import ./samples { cheaper_battery, comeback, replaced, settle, shares }

test "each kind of return falls on the right party" {
  expect shares(settle(comeback("J2", 21, [cheaper_battery()]))) == [8000, 0, 2500, 5500]
  expect shares(settle(comeback("J2", 21, [replaced(:battery, :workmanship)])))
    == [8000, 0, 0, 8000]
  expect shares(settle(comeback("J2", 21, [replaced(:port, :defect)]))) == [14500, 6500, 0, 8000]
  expect shares(settle(comeback("J2", 21, [replaced(:screen, :damage)]))) == [12000, 12000, 0, 0]
  expect shares(settle(comeback("J2", 200, [cheaper_battery()]))) == [8000, 5500, 2500, 0]
}

test "the shop keeps what a supplier pays beyond the repair's price" {
  expect shares(settle(comeback("J2", 21, [cheaper_battery(price_cents: 2000)])))
    == [2000, 0, 2500, -500]
}
