import ./samples { day, shop_terms }

test "the table says which parts can cause a symptom" {
  expect shop_terms().can_cause("port", "no_charge")
  expect not shop_terms().can_cause("screen", "no_charge")
}

test "a paid repair gets its part's warranty, and free work gets the rework days" {
  expect shop_terms().warranty_end("battery", day(3), is_rework: false) == day(183)
  expect shop_terms().warranty_end("battery", day(3), is_rework: true) == day(33)
}

test "a warranty that ends beyond the calendar is refused" {
  terms = Terms { ..shop_terms(), rework_days: Int.max_value() }
  expect terms.warranty_end("port", day(0), is_rework: true) fails :warranty_too_long("port")
}

test "a name that the terms don't have is refused" {
  var terms = shop_terms()
  terms.check()
  expect terms.supplier("acne") fails :unknown_supplier("acne")
  expect terms.check_symptoms(["drains", "hums"]) fails :unknown_symptom("hums")

  terms.symptoms["hums"] = ["speaker"]
  expect terms.check() fails :unknown_part("speaker")
}
