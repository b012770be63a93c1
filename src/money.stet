// Amounts are whole cents in one currency. Nothing is ever divided, so nothing is rounded.
import ./refusal { Refusal }

pub type Cents = Int where it >= 0, "can't be negative"

pub fn add_up<T>(items: [T], amount: pure fn(T) -> Cents) -> Cents {
  claim succeeds == (items.sum(item => amount(item)) <= Int.max_value())
  claim if succeeds { result == items.sum(item => amount(item)) }

  var total: Cents = 0
  for item in items { total = plus(total, amount(item)) }
  total
}

pub fn plus(a: Cents, b: Cents) -> Cents { a.checked_add(b) else fail Refusal.too_large }
