// What the technician reports when a device comes in.
import json { Json }
import time { Date }
import ./jobs { Cause, NewPart }
import ./money { Cents }
import ./terms { Name }

pub data Visit {
  // The id of the job that this visit becomes.
  id: Name,
  device: Name,
  date: Date,
  // Whether this visit starts the device's record.
  is_first: Bool = false,
  // What the device is doing wrong now.
  symptoms: List<Text>,
  // At most one for each part.
  findings: List<Finding>,
  // Parts whose faults are gone, or were wrongly reported. That closes a part's open fault, or if
  // it has none, ends its waiting work.
  cleared: List<Text> = [],
  // Parts whose earlier repairs were needed, even if they didn't cure the symptom.
  needed: List<Text> = [],
  // Fitted parts that can come out unharmed, with the customer's old one at hand to go back in.
  removable: List<Text> = [],
  // What's offered off the whole bill. Any more than this visit's repairs are billed is lost.
  discount_cents: Cents = 0,
}

pub data Finding {
  part: Text,
  cause: Cause,
  // None if the fault is left as it is, as when the customer turns down the price or has to wait.
  fix: Fix? = none,
}

pub data Fix {
  // The normal price, for part and labor together.
  price_cents: Cents,
  // None if the work is labor only.
  fitted: NewPart? = none,
}

pub Visit is Json
