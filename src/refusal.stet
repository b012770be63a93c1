// The reasons that the library refuses its input. It never guesses at a name that it doesn't know,
// because a misspelled part or symptom would otherwise be billed as a new fault.

pub type Refusal =
  | unknown_part(Text)
  | unknown_symptom(Text)
  | unknown_supplier(Text)
  | warranty_too_long(part: Text)

Refusal is Shown {
  fn text(self) -> Text {
    match self {
      :unknown_part(part) => "the terms have no part called {part}"
      :unknown_symptom(symptom) => "the terms have no symptom called {symptom}"
      :unknown_supplier(supplier) => "the terms have no supplier called {supplier}"
      :warranty_too_long(part) => "the warranty on {part} would end after the year 9999"
    }
  }
}
