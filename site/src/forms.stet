// What the four forms share: their fields' ids, and how they point out what's unfinished.

pub table Form | prefix: Literal {
  receipt      | "new-receipt"
  refund       | "new-refund"
  delivery     | "new-delivery"
  payment      | "payment"
}

pub type Field = name | amount | payer | from | to | note

pub fn Form.id_of(self, field: Field) -> HtmlName { "{@prefix}-{field.name}" }

// The field that needs attention, and what to say about it.
pub data Unfinished { field: Field, advice: Text }

// Shows the advice, and moves the focus to its field.
pub fn Form.point_out(self, unfinished: Unfinished, edit advice: Text?) {
  advice = unfinished.advice
  Window.focus(@id_of(unfinished.field))
}
