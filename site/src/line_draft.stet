// What every form for a new line asks for, as it's being filled in.
import unicode
import ./forms { Unfinished }
import ./money { Price }
import ./sheet { Id, Sheet }
import ./wording

pub data LineDraft { name: Text = "", amount: Text = "", payer: Id? = none }

// Returns the amount and the payer, or fails with the first thing that's missing.
pub fn LineDraft.finish(self, sheet: Sheet) -> (Price, Id) fails Unfinished {
  if unicode.trim(@name).is_empty() {
    fail Unfinished { field: :name, advice: "Say what it was for." }
  }

  price = money.read_price(@amount)
    else fail Unfinished { field: :amount, advice: wording.price_advice }
  if @payer is some(id) and sheet.family(id) is not none { return (price, id) }
  fail Unfinished { field: :payer, advice: "Choose a family." }
}
