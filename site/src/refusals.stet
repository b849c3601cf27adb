// Why an edit can be refused, and what the page then says.
import ./money { Currency }
import ./sheet { max_families, max_lines, max_note_characters }

// `gone` is for a change to something that has since been removed, as by another tab.
pub type Refusal =
  | no_name
  | name_taken
  | too_many_families
  | too_many_lines
  | family_has_paid
  | family_on_record
  | same_family
  | long_note
  | over_share(family: Text, share: Int)
  | used_up
  | unsound
  | gone
  | out_of_date

pub fn Refusal.advice(self, currency: Currency) -> Text {
  match self {
    :no_name => "That needs a name."
    :name_taken => "Another family already has that name."
    :too_many_families => "A sheet has room for {max_families} families."
    :too_many_lines => "A sheet has room for {max_lines} rows."
    :family_has_paid => "This family has paid or received money. Give its rows to another family, and unmark its repayments, before you remove it."
    :family_on_record =>
      "This family is named under “Also on record”. Remove those lines before you remove it."
    :same_family => "A family can't pay itself. Choose two different families."
    :long_note => "A note has room for {max_note_characters} characters."
    :over_share(family, share) => "{family} can't be let off more in all than its share of the party, which is {currency.format(share)}. Nothing was let off."
    :used_up => "This sheet can't record any more. Start a new one."
    :unsound => "That sheet is damaged."
    :gone => "That's no longer on the sheet."
    :out_of_date =>
      "Another tab had changed the sheet, so that wasn't done. This is the sheet as it is now."
  }
}
