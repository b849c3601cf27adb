// Records a payment of any sum, from one family to another.
import ./dialogs
import ./family_options { FamilyOptions }
import ./form_dialog { FormDialog }
import ./form_field { FormField }
import ./forms { Form }
import ./inline_field
import ./party
import ./payment_draft { PaymentDraft }
import ./sheet { Id }

const form = Form.payment

pub view PaymentDialog(first: PaymentDraft) {
  var draft = first
  var advice: Text? = none
  live needs_warning = @draft.needs_warning(party.books, party.current)

  // A form that comes filled in is for another sum, so typing replaces the one that's there.
  task choose_amount {
    if not first.amount.is_empty() { inline_field.select_number("{form.id_of(:amount)}") }
  }

  fn record() {
    payment = @draft.finish(party.current) catch unfinished {
      return form.point_out(unfinished, edit @advice)
    }

    if party.apply(:record_payment(payment)) { dialogs.close() }
  }

  <FormDialog
    title="Record a payment"
    intro="Any sum that one family has handed to another, such as a deposit."
    accept="Record the payment"
    advice={edit @advice}
    on.submit={record()}
  >
    <FamilyField id={form.id_of(:from)} label="Who paid" chosen={edit @draft.from}/>
    <FamilyField id={form.id_of(:to)} label="Who was paid" chosen={edit @draft.to}/>
    <label>
      "How much"
      <FormField
        id={form.id_of(:amount)}
        inputmode="decimal"
        placeholder={party.currency.format(0)}
        text={edit @draft.amount}
      />
    </label>
    <label>
      "Note (optional)"
      <FormField id={form.id_of(:note)} text={edit @draft.note}/>
    </label>
    if @needs_warning {
      <p class="alert warning" role="alert">"This will change other repayments."</p>
    }
  </FormDialog>
}

view FamilyField(id: HtmlName, label: Str, edit chosen: Id?) {
  <label>
    {label}
    <select id={id} value={edit @chosen}>
      <option value="">"Choose…"</option>
      <FamilyOptions/>
    </select>
  </label>
}
