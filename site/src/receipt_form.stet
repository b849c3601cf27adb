// The form under the grid. It's ready for the next receipt as soon as one is added.
import icons { Icon }
import ./draft_fields { DraftFields }
import ./forms { Form }
import ./line_draft { LineDraft }
import ./party
import ./sheet { Basis }

const form = Form.receipt

pub view ReceiptForm() {
  var draft = LineDraft {}
  var basis = Basis.equal
  var advice: Text? = none

  fn add() {
    (amount, payer) = @draft.finish(party.current) catch unfinished {
      return form.point_out(unfinished, edit @advice)
    }

    if not party.apply(:add_purchase(@draft.name, amount, payer, @basis)) { return }
    @draft = LineDraft { payer }

    // The new row is just above the totals.
    Window.scroll_into_view("balance-row")
    Window.focus(form.id_of(:name))
  }

  <form class="receipt-form" aria-label="New receipt" on.input={@advice = none} on.submit={add()}>
    <DraftFields
      form={form}
      draft={edit @draft}
      name_label="New receipt"
      example="Pizza, piñata, paper plates…"
      payer_label="Paid by"
    />
    <label>
      "Split"
      <select value={edit @basis}>
        <option value="equal">"Equally"</option>
        <option value="children">"By children"</option>
      </select>
    </label>
    <button class="primary"><Icon name={icons.plus}/>"Add receipt"</button>
    if @advice is some(text) { <p class="danger" role="alert">{text}</p> }
  </form>
}
