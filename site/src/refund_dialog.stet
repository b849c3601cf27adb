// Adds a refund to a receipt.
import ./dialogs
import ./draft_fields { DraftFields }
import ./form_dialog { FormDialog }
import ./forms { Form }
import ./line_draft { LineDraft }
import ./party
import ./sheet { Id }
import ./wording

const form = Form.refund

// A refund usually goes to whoever paid.
fn payer_of(receipt: Id?) -> Id? { party.current.receipt(try receipt)?.paid_by }

pub view RefundDialog(first: Id?) {
  var chosen = first
  var draft = LineDraft { name: wording.usual_refund_name, payer: payer_of(first) }
  var advice: Text? = none
  live left = if @chosen is some(id) { party.current.receipt(id)?.left_to_refund() } else { none }

  fn add() {
    (some(receipt), some(most)) = (@chosen, @left) else {
      @advice = "Choose the receipt that was refunded."
      return
    }

    (amount, receiver) = @draft.finish(party.current) catch unfinished {
      return form.point_out(unfinished, edit @advice)
    }

    if amount > most {
      @advice = "Only {party.currency.format(most)} of that receipt is left to refund."
    } else if party.apply(:add_refund(@draft.name, amount, receiver, receipt)) {
      dialogs.close()
    }
  }

  <FormDialog
    title="Add a refund"
    intro="It goes back to the families in the proportions that they paid."
    accept="Add the refund"
    advice={edit @advice}
    on.submit={add()}
  >
    <label>
      "Refund on"
      <select
        aria-label="Refund on"
        value={edit @chosen}
        on.change={@draft.payer = payer_of(@chosen)}
      >
        <option value="">"Choose…"</option>
        for each_receipt in party.current.receipts {
          <option value={each_receipt.id}>
            "{each_receipt.name} ({party.currency.format(each_receipt.amount)})"
          </option>
        }
      </select>
      if @left is some(cents) {
        <small>"Up to {party.currency.format(cents)} can be refunded."</small>
      }
    </label>
    <DraftFields
      form={form}
      draft={edit @draft}
      name_label="Description"
      example="Deposit back"
      payer_label="Refunded to"
    />
  </FormDialog>
}
