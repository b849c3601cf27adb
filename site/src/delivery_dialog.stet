// Adds a delivery charge, or changes what one brought.
import ./dialogs
import ./draft_fields { DraftFields }
import ./form_dialog { FormDialog }
import ./line_draft { LineDraft }
import ./party
import ./sheet { Id }

const intro = "The charge is spread in proportion to each family's share of what was delivered."
const nothing_ticked = "Tick at least one thing that it brought."

pub view DeliveryDialog(first: Id?) {
  var brought: List<Id> = if first is some(id) { [id] } else { [] }
  var draft = LineDraft {
    name: "Delivery",
    payer: first.map(id => party.current.receipt(id)?.paid_by) else none,
  }

  var advice: Text? = none

  fn add() {
    if @brought.is_empty() {
      @advice = nothing_ticked
      return
    }

    (amount, payer) = @draft.finish(party.current) catch unfinished {
      @advice = unfinished.advice
      Window.focus("new-delivery-{unfinished.field}")
      return
    }

    if party.apply(:add_delivery(@draft.name, amount, payer, @brought, :by_goods)) {
      dialogs.close()
    }
  }

  <FormDialog
    title="Add a delivery charge"
    intro={intro}
    accept="Add the charge"
    advice={edit @advice}
    on.submit={add()}
  >
    <Goods brought={edit @brought}/>
    <DraftFields
      form="delivery"
      draft={edit @draft}
      name_label="Description"
      example="Party shop delivery"
      payer_label="Paid by"
    />
  </FormDialog>
}

pub view BroughtDialog(delivery: Id) {
  var brought: List<Id> = if party.current.receipt(delivery)?.kind is some(:delivery(ids)) {
    ids
  } else {
    []
  }

  var advice: Text? = none

  fn save() {
    if @brought.is_empty() {
      @advice = nothing_ticked
    } else if party.apply(:set_brought(delivery, @brought)) {
      dialogs.close()
    }
  }

  <FormDialog
    title="Change a delivery"
    intro={intro}
    accept="Save"
    advice={edit @advice}
    on.submit={save()}
  >
    <Goods brought={edit @brought}/>
  </FormDialog>
}

view Goods(edit brought: List<Id>) {
  <fieldset class="goods">
    <legend>"What it brought"</legend>
    for purchase in party.current.purchases() {
      <label>
        <input
          type="checkbox"
          checked={@brought.has(purchase.id)}
          on.change={
            if checked {
              @brought.push(purchase.id)
            } else {
              @brought.retain(id => id != purchase.id)
            }
          }
        />
        "{purchase.name} ({party.currency.format(purchase.amount)})"
      </label>
    }
  </fieldset>
}
