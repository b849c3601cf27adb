// Adds a delivery charge, or changes what one brought.
import ./dialogs
import ./draft_fields { DraftFields }
import ./form_dialog { FormDialog }
import ./forms { Form }
import ./line_draft { LineDraft }
import ./party
import ./sheet { Id, Spread }
import ./wording

const form = Form.delivery
const intro = "The charge is split by each family's share of the goods, or else equally. A family that's exempt from all of the goods pays none of it."
const nothing_ticked = "Tick at least one thing that it brought."

pub view DeliveryDialog(first: Id?) {
  var brought: List<Id> = if first is some(id) { [id] } else { [] }
  var draft = LineDraft {
    name: "Delivery",
    payer: first.map(id => party.current.receipt(id)?.paid_by) else none,
  }

  var spread = Spread.by_goods
  var advice: Text? = none

  fn add() {
    if @brought.is_empty() {
      @advice = nothing_ticked
      return
    }

    (amount, payer) = @draft.finish(party.current) catch unfinished {
      return form.point_out(unfinished, edit @advice)
    }

    if party.apply(:add_delivery(@draft.name, amount, payer, @brought, @spread)) { dialogs.close() }
  }

  <FormDialog
    title="Add a delivery charge"
    intro={intro}
    accept="Add the charge"
    advice={edit @advice}
    on.submit={add()}
  >
    <Goods brought={edit @brought}/>
    <DraftFields
      form={form}
      draft={edit @draft}
      name_label="Description"
      example="Party shop delivery"
      payer_label="Paid by"
    />
    <fieldset>
      <legend>"How it's split"</legend>
      for choice in Spread.all {
        <label>
          <input
            type="radio"
            name="spread"
            checked={choice == @spread}
            on.change={@spread = choice}
          />
          {wording.spread_name(choice)}
        </label>
      }
    </fieldset>
  </FormDialog>
}

pub view BroughtDialog(delivery: Id) {
  var brought: List<Id> = if party.current.receipt(delivery)?.kind is some(:delivery(ids)) {
    ids
  } else {
    []
  }

  var advice: Text? = none

  fn save() {
    if @brought.is_empty() {
      @advice = nothing_ticked
    } else if party.apply(:set_brought(delivery, @brought)) {
      dialogs.close()
    }
  }

  <FormDialog
    title="Change a delivery"
    intro={intro}
    accept="Save"
    advice={edit @advice}
    on.submit={save()}
  >
    <Goods brought={edit @brought}/>
  </FormDialog>
}

view Goods(edit brought: List<Id>) {
  <fieldset class="goods">
    <legend>"What it brought"</legend>
    for purchase in party.current.purchases() {
      <label>
        <input
          type="checkbox"
          checked={@brought.has(purchase.id)}
          on.change={
            if checked {
              @brought.push(purchase.id)
            } else {
              @brought.retain(id => id != purchase.id)
            }
          }
        />
        "{purchase.name} ({party.currency.format(purchase.amount)})"
      </label>
    }
  </fieldset>
}
