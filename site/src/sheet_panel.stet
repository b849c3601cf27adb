// The grid, with the buttons above it and the form below it that add to it.
import icons { Icon }
import ./cell_bar { CellBar }
import ./dialogs
import ./grid { Grid }
import ./party
import ./payment_draft { PaymentDraft }
import ./receipt_form { ReceiptForm }

pub view SheetPanel() {
  <section class="panel" aria-labelledby="sheet-title">
    <header>
      <h2 id="sheet-title">"Who shares what"</h2>
      <button class="small" on.click={dialogs.open(:families)}>
        <Icon name={icons.users}/>"Families"
      </button>
      <button
        class="small"
        disabled={party.current.purchases().is_empty()}
        on.click={dialogs.open(:delivery(none))}
      >
        <Icon name={icons.truck}/>"Add delivery"
      </button>
      <button
        class="small"
        disabled={party.current.receipts.is_empty()}
        on.click={dialogs.open(:refund(none))}
      >
        <Icon name={icons.rotate_ccw}/>"Add refund"
      </button>
      <button
        class="small"
        disabled={party.families.size < 2}
        on.click={dialogs.open(:payment(PaymentDraft {}))}
      >
        <Icon name={icons.hand_coins}/>"Record a payment"
      </button>
    </header>
    if party.families.is_empty() {
      <div class="empty">
        <Icon name={icons.party_popper}/>
        <p>"Begin with the families who are throwing the party."</p>
        <button class="primary" on.click={dialogs.open(:families)}>"Add the families"</button>
      </div>
    } else {
      <Grid/>
      if not party.current.receipts.is_empty() { <CellBar/> }
      <ReceiptForm/>
    }
  </section>
}
