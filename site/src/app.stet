// A cost sheet for a party that several families pay for.
import widgets/toasts
import widgets/tooltips
import ./balances_panel { BalancesPanel }
import ./changes
import ./delivery_dialog { BroughtDialog, DeliveryDialog }
import ./dialogs
import ./families_dialog { FamiliesDialog }
import ./masthead { Bunting, Masthead }
import ./party
import ./payment_dialog { PaymentDialog }
import ./refund_dialog { RefundDialog }
import ./settle_panel { SettlePanel }
import ./sheet_panel { SheetPanel }
import ./starting_over { ReplaceDialog }
import ./undo_keys

// Whatever is saved, even by Undo, is a change to the sheet that this tab was showing.
claim never uses Storage.set except [party.save]
claim never uses changes.apply except [changes.apply_if_seen]

view Page() {
  <div on.keydown={undo_keys.hear(event)}>
    <Bunting/>
    <main>
      <Masthead/>
      if party.is_unreadable {
        <p class="alert warning" role="alert">
          "The sheet that this browser saved couldn't be read, so this is the example."
        </p>
      }
      <SheetPanel/>
      if not party.current.receipts.is_empty() or party.current.record_count() > 0 {
        <div class="results">
          <SettlePanel/>
          <BalancesPanel/>
        </div>
      }
    </main>
    <OpenDialog/>
    <ReplaceDialog/>
    <toasts.ToastList/>
    <tooltips.Tooltips/>
  </div>
}

view OpenDialog() {
  shown = dialogs.shown else return

  match shown {
    :families => <FamiliesDialog/>
    :refund(of) => <RefundDialog first={of}/>
    :delivery(of) => <DeliveryDialog first={of}/>
    :brought(by) => <BroughtDialog delivery={by}/>
    :payment(draft) => <PaymentDialog first={draft}/>
  }
}
