// A cost sheet for a party that several families pay for.
import widgets/toasts
import widgets/tooltips
import ./balances_panel { BalancesPanel }
import ./delivery_dialog { BroughtDialog, DeliveryDialog }
import ./dialogs
import ./masthead { Bunting, Masthead }
import ./party
import ./refund_dialog { RefundDialog }
import ./settle_panel { SettlePanel }
import ./sheet_panel { SheetPanel }

view Page() {
  <div on.keydown={if not event.in_text_field { party.hear_undo_keys(event) }}>
    <Bunting/>
    <main>
      <Masthead/>
      <SheetPanel/>
      <div class="results">
        <SettlePanel/>
        <BalancesPanel/>
      </div>
    </main>
    <OpenDialog/>
    <toasts.ToastList/>
    <tooltips.Tooltips/>
  </div>
}

view OpenDialog() {
  shown = dialogs.shown else return

  match shown {
    :refund(of) => <RefundDialog first={of}/>
    :delivery(of) => <DeliveryDialog first={of}/>
    :brought(by) => <BroughtDialog delivery={by}/>
  }
}
