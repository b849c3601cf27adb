// A cost sheet for a party that several families pay for.
import widgets/toasts
import widgets/tooltips
import ./party
import ./receipt_form { ReceiptForm }
import ./settle_panel { SettlePanel }
import ./balances_panel { BalancesPanel }
import ./cell_bar { CellBar }
import ./grid { Grid }
import ./masthead { Bunting, Masthead }

view Page() {
  <div on.keydown={if not event.in_text_field { party.hear_undo_keys(event) }}>
    <Bunting/>
    <main>
      <Masthead/>
      <section class="panel" aria-label="Receipts">
        <Grid/>
        <CellBar/>
        <ReceiptForm/>
      </section>
      <div class="results">
        <SettlePanel/>
        <BalancesPanel/>
      </div>
    </main>
    <toasts.ToastList/>
    <tooltips.Tooltips/>
  </div>
}
