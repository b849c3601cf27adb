// A cost sheet for a party that several families pay for.
import ./balances_panel { BalancesPanel }
import ./grid { Grid }
import ./masthead { Bunting, Masthead }

view Page() {
  <div>
    <Bunting/>
    <main>
      <Masthead/>
      <section class="panel" aria-label="Receipts"><Grid/></section>
      <BalancesPanel/>
    </main>
  </div>
}
