// The repayments that settle everything, to tick off as they're made.
import icons { Icon }
import widgets/menus { Menu, MenuItem }
import ./badge { Badge }
import ./copying
import ./dealing_list { DealingList }
import ./dialogs
import ./party
import ./payment_draft { PaymentDraft }
import ./sheet { Id, Repayment, column_of }
import ./summary { Step }

const confetti_count = 24

pub view SettlePanel() {
  live steps = summary.checklist(party.books, party.current)
  live small = summary.small_repayments(@steps)
  live caveat = summary.caveat(party.books)

  <section class="panel settle" aria-labelledby="settle-title" tabindex="-1">
    <header>
      <h2 id="settle-title">"Settle up"</h2>
      <span class="total">"{party.currency.format(party.books.total())} in all"</span>
    </header>
    if @caveat is some(warning) { <p class="alert warning">{warning}</p> }
    <p class="lead" role="status">{summary.lead(party.books)}</p>
    if not @steps.is_empty() {
      <ul tabindex="-1">
        for i, step in @steps key summary.box_key(@steps, i) {
          <StepRow step={step} is_locked={summary.is_locked(@steps, i)}/>
        }
      </ul>
    }
    // These are under the list, so that no box moves when they appear.
    if any i in 0..@steps.size { summary.is_locked(@steps, i) } {
      <small class="muted">
        "Where two ticked repayments are alike, untick the lower one first."
      </small>
    }
    if not @small.is_empty() {
      <button on.click={party.apply(:let_off(@small))}>
        "Let off all under {party.currency.format(summary.small_sum)}"
      </button>
    }
    <DealingList/>
    if party.books.plan.is_empty() and party.current.record_count() > 0 and @caveat is none {
      <Confetti/>
    }
    <button
      class="copy"
      on.click={copying.copy_text(
        summary.message(party.books, party.current),
        "Copied. Paste it in the group chat.",
      )}
    >
      <Icon name={icons.message_circle}/>"Copy for the group chat"
    </button>
  </section>
}

view StepRow(step: Step, is_locked: Bool) {
  <li>
    <label class.paid={step.is_paid}>
      <input
        type="checkbox"
        aria-label={summary.describe(step.repayment, party.current)}
        checked={step.is_paid}
        disabled={is_locked}
        on.change={party.apply(step.mark(checked, party.books))}
      />
      <span class="who">
        <Named id={step.repayment.from}/>
        <span class="muted">" pays "</span>
        <Named id={step.repayment.to}/>
      </span>
      " "
      <b class="sum">{party.currency.format(step.repayment.amount)}</b>
    </label>
    if not step.is_paid { <RepaymentMenu open={step.repayment}/> }
  </li>
}

view RepaymentMenu(open: Repayment) {
  <Menu class="ghost icon small" aria-label="{summary.describe(open, party.current)}: More">
    view label() { <Icon name={icons.ellipsis}/> }
    <MenuItem on.click={dialogs.open(:payment(PaymentDraft.of(open, party.currency)))}>
      "Paid another sum…"
    </MenuItem>
    <MenuItem on.click={party.apply(:let_off([open]))}>"Let off"</MenuItem>
  </Menu>
}

view Named(id: Id) {
  column = column_of(party.families, id) else return
  name = party.families[column].name

  <span class="named"><Badge name={name} column={column}/><span>{name}</span></span>
}

view Confetti() {
  <div class="confetti" aria-hidden="true">
    for piece in 0..confetti_count {
      <i
        data-color={badge.color_of(piece)}
        style.left="{piece * 100 / confetti_count + 2}%"
        style.animation-delay="{piece * 7 % 11 * 70}ms"
      ></i>
    }
  </div>
}
