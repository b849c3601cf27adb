// The repayments that settle everything, to tick off as they're made.
import icons { Icon }
import widgets/menus { Menu, MenuItem }
import ./badge { Badge }
import ./copying
import ./dealing_list { DealingList }
import ./dialogs
import ./party
import ./payment_draft { PaymentDraft }
import ./sheet { Id, Repayment, column_of }
import ./summary { Checkbox }

const confetti_count = 24

pub view SettlePanel() {
  live boxes = summary.checklist(party.books, party.current)
  live small = summary.small_repayments(@boxes)
  live caveat = summary.caveat(party.books)

  <section class="panel settle" aria-labelledby="settle-title" tabindex="-1">
    <header>
      <h2 id="settle-title">"Settle up"</h2>
      <span class="total">"{party.currency.format(party.books.total())} in all"</span>
    </header>
    if @caveat is some(warning) { <p class="alert warning">{warning}</p> }
    <p class="lead" role="status">{summary.lead(party.books)}</p>
    if not @boxes.is_empty() {
      <ul tabindex="-1">
        for i, box in @boxes key summary.box_key(@boxes, i) {
          <CheckboxRow box={box} is_locked={summary.is_locked(@boxes, i)}/>
        }
      </ul>
    }
    // These are under the list, so that no box moves when they appear.
    if any i in 0..@boxes.size { summary.is_locked(@boxes, i) } {
      <small class="muted">
        "Where two ticked repayments are alike, untick the lower one first."
      </small>
    }
    if not @small.is_empty() {
      <button on.click={party.apply(:let_off(@small))}>
        "Let off all under {party.currency.format(summary.small_sum)}"
      </button>
    }
    <DealingList/>
    if party.books.plan.is_empty() and party.current.record_count() > 0 and @caveat is none {
      <Confetti/>
    }
    <button
      class="copy"
      on.click={copying.copy_text(
        summary.message(party.books, party.current),
        "Copied. Paste it in the group chat.",
      )}
    >
      <Icon name={icons.message_circle}/>"Copy for the group chat"
    </button>
  </section>
}

view CheckboxRow(box: Checkbox, is_locked: Bool) {
  <li>
    <label class.paid={box.is_ticked}>
      <input
        type="checkbox"
        aria-label={summary.describe(box.repayment, party.current)}
        checked={box.is_ticked}
        disabled={is_locked}
        on.change={party.apply(box.change_to(checked, party.books))}
      />
      <span class="who">
        <Named id={box.repayment.from}/>
        <span class="muted">" pays "</span>
        <Named id={box.repayment.to}/>
      </span>
      " "
      <b class="sum">{party.currency.format(box.repayment.amount)}</b>
    </label>
    if not box.is_ticked { <RepaymentMenu open={box.repayment}/> }
  </li>
}

view RepaymentMenu(open: Repayment) {
  <Menu class="ghost icon small" aria-label="{summary.describe(open, party.current)}: More">
    view label() { <Icon name={icons.ellipsis}/> }
    <MenuItem on.click={dialogs.open(:payment(PaymentDraft.of(open, party.currency)))}>
      "Paid another sum…"
    </MenuItem>
    <MenuItem on.click={party.apply(:let_off([open]))}>"Let off"</MenuItem>
  </Menu>
}

view Named(id: Id) {
  column = column_of(party.families, id) else return
  name = party.families[column].name

  <span class="named"><Badge name={name} column={column}/><span>{name}</span></span>
}

view Confetti() {
  <div class="confetti" aria-hidden="true">
    for piece in 0..confetti_count {
      <i
        data-color={badge.color_of(piece)}
        style.left="{piece * 100 / confetti_count + 2}%"
        style.animation-delay="{piece * 7 % 11 * 70}ms"
      ></i>
    }
  </div>
}
