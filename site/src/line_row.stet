// One row of the grid, for a purchase, a delivery charge or a refund.
import icons { Icon }
import ./cursor
import ./family_options { FamilyOptions }
import ./inline_field { InlineField, Objection }
import ./line_menu { LineMenu }
import ./lines { Line }
import ./money { Price }
import ./party
import ./share_cell { ShareCell }
import ./wording

pub view LineRow(line: Line) {
  <tr
    class="line"
    class.refund={line.is_refund()}
    class.left-out={line.problem() is not none}
    style.--longest-sum="{longest_sum(line)}"
  >
    <td>
      <div class="line-name">
        <LineIcon line={line}/>
        <div>
          <NameField line={line}/>
          <b class="on-paper">{line.name}</b>
          <SmallPrint line={line}/>
        </div>
      </div>
    </td>
    <td class="numeric line-amount" data-label="Amount">
      <AmountField line={line}/>
      <span class="on-paper">{party.currency.format(line.amount)}</span>
    </td>
    <td class="line-payer" data-label={payer_label(line)}>
      <select
        class="inline-field"
        aria-label="{line.name}: {payer_label(line)}"
        value={line.payer_id}
        on.focus={cursor.reveal_payers()}
        on.change={party.apply(:edit_line(line.id, :payer(value)))}
      >
        <FamilyOptions/>
      </select>
      if party.current.family(line.payer_id) is some(payer) {
        <span class="on-paper">"{payer_label(line)} {payer.name}"</span>
      }
    </td>
    for column, family in party.families {
      <ShareCell line={line} family={family} column={column}/>
    }
    <td class="line-menu"><LineMenu line={line}/></td>
  </tr>
  if line.problem() is some(problem) {
    <tr class="problem">
      <td colspan={party.families.size + 4}>
        <p role="alert"><b>"Not counted. "</b>{wording.advice(problem, party.currency)}</p>
      </td>
    </tr>
  }
}

// How many characters the longest sum in a family's cell has.
fn longest_sum(line: Line) -> Size {
  cents = line.largest_part()
  party.currency.format(if line.is_refund() { -cents } else { cents }).char_count()
}

fn payer_label(line: Line) -> Str {
  if line.is_refund() { "Refunded to" } else { "Paid by" }
}

// The styles cut each of its pieces short by itself, so a long start can't hide the ending.
view SmallPrint(line: Line) {
  caption = wording.caption(line, party.current)

  <small title={caption.whole()}>
    if caption.ending is some(ending) {
      <span>{caption.start}</span> " " <span>{ending}</span>
    } else {
      {caption.start}
    }
  </small>
}

view NameField(line: Line) {
  <InlineField
    id="name-{line.id}"
    label="{line.name}: Name"
    text={line.name}
    read={inline_field.any_text}
    on.commit={party.apply(:edit_line(line.id, :name(value)))}
    on.move={move_from(line, value, "name")}
  />
}

view AmountField(line: Line) {
  <InlineField
    id="amount-{line.id}"
    label="{line.name}: Amount"
    inputmode="decimal"
    text={party.currency.format(line.amount)}
    read={read_amount}
    on.commit={party.apply(:edit_line(line.id, :amount(value)))}
    on.move={move_from(line, value, "amount")}
  />
}

fn read_amount(typed: Str) -> Price fails Objection {
  money.read_price(typed) else fail Objection { advice: wording.price_advice }
}

fn move_from(line: Line, rows: Int, field: Str) {
  row = party.books.lines.find_where(other => other.id == line.id) else return
  if party.books.lines.get(row + rows) is some(next) {
    cursor.focus_in_row(next.id, "{field}-{next.id}")
  }
}

view LineIcon(line: Line) {
  match line.source {
    :purchase(_) => <Icon name={icons.receipt_text}/>
    :delivery(_, _) => <Icon name={icons.truck}/>
    :refund(_, _) => <Icon name={icons.corner_down_right}/>
  }
}
