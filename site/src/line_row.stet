// One row of the grid, for a purchase, a delivery charge or a refund.
import icons { Icon }
import ./lines { Line }
import ./party
import ./share_cell { ShareCell }
import ./wording

pub view LineRow(line: Line) {
  <tr class="line" class.refund={line.is_refund()} class.left-out={line.problem() is not none}>
    <td>
      <div class="line-name">
        <LineIcon line={line}/>
        <div>
          <b>{line.name}</b>
          <small>{wording.caption(line, party.current)}</small>
        </div>
      </div>
    </td>
    <td class="numeric" data-label="Amount">{party.currency.format(line.amount)}</td>
    <td data-label="Paid by">
      {party.families.first_where(family => family.id == line.payer_id)?.name else ""}
    </td>
    for column, family in party.families {
      <ShareCell line={line} family={family} column={column}/>
    }
    <td class="line-menu"></td>
  </tr>
  if line.problem() is some(problem) {
    <tr class="problem">
      <td colspan={party.families.size + 4}>
        <p role="alert"><b>"Not counted. "</b>{wording.advice(problem, party.currency)}</p>
      </td>
    </tr>
  }
}

view LineIcon(line: Line) {
  match line.source {
    :receipt(:purchase(_)) => <Icon name={icons.receipt_text}/>
    :receipt(:delivery(_)) => <Icon name={icons.truck}/>
    :refund(_) => <Icon name={icons.corner_down_right}/>
  }
}
