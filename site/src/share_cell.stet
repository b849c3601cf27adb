// Where a line meets a family: what was typed there, and the share that it comes to.
import ./badge
import ./cell_kinds { kind_of }
import ./cell_text
import ./cells { Cell }
import ./cursor { Spot }
import ./inline_field { InlineField, Objection }
import ./lines { Line }
import ./money { Currency }
import ./party
import ./sheet { Family, Split }
import ./wording

pub view ShareCell(line: Line, family: Family, column: Int) {
  <td
    class="numeric share"
    class.pinned={cursor.column == column}
    data-label={family.name}
    data-color={badge.color_of(column)}
  >
    <span class="on-paper">{family.name}</span>
    spot = Spot { line: line.id, family: family.id }
    if line.source is :purchase(split) {
      <label
        class="cell"
        class.current={cursor.current == spot}
        data-kind={kind_of(split.cells.get(family.id))}
        on.focusin={cursor.select(spot)}
      >
        <CellField line={line} split={split} family={family}/>
        <Share line={line} column={column}/>
      </label>
    } else if line.source is :refund(_, some(rule)) {
      // Nothing can be typed here, but the bar under the grid explains the part in full.
      <button
        id={spot.field_id()}
        class="cell"
        class.current={cursor.current == spot}
        aria-label="{family.name}'s part of {line.name}: {party.currency.format(line.cost_to(column))}"
        on.focusin={cursor.select(spot)}
        on.click={cursor.select(spot)}
      >
        <small>{wording.rule_name(rule)}</small>
        <Share line={line} column={column}/>
      </button>
    } else {
      <Share line={line} column={column}/>
    }
  </td>
}

view CellField(line: Line, split: Split, family: Family) {
  live spot = Spot { line: line.id, family: family.id }
  live text = split.cells.get(family.id).map(cell => cell_text.write(cell, party.currency)) else ""
  live currency = party.currency

  <InlineField
    id={@spot.field_id()}
    label="{family.name}'s part of {line.name}"
    placeholder={wording.empty_cell(split.basis, family)}
    spellcheck="false"
    autocapitalize="none"
    text={@text}
    read={read_cell(_, @currency)}
    on.commit={party.apply(:set_cell(line.id, family.id, value))}
    on.move={cursor.move_from(@spot, value)}
  />
}

fn read_cell(typed: Str, currency: Currency) -> Cell? fails Objection {
  cell_text.read(typed) catch mistake { fail Objection { advice: mistake.advice(currency) } }
}

view Share(line: Line, column: Int) {
  <span class="resolved" class.nothing={line.share(column) == 0}>
    if line.has_spare_cent(column) {
      <i class="spare-cent" role="img" aria-label="with a spare cent"></i>
    }
    if line.problem() is none { {party.currency.format(line.cost_to(column))} } else { "?" }
  </span>
}
