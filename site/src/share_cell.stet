// Where a line meets a family: what was typed there, and the share that it comes to.
import ./badge
import ./cell_text
import ./lines { Line }
import ./party
import ./sheet { Family }

pub view ShareCell(line: Line, family: Family, column: Int) {
  <td class="numeric share" data-label={family.name} data-color={badge.color_of(column)}>
    if line.source is :receipt(:purchase(split)) {
      <small>{cell_text.write(split.cell_for(family), party.currency)}</small>
    }
    <Share line={line} column={column}/>
  </td>
}

view Share(line: Line, column: Int) {
  <span class="resolved" class.nothing={line.share(column) == 0}>
    if line.has_spare_cent(column) {
      <i class="spare-cent" role="img" aria-label="with a spare cent"></i>
    }
    if line.problem() is none { {party.currency.format(line.cost_to(column))} } else { "?" }
  </span>
}
