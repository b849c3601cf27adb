// The bar under the grid. It explains the current cell and offers its kinds, or else is a legend.
import icons { Icon }
import ./badge { Badge }
import ./cell_kinds { CellKind, kind_of }
import ./cell_text
import ./cursor { Spot }
import ./inline_field
import ./lines { Line }
import ./party
import ./reasons
import ./sheet { Family, column_of }

pub view CellBar() {
  if cursor.current is some(spot)
      and party.books.lines.first_where(line => line.id == spot.line) is some(line)
      and column_of(party.families, spot.family) is some(column) {
    <CurrentCell spot={spot} line={line} family={party.families[column]} column={column}/>
  } else {
    <Legend/>
  }
}

view Legend() {
  <div class="bar legend">
    <b>"In any cell, type"</b>
    <span><kbd>"{party.currency.symbol}12"</kbd> " a fixed sum"</span>
    <span><kbd>"25%"</kbd> " a percentage"</span>
    <span><kbd>"3"</kbd> " a number of children"</span>
    <span><kbd>"x"</kbd> " exempt"</span>
    <span class="end"><i class="spare-cent"></i> "marks a spare cent. Families take turns."</span>
  </div>
}

view CurrentCell(spot: Spot, line: Line, family: Family, column: Size) {
  live kind = if line.source is :purchase(split) {
    kind_of(split.cells.get(spot.family))
  } else {
    CellKind.usual
  }

  fn choose(chosen: CellKind) {
    inline_field.drop_draft()
    if chosen != @kind {
      party.apply(:set_cell(line.id, spot.family, chosen.first_value(line, family, column)))
    }

    inline_field.select_number("{spot.field_id()}")
  }

  <div class="bar current">
    <Badge name={family.name} column={column}/>
    <p>
      <b>"{family.name} · {line.name}"</b>
      <span class="reading" role="status">
        if inline_field.typed_in(spot.field_id()) is some(typed) {
          {cell_text.preview(typed, party.currency)}
        } else {
          {reasons.reason(line, column, party.current)}
        }
      </span>
    </p>
    if not line.is_refund() {
      // A press leaves the focus in the cell, so that a phone keeps its keyboard up.
      <div
        class="segmented"
        role="group"
        aria-label="Kind of cell"
        on.mousedown={event.prevent_default()}
      >
        for choice in CellKind.all {
          <button aria-pressed={choice == @kind} on.click={choose(choice)}>{choice.label}</button>
        }
      </div>
    }
    <button class="ghost icon close" aria-label="Close the cell's bar" on.click={cursor.deselect()}>
      <Icon name={icons.x}/>
    </button>
  </div>
}
