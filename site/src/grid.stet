// The grid: receipts down the side, families across the top, and totals at the foot.
import fields
import extra/data_table { Column }
import ./badge { Badge }
import ./cursor
import ./line_row { LineRow }
import ./party
import ./sheet { Family }

// The table only needs to know which rows there are, since `LineRow` draws them.
data RowKey { id: Int, name: Text }
pub RowKey is fields.Fields

// The name, the amount and the payer come before the families.
const leading_columns = 3

fn columns_for(families: [Family]) -> List<Column> {
  var columns: List<Column> = [
    data_table.column("name", "Receipt", sortable: false, width: 256),
    data_table.column("amount", "Amount", width: 112, numeric: true, has_data: false),
    data_table.column("payer", "Paid by", width: 120, has_data: false),
  ]
  for family in families {
    columns.push(
      data_table.column(
        "family{family.id}",
        family.name,
        width: 120,
        numeric: true,
        has_data: false,
      )
    )
  }

  columns.push(data_table.actions_column("Actions", width: 48))
  columns
}

pub view Grid() {
  live keys = party.books.lines.map(line => RowKey { id: line.id, name: line.name })
  live columns = columns_for(party.families)
  live table = data_table.table(@keys, row => "{row.id}", @columns, is_paged: false)

  <data_table.Table
    id={cursor.grid_id}
    table={@table}
    label="Receipts and shares"
    empty="No receipts yet. Add the first one below."
    cards={false}
    class="pin-first sheet-grid"
  >
    view header(index, column) {
      if party.families.get(index - leading_columns) is some(family) {
        <FamilyHeading family={family} column={index - leading_columns}/>
      } else {
        <data_table.Header table={@table} index={index} column={column}/>
      }
    }
    view body() {
      for line in party.books.lines row_height 54 { <LineRow line={line}/> }
      <Totals/>
    }
  </data_table.Table>
}

view FamilyHeading(family: Family, column: Int) {
  <th scope="col" class="family-heading" data-color={badge.color_of(column)}>
    <div>
      <Badge name={family.name} column={column}/>
      <span>
        <b title={family.name}>{family.name}</b> <small>
          {family.children.with_noun("kid", "kids")}
        </small>
      </span>
    </div>
  </th>
}

view Totals() {
  books = party.books

  <TotalRow label="Share of the party" in_all={books.total()}>
    view cell(column) { {party.currency.format(books.cost_to(column))} }
  </TotalRow>
  <TotalRow label="Paid to shops, less refunds" in_all={books.total()}>
    view cell(column) { {party.currency.format(books.paid_by(column))} }
  </TotalRow>
  if not books.repaid.is_empty() {
    <TotalRow label="Repaid to other families" in_all={none}>
      view cell(column) { {party.currency.format(books.repaid_by(column))} }
    </TotalRow>
  }
  <TotalRow id="balance-row" label="Balance" in_all={none}>
    view cell(column) {
      balance = books.balances.get(column) else return
      <span class.success={balance > 0} class.danger={balance < 0}>
        {party.currency.format_signed(balance)}
      </span>
    }
  </TotalRow>
}

view TotalRow(label: Str, in_all: Int?, cell: view(Int), ...tr) {
  <tr class="totals" ...>
    <td>{label}</td>
    <td class="numeric">
      if in_all is some(cents) { {party.currency.format(cents)} }
    </td>
    <td></td>
    for column in 0..party.families.size { <td class="numeric">cell(column)</td> }
    <td></td>
  </tr>
}
