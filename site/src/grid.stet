// The grid: receipts down the side, families across the top, and totals at the foot.
import fields
import extra/data_table { Column, Width }
import ./badge { Badge }
import ./cell_clicks
import ./cursor
import ./ledger { Ledger }
import ./line_row { LineRow }
import ./party
import ./sheet { Family }

// The table only needs to know which rows there are, since `LineRow` draws them.
data RowKey { id: Int, name: Text }
pub RowKey is fields.Fields

// The name, the amount and the payer come before the families.
const leading_columns = 3

// These widths let seven families fit a window of 1280 px, even beside two scroll bars.
const least_amount_width = 112
const payer_width = 104
const least_family_width = 100
const menu_width = 48

fn name_width(family_count: Size) -> Width {
  if family_count < 7 { 256 } else { 220 }
}

// The least width holds an amount under 100,000. The party's total is in this column too.
fn amount_width(books: Ledger) -> Width {
  var largest = max(99_999_99, books.total())
  for line in books.lines { largest = max(largest, line.amount) }
  Width(least_amount_width + 8 * (whole_characters(largest) - 6))
}

fn whole_characters(cents: Int) -> Size { (cents / 100).with_commas().size }

// The least width holds a share under 1,000. A total has no spare cent to mark, so it has room for
// one more digit.
fn family_width(books: Ledger) -> Width {
  var largest = 999_99
  for line in books.lines { largest = max(largest, line.largest_part()) }
  for column, balance in books.balances {
    for total in [
      books.cost_to(column),
      books.paid_by(column),
      books.handed_over_by(column),
      books.let_off_for(column),
      balance,
    ] {
      largest = max(largest, total.abs() / 10)
    }
  }

  Width(least_family_width + 8 * (whole_characters(largest) - 3))
}

fn columns_for(families: [Family], amounts: Width, shares: Width) -> List<Column> {
  var columns: List<Column> = [
    data_table.column("name", "Receipt", sortable: false, width: name_width(families.size)),
    data_table.column("amount", "Amount", width: amounts, numeric: true, has_data: false),
    data_table.column("payer", "Paid by", width: payer_width, has_data: false),
  ]
  for family in families {
    columns.push(
      data_table.column(
        "family{family.id}",
        family.name,
        width: shares,
        numeric: true,
        has_data: false,
      )
    )
  }

  columns.push(data_table.actions_column("Actions", width: menu_width))
  columns
}

pub view Grid() {
  live keys = party.books.lines.map(line => RowKey { id: line.id, name: line.name })
  live amounts = amount_width(party.books)
  live shares = family_width(party.books)
  live columns = columns_for(party.families, @amounts, @shares)
  live table = data_table.table(@keys, row => "{row.id}", @columns, is_paged: false)

  task hear_clicks { cell_clicks.listen() }

  <data_table.Table
    id={cursor.grid_id}
    table={@table}
    label="Receipts and shares"
    empty="No receipts yet. Add the first one below."
    cards={false}
    class="pin-first sheet-grid"
    style.--name-width="{name_width(party.families.size)}px"
    style.--amount-width="{@amounts}px"
    style.--menu-width="{menu_width}px"
  >
    view header(index, column) {
      if party.families.get(index - leading_columns) is some(family) {
        <FamilyHeading family={family} column={index - leading_columns}/>
      } else {
        <data_table.Header table={@table} index={index} column={column}/>
      }
    }
    view body() {
      for line in party.books.lines row_height 54 { <LineRow line={line}/> }
      <Totals/>
    }
  </data_table.Table>
}

view FamilyHeading(family: Family, column: Int) {
  <th
    scope="col"
    class="family-heading"
    class.pinned={cursor.column == column}
    data-color={badge.color_of(column)}
  >
    <div>
      <Badge name={family.name} column={column}/>
      <span>
        <b title={family.name}>{family.name}</b> <small>
          {family.children.with_noun("kid", "kids")}
        </small>
      </span>
    </div>
  </th>
}

view Totals() {
  books = party.books

  <TotalRow label="Share of the party" in_all={books.total()}>
    view cell(column) { {party.currency.format(books.cost_to(column))} }
  </TotalRow>
  <TotalRow label="Paid to shops, less refunds" in_all={books.total()}>
    view cell(column) { {party.currency.format(books.paid_by(column))} }
  </TotalRow>
  if not books.ticked.is_empty() or not books.payments().is_empty() {
    <TotalRow label="Repaid to other families" in_all={none}>
      view cell(column) { {party.currency.format(books.handed_over_by(column))} }
    </TotalRow>
  }
  if not books.let_offs().is_empty() {
    <TotalRow label="Let off" in_all={none}>
      view cell(column) { {party.currency.format(books.let_off_for(column))} }
    </TotalRow>
  }
  <TotalRow id="balance-row" label="Balance" in_all={none}>
    view cell(column) {
      balance = books.balances.get(column) else return
      <span class.success={balance > 0} class.danger={balance < 0}>
        {party.currency.format_signed(balance)}
      </span>
    }
  </TotalRow>
}

view TotalRow(label: Str, in_all: Int?, cell: view(Int), ...tr) {
  <tr class="totals" ...>
    <td>{label}</td>
    <td class="numeric">
      if in_all is some(cents) { {party.currency.format(cents)} }
    </td>
    <td></td>
    for column, family in party.families {
      <td
        class="numeric"
        class.pinned={cursor.column == column}
        data-color={badge.color_of(column)}
      >
        <span class="on-paper">{family.name}</span>
        cell(column)
      </td>
    }
    <td></td>
  </tr>
}
