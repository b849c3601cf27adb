// The grid: receipts down the side, families across the top, and totals at the foot.
import fields
import extra/data_table { Column, Width }
import ./badge { Badge }
import ./cell_clicks
import ./cursor
import ./ledger { Ledger }
import ./line_row { LineRow }
import ./party
import ./sheet { Family }
import ./totals { Total }

// The table only needs to know which rows there are, since `LineRow` draws them.
data RowKey { id: Int, name: Text }
pub RowKey is fields.Fields

// The name, the amount and the payer come before the families.
const leading_columns = 3

// These widths let seven families fit a window of 1280 px, even beside two scroll bars.
const least_amount_width = 112
const payer_width = 104
const least_family_width = 100
const menu_width = 48

// These are the largest sums that the two least widths hold. Each further digit or comma takes
// `character_width` more.
const amount_that_fits = 99_999_99
const share_that_fits = 999_99
const character_width = 8

fn name_width(family_count: Size) -> Width {
  if family_count < 7 { 256 } else { 220 }
}

// The party's total is in this column too.
fn amount_width(books: Ledger) -> Width {
  var largest = books.total()
  for line in books.lines { largest = max(largest, line.amount) }
  Width(least_amount_width + extra_width(largest, amount_that_fits))
}

// A total has no spare cent to mark, so it has room for one more digit than a share.
fn family_width(books: Ledger) -> Width {
  var largest = 0
  for line in books.lines { largest = max(largest, line.largest_part()) }
  for total in Total.all {
    for cents in total.by_family(books) { largest = max(largest, cents.abs() / 10) }
  }

  Width(least_family_width + extra_width(largest, share_that_fits))
}

// How much wider a column has to be for `largest`, than for the sum that `fits` it already.
fn extra_width(largest: Int, fits: Int) -> Int {
  character_width * (whole_characters(max(largest, fits)) - whole_characters(fits))
}

fn whole_characters(cents: Int) -> Size { (cents / 100).with_commas().size }

fn columns_for(families: [Family], amounts: Width, shares: Width) -> List<Column> {
  var columns: List<Column> = [
    data_table.column("name", "Receipt", sortable: false, width: name_width(families.size)),
    data_table.column("amount", "Amount", width: amounts, numeric: true, has_data: false),
    data_table.column("payer", "Paid by", width: payer_width, has_data: false),
  ]
  for family in families {
    columns.push(
      data_table.column(
        "family{family.id}",
        family.name,
        width: shares,
        numeric: true,
        has_data: false,
      )
    )
  }

  columns.push(data_table.actions_column("Actions", width: menu_width))
  columns
}

pub view Grid() {
  live keys = party.books.lines.map(line => RowKey { id: line.id, name: line.name })
  live amounts = amount_width(party.books)
  live shares = family_width(party.books)
  live columns = columns_for(party.families, @amounts, @shares)
  live table = data_table.table(@keys, row => "{row.id}", @columns, is_paged: false)

  task hear_clicks { cell_clicks.listen() }

  <data_table.Table
    id={cursor.grid_id}
    table={@table}
    label="Receipts and shares"
    empty="No receipts yet. Add the first one below."
    cards={false}
    class="pin-first sheet-grid"
    style.--name-width="{name_width(party.families.size)}px"
    style.--amount-width="{@amounts}px"
    style.--menu-width="{menu_width}px"
  >
    view header(index, column) {
      if party.families.get(index - leading_columns) is some(family) {
        <FamilyHeading family={family} column={index - leading_columns}/>
      } else {
        <data_table.Header table={@table} index={index} column={column}/>
      }
    }
    view body() {
      for line in party.books.lines row_height 54 { <LineRow line={line}/> }
      for total in Total.all {
        if total.is_in_grid(party.books) { <TotalRow total={total}/> }
      }
    }
  </data_table.Table>
}

view FamilyHeading(family: Family, column: Int) {
  <th
    scope="col"
    class="family-heading"
    class.pinned={cursor.column == column}
    data-color={badge.color_of(column)}
  >
    <div>
      <Badge name={family.name} column={column}/>
      <span>
        <b title={family.name}>{family.name}</b> <small>
          {family.children.with_noun("kid", "kids")}
        </small>
      </span>
    </div>
  </th>
}

view TotalRow(total: Total) {
  figures = total.by_family(party.books)

  <tr class="totals" id={if total is :balance { "balance-row" } else { none }}>
    <td>{total.label}</td>
    // The other totals pass between the families, so they come to zero.
    <td class="numeric">
      if total is :share | :paid_to_shops { {party.currency.format(party.books.total())} }
    </td>
    <td></td>
    for column, family in party.families {
      cents = figures[column]
      <td
        class="numeric"
        class.pinned={cursor.column == column}
        data-color={badge.color_of(column)}
      >
        <span class="on-paper">{family.name}</span>
        if total is :balance {
          <span class.success={cents > 0} class.danger={cents < 0}>
            {party.currency.format_signed(cents)}
          </span>
        } else {
          {party.currency.format(cents)}
        }
      </td>
    }
    <td></td>
  </tr>
}
