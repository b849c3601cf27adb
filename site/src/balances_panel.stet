// Every family's balance, and the statement that explains the one that's chosen.
import widgets/tabs
import ./badge { Badge }
import ./party
import ./sheet { Family, Id, column_of }
import ./statements { Section, standing }

pub view BalancesPanel() {
  var chosen_id: Id? = none
  live chosen: Size = if @chosen_id is some(id) { column_of(party.families, id) else 0 } else { 0 }

  <section class="panel balances" aria-labelledby="balances-title">
    <h2 id="balances-title">"Where each family stands"</h2>
    if party.families.get(@chosen) is some(family) {
      <div class="layout">
        <tabs.Tabs
          id="balances"
          class="family-tabs"
          aria-label="Families"
          is_vertical={true}
          items={party.families}
          selected={family}
          on.select={@chosen_id = value.id}
        >
          view label(each_family) { <Standing family={each_family}/> }
        </tabs.Tabs>
        <tabs.Panel id="balances" class="statement-panel">
          <Statement family={family} column={@chosen}/>
        </tabs.Panel>
      </div>
    }
  </section>
}

view Standing(family: Family) {
  column = column_of(party.families, family.id) else return
  balance = party.books.balances[column]
  largest = max(party.books.balances.map(other => other.abs()).max() else 0, 1)

  <Badge name={family.name} column={column}/>
  <span class="standing" data-color={badge.color_of(column)}>
    <span class="words">
      <b>{family.name}</b> " " <span>{standing(balance, party.books, party.currency)}</span>
    </span>
    <span class="track" aria-hidden="true">
      <i class.owes={balance < 0} style.width="{balance.abs() * 50 / largest}%"></i>
    </span>
  </span>
}

view Statement(family: Family, column: Size) {
  balance = party.books.balances.get(column) else return

  <article class="statement" data-color={badge.color_of(column)}>
    <h3>{family.name}</h3>
    for section in statements.statement(column, party.books, party.current) key section.title {
      <StatementSection section={section}/>
    }
    <p class="verdict">"{family.name} {standing(balance, party.books, party.currency)}"</p>
  </article>
}

view StatementSection(section: Section) {
  <h4>
    <span>{section.title}</span> " " <span>{party.currency.format_signed(section.total())}</span>
  </h4>
  <ul>
    for i, item in section.items key i {
      <li>
        <span>
          {item.name} if not item.note.is_empty() { " " <small>{item.note}</small> }
        </span>
        " "
        <span class="cents">{party.currency.format_signed(item.cents)}</span>
      </li>
    }
  </ul>
}
