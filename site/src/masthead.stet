// The top of the page: bunting, the party's name and the tools for the whole sheet.
import icons { Icon }
import ./badge
import ./inline_field { InlineField }
import ./party
import ./sample
import ./sharing
import ./sheet_menu { SheetMenu }
import ./starting_over

const flag_count = 48

pub view Bunting() {
  <div class="bunting" aria-hidden="true">
    for flag in 0..flag_count { <i data-color={badge.color_of(flag)}></i> }
  </div>
}

pub view Masthead() {
  <header>
    <div class="heading">
      <h1>"Shared party cost sheet"</h1>
      <InlineField
        id="title"
        class="party-title"
        label="Party name"
        placeholder="Name your party"
        text={party.current.title}
        read={inline_field.any_text}
        on.commit={party.apply(:set_title(value))}
      />
    </div>
    <div class="row tools">
      if party.current.title == sample.party.title {
        <p class="example">
          "This is an example."
          <button class="primary" on.click={starting_over.start_blank()}>"Start your own"</button>
        </p>
      }
      <button
        class="ghost icon"
        aria-label="Undo"
        data-tip="Undo"
        disabled={not party.can_undo}
        on.click={party.undo()}
      >
        <Icon name={icons.undo_2}/>
      </button>
      <button
        class="ghost icon"
        aria-label="Redo"
        data-tip="Redo"
        disabled={not party.can_redo}
        on.click={party.redo()}
      >
        <Icon name={icons.redo_2}/>
      </button>
      <button on.click={sharing.copy_link()}><Icon name={icons.link}/>"Share"</button>
      <SheetMenu/>
    </div>
  </header>
}
