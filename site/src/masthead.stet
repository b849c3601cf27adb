// The top of the page: bunting, the party's name and what it cost.
import ./badge
import ./party

const flag_count = 48

pub view Bunting() {
  <div class="bunting" aria-hidden="true">
    for flag in 0..flag_count { <i data-color={badge.color_of(flag)}></i> }
  </div>
}

pub view Masthead() {
  <header>
    <div class="heading">
      <h1>"Shared party cost sheet"</h1>
      <p class="title">{party.current.title}</p>
    </div>
  </header>
}
