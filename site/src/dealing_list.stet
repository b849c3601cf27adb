// What's on record other than the ticked repayments, oldest first.
import icons { Icon }
import ./party
import ./summary

pub view DealingList() {
  live lines = party.books.posted.map(
    posting => summary.describe_posting(posting, party.books, party.currency)
  )

  if @lines.is_empty() { return }

  <section class="dealings" aria-labelledby="dealings-title">
    <h3 id="dealings-title">"Also on record"</h3>
    <ol tabindex="-1">
      // A removal gives every line a new button, so a double click can't go on to remove its twin.
      for at, line in @lines key (at, @lines.size, line) {
        <li>
          <span>{line}</span>
          <button
            class="ghost icon small"
            aria-label="Remove {line}"
            on.click={party.apply_with_notice(:remove_dealing(at), "Removed “{line}”.")}
          >
            <Icon name={icons.x}/>
          </button>
        </li>
      }
    </ol>
  </section>
}
