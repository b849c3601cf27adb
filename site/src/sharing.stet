// Copies a link to the sheet, and opens the sheet that a link holds.
import browser
import router
import widgets/toasts
import ./copying
import ./links
import ./party
import ./starting_over

pub fn copy_link() {
  link =
    "{window.location.origin}{window.location.pathname}#{links.prefix}{links.pack(party.current)}"
  copying.copy_text(
    link,
    "Link copied. It holds the sheet as it is now, so send a new one after any change.",
  )
}

task open_link {
  restart on router.fragment()

  fragment = router.fragment()
  packed = fragment.strip_prefix(links.prefix) else return
  if links.unpack(packed) is some(shared) {
    starting_over.offer(shared, "Open the shared sheet?", "Open it")
  } else {
    toasts.show("That link is damaged or cut short. Ask for it again.", kind: :error, duration: 0s)
  }

  // Otherwise a reload would offer the link's sheet again, in the place of any later edits.
  router.replace("?")
}
