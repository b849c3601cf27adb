import test_tabs { css, open_tab }
import ./helpers { pick }

with test_tabs

test "each form for a new row says what's missing, and moves the focus there" {
  tab = open_tab("/")
  (item, fields, accept) = each(
    ("", "#new-receipt", "Add receipt"),
    ("Add a refund…", "#new-refund", "Add the refund"),
    ("Add a delivery charge…", "#new-delivery", "Add the charge"),
  )
  if not item.is_empty() { pick(tab, "Magician", item) }
  tab.type(css("{fields}-name"), "")
  tab.type(css("{fields}-payer"), "Choose…")
  for (field, advice, mended) in [
    ("name", "Say what it was for.", "Hats"),
    ("amount", "An amount looks like 12.50, and is above zero and under a million.", "5"),
    ("payer", "Choose a family.", "Park"),
  ] {
    tab.click(accept)
    expect tab.is_visible(advice) and tab.is_focused(css("{fields}-{field}"))
    tab.type(css("{fields}-{field}"), mended)
  }
}
