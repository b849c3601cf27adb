// What stays in reach, and in view, on a grid that's too long or too wide for its window.
import test_tabs { BrowserTab, css, wait }
import ./changes
import ./helpers {
  add_family, add_receipt, crowd, open_sheet, saved_sheet, seven, totals, with_prizes,
  with_uncounted_cake,
}
import ./sample

with test_tabs

test "a long sheet can be walked from top to bottom, and shows a receipt that's added" {
  set_time_limit(120s)
  tab = open_sheet(with_prizes(60))
  tab.click("Park's part of Trampoline hall")
  for _ in 0..40 { tab.press("down") }
  expect tab.is_focused("Park's part of Prize 36")

  add_receipt(tab, "Pizza", "80", "Rivera")
  wait(1s)
  expect tab.bounding_box("Pizza: Name").overlaps(tab.bounding_box(css(".sheet-grid")))
  expect totals(tab)[0] == "Share of the party $855.54 $221.09 $183.11 $251.08 $200.26"
}

test "what's being typed is kept when its row is scrolled far out of view" {
  set_time_limit(120s)
  long = with_prizes(300)
  tab = open_sheet(long)
  tab.type("Park's part of Trampoline hall", "x")
  tab.scroll_by(css(".sheet-grid"), 0.0, 15_000.0)
  wait(1s)
  expect not tab.is_visible("Prize 100: Name")
  tab.click("Party name")
  expect saved_sheet(tab) == changes.apply(long, :set_cell(5, 3, some(:exempt)))
}

test "the arrows reach the next purchase past more refunds than are drawn" {
  set_time_limit(120s)
  var long = sample.party
  for number in 1..=200 {
    long = changes.apply(long, :add_refund("Ticket {number}", 100, 1, 5))
  }

  tab = open_sheet(long)
  tab.press_in("Park's part of Trampoline hall", "down")
  expect tab.is_focused("Park's part of Magician")
}

test "a move in any column reaches its row, wherever the sheet has been scrolled to" {
  set_time_limit(120s)
  (start, key, next) = each(
    ("Park's part of Magician", "down", "Park's part of Dinosaur cake"),
    ("Magician: Amount", "up", "Trampoline hall: Amount"),
    ("Magician: Name", "enter", "Dinosaur cake: Name"),
  )
  tab = open_sheet(with_prizes(300))
  tab.resize(each(1280, 390), 800)
  tab.click(start)
  tab.scroll_by(start, 0.0, 12_000.0)
  wait(1s)
  tab.press(key)
  expect tab.is_focused(next)
}

// Whether all of the target is inside the grid, with no scrolling. `point_at` fails the test if
// something else covers either end of it.
fn is_in_view(tab: BrowserTab, target: Str) -> Bool {
  (grid, box) = (tab.bounding_box(css(".sheet-grid")), tab.bounding_box(target))
  if box.x < grid.x or box.x + box.width > grid.x + grid.width + 0.5 { return false }
  for x in [2.0, box.width - 2.0] { tab.point_at(target, x, box.height / 2.0) }
  tab.bounding_box(target) == box
}

fn expect_rows_in_view(tab: BrowserTab) {
  for row in ["Hall", "Cake"] {
    for part in ["Name", "Amount", "More"] { expect is_in_view(tab, "{row}: {part}") }
  }

  expect is_in_view(tab, css(".problem p"))
}

test "seven families fit a laptop, and with twelve the last one's cell hides nothing" {
  set_time_limit(120s)
  tab = open_sheet(with_uncounted_cake(seven, 210_00))
  tab.resize(1280, 800)
  expect not tab.overflows_horizontally(css(".sheet-grid"))

  tab.click("Families")
  for name in ["Hill", "Ito", "Jones", "King", "Lee"] { add_family(tab, name, "1") }
  tab.click("Done")
  tab.click("Lee's part of Hall")
  expect is_in_view(tab, css(".cell.current"))
  expect_rows_in_view(tab)
}

test "however far the grid is scrolled, each row and the current cell stay in view" {
  set_time_limit(120s)
  (count, width, family) = each((9, 1280, 1), (40, 1280, 20), (12, 720, 12))
  tab = open_sheet(with_uncounted_cake(crowd(count), 210_00))
  tab.resize(width, 800)
  tab.focus("No. {family}'s part of Hall")
  for distance in [45.0, 9_000.0, -130.0, -9_000.0] {
    tab.scroll_by("Hall: Name", distance, 0.0)
    wait(1s)
    expect is_in_view(tab, css(".cell.current"))
    expect_rows_in_view(tab)

    // It's still under its own family's name.
    heading = tab.bounding_box(css(".family-heading:nth-child({family + 3})"))
    expect heading.x == tab.bounding_box(css("td:has(> .cell.current)")).x
  }
}

test "the keys bring each field of a wide row wholly into view, next to the one before" {
  set_time_limit(120s)
  tab = open_sheet(with_uncounted_cake(crowd(12), 210_00))
  tab.resize(each(1280, 720), 800)
  tab.focus("Hall: Paid by")
  for key in List.filled(12, "tab") + List.filled(11, "shift+tab") {
    tab.press(key)
    expect is_in_view(tab, css(".cell.current"))
    headings = tab.bounding_boxes(css(".family-heading"))
    expect every i in 1..12 { headings[i].x - headings[i - 1].x >= headings[i].width - 1.0 }
  }

  tab.press("shift+tab")
  expect tab.is_focused("Hall: Paid by") and is_in_view(tab, "Hall: Paid by")
}
