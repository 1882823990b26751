// Whether the Matchups grid can be read on a small screen. The simulated browser has no layout, so
// test/real_browser.sh runs these.
import test_tabs { BoundingBox, BrowserTab, css, open_tab }
import server/scenarios
import ../share/game_helpers { creature, weapon }
import ./main { play }
import ./releases
import ./scene_helpers { draft_of_sample, drafted, publish, signed_in }

with scenarios, test_tabs

const scroller = ".matchup-grid .pin-first"

// The room that the bar at the top of the window takes.
const bar = 56.0

fn right(box: BoundingBox) -> F64 { box.x + box.width }
fn bottom(box: BoundingBox) -> F64 { box.y + box.height }

// Positions aren't whole pixels, and scrolling is.
fn is_inside(inner: BoundingBox, outer: BoundingBox) -> Bool {
  inner.x > outer.x - 1.0
    and right(inner) < right(outer) + 1.0
    and inner.y > outer.y - 1.0
    and bottom(inner) < bottom(outer) + 1.0
}

fn box_of(tab: BrowserTab, part: Str) -> BoundingBox { tab.bounding_box(css("{scroller} {part}")) }

// Scrolls to a number as a player would, and returns it once it's in view with both of its names.
// Rows and columns count from 1, and the first column has the weapons.
fn number_at(tab: BrowserTab, window: (Int, Int), row: Int, column: Int) -> Text {
  (corner, heading) = ("thead th:first-child", "thead th:nth-child({column})")
  (name, number) =
    ("tbody tr:nth-child({row}) > :first-child", "tbody tr:nth-child({row}) > :nth-child({column})")
  intro = css(".matchup-grid > p")
  tab.hover(intro)
  tab.scroll_by(intro, 0.0, box_of(tab, "").y - bar)

  // On a phone, the links to the sections are in a bar at the bottom.
  (grid, links) = (box_of(tab, ""), tab.bounding_box(css("nav[aria-label=Sections]")))
  floor = if links.y > bar { links.y } else { F64(window.1) }
  view = BoundingBox {
    x: max(grid.x, 0.0),
    y: max(grid.y, bar),
    width: min(right(grid), F64(window.0)) - max(grid.x, 0.0),
    height: min(bottom(grid), floor) - max(grid.y, bar),
  }

  cell = box_of(tab, number)
  (across, down) = (
    cell.x - right(box_of(tab, corner)),
    max(0.0, bottom(cell) - bottom(view)) + min(0.0, cell.y - bottom(box_of(tab, corner))),
  )
  tab.scroll_by(css("{scroller} {corner}"), across, 0.0)
  tab.scroll_by(css("{scroller} {corner}"), 0.0, down)

  // The four cells are all in view, as the corners of a rectangle, so none covers another.
  [top_left, top, left, found] = [Text(corner), heading, name, number].map(
    part => box_of(tab, part)
  ) else panic("there are four")
  for box in [top_left, top, left, found] { expect is_inside(box, view) }
  expect found.x > right(left) - 1.0 and found.y > bottom(top) - 1.0
  tab.texts(css("{scroller} {number}"))[0]
}

fn number_for(tab: BrowserTab, weapon_name: Str, creature_name: Str) -> Text {
  row = tab.texts(css("{scroller} tbody tr > :first-child")).find(weapon_name)
    else panic("it's there")
  column = tab.texts(css("{scroller} thead th")).find(creature_name) else panic("it's there")
  number_at(tab, (360, 640), row + 1, column + 1)
}

fn expect_numbers_in_view(tab: BrowserTab) {
  expect not tab.overflows_horizontally(css("html"))
  for box in tab.bounding_boxes(css("td")) { expect right(box) <= 360.0 }
}

test "long names leave a phone room for the numbers, in a real browser" {
  test_tabs.browser_only()
  play(() => {
    _ = draft_of_sample()
    (hammer, wall) = ("ENCHANTED WARHAMMER OF THE MOON DRAGON", "M".repeat(40))
    publish("Long", [weapon(hammer, 30), weapon("W".repeat(40), 10), creature(wall, 50, 0)])
    tab = open_tab("/?show=matchups")
    tab.resize(360, 640)
    expect number_for(tab, hammer, "Ember Drake") == "5"
    expect number_for(tab, hammer, wall) == "2"
    expect number_for(tab, "Sword", "Troll") == "3"

    // The other tables have few enough columns to need no scrolling.
    tab.click("All numbers")
    expect_numbers_in_view(tab)
    tab.click(css("a", text: "Sword"))
    expect_numbers_in_view(tab)
  })
}

// Each is repeated after a letter, to make a name of 40 characters. They're the widest and the
// tallest ways to fill one, with and without places to wrap.
const fillers: List<Str> = ["W", "WWWWW ", "W\n", "剣", "🐉", "سيف ", "\u{fdfd}", "\u{301}", "i"]

fn filling(filler: Str) -> Text {
  filler.repeat(40).chars.list()[..39].map(c => "{c}").join("")
}

// Each screen is tried in the narrowest, and a patch's in all three.
const windows: List<(Int, Int)> = [(360, 640), (640, 360), (1024, 768)]

test "every screen's grid can be read with the longest names and numbers, in a real browser" {
  test_tabs.browser_only()
  set_time_limit(5m)
  play(() => {
    // The last of the weapons are more than a window below the creatures' names.
    names = fillers.map(filler => "C{filling(filler)}")
    weapons = fillers.map(filler => "A{filling(filler)}") + List.filled_by(16, n => "Blade {n}")
    publish(
      "Launch",
      weapons.map(it => weapon(it, 1)) + names.map(it => creature(it, 9_999_999, 0)),
    )
    admin = signed_in("admin")
    softer = names.map(it => creature(it, 8_888_888, 0))
    publish("Softer", softer)
    id = drafted(admin, "Next", names.map(it => creature(it, 9_999_999, 0)))
    admin.send(Server.releases.take_preview(id))

    tab = admin.open_tab("/")
    for address in [
      "/?show=matchups",
      "/entries",
      "/drafts/{id}",
      "/drafts/{id}/preview?show=matchups",
    ] {
      tab.visit(address)
      for window in windows[..if address == "/?show=matchups" { windows.size } else { 1 }] {
        tab.resize(window.0, window.1)
        for i in 0..names.size {
          expect number_at(tab, window, i + 1, i + 2).contains("8,888,888")
        }

        expect number_at(tab, window, weapons.size, 2).contains("9,999,999")
      }
    }
  })
}
