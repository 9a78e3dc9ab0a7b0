// Steps and questions that the page tests share.
import test_tabs { BrowserTab, open_blank_tab, TestColor, css, wait }
import ./dome
import ./saves { Save }

// With no `save`, the page finds whatever this browser has saved already.
pub fn open_page(save: Save? = none) -> BrowserTab { load(open_blank_tab(), save) }

pub fn open_touch_screen(width: Int, height: Int, save: Save? = none) -> BrowserTab {
  tab = open_blank_tab()
  tab.add_touch_screen()
  tab.resize(width, height)
  load(tab, save)
}

fn load(tab: BrowserTab, save: Save?) -> BrowserTab {
  if save is some(game) { tab.store(:local, "game", game.text()) }
  tab.visit("/")
  wait(100ms)
  tab
}

// Opens a new game whose hidden cloud has these shares.
pub fn open_game(plates: Int, columns: Int, tumbling: Int) -> BrowserTab {
  open_page(save: Save { version: :second, hidden: (plates, columns, tumbling) })
}

pub fn set_sun(tab: BrowserTab, height: Int) {
  tab.type("Sun height", "{height}")
  wait(100ms)
}

pub fn mix(tab: BrowserTab, plates: Int, columns: Int) {
  tab.type("Plates", "0")
  tab.type("Plates and columns", "{plates + columns}")
  tab.type("Plates", "{plates}")
}

// The mixtures that are lit in the triangle, as their plates and columns.
pub fn lit_mixtures(tab: BrowserTab) -> List<(Int, Int)> {
  var lit = List<(Int, Int)>()
  for plates in 0..=10 {
    for columns in 0..=10 - plates {
      (x, y) = (232.0 - 18.4 * F64(plates) - 9.2 * F64(columns), 164.0 - 15.2 * F64(columns))
      if tab.count(css(".dot:not(.ruled-out)[cx='{x.round_to(1)}'][cy='{y.round_to(1)}']")) == 1 {
        lit.push((plates, columns))
      }
    }
  }

  lit
}

// Where a direction in the sky is, in pixels from the corner of the dome.
pub fn place_of(tab: BrowserTab, bearing: F64, height: F64) -> (F64, F64) {
  radius = tab.bounding_box(css("#dome")).width / 2.0
  point = dome.project(dome.direction(bearing, height))
  ((point.x + 1.0) * radius, (point.y + 1.0) * radius)
}

pub fn aim(tab: BrowserTab, bearing: F64, height: F64) {
  (x, y) = place_of(tab, bearing, height)
  tab.point_at(css("#sky"), x, y)
  tab.pointer_down()
  tab.pointer_up()
}

pub fn shoot(tab: BrowserTab, bearing: F64, height: F64) {
  aim(tab, bearing, height)
  tab.click("Take photograph")
}

// If 5/3/2 is hidden, these read five bars and three, and 15 mixtures fit. The scripts in site/test
// take the same two.
pub fn take_two_photographs(tab: BrowserTab) {
  shoot(tab, 16.0, 20.0)
  shoot(tab, 46.0, 10.0)
}

pub const unveil_button = "Give my answer and unveil the sky"

// Ends a game whose answer the page asks about. If it shouldn't ask, just click the button.
pub fn unveil_anyway(tab: BrowserTab) {
  tab.click(unveil_button)
  tab.click("Unveil it")
}

// What the ending says was hidden.
pub fn hidden_recipe(tab: BrowserTab) -> Text { tab.texts(css(".recipe"))[0] }

pub fn text_of(tab: BrowserTab, selector: Str) -> Text { tab.texts(css(selector)).join(" | ") }

// How many pixels apart the middles of two elements are.
pub fn gap_between(tab: BrowserTab, one: Str, other: Str) -> F64 {
  (a, b) = (tab.bounding_box(css(one)), tab.bounding_box(css(other)))
  (a.x - b.x + (a.width - b.width) / 2.0).hypot(a.y - b.y + (a.height - b.height) / 2.0)
}

// How green the dome is in some direction, from 0 to 255. Blue sky is under 100. At the ending, the
// hidden cloud's sky is on the canvas "#unveiled".
pub fn brightness(tab: BrowserTab, bearing: F64, height: F64, canvas: Str = "#dome") -> Int {
  (x, y) = place_of(tab, bearing, height)
  tab.color_at(css(canvas), x, y).g
}

// Opens a game whose hidden cloud is 5/3/2, with photographs of the sundog and of the top of the
// ring. Both read six bars, and 20 mixtures fit.
pub fn open_with_sundog_and_ring() -> BrowserTab {
  tab = open_game(5, 3, 2)
  shoot(tab, 24.0, 20.0)
  shoot(tab, 0.0, 44.0)
  tab
}

// The same game, with photographs beside the sundog, above the ring and on the horizon. Five
// mixtures fit.
pub fn open_with_three_photographs() -> BrowserTab {
  tab = open_game(5, 3, 2)
  shoot(tab, 16.0, 20.0)
  shoot(tab, 0.0, 54.0)
  shoot(tab, 46.0, 10.0)
  tab
}

pub fn study(tab: BrowserTab, number: Int) { tab.click("Study photograph {number}") }
pub fn is_studying(tab: BrowserTab) -> Bool { tab.count(css("#light-table")) == 1 }
