// Which pot a tab opens on.
import test_tabs { BrowserTab, css, open_blank_tab }
import ./rules/pots { Pot }

with test_tabs

fn new_tab() -> BrowserTab {
  tab = open_blank_tab()
  tab.resize(568, 320)
  tab.set_frame_rate(1)
  tab.visit("/")
  tab
}

fn pot_in(tab: BrowserTab) -> Pot? {
  Pot.all.first_where(pot => tab.is_visible(css("[aria-pressed=true]", showing: pot.title)))
}

test "a reload keeps a tab's own pot, and a new tab opens on the one that was last chosen" {
  set_time_limit(120s)
  (first, second) = (new_tab(), new_tab())
  first.click("Palm-wine jar")
  second.click("Pot of wisdom")
  expect pot_in(new_tab()) == :wisdom
  for tab in [first, second] { tab.reload() }
  expect pot_in(first) == :wine and pot_in(second) == :wisdom
}
