// Which pot a tab opens on.
import random
import test_tabs { BrowserTab, css, open_blank_tab, role, wait }
import ./rules/pots { Pot }

with test_tabs

fn new_tab() -> BrowserTab {
  tab = open_blank_tab()
  tab.resize(568, 320)
  tab.set_frame_rate(1)
  tab.visit("/")
  tab
}

fn pot_in(tab: BrowserTab) -> Pot? {
  Pot.all.first_where(pot => tab.is_visible(css("[aria-pressed=true]", showing: pot.title)))
}

test "a reload keeps a tab's own pot, and a new tab opens on the one that was last chosen" {
  set_time_limit(120s)
  (first, second) = (new_tab(), new_tab())
  first.click("Palm-wine jar")
  second.click("Pot of wisdom")
  expect pot_in_new_tab() == :wisdom
  for tab in [first, second] { tab.reload() }
  expect pot_in(first) == :wine and pot_in(second) == :wisdom
}

fn pot_in_new_tab() -> Pot? {
  tab = new_tab()
  pot = pot_in(tab)
  tab.close()
  pot
}

type Deed = choose | pour | take_shard | touch_stage | break_again | start_over | reload

// A reload isn't playing, and nor is water that goes on climbing by itself.
test "whatever two tabs do, each keeps its pot, and a new one opens on the last that was played" {
  set_time_limit(300s)
  tabs = [new_tab(), new_tab()]
  tabs[1].click("Palm-wine jar")
  var own = [Pot.water, :wine], last = Pot.wine
  var rng = random.new(each(0..2)), deeds = List.filled_by(Deed.all.size, i => Deed.all[i])
  rng.shuffle(edit deeds)
  for turn, deed in deeds {
    (mover, tab) = (turn % 2, tabs[turn % 2])
    match deed {
      :choose => {
        own[mover] = Pot.all[rng.below(3)]
        tab.click(own[mover].title)
      }
      :pour => tab.press("p")
      :take_shard => tab.press("n")
      :touch_stage => tab.tap(css("#stage"))
      :break_again => tab.click(role(:button, "Break it again"))
      :start_over => tab.click("Start over")
      :reload => tab.reload()
    }

    if deed != :reload { last = own[mover] }
    wait(1s)
    expect pot_in_new_tab() == last
  }

  for i, tab in tabs {
    tab.reload()
    expect pot_in(tab) == own[i]
  }
}

test "an older page's save opens on its pot, which the tab keeps though it never chose it" {
  set_time_limit(120s)
  first = open_blank_tab()
  first.store(:local, "shelf", `{"chosen":"wine","repairs":{"wine":{"seed":1}}}`)
  first.visit("/")
  new_tab().click("Water pot")
  first.reload()
  expect pot_in(first) == :wine
}
