// Which pot a tab opens on.
import test_tabs { BrowserTab, css, open_blank_tab, wait }
import ./rules/pots { Pot }

with test_tabs

fn new_tab() -> BrowserTab {
  tab = open_blank_tab()
  tab.resize(568, 320)
  tab.set_frame_rate(1)
  tab.visit("/")
  tab
}

fn pot_in(tab: BrowserTab) -> Pot? {
  Pot.all.first_where(pot => tab.is_visible(css("[aria-pressed=true]", showing: pot.title)))
}

test "a reload keeps a tab's own pot, and a new tab opens on the one that was last chosen" {
  set_time_limit(120s)
  (first, second) = (new_tab(), new_tab())
  first.click("Palm-wine jar")
  second.click("Pot of wisdom")
  expect pot_in(new_tab()) == :wisdom
  for tab in [first, second] { tab.reload() }
  expect pot_in(first) == :wine and pot_in(second) == :wisdom
}

type Deed = choose(Pot) | pour | take_shard | touch_stage | break_again | start_over | reload
type Deeds = List<(Bool, Deed)> where it.size <= 6

// A reload isn't playing, and nor is water that goes on climbing by itself.
fn expect_pots_after(deeds: [(Bool, Deed)]) {
  tabs = [new_tab(), new_tab()]
  var own = [Pot.water, :water], last = Pot.water
  for (is_first, deed) in deeds {
    mover = if is_first { 0 } else { 1 }
    tab = tabs[mover]
    match deed {
      :choose(pot) => {
        tab.click(pot.title)
        own[mover] = pot
      }
      :pour => tab.press("p")
      :take_shard => tab.press("n")
      :touch_stage => tab.tap(css("#stage"))
      :break_again => tab.click("Break it again")
      :start_over => tab.click("Start over")
      :reload => tab.reload()
    }

    if deed != :reload { last = own[mover] }
  }

  wait(2s)
  for i, tab in tabs {
    tab.reload()
    expect pot_in(tab) == own[i]
  }

  expect pot_in(new_tab()) == last
}

test "whatever two tabs do, each keeps its pot, and a new one opens on the last that was played" (
  deeds: Deeds,
) {
  set_time_limit(180s)
  expect_pots_after(deeds)
}

test "any kind of play marks a pot as the last, but water that's still climbing doesn't" {
  set_time_limit(180s)
  deed = each(Deed.choose(:water), :take_shard, :touch_stage, :break_again, :start_over)
  expect_pots_after([(false, :choose(:wine)), (false, :pour), (true, deed)])
}
