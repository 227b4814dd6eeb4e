# Reviews

## 2027-01-08, of fd88968

One bug was found. The program wasn't changed.

### Bug: while water climbs in one window, what's done in another is lost, with no warning

This was seen in the site that `stet build` makes, in headless Chromium, with two windows of one
browser both showing, A and B. The pouring one drew about 50 frames a second. B needn't act at any
exact instant, only while A's water is climbing, which takes five seconds in a whole pot.

For a to d, first save this under `shelf` in the local storage, with the changes that each case
gives. It has a whole, dry Water pot. Then open both windows, and show the Water pot in A.

    {"chosen":"wine","repairs":{"water":{"seed":1,"seated":[1,2,3,4,5,6,7,8,9,10]},"wine":{"seed":1}}}

**a. A seated shard is lost, even from another pot.** 10 of 10 tries.
- Input: in B, on the Palm-wine jar, ask Anansi, and spin and slide his shard until it will seat.
  Press "Pour water" in A, and a second later "Press in" in B. Wait five seconds, reload B, and go to
  the jar.
- Right: 15 shards to go. By README.md's rule 7, a seated shard stays seated, and a save takes nothing
  from what was saved.
- Seen: B says "It's in! … 15 shards to go." After the reload all 16 are loose.
- It also happens in a fresh browser, with no prepared save, half a second into a pour on the bare
  foot (3 of 4 tries). If B presses after A's pour has ended, the shard is kept (5 of 5).

**b. "Start over" is undone.** 5 of 5 tries on A's own pot, and 10 of 10 on the jar.
- Input: show the Water pot in both. Pour in A, and a second later start over in B, and agree.
- Right: 10 loose shards and 0.0 liters, in both windows. README.md says that starting over applies
  in every tab, and in rule 11 that a tab with the old mend saves none of it.
- Seen: B's shards go back to the ground, and then the old mend returns. The pot fills, and B says
  "It holds to the rim", with 13.4 of 13.4 liters. With a whole jar in B, its 16 shards come back.

**c. A new wager vanishes.** 9 of 10 tries.
- Input: save the jar with shards 1 to 16 seated. Pour in A, and a second later take the wager on the
  jar in B, and agree.
- Right: a new break and 4 threads, which stay until the player ends the wager.
- Seen: B says "The wager is on", and then goes back to the old, whole jar, with no wager.

**d. A reload gives threads back.** 1 of 5 tries.
- Input: save the jar with `"wager":{"entries":[]}`. Pour in A. A second later ask Anansi in B, which
  leaves 2 threads, and a second after that reload B. Wait five seconds, reload and go to the jar.
- Right: 2 threads. By rule 9, no reload or second tab gives one back.
- Seen: 4 threads. If B isn't reloaded until the pour has ended, it has 2 (5 of 5).

The page tests have two tabs pour, seat and start over at once, and don't show this.

### For the owner to decide

- **Should the moves fit on more touch screens?** README.md's limit names 320 by 568 and 568 by 320.
  With touch, "Pour water" is also cut by the window's bottom at 640 by 360, 740 by 360 and 844 by
  340. At 375 by 553, so are "Ask Anansi" and "Press in". At 320 by 568 the page is 339 pixels wide.
  Scrolling reaches them all.

The limit on older tabs did no harm when tried, with the build from before "Start over" open beside
this one. The old tab said "Your changes couldn't be saved on this device", and saved nothing.

### Also tried, with nothing found

- In Chromium: mending and filling a new break of the Pot of wisdom by keys, starting over twice,
  double-clicking the answer, and winning a wager from 0 threads with a reload during the pour.
- Keys behind each dialog, keys with Ctrl, Alt or Meta, pressing twice in a wager, and 900 random keys,
  drags and clicks.
- Blocked storage, the Back button after another tab's work, and saves that were cut short, forged or
  had a sliver.
- 25 breaks of each pot, as plain values, mended in a random order. Each shard could be brought to its
  place by the keys' steps and by the pointer, and each pour stopped at the lowest hole.
- 24 sizes of touch screen, with and without a wager.

Not tried: other browsers, a real phone, a killed browser and the sounds.

### What's called proved

These five slips were made together in a scratch copy, and all 139 claims were still proved. The
program has none of them, and README.md is corrected in the next commit.

- `Play.is_unmoved` ignores where the shard lies, so a moved shard's failed press is free (rule 8).
- Changing pots replaces the save with an empty one (rules 7, 9 and 10).
- Breaking one pot again forgets all three (rule 7).
- `Shelf.forget` gives a pot a best score that nobody won (rule 10).
- Putting a shard down stops the pour (rule 4).

## 2027-01-08, of 253e7fe

This second review looked where the first didn't, in the site that `stet build` makes, in headless
Chromium. It found one more bug, which loses no work. The program wasn't changed, so the bug above is
still open.

### Bug: after the browser resets its graphics, the pot and its shards are invisible

5 of 5 tries. A browser wipes its canvases when its graphics process restarts, as it may after a
driver's reset, or on a phone that's short of memory. Here the restart was forced.

- Input: start Chromium with `--use-gl=angle --use-angle=swiftshader --enable-unsafe-swiftshader
  --ignore-gpu-blocklist --enable-gpu-rasterization`, so that its canvases are accelerated. Open the
  page in a fresh profile, at 1000 by 620, and wait until the shards lie still. Send the DevTools
  command `Browser.crashGpuProcess`.
- Right: once the browser has restored the canvases, the pot and its 10 shards are seen again. The
  puzzle is played by looking at them.
- Seen: the canvases are restored, and Anansi and the cut pot come back. The pot, its ghost, every
  shard and the scenery don't, even a minute later. Only the shards' shadows and an oval at the rim
  are left. No error is shown, and the advice goes on as before.
- Turning the pot brings back only the pot, and taking a shard only that shard. "Start over" doesn't
  bring back the rest, nor does leaving the tab and returning. A reload, a resize or another pot does.

### For the owner to decide

- **Should a reload keep a tab's own pot?** README.md says that each tab has its own choice of pot.
  Choose the Palm-wine jar in one tab and the Pot of wisdom in another, and reload the first. It shows
  the Pot of wisdom. The jar's mend is kept.
- **Should "Drop it" lie under "Take the wager" on short phones?** With touch it does at 320 by 568,
  360 by 560 and 375 by 553. A quick double tap is ignored. But a second tap in the same spot, just
  over half a second after the first, agrees, and a full Pot of wisdom is gone (9 of 9 at 360 by 560).

### Also tried, with nothing found

- The ticket's cases 1 to 4, comparing the pixels of the shards on the ground.
- About 450 random actions in two tabs, with only one showing at a time. Each pot's threads, water,
  proverbs and best scores were the same after each of 56 reloads.
- Seating a shard while another tab is hidden or frozen in the middle of a pour. The bug above didn't
  show (0 of 6).
- A store that's really full and then has room again, and closing and reopening the browser.
- Eleven things done between two failed presses in a wager. Just those that moved the shard cost.
- Holding Enter or Space on each button that throws a mend away, a dialog that opens under a held
  finger, letting go outside the stage, and changing pots with a shard in the hand.
- 77 sizes, with a mouse and with touch, with best scores, and with no wager, a waiting shard or a
  lost wager. With touch, the last row of moves also takes scrolling from 545 to 640 wide by 545.
- Windows from 1 by 1 to 7680 by 4320, forced colors, printing, and memory over 120 changes of pot.
- Notes are started while the sound is on, and none once it's off.

Not tried: other browsers, a real phone or graphics card, a screen reader, and listening to the sounds.
