# Mend Anansi's Pot

In the Akan tale, Anansi's pot of wisdom falls from a tree and breaks. This web page is a puzzle in
which you put it back together. You read each shard's curve to find its height, and pour water to
see how far the mend holds. There are three pots, of 10, 16 and 24 shards.

It's written in Stet, whose pages are experimental, and it has only been tried in Chromium.

## Try it

    stet run             # serves the page, and needs Node 22.15 or later

Open the address that it prints. On a first visit, these moves seat a shard of the Water pot.

| Do this | The page then says |
|-|-|
| Click "Ask Anansi". | It rocks. Its wall is too thick, so it’s from lower down. |
| Click "Slide down" twice. | Its curve and its edges agree. Press it in! |
| Click "Press in". | It’s in! Anansi’s silk holds it fast. 9 shards to go. |
| Click "Pour water", and wait two seconds. | The water runs out 3.1 cm up. Seat 1 shard where it leaks, and it will climb. |

To check the program, run these:

    stet prove
    stet test            # needs Chromium
    stet test --scripts  # also drives real windows, and needs Python 3

## How to mend

1. Drag a shard onto the ghost of the pot. "Ask Anansi" hands you the one for the lowest hole.
2. Spin it upright with the wheel or the buttons, and slide it until it lies still. Its bend, its
   wall's thickness and its paint tell you its height. To turn its close-up any way, drag that, or
   tab to it and use the arrow keys.
3. Drag the pot to turn it, and let go of the shard where the broken edges match.
4. Pour at any time. The water brings back three proverbs on its way to the rim.

Every move has a button and a key. A button's tooltip names its key, and in a wide window the help
lists them all.

## The rules, and what's proved

A proof holds for any pot and any break. It's about calls that return, so it doesn't rule out a
panic. It covers what a move or a save does to the mend that it's given, and it's only tested that
the page gives it the right one. Whatever isn't called proved below is at most tested.

The rules of shards and water also hold in a wager, whether it's on, won or lost.

### Shards

**Every patch belongs to exactly one shard.** A pot's surface is 7,200 patches, in 60 rows.

- This is proved. Each new break is also checked for a sliver, a shard of fewer than 60 patches, and
  it's proved that only a break with none is used. A saved break isn't checked, so an old one with a
  sliver is kept, and can be finished.
- It's only tested, on random breaks, that one with no sliver is found, and that each shard is in
  one piece.

**A shard seats only where its curve and its broken edges agree with its neighbors.** No two breaks
are alike, so a broken face matches only the one that it came from. The foot starts out upright and
seated, to give the first shard a neighbor. You can build up one side, over a hole on the other. A
shard spins in twelfths of a turn, and slides by itself over the last two rows or four columns, even
in a wager.

- It's proved that a shard seats just when it's upright, in the place that it broke from, and beside
  a seated shard. A press seats the shard in the hand just when it fits, and seats no other.
- Finding the place that the pointer means, and that last slide, are only tested.

When a shard seats, the page says so, with the shards that are left and any leaks that hold the
water back. That stays until you take another shard or pour again, or the pot is full.

**A shard rocks visibly where its curve is wrong.** Two pixels count as visible, which is about the
least that one moves on the smallest phone.

- It's proved that the shard on the ghost is given a rock of at least 4 degrees if it's askew or at
  the wrong height, and none otherwise.
- Finding that height is only tested, and so is drawing it tipping that far each way, every second.
  On the first breaks each shard moves at least 3 pixels on a laptop, and 1 on the smallest phone.
  One is measured on the page, with and without reduced motion.

**A mend can't get stuck.**

- It's proved that the shard for the lowest hole will always seat, and that Anansi hands it over.
- It's only tested that the pointer and the keys can bring it to its place.

### Water

**Water never stands above the lowest hole that remains.** It stops at the hole's outer lip, so
under the belly a stream can start about 12 mm above its pool, though from outside the water never
seems to stand above the hole.

- This is proved, counting in rows. None is spilled, and no pour ends by itself, until the water
  reaches a hole or the rim. A pot is full just when it has no hole and can hold no more.
- It's only tested that the water climbs as Anansi pours, that a later row is higher on these three
  pots, and that the water and the holes are drawn at their rows. Only running water is drawn
  higher: Anansi's jet, and a stream as it crosses a leak's sloping broken face.

**The pot holds more water just when all of its leaks are in.** A leak is a missing shard whose
place reaches down to the height of the lowest hole. Each has one stream, even if it dips as low in
two spots, and a stream that meets a wider part of the pot runs down the outside.

- This is proved, whatever moves come between. No other shards will do instead, each leak will seat
  without waiting for another shard, and none is counted twice.
- It's only tested that the page gives this count, and that streams leave from the bottom of each
  leak and never pass through mended clay.

A regained proverb shows for six seconds, on a line of its own under the stage, and the list keeps
them all. Several take turns, even if you go on to another pot, but not once their own is started
over.

### Anansi's wager

"Take the wager" breaks the pot afresh, and gives you threads of silk: 3 for the Water pot, 4 for
the Palm-wine jar and 5 for the Pot of wisdom. Fill the pot, and you score the threads that are
left, even if that's 0.

You call each shard's height, once, before it goes on the ghost. Marks under rows 30 and 45 divide
the ghost into Low, Middle and High, whose keys are 1, 2 and 3. A call is right if at least a
quarter of the shard's patches lie in that zone, and either way you're told its zones. Until then
the shard is shown large, with no figures, and you can turn it or put it down. Afterward it has its
own figures, and a mark on the cut pot that's green at the right height, all the way round.

Then you fit it by eye. The advice says only "It rocks." or "It lies still.", the ghost has no
figures, and letting go never presses a shard in.

| Move | Threads |
|-|-|
| A wrong call | It costs 1. |
| A press that fails on the ghost | It costs 1. Pressing again is free, unless the shard has since lain anywhere else or been put down. |
| Asking Anansi | It costs 2, even for a shard that you've called or are holding, and his shard counts as called. Asking again for that shard is free. |
| Pouring | The two lower proverbs each earn 1 when the water reaches them. |
| Any other | It's free. |

With no threads the wager is still on, but a cost that's more than you have loses it for good. That
move still happens, and the mend goes on as an ordinary one. The page says what lost it until the
pot is broken again or started over.

**A wager's threads are those you began with, plus those earned, less those spent.**

- The stakes, the table, when a wager is lost and what it scores are proved. But telling whether a
  shard has moved since its failed press is only tested.
- It's proved which calls are right, and that every shard has one. It's also proved that while a
  wager is on, no shard is tried on the ghost or seated by a press until it's called, and the advice
  there says only whether it rocks.
- It's only tested that letting go presses nothing in, that the figures and the advice's color are
  held back, and that the page shows the right threads, zones, marks and cause of a loss.

### Breaking a pot again, and starting over

The hammer, "Break it again", gives you new shards, as "Play again" does. "Start over" gives you the
same shards, and its proverbs wait to be regained. All three give an ordinary mend. So they end any
wager, since a fresh stake on shards that you've already read would be an easy best score.

**A mend is thrown away only if you agree, or if none of its shards is seated or called.**

- This is proved, of the mend that the tab has.
- It's only tested that a tab first takes in the other tabs' work, that it asks nothing if there's
  no such shard, and that declining changes nothing. Tests also check that on an unscrolled page the
  button that agrees opens well clear of the one that asked, so a second tap doesn't agree.

**Starting over gives you exactly the shards that you had, and leaves the other pots alone.** If
another tab breaks the pot while you're being asked, its new break is left alone too.

- It's proved that the saved break is kept, with no seated shard, water or wager, and that no other
  pot's save changes. A tab that then catches up or reloads has the same shards, lying, spun and
  facing as they first did, with an empty hand and no pour. Each seats where it did before.
- It's only tested that the shards are drawn as they first were, and that the proverbs stop, wait
  and are shown again.

### Saves and tabs

The browser keeps each pot's seated shards, water, wager and best score. All of its tabs share them,
and each shows the others' shards, water and new breaks as they come. Starting a pot over in one tab
does so in all. A shard that's waiting for its call goes on the ghost if another tab calls it or
loses the wager. A save from before there were wagers opens as an ordinary mend.

Each tab has its own hand and its own choice of pot, and a reload keeps that choice. A new tab opens
on the pot that was last chosen or played. Any move is play, and so is breaking a pot again or
starting over. A reload isn't, and nor is water that goes on climbing.

**Nothing undoes your work, except breaking that pot again or starting it over.** A seated shard
stays seated, and water stays in the pot. No reload, change of pot or other window gives a thread
back, counts one twice, lets you call a shard again or revives a lost wager.

To keep windows from saving over each other, each save is a new copy under a name of its own, and
all the copies are read as one. Of two breaks that are made at the same instant, the one with the
higher seed is kept, and a new break wins over starting over.

These are proved:

- Short of a new break or starting over, no move, save or catching up with another tab removes a
  shard, water, a cost, a call or a loss, and a wager counts nothing twice. After a reload or
  catching up, a wager has all the costs and calls that were saved, or else is lost.
- Saving a mend adds just its own shards, water, costs and calls. It adds nothing, and scores
  nothing, if the save shows that the pot has since been broken again or started over.
- Reading two copies as one keeps all the work and best scores that either has, and adds none. If a
  pot has been broken again or started over, just the later mend is kept, and that's always the one
  that replaced the other.
- A save removes only the copies that it's told were read, and only once its own is stored. Nothing
  else writes to the browser's storage, but for the choices of pot and sound.

These are only tested:

- The page saves as it goes, saves each cost at once, catches up before each move of a wager, and
  never replaces the whole save.
- A save comes back as it was left, even from the middle of a pour, and a wager that was on is still
  on. A forged save can't hang a shard in the air or hold water over a hole.
- No name is used twice, a new copy has all that those it removes had, and windows that save at once
  end up showing the same pots.
- A save that fails is reported, and the next one has its work.

**A pot's best score gives way only to a higher one.**

- It's proved that saving a mend raises it only for a win on that pot, and that saving, breaking a
  pot again and starting over never lower it.
- It's only tested that the page saves the win, and shows the score on the right pot.

### The page

On a phone held sideways the controls are beside the pot, and the close-up is a scroll away. On an
upright phone the wager's line takes a little height from the stage. A touch screen has larger
buttons, which shrink where there's no room, but never below their size with a mouse. If the browser
resets its graphics, everything is drawn again.

All of that is only tested, like the rest of the drawing, the advice, the figures, the clues and the
controls. Generated moves and two-tab wagers are compared with plain models, and page tests mend a
whole pot by dragging, and read back pixels and numbers. In 27 windows, with a mouse and with touch,
they check that what you need to play is in view, that nothing overlaps and that each dialog opens
at its heading. They try the buttons in 60 more. No test checks how the sounds sound, or how the
scenery looks.

## Limits

- Everything is in view in a window that's at least 320 by 568, 360 by 560, 375 by 553 or 568 by
  320. A smaller one may take some scrolling.
- A question opens in the upper part of the window. So if you've scrolled "Take the wager" or "Play
  again" up to there, "Drop it" can still open under your finger.
- A tab that's running an older version of the page sees nothing that newer tabs save, so reload it.
  Newer tabs take in what it saves, but not on a pot that they've broken again, or have started over
  since. If it breaks a pot again, either break may be kept. Older tabs can save over each other.
- Saves are in the browser's ordinary storage, so a browser that's killed can lose its last minute.

## The code

| In site/src | What it has |
|-|-|
| rules/ | The pots, how they break, what seats, how high water stands, and a wager's zones and threads |
| play/ | The hand, pouring, a wager's costs, the advice, the layout and what's saved, as plain values |
| render/ | Solid shards and their paint, filled into pixels with no help from the browser |
| scene/ | What's drawn on the 2D canvases |
| game.stet, game/ | The mend that's shown, and its moves, pointer, questions and saving |
| saves.stet, choice.stet | The copies of the save in the browser's storage, and each tab's pot |
| recital.stet | The proverbs' turns |
| views/ | The markup, whose three layouts are explained at the end of site/style.css |

Tests share the helpers in play/mender.tests, player.tests and sizes.tests. The scripts in test/
drive real windows, for saves at the same instant, graphics resets and the mouse.

The page uses Stet's look, icons, dialog, tooltips, shortcuts and gestures. It leaves out zoomable,
since a drag here turns the pot, and toasts, since a phone has no spare corner for them to float
over. The warning of a failed save is the page's own, since Stet's comes only with a storage slot,
whose one key two windows can save over.
