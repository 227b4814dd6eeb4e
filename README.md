# Mend Anansi's Pot

In the Akan tale, Anansi's pot of wisdom falls from a tree and breaks. This page is a puzzle in
which you put it back together. There are three pots, of 10, 16 and 24 shards, and each can be
broken again in a new way, or started over with the same shards.

    stet run            # serves the page, and prints its address
    stet test           # needs Node 22.15 or later, and Chromium
    stet test --scripts # also drives real windows, and needs Python 3
    stet prove

It's written in Stet, whose pages are experimental. It has only been tried in Chromium.

## How to play

- **Drag a shard onto the ghost of the pot.** It rocks wherever its curve is wrong.
- **Spin it upright** with the wheel or the buttons, and slide it until it lies still. Its bend, the
  thickness of its wall and its paint tell you its height. The close-up lets you turn it any way,
  by dragging, or with the arrow keys once you've tabbed to it.
- **Drag the pot to turn it,** and let go of the shard where the broken edges match.
- **Pour at any time.** The water climbs to the lowest hole, and brings back three proverbs on its
  way to the rim.
- **Mend the leaks.** A leak is a missing shard whose place reaches down to the height of the lowest
  hole. The page says how many there are, and the water can't climb until they're all in.
- **Start over to have the same puzzle again.** "Start over" keeps this pot's break, and takes your
  mending apart. The shards lie as they first did, the water is gone, and the proverbs wait to be
  regained. The hammer beside it is "Break it again", which gives new shards.

Every move has a button and a key. A button's tooltip names its key, and in a wide window the help
lists them all. "Ask Anansi" hands you the shard for the lowest hole. The browser keeps each pot's
seated shards and water. On a phone held sideways the controls are beside the pot, and the close-up
is a scroll away.

## Anansi's wager

The wager takes a good eye, and can be lost. "Take the wager" breaks the pot afresh, and gives you
threads of silk: 3 for the Water pot, 4 for the Palm-wine jar and 5 for the Pot of wisdom. "Break it
again", "Play again" and "Start over" give ordinary mends.

- **Call each shard's height,** once, before it goes on the ghost. Two marks, under rows 30 and 45,
  divide the ghost into Low, Middle and High, whose keys are 1, 2 and 3. A call is right if at least
  a quarter of the shard's patches lie in that zone. Until then the shard is shown large, with no
  figures, and you can turn it or put it down. Right or wrong, you're told its zones.
- **Fit it by eye.** The advice says only "It rocks." or "It lies still.", the ghost has no figures,
  and letting go never presses a shard in.
- **Fill the pot to win.** You score the threads that are left, and each pot keeps its best score.
- **A cost that's more than you have loses the wager,** for good. With no threads it's still on. The
  move that loses it still happens, and the mend goes on as an ordinary one.

| Move | Threads |
|-|-|
| A wrong call | Costs 1 |
| A press that fails | Costs 1. Pressing again with nothing moved is free |
| Asking Anansi | Costs 2, and his shard counts as called. Asking again for that shard is free |
| Pouring | Free. The two lower proverbs each earn 1 when the water reaches them |

A wager is saved with its mend, and shared between tabs. A save from before there were wagers opens
as an ordinary mend.

## The rules, and what's proved

A pot's surface is 7,200 patches, in 60 rows. What's proved is proved for any pot and any break. The
proofs are about calls that return, and don't rule out a panic. The first seven rules hold in a
wager too, whether it's on, won or lost.

Rules 7, 9, 10 and 11 share a gap. Their proofs cover what each move, and each change to the save,
does to the mend or the save that it's given. It's only tested that the page saves as it goes,
changes the right pot and never replaces the whole save. Rule 12 covers windows that save at once.

1. **Every patch belongs to exactly one shard.** That's proved.
   - Checked at every new break: no shard is a sliver, of fewer than 60 patches. If one is, another
     break is tried, and it's proved that only one that passes is used. A saved break isn't checked.
   - Only tested, on random breaks: one with no sliver is found, and each shard is in one piece.
2. **A shard seats only where its curve and its broken edges agree with its neighbors.**
   - Proved: it seats just when it's upright, in the place that it broke from, and beside a seated
     shard. A press seats the shard in the hand just when it fits, and seats no other.
   - Only tested: finding the place that the pointer means, and sliding the last little way.
3. **A shard rocks visibly where its curve is wrong.**
   - Proved: the shard on the ghost is given a rock of at least 4 degrees if it's askew or at the
     wrong height, and none otherwise.
   - Only tested: finding the height at which it lies, and that it's drawn tipping that far each
     way, every second. On the first breaks, that moves each shard at least 3 pixels on a laptop,
     and 1 on the smallest phone. One shard's rocking is measured on the page, with and without
     reduced motion.
4. **Water never stands above the lowest hole that remains.**
   - Proved, counting in rows. None is spilled until it reaches a hole or the rim, and a pour
     doesn't end by itself before then. A pot counts as full just when it has no hole and can hold
     no more.
   - Only tested: the water climbs as Anansi pours, a later row is higher on these three pots, and
     the water and the holes are drawn at their rows. The water's pixels are read from the side and
     from above, through whole mends. Only running water is drawn any higher: Anansi's jet, and a
     stream as it crosses a leak's sloping broken face.
5. **A mend can't get stuck.**
   - Proved: the shard for the lowest hole will always seat in its place, and it's the one that
     Anansi hands over.
   - Only tested: the pointer and the keys can bring it there.
6. **The pot holds more water just when all of its leaks are in.**
   - Proved, whatever moves come between. No other shards will do instead, each leak will seat
     without waiting for another shard, and none is counted twice.
   - Only tested: the page gives this count, and the streams leave the wall at the bottom of each
     leak and never pass through mended clay.
7. **A seated shard stays seated, and water stays in the pot.**
   - Proved of every move, and of catching up with another tab, until the pot is broken again or
     started over.
   - Proved: saving a mend adds just its shards and water, and takes nothing away. It adds nothing
     if the save shows that another tab has broken that pot again or started it over.
   - Proved: a pot is broken again or started over only if you agree, or if no shard of this tab's
     mend is seated or called.
   - Only tested: a save comes back as it was left, even from the middle of a pour. A tab takes in
     the others' work, and does so before it decides whether to ask. A forged save can't hang a
     shard in the air or hold water over a hole.
   - Only tested: with the page unscrolled, the button that agrees opens well clear of the one that
     asked, so a second tap on the same spot doesn't agree.
8. **A wager's threads are those you began with, plus those earned, less those spent.**
   - Proved: each pot's stake, and what each call, press, question to Anansi and pour does to the
     threads. Every other move is free. A cost loses the wager just when it's more than is left.
   - Proved: a call is right just when a quarter of the shard lies in that zone, and every shard has
     a right call. While a wager is on, no shard is tried on the ghost or seated by a press until
     it's called. Once it's on the ghost, the advice says only whether it rocks.
   - A failed press is free only if the shard hasn't moved since the last one failed. The cost is
     proved, but telling whether the shard has moved is only tested.
   - Only tested: letting go presses nothing in, the figures and the advice's color are held back,
     and the page shows the right threads, zones, marks and cause of a loss.
9. **No reload, change of pot or second tab gives a thread back, counts one twice, lets you call a
   shard again or revives a lost wager.**
   - Proved: no move, save or catching up with another tab removes a cost or a call, or undoes a
     loss. Only breaking the pot again or starting over does, since that ends the wager.
   - Proved: a wager counts nothing twice, and saving adds no cost or call that wasn't made. After a
     reload or catching up, it has all the costs and calls that were saved, or else is lost.
   - Only tested: a wager that was on comes back on. The page saves each cost at once, and catches
     up before each move.
10. **A best score gives way only to a higher one.**
    - Proved: a wager scores just when the pot is full and it isn't lost, and it scores the threads
      left. Saving a mend raises a best score only for a win on that pot. Saving, breaking a pot
      again and starting over never lower one.
    - Only tested: the page saves the win, and shows the score on the right pot.
11. **Starting over gives you exactly the shards that you had, and leaves the other pots alone.**
    - Proved: it keeps the saved break, with no seated shard, water or wager, and changes no other
      pot's save and no best score.
    - Proved: a tab that catches up or reloads then has the same shards, lying, spun and facing as
      they first did, with an empty hand and no pour. By rule 2, each seats where it did before.
    - Proved: once a tab reads that the pot was started over, it saves none of the old mend, and
      scores nothing for it.
    - Only tested: the button starts over the pot that's shown, and asks nothing if no shard is
      seated or called. Declining changes nothing. The shards are drawn as they first were, and the
      proverbs stop, wait and are shown again.
12. **No other window undoes your work, unless you break that pot again or start it over there.**
    Each save is a new copy under a name of its own, and all the copies are read as one.
    - Proved: reading two copies as one keeps every shard, cost, call, best score and drop of water
      that either has, and adds none. Just the later mend is kept if a pot has been broken again or
      started over, and a new break or a fresh start always counts as later than what it replaces.
    - Proved: a save removes only the copies that it's told were read, and only once its own is
      stored. Nothing else writes to the browser's storage, but for the choices of pot and sound.
    - Only tested: no name is used twice, a new copy has all that those it removes had, and windows
      end up showing the same pots. A save that fails is reported, and the next one has its work.
      Page tests hold back two windows' writes, and test/two_windows.py acts in one real window
      while another pours.

The rest of the drawing, the advice, the figures and the controls are only tested. That includes the
clues of a shard's wall and the ghost's bands. Generated moves and two-tab wagers are compared with
plain models, and the page tests mend a whole pot by dragging, and read back pixels and numbers. In
27 windows, from 320 by 568 and 568 by 320 up, tests check that the stage, the advice, a proverb,
"Start over" and every move's button are in view, that nothing overlaps, and that each dialog opens
at its heading. They check the same of a waiting shard, its marks, its calls and the threads. Each
window is tried with a mouse and with touch, and 60 more sizes are drawn for the buttons. No test
checks how the sounds sound, or how the scenery looks.

If the browser resets its graphics, everything is drawn again by itself. test/graphics_reset.py
forces that in Chromium, in a window that's showing and one that's hidden, and compares pictures.

## Choices that the brief left open

- The foot lands upright and starts out seated. A round pot has no front, so without it the first
  shard would have no neighbor to agree with.
- A shard has to touch a seated one. You can still build up one side, over a hole on the other.
- No two breaks are alike. A broken face matches only the one that it came from, however similar
  another may look.
- A shard slides by itself over the last two rows or four columns, and spins in twelfths of a turn.
- When a shard seats, the page says so, with the shards that are left and any leaks that hold the
  water back. That stays until you take another shard or pour again, or the pot is full.
- Each leak has one stream, even if its place dips as low in two spots. A stream that meets a wider
  part of the pot runs down the outside of it.
- A regained proverb shows for six seconds, on a line of its own under the stage. If several come
  together they take turns, even if you go on to another pot, but not once their own is started
  over. The list keeps them all.
- A seated shard can't be taken off, and water can't be emptied, except by breaking the pot again or
  starting over.
- All of a browser's tabs share one mend of each pot, and each shows the others' shards, water and
  new breaks as they come. Starting over in one tab starts that pot over in all of them.
- A touch screen has larger buttons, except where there's no room. There they shrink, but never
  below their size with a mouse.
- If two windows break a pot at the same instant, the break with the higher seed is kept in both. A
  new break also wins over starting over at the same instant.
- Each tab has its own hand and its own choice of pot, and a reload keeps that choice. A new tab
  opens on the pot that was last chosen or played. Any move is play, and so is breaking a pot again
  or starting over. A reload isn't, and nor is water that goes on climbing.
- Breaking a pot again, for a wager or not, asks first unless no shard has been seated or called. So
  does starting over. If another tab breaks the pot while you're being asked whether to start over,
  its new break is left alone.
- Starting over ends a wager, whether it's on, won or lost, and the best score stays. A fresh stake
  on shards that you've already read would give back threads and calls, and an easy best score.
- A press is free if the shard isn't on the ghost. A shard has "moved" if it has lain anywhere else
  on the pot since the last press, or been put down.
- Anansi's shard costs 2 even if you've called it already, or have it in your hand.
- A lost wager says what lost it until the pot is broken again or started over. A win with no
  threads scores 0.
- A shard that's waiting for its call goes on the ghost if another tab calls it or loses the wager.

The owner has settled these:

- Water stops at a hole's outer lip. Under the belly a stream can then start about 12 mm above its
  pool, but from outside the water never seems to stand above the hole.
- Two pixels of rocking is enough. That's about the least that a shard moves on the smallest phone.
- Saves stay in the browser's ordinary storage, though one that's killed can lose its last minute.
- An old save with a sliver is kept, and can be finished.
- In a wager, a shard still slides the last little way by itself.
- Once a shard is called it has its own figures and its mark on the cut pot. That mark is green at
  the right height, all the way round.
- The wager has a line of its own, which takes a little height from the stage on an upright phone.

## Limits

A tab that's still running an older version of the page sees nothing that newer tabs save, so reload
such tabs. Newer tabs do take in what it saves, but not on a pot that they've broken again, or have
started over since. If it breaks a pot again, either break may be kept. Older tabs can also still
save over each other.

Everything is in view in a window that's at least 320 by 568, 360 by 560, 375 by 553 or 568 by 320.
A smaller one may take some scrolling.

A question opens in the upper part of the window, wherever the page is scrolled to. So if you've
scrolled "Take the wager" or "Play again" up to there, "Drop it" can still open under your finger.

## The code

| In site/src | What it has |
|-|-|
| rules/ | The pots, how they break, what seats, how high water stands, and a wager's zones and threads |
| play/ | The hand, the pointer, the layout, the advice, a wager's moves and what's saved, as plain values |
| render/ | Solid shards and their paint, filled into pixels with no help from the browser |
| scene/ | What's drawn on the 2D canvases |
| views/, game.stet | The markup, and the page's state |
| saves.stet | The copies of the save in the browser's storage, and the one key that older pages used |

The page uses Stet's look, icons, dialog, tooltips, shortcuts and gestures. It leaves out zoomable,
since a drag here turns the pot, and toasts, since they float over the page and a phone has no spare
corner for them. The warning that a save has failed is the page's own, since Stet's comes only with
a storage slot, whose one key two windows can save over.
