@import "stet/look";

@palette { color: #e8aa38; gray: warm }

:root {
  color-scheme: dark;
  --font-heading: "Iowan Old Style", "Palatino Linotype", Palatino, Georgia, serif;
  --night: #170f19;
  --panel: #241824;
  --rule: #463246;
  --cream: #f6e4c0;
  --faded: #bba69f;
  --gold: #f0bb55;
  --water: #7fd0f0;
  --ember: #ffab88;
}

body { background: var(--night); }

/* The grid itself depends on the window, and is at the end of this file. */
.game {
  --advice-height: 2.4em;
  --recital-height: 1.6rem;
  --silk-height: 2.4rem;
  display: grid;
  background: var(--night);
  color: var(--cream);
}

.game > header {
  grid-area: header;
  display: flex;
  align-items: center;
  gap: 0.5rem;
  padding: 0.55rem 1rem 0.8rem;
  background: repeating-linear-gradient(90deg, #e8aa38 0 28px, #321f1c 0 34px, #2c7458 0 62px,
    #321f1c 0 68px, #962822 0 96px, #321f1c 0 102px) bottom / 100% 4px no-repeat;
}

/* The title takes two lines, if need be, before any button has to move. */
h1 { flex: 1; margin: 0; font-size: 1.6rem; line-height: 1; }

.segmented button { flex-direction: column; gap: 0; line-height: 1; }
.best { color: var(--gold); font-size: 0.7rem; line-height: 1; }

.stage { grid-area: stage; position: relative; overflow: clip; }
.stage > canvas { position: absolute; inset: 0; width: 100%; height: 100%; }
#stage { cursor: grab; touch-action: none; user-select: none; }
#stage:active { cursor: grabbing; }

/* A shard that's waiting for its call has half of the stage, and the pot moves to the other half. */
.calling > canvas { translate: 25% 0; }
.calling.upright > canvas { translate: 0 -15%; }

.reading {
  position: absolute;
  inset: 0 47% 0 0;
  display: grid;
  grid-template: "title" auto "shard" minmax(0, 1fr) "aspects" auto / minmax(0, 1fr);
  padding: 0.4rem 0.15rem;
  background: radial-gradient(farthest-corner, #6b4a52, #33202f);
  user-select: none;
}

.reading h2 { grid-area: title; text-align: center; }

/* A larger picture would be slow to turn, and show the paint's own pixels. */
.reading #close-up { grid-area: shard; place-self: center; max-width: 36rem; height: min(100%, 36rem); background: none; }

.reading .aspects { grid-area: aspects; justify-content: center; }
.reading .aspects small { display: none; }
.reading .aspects button { flex: 0 1 4.2rem; min-width: 0; padding-inline: 0.3rem; }

.upright .reading {
  inset: 50% 0 0;
  grid-template: "title shard aspects" minmax(0, 1fr) / 4.2rem minmax(0, 1fr) 4.2rem;
  align-items: center;
  padding: 0 0.4rem;
}

.upright .reading .aspects { display: grid; justify-content: stretch; }

@media (prefers-reduced-motion: no-preference) {
  .stage > canvas { transition: translate 0.2s; }
  .change { animation: rise 0.4s ease-out; }
}

@keyframes rise { from { translate: 0 1.5rem; scale: 0.3; } }

.silk {
  grid-area: silk;
  display: flex;
  align-items: center;
  gap: 0.5rem;
  height: var(--silk-height);
  padding-inline: 0.4rem;
  background: var(--panel);
  box-shadow: inset 0 -1px var(--rule);
}

/* A phone scrolls to reach the close-up, and the threads come too. */
.silk.on { position: sticky; top: 0; z-index: 1; }
.silk p { margin: 0; font-size: 0.8rem; line-height: 1.15; }
.silk button { flex: none; height: 1.9rem; min-height: 0; padding-inline: 0.5rem; color: var(--gold); }
.standing { flex: 1; display: flex; align-items: center; gap: 0.5rem; }
.offer { color: var(--faded); }
.tally { position: relative; flex: none; display: grid; gap: 0.1rem 0.7rem; justify-items: center; color: var(--gold); }
.threads { font: 600 0.9rem/1 var(--font-heading); }
.strands { display: flex; gap: 0.33em; height: 1em; font-size: 1rem; }

/* A strand is in two halves, which shrink apart when it's cut. */
.strands i {
  --twine: repeating-linear-gradient(150deg, currentColor 0 3px, #fff6df 0 4px);
  width: 0.22em;
  background: var(--twine) top / 100% 51% no-repeat, var(--twine) bottom / 100% 51% no-repeat;
  transition: background-size 0.8s, color 0.8s, opacity 0.8s;
}

.strands .cut { background-size: 100% 22%; color: var(--ember); opacity: 0.6; }

.change {
  position: absolute;
  bottom: 100%;
  padding: 0.1em 0.45em;
  border-radius: 1em;
  background: var(--gold);
  color: var(--night);
  font: 700 1.5em/1.1 var(--font-heading);
  pointer-events: none;
}

.change.spent { background: var(--ember); }
.silk:has(.change) { background: #55401c; }
.silk:has(.spent), .silk.lost { background: #6b1f1c; }
.silk.lost .tally { color: var(--cream); }
.silk.won { background: linear-gradient(90deg, #ffd98a, #e8aa38); color: var(--night); }
.silk.won .tally { color: var(--night); }

/* A proverb has a row to itself, so it covers nothing, and nothing moves when it comes or goes. */
.recital { grid-area: recital; display: grid; place-content: end center; padding-inline: 0.4rem; }

.recital p {
  margin: 0;
  color: var(--gold);
  font: italic 1.15rem/1.1 var(--font-heading);
  text-align: center;
  text-wrap: balance;
}

.controls { grid-area: controls; display: grid; padding: 0.1rem 1rem 0.8rem; }

/* The advice has a fixed height, so that a longer sentence can't resize the stage during a drag. */
.advice {
  grid-area: 1 / 1;
  display: grid;
  place-content: center;
  height: var(--advice-height);
  margin: 0;
  font: 1.15rem/1.2 var(--font-heading);
  text-align: center;
}

.advice.rocks { color: var(--ember); }
.advice.seats { color: #a5e8b0; }

.calls { grid-area: 1 / 1; display: flex; justify-content: center; align-items: center; gap: 0.4rem; }
.calls button { flex: 0 1 9rem; height: 2.3rem; padding: 0; background: var(--cream); color: var(--night); touch-action: manipulation; }
.calls button, .ask { flex-direction: column; gap: 0.1rem; line-height: 1; }
.calls small, .ask small { color: inherit; font-size: 0.7rem; font-weight: 400; line-height: 1; }
.ask small { color: var(--gold); }

.moves { display: flex; flex-wrap: wrap; justify-content: center; align-items: end; gap: 0.6rem 1.1rem; }
.moves button { min-width: 2.5rem; height: 2.5rem; touch-action: manipulation; }
.pair { display: grid; grid-template-columns: auto auto; gap: 0.1rem 0.2rem; }
.pair small { grid-column: span 2; color: var(--faded); text-align: center; }
.deeds { display: flex; gap: 0.4rem; }
.pour { background: var(--water); color: #0c2433; }

aside { grid-area: aside; overflow-y: auto; background: var(--panel); }
aside section { padding: 0.8rem 1rem; }
aside section + section { border-top: 1px solid var(--rule); }
aside p { margin: 0; }

aside h2, .reading h2 {
  margin: 0 0 0.3rem;
  color: var(--gold);
  font: 600 0.72rem var(--font-sans);
  letter-spacing: 0.12em;
  text-transform: uppercase;
}

.liters { color: var(--faded); }
.liters strong { color: var(--water); font: 1.5rem var(--font-heading); }

.proverbs { display: grid; gap: 0.45rem; margin: 0.5rem 0 0; padding: 0 0 0 1.2rem; color: var(--faded); }
.proverbs li { margin: 0; list-style: "◇  "; }
.proverbs .regained { color: var(--cream); font: italic 1.02rem/1.2 var(--font-heading); list-style: "◆  "; }
.proverbs .regained::marker { color: var(--gold); font-style: normal; }

.inspector { min-height: 19.5rem; }
.clues { display: grid; gap: 0.9rem; padding-top: 0.4rem; color: var(--faded); }
.clues strong { color: var(--cream); }

#close-up {
  display: block;
  width: 100%;
  height: 11.5rem;
  background: radial-gradient(closest-side, #5a3c42, transparent);
  outline-offset: -2px;
  cursor: move;
  touch-action: none;
}

.aspects { display: flex; align-items: center; gap: 0.2rem; }
.aspects small { margin-right: auto; color: var(--faded); }
.calipers { display: block; margin: 0.5rem 0 0; font-size: 0.875rem; }
.calipers div { display: grid; align-items: baseline; grid-template-columns: 3rem 1fr 1fr; }
.calipers dd { margin: 0; text-align: right; font-variant-numeric: tabular-nums; }

.gauge { display: flex; flex-wrap: wrap; justify-content: space-between; align-items: baseline; }
#section { width: 100%; height: 10rem; }

.unsaved {
  position: fixed;
  inset: auto 1rem 1rem;
  z-index: 2;
  display: flex;
  align-items: center;
  gap: 1rem;
  width: fit-content;
  margin-inline: auto;
  padding: 0.6rem 1rem;
  border-radius: var(--radius);
  background: var(--cream);
  color: var(--night);
}

.unsaved button { flex: none; color: inherit; }

dialog { background: var(--panel); color: var(--cream); }

/* A question's buttons lie below the header and above the moves, so a second tap on the button
   that asked it can't agree. */
dialog:not(.help) { margin-top: max(2rem, 50dvh - 18rem); }

dialog.help { width: 42rem; }
.help h2 { font: 600 1.4rem var(--font-heading); outline: none; }
.help li { font-size: 1rem; }
.help .columns { --column-width: 13rem; }
.help h3 { margin: 0 0 0.6rem; font: 600 1.2rem var(--font-heading); }
.help :is(ol, ul) { display: grid; gap: 0.8rem; align-content: start; margin: 0; padding-left: 1.2rem; }
.help strong { color: var(--gold); }

/* Every window gets one of these three layouts, and none builds on another. A rem is 16 pixels.

     Desk      Over 54rem wide and over 34rem high. The side panel is beside the stage.
     Sideways  At least 34rem wide, and at most 34rem high. The controls are beside the stage.
     Upright   Any other window. The controls are under the stage.

   Sideways and Upright share the rules under "Phones". A query inside a block is a further step
   down in size, and a window gets each step that it meets. So 375 by 553 is Upright, with its steps
   for 44rem wide and for 37rem high. src/sizes.tests has the windows that are tested.

   On a touch screen the look makes buttons 2.75rem high, and their words larger. Where there's no
   room for that, a step brings them back toward a mouse's size, so the stage keeps its own.

   Beware that the look doesn't document --control-height, which those steps set, so a new version
   of Stet may drop it. The touch tests in src/windows.tests would then fail. */
.game {
  --mouse-control-height: 2rem;

  /* The look gives a <small> 13.02 pixels with a mouse, and has no name for that size. */
  --mouse-small-size: 0.814rem;
}

/* In any layout, a short window has a shorter side panel. */
@media (height <= 46rem) {
  .inspector { min-height: 16.2rem; }
  .clues { gap: 0.5rem; }
  #close-up, #section { height: 8.5rem; }
}

/* Desk. */
@media (width > 54rem) and (height > 34rem) {
  .game {
    --silk-height: 2.8rem;
    grid-template:
      "header header" auto
      "stage silk" var(--silk-height)
      "stage aside" minmax(calc(17rem - var(--silk-height)), 1fr)
      "recital aside" var(--recital-height)
      "controls aside" auto
      / minmax(0, 1fr) 18.5rem;
    height: 100dvh;
  }

  /* A wager leaves its offer's corner, and runs along under the stage. */
  .game.has-wager {
    grid-template:
      "header header" auto
      "stage aside" minmax(calc(17rem - var(--silk-height)), 1fr)
      "silk aside" var(--silk-height)
      "recital aside" var(--recital-height)
      "controls aside" auto
      / minmax(0, 1fr) 18.5rem;
  }

  .silk { padding-inline: 1rem; }
  .has-wager .standing { gap: 1rem; }
  .silk .news { font: 1.1rem/1.1 var(--font-heading); }
  .tally { grid-auto-flow: column; align-items: center; }
  .threads { font-size: 1.3rem; }
  .strands { font-size: 1.8rem; }
}

/* Phones, either way up. The side panel is a scroll away, and the threads can follow it there. */
@media (width <= 54rem), (height <= 34rem) {
  aside { display: grid; grid-template-columns: repeat(auto-fit, minmax(18rem, 1fr)); }
  .silk { grid-row-end: -1; }
  .controls { padding-inline: 0.4rem; }
  .advice, .recital p { font-size: 1rem; }

  /* The header is crowded. A phone has no tooltips, so "Start over" keeps its words, on two lines,
     and gives up its icon. */
  @media (width <= 54rem) {
    .start-over { flex: none; width: min-content; padding: 0 0.45rem; font-size: 0.75rem; line-height: 1; white-space: normal; }
    .start-over svg { display: none; }
    .segmented button { padding-inline: 0.4rem; font-size: 0.875rem; }
  }

  /* A proverb may take two lines. */
  @media (width <= 44rem) {
    .game { --recital-height: 2.3rem; }
    .moves button { min-width: 2.3rem; }
  }

  /* On all but an upright tablet, a wager's news needs the room of its button's words. */
  @media (width <= 44rem), (height <= 34rem) {
    .has-wager .silk button span { display: none; }
  }
}

/* Upright. The stage has what's left after 17.1rem for the header and the controls. */
@media (width <= 54rem) and (height > 34rem), (width < 34rem) {
  .game {
    grid-template:
      "header" auto
      "stage" calc(max(17rem, 100svh - 17.1rem - var(--recital-height)) - var(--silk-height))
      "silk" var(--silk-height)
      "recital" var(--recital-height)
      "controls" auto
      "aside" auto
      / minmax(0, 1fr);
  }

  h1 { font-size: 3vw; }

  /* The header doesn't fit one row, so the pots have a second. */
  @media (width <= 44rem) {
    .game > header { flex-wrap: wrap; gap: 0.2rem 0; padding: 0.3rem 0.6rem 0.6rem; }
    .game > header .segmented { order: 1; width: 100%; }
    .segmented button { flex: 1; }
    h1 { font-size: 1.25rem; }
    .moves { gap: 0.5rem; }
    .moves .icon { width: 2.3rem; }
  }

  /* With a touch screen's words, the last row of buttons needs 22.7rem across, with its margins. */
  @media (width <= 23rem) {
    .deeds button { font-size: var(--font-size); }
  }

  /* The four pairs of moves have to shrink to share a row, and the advice may take three lines. */
  @media (width <= 22rem) {
    .game { --advice-height: 3.6em; }
    .game > header { --control-height: var(--mouse-control-height); }
    h1 { font-size: 1.1rem; }
    .moves { gap: 0.4rem; }
    .moves .icon { width: 2.1rem; min-width: 0; }
    .deeds { gap: 0.2rem; }
  }

  /* A touch screen's two-row header and controls, with the least stage, need 36.5rem of height. At
     34rem or less they'd take scrolling at any size, so they stay large. */
  @media (width <= 44rem) and (34rem < height < 37rem) {
    .game > header, .controls { --control-height: var(--mouse-control-height); }
    .pair small { font-size: var(--mouse-small-size); }
  }
}

/* Sideways. */
@media (width >= 34rem) and (height <= 34rem) {
  .game {
    --advice-height: 3.6em;
    grid-template:
      "header header" 2.8rem
      "stage silk" var(--silk-height)
      "stage controls" calc(max(12rem, 100svh - 3rem - var(--recital-height)) - var(--silk-height))
      "recital controls" var(--recital-height)
      ". controls" minmax(0.2rem, auto)
      "aside aside" auto
      / minmax(0, 1fr) 18rem;
  }

  .game > header { gap: 0; padding: 0 0.6rem 4px; }
  .game > header .segmented { margin-inline: 0.3rem; }
  .segmented button { flex: none; }
  .start-over { height: 2.2rem; min-height: 0; }
  h1 { font-size: clamp(1rem, 3vw, 1.4rem); }

  .silk .news { font-size: 0.75rem; line-height: 1.05; }
  .controls { align-content: space-evenly; padding-block: 0; }
  .moves { gap: 0.2rem 1.5rem; }
  .moves .icon { width: 3.2rem; }
  .deeds { flex-wrap: wrap; justify-content: center; }
  .deeds button { padding-inline: 0.45rem; }

  /* A touch screen's buttons have to fit the header's 2.8rem, above its stripe. */
  @media (pointer: coarse) {
    .game > header { --control-height: 2.5rem; }
  }

  /* At a touch screen's size, the last three buttons take two rows, and the controls then need
     nearly 23.5rem of height. At a mouse's size they can share one. */
  @media (height <= 23.5rem) {
    .controls { --control-height: var(--mouse-control-height); }
    .pair small { font-size: var(--mouse-small-size); }
    .deeds { flex-wrap: nowrap; gap: 0.2rem; }
    .deeds button { font-size: var(--font-size); }
  }
}
