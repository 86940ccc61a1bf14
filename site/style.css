@import "stet/look";

@palette { color: #e9c46a; gray: cool }

:root {
  color-scheme: dark;
  --font-heading: Georgia, "Liberation Serif", serif;
  --sky: #bfe2ee;
  --lake: #10394b;
  --shallows: #1c5065;
  --ink: #22302f;
  --foam: #eef6f4;
  --mist: #a9c8d2;
  --reed: #ecca78;
  --leaf: #b2e27c;
  --coral: #ff9c85;
}

body { margin: 0; background: var(--lake); color: var(--foam) }
main { outline: none }
h2 { font-family: var(--font-heading) }

/* A row of buttons, as the keyboard, the ending and the dialogs have */
.actions { display: flex; flex-wrap: wrap; justify-content: center; gap: .5rem; margin-top: .8rem }
.actions button { min-height: 2.7rem; padding-inline: 1.1rem }
.actions button:not(.primary) { background: var(--shallows); color: var(--foam) }
.actions .primary { background: var(--reed); color: var(--ink) }

/* The masthead. Its rows go by the window alone, since another would push the keyboard down. */
.masthead {
  display: grid;
  grid-template-columns: 1fr auto auto;
  align-items: center;
  gap: .4rem 1.5rem;
  padding: .8rem max(1rem, 50vw - 32rem) .3rem;
  background: var(--sky);
}
.masthead :is(h1, hgroup p), .scores :is(dt, dd) { margin: 0; color: var(--ink) }
.masthead h1 { grid-column: 1 / -1; font-size: 1.7rem; line-height: 1.1 }
/* The feather's note shares a line with the island's title, so that it adds no height. */
.masthead hgroup { display: grid; grid-template-columns: auto 1fr; align-items: center; gap: 0 .6rem }
.masthead hgroup p { white-space: nowrap }
.feather-note { display: flex; align-items: center; gap: .2rem; color: #7a2e12; font-size: .8rem; white-space: nowrap; overflow: hidden; contain: inline-size }
.feather-note.earned { font-weight: 700 }
.scores { display: flex; gap: 1.1rem; margin: 0; text-align: center; white-space: nowrap }
.scores dt { font-size: .75rem }
.scores dd { font: 700 1.6rem/1.1 var(--font-heading) }
.tools { display: flex; gap: .4rem }
.tools button { background: #ffffff80; border-color: #22302f40; color: var(--ink) }

/* A narrower masthead still has room for its buttons beside three scores of four digits. */
@media (max-width: 66rem) { .scores dd { font-size: 1.25rem } }
@media (max-width: 62rem) { .tools .wide-only { display: none } }
@media (max-width: 50rem) {
  .masthead { column-gap: .5rem }
  .scores { gap: .6rem }
  .tools { gap: .25rem }
}
@media (max-width: 41rem) {
  .masthead { grid-template-columns: 1fr auto }
  .masthead hgroup { grid-column: 1 / -1 }
}
@media (max-width: 24rem) { .masthead { padding-inline: .5rem } }
@media (max-width: 22rem) {
  .tools button { padding-inline: .5rem }
  .feather-note:not(.earned) svg { display: none }
}
@media (width < 20rem) { .masthead { grid-template-columns: 1fr } }

/* On a short phone, it gives up some height to the lake. */
@media (max-width: 36rem) and (max-height: 45rem) {
  .masthead { row-gap: .1rem; padding-block: .25rem 0 }
  .masthead h1 { font-size: 1.25rem }
}

/* The board, which holds the lake and the falling feather.

   The lake takes the window's height less `--rest`, which is all else that has to be in view. These
   are its parts in pixels, on a touch screen, where the masthead is tallest:

                              wide   phone   short phone
     .masthead                  70     121      94
     .messages                  51      74      70
     three rows of .key        149     149     135     each with the 5px above it
     .actions                   56      56      48     with its margin
     spare, below the buttons   19      10      13
     --rest                    345     410     360

   So if a key grows by 2px, add 6px to `--rest`, and run layout.tests. The lake never goes below
   298px, where the lines under the slots are 11px. That leaves a phone of 360 by 650 just 4px
   spare, so there any new height has to come out of another part.

   A wide window of up to 41rem has a phone's masthead, which 345px doesn't allow for. Its buttons
   can be up to 32px below the window, as README.md's limits say. */
#board { position: relative; outline: none }
.scene {
  --rest: 345px;
  display: block;
  width: 100%;
  height: min(96.8vw, max(298px, 100dvh - var(--rest)), 620px);
  background: linear-gradient(var(--sky), #fdeccb 55%);
  user-select: none;
}
@media (max-width: 36rem) { .scene { --rest: 410px } }
@media (max-width: 36rem) and (max-height: 45rem) { .scene { --rest: 360px } }

/* The lake */
.scene text { text-anchor: middle; font-weight: 700; fill: var(--ink) }
.sun { fill: #fff8dc; stroke: #fff8dc66; stroke-width: 22 }
.peaks { fill: #b1c6d6 }
.snow, .cloud { fill: #fff; opacity: .85 }
.hills { fill: #93b3a8 }
.depths { fill: var(--lake); stroke: #d9f3f7; stroke-width: 3 }
.water { fill: #1a6f9433 }
.depths, .water { animation: flow 5s linear infinite }
.fish { fill: #2b6a80 }
.fish, .cloud { animation: flow 14s ease-in-out infinite alternate }
.rushes { fill: none; stroke: #54803f; stroke-width: 4; stroke-linecap: round }
.rushes, .boat { animation: sway 3.5s ease-in-out infinite alternate }
.pole { stroke: #5b4023; stroke-width: 3 }
.poncho { fill: #e2485c }
.face { fill: #c98e5f }
.thatch { fill: #d9a548; stroke: #7d5a22; stroke-width: 1.5; stroke-linejoin: round }
.straw { fill: none; stroke: #4b351255; stroke-width: 1.5; stroke-linecap: round }

/* The island */
.pile, .layer, .rotted, .hut { transition: transform .7s ease-in-out }
.bundle rect { fill: var(--bundle, var(--reed)); stroke: #4b3512aa; stroke-width: 1.5 }
.bundle text { font-size: 30px }
.depth-0 { animation: drop .5s ease-in }
.depth-1 { --bundle: #d9b06a }
.depth-2 { --bundle: #b99a6c }
.lifted .depth-0, .typed.lifted { --bundle: var(--leaf) }
.lifted .depth-1 { --bundle: #9fd06e }
.lifted .depth-2 { --bundle: #8fba68 }
.depth-3 { --bundle: #7d7250; opacity: 0; animation: rot 2s ease-in }
.wall { fill: #f5dfa4; stroke: #7d5a22; stroke-width: 1.5 }
.door { fill: #48321c }
.house { transition: transform 1s .6s }
.worried .house { animation: sway .35s infinite alternate }
.soaked .house { transform: translateY(2px) rotate(12deg) }
.soaked :is(.poncho, .face) { opacity: 0 }
.scene .heading { font-size: 24px; fill: #a32a1c }
.frame { fill: none }
.worst .frame { stroke: var(--coral); stroke-width: 1.5 }
.pip { fill: #ffffff26 }
.pip.filled, .scene .gauge text { fill: var(--foam); font-size: 18px }
.low .pip.filled, .scene .low text { fill: var(--coral) }
.blank { fill: #ffffff70; stroke: #56707a; stroke-width: 1.5; stroke-dasharray: 5 5 }
.blank.next { fill: #fff; stroke: var(--ink); stroke-width: 2.5; stroke-dasharray: none }
.scene .pattern { font-size: 18px; letter-spacing: 2px; fill: #56707a }
.scene .outlook { font-size: 17px; font-weight: 400 }
.typed .outlook { word-spacing: -.1em }
.scene .lifted .outlook { font-weight: 700; fill: #1c5713 }

@keyframes flow { to { transform: translateX(60px) } }
@keyframes sway { from { transform: rotate(-2.5deg) } to { transform: rotate(2.5deg) } }
@keyframes drop { from { transform: translateY(-140px); opacity: .3 } }
@keyframes rot { from { opacity: 1 } to { transform: translateY(70px) rotate(12deg) } }

/* The feather that falls when one is earned */
.falling-feather {
  position: absolute;
  inset: 0;
  display: grid;
  place-items: center;
  overflow: hidden;
  color: #d9480f;
  pointer-events: none;
}
.falling-feather svg { width: 6rem; height: 6rem; fill: #fff3d6; stroke-width: 1; opacity: 0; animation: fall 4s ease-in-out }

@keyframes fall {
  from { opacity: 0; transform: translate(-60px, -150px) rotate(30deg) }
  25% { opacity: 1; transform: translate(50px, -80px) rotate(-15deg) }
  50% { transform: translate(-40px, -20px) rotate(35deg) }
  75% { opacity: 1; transform: translate(30px, 30px) rotate(0deg) }
  to { opacity: 0; transform: translate(0, 70px) rotate(25deg) }
}

@media (prefers-reduced-motion: reduce) {
  .scene *, .falling-feather svg { animation: none !important; transition: none !important }
}

/* All that lies below the lake. Its background begins with the color of the water above it. */
.below { padding: 0 .5rem 2rem; background: linear-gradient(#12445a, var(--lake) 12rem) }
.below > section { max-width: 36rem; margin: 0 auto; text-align: center }

/* The line and the keyboard. `--rest` allows for their heights. */
.messages { display: grid; align-content: center; min-height: 3.2rem }
.messages p { margin: 0; font-size: 1rem }
.trouble { color: var(--coral) }
.advice, .cheer { color: var(--reed) }
.cheer { font-weight: 700 }
.keys { display: flex; justify-content: center; gap: 5px; margin-top: 5px }
.key {
  display: grid;
  place-items: center;
  width: calc(10% - 4.5px);
  height: 2.8rem;
  border-radius: 8px;
  background: #2c647a;
  color: var(--foam);
  font-size: 1.1rem;
  font-weight: 700;
  touch-action: manipulation;
}
.key:hover { filter: brightness(1.15) }
.key.erase { width: 15% }
.key.lifts { background: var(--leaf); color: var(--ink); box-shadow: inset 0 -4px #6da440 }
.key.dead-end { background: #17475b; color: #7fa3b1 }

/* A phone keeps room for wrapped messages, so that the keys don't move under a finger. */
@media (max-width: 36rem) {
  .messages { min-height: 4.6rem }
  .messages p { font-size: .875rem; line-height: 1.25 }
}

/* On a short phone, they give up some height to the lake. */
@media (max-width: 36rem) and (max-height: 45rem) {
  .messages { min-height: 4.4rem }
  .key { height: 2.5rem }
  .controls .actions { margin-top: .5rem }
  .controls .actions button { min-height: 2.5rem }
}

/* The ending */
.ending { padding-top: 1.2rem }
.ending h2 { margin-bottom: .4rem; font-size: min(1.9rem, 5.5vw); color: var(--reed) }

/* The logbook */
.logbook { padding-top: 2rem; color: var(--mist) }
.logbook ol { margin: .6rem 0 0; padding: 0 }
.logbook li { display: grid; grid-template-columns: 1fr auto 1fr; align-items: center; gap: .8rem; margin: 3px 0 }
.when { text-align: right }
.harvest { text-align: left; font-size: .85rem }
.tiles { display: flex; gap: 2px }
.tiles b { width: 1.9rem; border-radius: 6px; background: #c9ab74; color: var(--ink); line-height: 1.7rem }
.tiles .made { background: var(--leaf) }

/* The notices. The foot of the window is the keyboard's. A warning stays until it's dismissed, so
   it lies over the title. A toast soon goes, and lies over the lake, below the slots. */
#notices {
  inset: 2px auto auto max(.5rem, 50vw - 32.5rem);
  width: min(21.5rem, 100vw - 1rem);
  max-width: none;
  margin: 0;
  padding: 3px .75rem;
  font-size: .875rem;
  line-height: 1.2;
}
#notices > * { margin: 0; padding: 0 }
.toasts { --toasts-inset: min(12.5rem, 33dvh) 1rem auto auto; display: grid }
/* Stet sets no limit on error toasts, and a longer column would reach the buttons. */
.toast:nth-child(n + 3) { grid-area: 3 / 1 }

/* The dialogs */
dialog { background: var(--lake); color: var(--foam) }
.rules { display: grid; gap: .4rem; padding-left: 1.3rem }
/* The button takes the focus, and would scroll the first rules out of view if it were below them. */
.help { padding-bottom: 0 }
.help .actions { position: sticky; bottom: 0; padding-block: .5rem 1rem; background: var(--lake) }

/* The almanac. Only its rows scroll, so the field and the way out stay in view. */
.almanac[open] { display: flex; flex-direction: column; gap: .7rem; width: 42rem }
.almanac > * { flex: none; margin: 0 }
.almanac > header { display: flex; align-items: center; justify-content: space-between; gap: 1rem }
.almanac h2 { margin: 0 }
.almanac > header button { background: var(--shallows); color: var(--foam) }
.streaks { display: flex; gap: 1.6rem }
.streaks div { display: flex; align-items: baseline; gap: .5rem }
.almanac dt { color: var(--mist) }
.almanac dd { margin: 0; color: var(--reed); font: 700 1.6rem/1.1 var(--font-heading) }
.go-to { display: grid; grid-template-columns: minmax(0, 1fr) auto; align-items: end; gap: .3rem .5rem }
.go-to .primary { align-self: end; background: var(--reed); color: var(--ink) }
.go-to p { grid-column: 1 / -1; margin: 0; font-size: .875rem }
.almanac .islands { flex: 0 1 auto; min-height: 6rem; max-height: 60dvh }
.islands tr { --row-background: var(--lake) }
.islands thead th { background: var(--lake); color: var(--mist) }
.islands :is(tr, th, td) { border-color: var(--shallows) }
.islands tbody tr:hover { --row-background: var(--shallows) }
.feather { margin-left: .4rem; color: var(--reed) }
