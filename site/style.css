@import "stet/look";

@palette { color: #e8562a }

:root {
  --font-sans: ui-rounded, "Nunito", "Varela Round", "Trebuchet MS", system-ui, sans-serif;
  --font-heading: var(--font-sans);
  --night: #26344f;
  --cream: #fffaf0;
  --wish: #fff35c;

  /* The sizes that the layouts at the end of this file are worked out from. */
  --edge: 24px;
  --gap: 8px;
  --small-button: 44px;
  --three-small-buttons: calc(3 * var(--small-button) + 2 * var(--gap));
  --tool-height: 84px;
  --under-tools: 16px;
}

body { margin: 0; overflow: hidden; background: #3d4f8f }

main { color: var(--night); font-weight: 700; user-select: none; -webkit-user-select: none }

canvas { position: fixed; inset: 0; width: 100%; height: 100%; touch-action: none; cursor: none }
canvas.enlarged { touch-action: manipulation }

/* A stroke that strays over the title or a gauge still reaches his fur. */
header, .panel, .extras { pointer-events: none }

header { position: fixed; top: var(--edge); left: var(--edge); width: 236px }

h1 {
  margin: 0 0 14px;
  color: white;
  font-size: 40px;
  font-weight: 900;
  line-height: 1;
  white-space: nowrap;
  text-shadow: 0 3px 0 #26344f66;
}

h1 span { display: block; color: #ffdf94; font-size: 0.8em }

.panel {
  padding: 12px 16px;
  border-radius: 20px;
  background: var(--cream);
  box-shadow: 0 4px 0 #26344f30;
}

.speech {
  position: fixed;
  margin: 0;
  font-size: clamp(13px, 2.4vh, 22px);
  line-height: 1.3;
  text-align: center;
  text-wrap: balance;
}

.speech::after {
  content: "";
  position: absolute;
  width: 18px;
  height: 18px;
  border-radius: 3px;
  background: inherit;
  rotate: 45deg;
  z-index: -1;
}

.speech p { margin: 0 }

.wishing { display: grid; grid-template-columns: auto 1fr; align-items: center; gap: 0.2em 0.4em }
.wanted { grid-area: 1 / 1 / 3; }
.wanted svg { display: block; width: 2.5em; height: 2.5em }

.progress { --fill: #8fdc7c; display: grid; font-size: max(10px, 0.65em); line-height: 1.4 }
.progress > * { grid-area: 1 / 1 }
.progress .bar { height: auto }
.progress small { padding: 0 4px; color: inherit; font-size: inherit }

.meter { display: grid; grid-template-columns: auto 1fr auto; align-items: center; gap: 6px; font-size: 16px }
.meter .bar { grid-column: 1 / -1; height: 14px }

.bar { display: block; height: 7px; overflow: hidden; border-radius: 7px; background: #26344f1c }
.bar span { display: block; height: 100%; border-radius: inherit; background: var(--fill, #55a7e8) }

.spring { --fill: #58b947 }

.gauges { position: fixed; top: var(--edge); right: var(--edge); width: 236px; font-size: 13px }
.gauges p { margin: 8px 0 0 }

.parts { margin: 10px 0 0; padding: 0; list-style: none; font-weight: 500 }
.parts li { display: grid; grid-template-columns: 80px 1fr 40px; align-items: center; margin: 0 }
.parts .number { text-align: right }
.snowiest, .first b { --fill: #e8562a; color: #c23c14; font-weight: 700 }

.counts { display: flex; justify-content: space-between; padding-top: 8px; border-top: 2px dotted #26344f30 }
.counts span { display: flex; align-items: center; gap: 4px; white-space: nowrap }

/* Any narrower than this, the counts and their icons don't fit on one line. */
@media (width <= 370px) { .counts svg { display: none } }

.tools {
  position: fixed;
  bottom: var(--under-tools);
  display: grid;
  gap: min(12px, 1.2vw);
}

button {
  border: 3px solid var(--night);
  border-radius: 22px;
  background: var(--cream);
  box-shadow: 0 5px 0 var(--night);
  color: var(--night);
  font-weight: 800;
  pointer-events: auto;
  touch-action: manipulation;
  transition: translate 80ms, box-shadow 80ms;
}

button[aria-pressed="true"] { background: #a5e6dc }
button:is([aria-pressed="true"], :active) { translate: 0 4px; box-shadow: 0 1px 0 var(--night) }

.extras { position: fixed; left: var(--edge); display: flex; gap: var(--gap) }
.extras button { width: var(--small-button); height: var(--small-button); padding: 0 }
.extras svg { width: 22px; height: 22px }
.extras [aria-disabled="true"] { opacity: 0.45; translate: none; box-shadow: 0 5px 0 var(--night) }

.help { width: 540px; border-radius: 24px; background: var(--cream); color: var(--night); font-weight: 500 }
.help h2 { font-size: 24px; font-weight: 900 }
.help b { color: #c23c14 }

/* One of these gets the focus, which would scroll the help to its end if it weren't already in sight. */
.choices { position: sticky; bottom: 0; display: grid; grid-template-columns: 1fr 1fr; gap: 10px }
.choices { background: var(--cream); box-shadow: 0 20px 0 24px var(--cream) }
.choices button { padding: 0 4px; font-size: min(16px, 3.8vw) }
.choices .go-on { background: #a5e6dc }

@media (pointer: coarse) { .help .shortcuts { display: none } }

.wide-button { width: 100%; height: 48px; font-size: min(16px, 4.2vw) }

.tools button {
  position: relative;
  display: grid;
  place-content: center;
  justify-items: center;
  gap: 0;
  height: var(--tool-height);
  padding: 0;
  font-size: min(16px, 2.9vw);
}

.tools svg { width: 48px; height: 48px; transition: rotate 150ms }
.tools button:hover svg { rotate: -10deg }
.tools button.bounce { background: #ffab5e }

.tools .wished { box-shadow: inset 0 0 0 4px var(--wish), 0 2px 0 var(--night), 0 0 12px 7px var(--wish) }
.wished:not([aria-pressed="true"], .bounce) { background: var(--wish) }
.wished svg { animation: beckon 400ms ease-in-out infinite alternate }

@keyframes beckon { to { translate: 0 -9px } }

/* A bow that he gives flies from him to the box. */
.gift { position: absolute; top: 4px; opacity: 0; pointer-events: none; animation: give 1.2s ease-in-out }

@keyframes give {
  from { translate: var(--from-him, -100% -45vh); scale: 0; opacity: 1 }
  30% { translate: var(--from-him, -100% -45vh); scale: 2.5 }
  to { opacity: 1 }
}

@media (prefers-reduced-motion: reduce) { .wished svg, .gift { animation: none } }

#boxed {
  position: absolute;
  top: -5px;
  right: 0;
  min-width: 1.6em;
  border-radius: 1em;
  background: var(--night);
  color: white;
  font-size: max(13px, 1em);
  line-height: 1.6;
}

/* Layouts

   Each window gets just one of four layouts, which is the first here that fits it. A layout places
   his speech, the big buttons (.tools) and the small ones (.extras). picture/camera.stet leaves the
   room for them, and goes by the same 6/5 and 500px.

   Layout     Window                   Speech       Big buttons    Small buttons
   Tall       aspect ratio up to 6/5   above him    under him      down his right side
   Sideways   height up to 500px       beside him   in a corner    in a row, in the other corner
   Narrow     width up to 900px        beside him   under him      in the bottom corners
   Wide       any other                beside him   under him      in a row, beside the big ones

   What several of them share comes first. */

/* Every layout but Wide has small panels. */
@media (aspect-ratio <= 6/5), (height <= 500px), (width <= 900px) {
  :root {
    --edge: 10px;
    /* This is just below the title and the gauges. */
    --under-panels: 118px;
  }

  header, .gauges { width: min(50% - 14px, 190px) }
  h1 { margin-bottom: 6px; font-size: 24px }
  .panel { padding: 8px 10px; border-radius: 16px }
  .meter { gap: 3px 5px; font-size: min(13px, 3.4vw); white-space: nowrap }
  .meter .bar { height: 10px }
  .gauges { font-size: min(11px, 3.1vw) }
  .gauges p { margin-top: 3px }
  .parts { display: none }
  .counts { padding-top: 3px }
}

/* A short window, whether Tall or Sideways, has smaller speech and lower buttons. */
@media (height <= 500px) {
  :root { --tool-height: 64px; --under-tools: 10px }
  .speech { font-size: 13px }
  .tools button { border-radius: 16px; font-size: min(12px, 2.9vw) }
  .tools svg { width: 34px; height: 34px }
}

/* Every layout but Sideways has the big buttons in a row, and says how much to leave beside that.
   At its full width, the row is five buttons of 104px and four gaps of 12px. */
@media (aspect-ratio <= 6/5), (height > 500px) {
  .tools {
    left: 50%;
    translate: -50%;
    grid-template-columns: repeat(5, minmax(0, 1fr));
    width: min(568px, 100vw - 2 * var(--beside-tools));
  }
}

/* Narrow and Wide have his speech on his left, level with his face. He's scaled to the window's
   height, so the way from his middle to clear of his mane is in vh. */
@media (aspect-ratio > 6/5) and (height > 500px) {
  .speech {
    --face-level: 28vh;
    --clear-of-him: 31vh;
    right: calc(50% + var(--clear-of-him));
    max-width: min(270px, 50% - var(--clear-of-him) - var(--edge));
  }

  .speech::after { top: 16px; right: -6px }
}

/* Tall */
@media (aspect-ratio <= 6/5) {
  .speech { top: var(--under-panels); right: 50%; translate: 50%; width: max-content; max-width: 94% }
  .speech::after { bottom: -5px; right: calc(50% - 9px) }
  .tools { --beside-tools: 5px }

  /* These go between his speech and the big buttons. One that doesn't fit goes on his other side.
     The room for his speech holds two lines and a wish's bar, at the largest that it gets. */
  .extras {
    --speech-room: 70px;
    top: calc(var(--under-panels) + var(--speech-room));
    right: var(--edge);
    bottom: calc(var(--under-tools) + var(--tool-height) + var(--gap));
    flex-flow: column wrap-reverse;
    align-content: space-between;
  }

  @media (height > 500px) {
    .speech { font-size: clamp(13px, 3.4vw, 20px) }
    .extras { --speech-room: 98px }
  }
}

/* Sideways. A phone on its side has no room under him, so he fills its height, and his arms reach
   about 44vh from his middle. His speech covers some of him if it has too little room. */
@media (aspect-ratio > 6/5) and (height <= 500px) {
  .speech {
    --least-room: 170px;
    --room: max(50% - 44vh, var(--least-room));
    top: var(--under-panels);
    right: calc(100% - var(--room));
    max-width: calc(var(--room) - var(--edge));
  }

  .speech::after { top: 8px; right: -6px }
  .wishing { --least-room: 200px; padding: 6px 8px; font-size: 12px }

  .tools { right: var(--edge); grid-template-columns: repeat(3, minmax(0, 1fr)); width: min(244px, 35vw) }
  .tools button { font-size: min(12px, 1.7vw) }
  .tools .bounce { grid-column: span 2 }
  .gift { --from-him: -25vw -35vh }

  .extras { bottom: var(--edge) }
}

/* Narrow. Beside him a wish runs to several lines, and only three small buttons fit under it, so
   the fourth goes in the other corner. */
@media (aspect-ratio > 6/5) and (height > 500px) and (width <= 900px) {
  .speech { top: var(--face-level) }
  .tools { --beside-tools: calc(var(--edge) + var(--small-button) + 6px) }

  .extras {
    right: var(--edge);
    bottom: 20px;
    height: var(--three-small-buttons);
    flex-flow: column wrap;
    place-content: space-between end;
  }
}

/* Wide */
@media (aspect-ratio > 6/5) and (height > 500px) and (width > 900px) {
  /* 190px is just below the title and Spring. */
  .speech { top: max(var(--face-level), 190px) }
  .tools { --beside-tools: calc(var(--edge) + var(--three-small-buttons) + var(--gap)) }
  .extras { bottom: 20px }

  /* Four small buttons, each with a gap, take 232px from the window's side. With that on both sides
     of the 568px row, they need 1032px. In less, the fourth goes above the others. */
  @media (width < 1032px) {
    .extras { width: var(--three-small-buttons); flex-wrap: wrap-reverse }
  }
}
