@import "stet/look";

@palette { color: #e8562a }

:root {
  --font-sans: ui-rounded, "Nunito", "Varela Round", "Trebuchet MS", system-ui, sans-serif;
  --font-heading: var(--font-sans);
  --night: #26344f;
  --cream: #fffaf0;
  --wish: #fff35c;
  --edge: 24px;
  --beside-tools: 180px;
}

body { margin: 0; overflow: hidden; background: #3d4f8f }

main { color: var(--night); font-weight: 700; user-select: none; -webkit-user-select: none }

canvas { position: fixed; inset: 0; width: 100%; height: 100%; touch-action: none; cursor: none }
canvas.enlarged { touch-action: manipulation }

/* A stroke that strays over the title or a gauge still reaches his fur. */
header, .panel, .extras { pointer-events: none }

header { position: fixed; top: var(--edge); left: var(--edge); width: 236px }

h1 {
  margin: 0 0 14px;
  color: white;
  font-size: 40px;
  font-weight: 900;
  line-height: 1;
  white-space: nowrap;
  text-shadow: 0 3px 0 #26344f66;
}

h1 span { display: block; color: #ffdf94; font-size: 0.8em }

.panel {
  padding: 12px 16px;
  border-radius: 20px;
  background: var(--cream);
  box-shadow: 0 4px 0 #26344f30;
}

.speech {
  position: fixed;
  top: max(28vh, 190px);
  right: calc(50% + 31vh);
  max-width: min(270px, 50% - 31vh - var(--edge));
  margin: 0;
  font-size: clamp(13px, 2.4vh, 22px);
  line-height: 1.3;
  text-align: center;
  text-wrap: balance;
}

.speech::after {
  content: "";
  position: absolute;
  top: 16px;
  right: -6px;
  width: 18px;
  height: 18px;
  border-radius: 3px;
  background: inherit;
  rotate: 45deg;
  z-index: -1;
}

.speech p { margin: 0 }

.wishing { display: grid; grid-template-columns: auto 1fr; align-items: center; gap: 0.2em 0.4em }
.wanted { grid-area: 1 / 1 / 3; }
.wanted svg { display: block; width: 2.5em; height: 2.5em }

.progress { --fill: #8fdc7c; display: grid; font-size: max(10px, 0.65em); line-height: 1.4 }
.progress > * { grid-area: 1 / 1 }
.progress .bar { height: auto }
.progress small { padding: 0 4px; color: inherit; font-size: inherit }

.meter { display: grid; grid-template-columns: auto 1fr auto; align-items: center; gap: 6px; font-size: 16px }
.meter .bar { grid-column: 1 / -1; height: 14px }

.bar { display: block; height: 7px; overflow: hidden; border-radius: 7px; background: #26344f1c }
.bar span { display: block; height: 100%; border-radius: inherit; background: var(--fill, #55a7e8) }

.spring { --fill: #58b947 }

.gauges { position: fixed; top: var(--edge); right: var(--edge); width: 236px; font-size: 13px }
.gauges p { margin: 8px 0 0 }

.parts { margin: 10px 0 0; padding: 0; list-style: none; font-weight: 500 }
.parts li { display: grid; grid-template-columns: 80px 1fr 40px; align-items: center; margin: 0 }
.parts .number { text-align: right }
.snowiest, .first b { --fill: #e8562a; color: #c23c14; font-weight: 700 }

.counts { display: flex; justify-content: space-between; padding-top: 8px; border-top: 2px dotted #26344f30 }
.counts span { display: flex; align-items: center; gap: 4px; white-space: nowrap }

.tools {
  position: fixed;
  bottom: 16px;
  left: 50%;
  translate: -50%;
  display: grid;
  grid-template-columns: repeat(5, minmax(0, 1fr));
  gap: min(12px, 1.2vw);
  width: min(568px, 100vw - 2 * var(--beside-tools));
}

button {
  border: 3px solid var(--night);
  border-radius: 22px;
  background: var(--cream);
  box-shadow: 0 5px 0 var(--night);
  color: var(--night);
  font-weight: 800;
  pointer-events: auto;
  touch-action: manipulation;
  transition: translate 80ms, box-shadow 80ms;
}

button[aria-pressed="true"] { background: #a5e6dc }
button:is([aria-pressed="true"], :active) { translate: 0 4px; box-shadow: 0 1px 0 var(--night) }

.extras { position: fixed; bottom: 20px; left: var(--edge); display: flex; gap: 8px }
.extras button { width: 44px; height: 44px; padding: 0 }
.extras svg { width: 22px; height: 22px }
.extras [aria-disabled="true"] { opacity: 0.45; translate: none; box-shadow: 0 5px 0 var(--night) }

.help { width: 540px; border-radius: 24px; background: var(--cream); color: var(--night); font-weight: 500 }
.help h2 { font-size: 24px; font-weight: 900 }
.help b { color: #c23c14 }

/* One of these gets the focus, which would scroll the help to its end if it weren't already in sight. */
.choices { position: sticky; bottom: 0; display: grid; grid-template-columns: 1fr 1fr; gap: 10px }
.choices { background: var(--cream); box-shadow: 0 20px 0 24px var(--cream) }
.choices button { padding: 0 4px; font-size: min(16px, 3.8vw) }
.choices .go-on { background: #a5e6dc }

@media (pointer: coarse) { .help .shortcuts { display: none } }

.wide-button { width: 100%; height: 48px; font-size: min(16px, 4.2vw) }

.tools button {
  position: relative;
  display: grid;
  place-content: center;
  justify-items: center;
  gap: 0;
  height: 84px;
  padding: 0;
  font-size: min(16px, 2.9vw);
}

.tools svg { width: 48px; height: 48px; transition: rotate 150ms }
.tools button:hover svg { rotate: -10deg }
.tools button.bounce { background: #ffab5e }

.tools .wished { box-shadow: inset 0 0 0 4px var(--wish), 0 2px 0 var(--night), 0 0 12px 7px var(--wish) }
.wished:not([aria-pressed="true"], .bounce) { background: var(--wish) }
.wished svg { animation: beckon 400ms ease-in-out infinite alternate }

@keyframes beckon { to { translate: 0 -9px } }

/* A bow that he gives flies from him to the box. */
.gift { position: absolute; top: 4px; opacity: 0; pointer-events: none; animation: give 1.2s ease-in-out }

@keyframes give {
  from { translate: var(--from-him, -100% -45vh); scale: 0; opacity: 1 }
  30% { translate: var(--from-him, -100% -45vh); scale: 2.5 }
  to { opacity: 1 }
}

@media (prefers-reduced-motion: reduce) { .wished svg, .gift { animation: none } }

#boxed {
  position: absolute;
  top: -5px;
  right: 0;
  min-width: 1.6em;
  border-radius: 1em;
  background: var(--night);
  color: white;
  font-size: max(13px, 1em);
  line-height: 1.6;
}

/* A tall window has its gauges above him. picture/camera.stet leaves the room for them. */
@media (max-aspect-ratio: 6/5), (max-height: 500px), (max-width: 900px) {
  :root { --edge: 10px }
  header, .gauges { width: min(50% - 14px, 190px) }
  h1 { margin-bottom: 6px; font-size: 24px }
  .panel { padding: 8px 10px; border-radius: 16px }
  .meter { gap: 3px 5px; font-size: min(13px, 3.4vw); white-space: nowrap }
  .meter .bar { height: 10px }
  .gauges { font-size: min(11px, 3.1vw) }
  .gauges p { margin-top: 3px }
  .parts { display: none }
  .counts { padding-top: 3px }
}

@media (max-aspect-ratio: 6/5) {
  /* The small buttons begin below two lines of his speech, and a wish's bar. One that would reach
     the big buttons goes on his other side. */
  .extras { inset: 216px var(--edge) 108px; flex-flow: column wrap-reverse; align-content: space-between }
  .speech { top: 118px; right: 50%; translate: 50%; width: max-content; max-width: 94%; font-size: clamp(13px, 3.4vw, 20px) }
  .speech::after { top: auto; bottom: -5px; right: calc(50% - 9px) }
}

@media (max-width: 900px) and (height > 500px) {
  :root { --beside-tools: 60px }
  .extras { flex-direction: column }
}

/* Here only three small buttons fit beside the big ones, so the fourth goes above them. */
@media (900px < width < 1032px) and (height > 500px) and (aspect-ratio > 6/5) {
  .extras { width: 148px; flex-wrap: wrap-reverse }
}

@media (max-aspect-ratio: 6/5) { :root { --beside-tools: 5px } }

/* Beside him in a narrow window, a wish runs to several lines, and has to clear the small buttons.
   Only three fit under it, so the fourth goes in the other corner. */
@media (max-width: 900px) and (height > 500px) and (aspect-ratio > 6/5) {
  .speech { top: 28vh }
  .extras { right: var(--edge); height: 148px; flex-wrap: wrap; place-content: space-between end }
}

@media (max-width: 370px) { .counts svg { display: none } }

@media (max-height: 500px) {
  .speech { font-size: 13px }
  .tools { bottom: 10px }
  .tools button { height: 64px; border-radius: 16px; font-size: min(12px, 2.9vw) }
  .tools svg { width: 34px; height: 34px }
}

@media (max-height: 500px) and (max-aspect-ratio: 6/5) { .extras { top: 188px; bottom: 82px } }

/* A phone on its side has no room under him, so the buttons go in a corner. */
@media (max-height: 500px) and (aspect-ratio > 6/5) {
  .speech { --room: max(50% - 44vh, 170px); top: 118px; right: calc(100% - var(--room)); max-width: calc(var(--room) - var(--edge)) }
  .speech::after { top: 8px }
  .wishing { --room: max(50% - 44vh, 200px); padding: 6px 8px; font-size: 12px }
  .gift { --from-him: -25vw -35vh }
  .extras { bottom: 10px }
  .tools { left: auto; right: var(--edge); translate: none; grid-template-columns: repeat(3, minmax(0, 1fr)); width: min(244px, 35vw) }
  .tools button { font-size: min(12px, 1.7vw) }
  .tools .bounce { grid-column: span 2 }
}
