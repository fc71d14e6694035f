@import "stet/look";

@palette { color: #3fb6f0; gray: cool }

:root {
  --font-heading: "Iowan Old Style", Palatino, Georgia, serif;
  --lamp: #6fdcff;
  --amber: #ffb866;
  --lilac: #c0a0f5;
  --ink: #cfe6f7;
  --faint-ink: #8fadc6;
  --glass: rgb(3 10 24 / 0.78);
  --edge: rgb(120 190 255 / 0.18);
}

html, body { height: 100%; overflow: hidden; color: var(--ink); background: #01040c; }
canvas { position: fixed; inset: 0; width: 100%; height: 100%; touch-action: none; -webkit-user-select: none; user-select: none; cursor: crosshair; }
h1, h2 { font-weight: 400; letter-spacing: 0.01em; }

/* Words lie over the cave without getting in the pointer's way. */
.hint, main > footer { position: fixed; inset-inline: 0; pointer-events: none; user-select: none; text-shadow: 0 1px 8px #000; }

.hint { bottom: max(23%, 9.25rem); display: flex; flex-wrap: wrap; justify-content: center; gap: 0 0.4em; margin: 0; font: italic 1.15rem var(--font-heading); }

.names { position: fixed; inset: 0; margin: 0; padding: 0; overflow: hidden; list-style: none; pointer-events: none; user-select: none; }
.names li { position: absolute; margin: 0; padding: 0 0.5em; translate: -50% 0; border-radius: 1em; white-space: nowrap; font: italic 0.9rem/1.4 var(--font-heading); letter-spacing: 0.04em; color: #f2e3bd; background: rgb(1 4 12 / 0.55); box-shadow: 0 0 8px 2px rgb(1 4 12 / 0.55); animation: appear 1s; }
@keyframes appear { from { opacity: 0; } }

.side-mark { position: fixed; top: 30%; display: flex; font-size: 1.25rem; color: var(--ink); opacity: 0.7; filter: drop-shadow(0 0 3px #000); pointer-events: none; }
.side-mark.left { left: 0; }
.side-mark.right { right: 0; }

/* The footer never wraps, so that longer figures can't move the buttons. */
main > footer { bottom: 0; display: flex; align-items: end; justify-content: space-between; gap: 0.6rem 1rem; padding: 1rem 1.25rem; background: radial-gradient(32rem 100% at 0 100%, rgb(1 4 12 / 0.9) 45%, transparent); }
h1 { margin: 0 0 0.2rem; font-size: 1.3rem; color: var(--ink); }

/* The notice lies over the title, where the card never goes. */
main > footer hgroup { position: relative; }
.notice { position: absolute; inset: -0.3rem -0.4rem auto; margin: 0; }
.notice span { display: block; border: 1px solid var(--amber); border-radius: 1rem; text-align: center; font: italic 1.1rem/1.7rem var(--font-heading); color: var(--amber); background: #030a18; }

.legend { display: flex; flex-wrap: wrap; gap: 0 0.9rem; margin: 0; padding: 0; list-style: none; font-size: 0.8rem; font-variant-numeric: tabular-nums; color: var(--faint-ink); }
.legend li { margin: 0; white-space: nowrap; }
.legend li::before { content: ""; display: inline-block; width: 0.45em; height: 0.45em; margin: 0 0.5em 0.12em 0; border-radius: 50%; background: var(--dot); box-shadow: 0 0 6px var(--dot); }
.lit { --dot: var(--lamp); }
.unlit { --dot: #44566e; }
.amber { --dot: var(--amber); }
.lilac { --dot: var(--lilac); }
.pale { --dot: #e4eefc; }
.moss { --dot: #7fd6a0; }
.pearl { --dot: #f0d5e4; }

.tools { flex: none; display: flex; padding: 3px; border: 1px solid var(--edge); border-radius: 2rem; background: var(--glass); pointer-events: auto; }
.tools button { border-radius: 2rem; color: var(--ink); font-size: 0.82rem; font-weight: 400; }
.tools button[aria-pressed="true"] { color: #02101e; background: var(--lamp); text-shadow: none; }

/* The card may go anywhere above the footer. At first it takes under half of that, so that it fits on one side of any larva. */
.card-room { position: absolute; inset: auto 1.25rem 100%; height: calc(100dvh - 100% - 0.5rem); visibility: hidden; }
.card-home { position: absolute; left: 0; bottom: 0; width: min(21.5rem, 50vw - 2.5rem); height: min(23.5rem, 100%); }

.larva-card { position: fixed; display: grid; grid-template-columns: 100%; align-content: space-between; overflow: auto; padding: 0.7rem 1rem 0.9rem; border: 1px solid var(--edge); border-radius: 0.9rem; background: var(--glass); backdrop-filter: blur(6px); font-size: 0.82rem; color: var(--ink); }
.larva-card header { display: flex; align-items: center; gap: 0.5rem; }
.larva-card hgroup { flex: 1; display: flex; flex-flow: row wrap; align-items: baseline; gap: 0 0.5rem; margin: 0; white-space: nowrap; line-height: 1; }
.larva-card h2 { margin: 0 auto 0 0; font: 1.2rem/1 var(--font-heading); }
.larva-card .parent { font-size: inherit; }
.larva-card .feed { flex: none; border: 1px solid var(--amber); border-radius: 1rem; color: var(--amber); touch-action: manipulation; }
.larva-card p { margin: 0; }
.habit, .parent, .larva-card dt { color: var(--faint-ink); }
.larva-card .doing { margin-block: 0.4rem; font: italic 1rem var(--font-heading); color: var(--lamp); }
.larva-card dl { display: block; margin: 0; }
.larva-card dl > div { display: grid; grid-template-columns: 4rem 1fr; }
.larva-card dd { display: grid; grid-template-columns: 1fr 2.6rem; align-items: center; margin: 0; text-align: end; font-variant-numeric: tabular-nums; }
.gauge, .split-bar { display: flex; height: 5px; overflow: hidden; border-radius: 3px; background: var(--edge); }
.gauge span { background: var(--lamp); transition: width 0.4s; }
.split-bar { gap: 1px; margin-block: 0.7rem 0.3rem; }
.split-bar span { background: var(--dot); }

/* Two sums side by side, with their totals on one line, unless the card is too narrow. */
.ledger { display: flex; flex-wrap: wrap; gap: 0.4rem; font-size: 0.74rem; line-height: 1.2; }
.ledger > span { align-self: end; }
.ledger .legend { flex: auto; flex-flow: column; font-size: inherit; }
.ledger .legend:first-child li::before { content: none; }
.ledger b { display: inline-block; min-width: 3.1em; text-align: end; font-weight: 400; color: var(--ink); }
.ledger .total { margin-top: auto; padding-top: 2px; border-top: 1px solid var(--edge); color: var(--ink); }
.larva-card .catches { margin-top: 0.5rem; }

dialog { border: 1px solid var(--edge); background: #06101f; }
dialog h2 { font: 1.5rem var(--font-heading); outline: none; }
dialog p { color: var(--ink); }

@media (max-width: 74rem) {
  .tools span { display: none; }
}

@media (max-width: 44rem) {
  main > footer { flex-direction: column; align-items: center; padding: 0.75rem 0.5rem; text-align: center; background: linear-gradient(transparent, rgb(1 4 12 / 0.75) 45%); }
  .card-room { inset-inline: 0.5rem; }
  .card-home { width: calc(50vw - 1.75rem); }
  .tools button { padding-inline: 0.7rem; }
  .figures .legend { justify-content: center; }
}

/* A phone on its side has the width for all the figures in one row, and no height to spare. */
@media (min-width: 40rem) and (max-width: 44rem) {
  .figures { display: flex; gap: 0.9rem; }
}

/* Where the card has to scroll, its sums come first. */
@media (max-width: 44rem), (max-height: 26rem) {
  .larva-card { padding-top: 0.3rem; }
  .larva-card .doing { margin-block: 0 0.2rem; line-height: 1.2; }
  .larva-card :is(.split-bar, dl, .catches) { order: 1; }
  .habit { order: 2; }
}

@media (max-width: 44rem) and (orientation: portrait) {
  .card-home { width: 100%; max-height: calc(50% - 2dvh - 5px); }
}
