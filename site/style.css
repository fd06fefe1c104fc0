@import "stet/look";

@palette { color: #2f8497 }

:root {
  --serif: "Iowan Old Style", "Palatino Linotype", Palatino, Georgia, "Liberation Serif", serif;
  --font-heading: var(--serif);
  --paper: #fff6e4;
  --gold: #ffd27a;
  --night: #0d2c42;
}

body { background: var(--night) }

main, canvas {
  position: fixed;
  inset: 0;
  width: 100%;
  max-width: none;
  height: 100%;
}

main { color: var(--paper); font-family: var(--serif) }

#sky { touch-action: none; cursor: crosshair; -webkit-tap-highlight-color: transparent }
#sky.waiting { cursor: pointer }

/* The pointer passes through the words, so the dragon can be led anywhere. */
main > header, #terraces, main > footer {
  position: absolute;
  pointer-events: none;
  user-select: none;
  -webkit-user-select: none;
}

main > header {
  inset: 0 0 auto;
  display: grid;
  grid-template-columns: 1fr auto;
  align-items: center;
  /* The dark patch behind some words reaches 5px past them, and this leaves air between patches. */
  gap: 1.15rem 0.75rem;
  padding: clamp(0.6rem, 2.4vmin, 1.25rem) clamp(0.75rem, 3vw, 1.75rem);
}

h1 { justify-self: start; margin: 0; font-size: clamp(1rem, 4.8vmin, 2.2rem); font-weight: 500; letter-spacing: 0.01em }

#hint, #harvests { margin: 0; font-size: clamp(1rem, 2.6vmin, 1.3rem); line-height: 1.25 }
#hint { grid-area: 2 / 1 / auto / -1; justify-self: start; margin-right: 5.9em; color: var(--gold); font-style: italic }
#harvests { grid-area: 2 / 2; place-self: start end; font-variant-numeric: lining-nums }

/* The canvas dims what passes behind the words, all but the pearl. So that they can be read over
   that too, each letter has a dark edge. */
h1, #hint, #harvests, .tally, main > footer { -webkit-text-stroke: 6px var(--night); paint-order: stroke }

/* A high contrast theme can't recolor the canvas, so what lies over that keeps its own colors too.
   Otherwise a letter and its edge would get the same one. */
main > header, #terraces, main > footer { forced-color-adjust: none }

.buttons { display: flex; gap: clamp(0.2rem, 1vw, 0.5rem); pointer-events: auto }

.buttons button {
  width: min(2.5rem, 10vw);
  height: min(2.5rem, 10vw);
  min-height: 0;
  padding: 0;
  border: 1px solid rgb(255 246 228 / 0.35);
  border-radius: 50%;
  background: rgb(13 44 66 / 0.55);
  color: var(--paper);
}

.buttons button:hover { border-color: var(--gold) }
.buttons button[aria-pressed="true"] { background: var(--gold); color: var(--night) }

dialog { background: var(--night); color: var(--paper); font-size: 1.05rem }
dialog h2 { font-size: 1.5rem; font-weight: 500 }
dialog strong { color: var(--gold) }
dialog li + li { margin-top: 0.35rem }

/* The terraces stand on this list's top edge, which is never lower than the ledger's patch. */

#terraces { inset: auto 0 0; min-height: 4.9rem; margin: 0; padding: 0; list-style: none }
#terraces li { position: absolute; bottom: 100%; margin: 0; aspect-ratio: 160 / 88; translate: -50% }

.tally {
  position: absolute;
  bottom: calc(100% + 7px);
  left: 50%;
  translate: -50%;
  font-size: clamp(0.7rem, 3.4vw, 0.95rem);
  font-variant-numeric: lining-nums tabular-nums;
  line-height: 1;
  white-space: nowrap;
}

.tally.ripe { color: var(--gold) }

/* The ledger */

main > footer { inset: auto 0 0.8rem; width: min(24rem, 100% - 2rem); margin: auto }

.cloud { color: var(--paper) }
.rain { color: #9fd0ff }
.river { color: #5fd6c2 }
.total { color: var(--gold) }

.gauge { display: flex; height: 5px; overflow: hidden; border-radius: 3px }
.gauge span { background: currentColor }

main > footer dl { display: grid; grid-template-columns: repeat(4, 1fr); gap: 0; margin: 0.45rem 0 0 }
main > footer dl div { position: relative; display: flex; flex-direction: column-reverse; text-align: center }
main > footer dt { color: inherit; font-size: 0.85rem; line-height: 1.1 }
main > footer dd { margin: 0; font-size: 1.3rem; line-height: 1.2; font-variant-numeric: lining-nums tabular-nums }

main > footer dl div + div::before {
  content: "+";
  position: absolute;
  inset: 0.1rem auto auto -0.3em;
  color: var(--paper);
  opacity: 0.7;
}

main > footer dl div.total::before { content: "=" }

/* In a short window, the header and the ledger each take one line, clear of the clouds and lotuses. */
@media (max-height: 640px) and (min-width: 560px) {
  main > header { grid-template-columns: auto 1fr auto; column-gap: 1.25rem }
  #hint { grid-area: 1 / 2; margin: 0 }
  #harvests { position: fixed; inset: auto 0.7rem 0.5rem auto; place-self: auto; font-size: 0.85rem }

  #terraces { min-height: 2.2rem }
  main > footer { bottom: 0.3rem }
  main > footer dl { margin-top: 0.15rem }
  main > footer dl div { flex-direction: row-reverse; align-items: baseline; justify-content: center; gap: 0.25rem }
  main > footer dl div + div::before { top: -0.1rem }
  main > footer dd { font-size: 0.95rem }
  .gauge { height: 3px }
}
