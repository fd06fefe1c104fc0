@import "stet/look";

@palette { color: #2f8497 }

:root {
  --serif: "Iowan Old Style", "Palatino Linotype", Palatino, Georgia, "Liberation Serif", serif;
  --font-heading: var(--serif);
  --paper: #fff6e4;
  --gold: #ffd27a;
  --night: #0d2c42;
}

body { background: var(--night) }

main, canvas {
  position: fixed;
  inset: 0;
  width: 100%;
  max-width: none;
  height: 100%;
}

main { color: var(--paper); font-family: var(--serif) }

#sky { touch-action: none; -webkit-tap-highlight-color: transparent }

/* The pointer passes through the words, so the dragon can be led anywhere. */
main > header, main > footer {
  position: absolute;
  pointer-events: none;
  user-select: none;
  -webkit-user-select: none;
}

main > header { inset: 1.25rem 1.5rem auto }

h1 { margin: 0; font-size: clamp(1.3rem, 3vw, 2.1rem); font-weight: 500; letter-spacing: 0.01em }

/* The ledger */

main > footer { inset: auto 0 0.8rem; width: min(24rem, 100% - 2rem); margin: auto }

.cloud { color: var(--paper) }
.rain { color: #9fd0ff }
.river { color: #5fd6c2 }
.total { color: var(--gold) }

.gauge { display: flex; height: 5px; overflow: hidden; border-radius: 3px }
.gauge span { background: currentColor }

main > footer dl { display: grid; grid-template-columns: repeat(4, 1fr); gap: 0; margin: 0.45rem 0 0 }
main > footer dl div { position: relative; display: flex; flex-direction: column-reverse; text-align: center }
main > footer dt { color: inherit; font-size: 0.85rem; line-height: 1.1 }
main > footer dd { margin: 0; font-size: 1.3rem; line-height: 1.2; font-variant-numeric: lining-nums tabular-nums }

main > footer dl div + div::before {
  content: "+";
  position: absolute;
  inset: 0.1rem auto auto -0.3em;
  color: var(--paper);
  opacity: 0.7;
}

main > footer dl div.total::before { content: "=" }
