/* The keyboard is sized in hundredths of its container's width, so that it scales as one picture. */
.board {
  --cap: var(--key-face);

  display: grid;
  grid-template-columns: repeat(60, minmax(0, 1fr));
  grid-template-rows: repeat(4, minmax(max(5.9cqw, 2.6rem), auto)) max(4.4cqw, 2rem);
  padding: 1.1cqw;
  border-radius: 1.8cqw;
  background: var(--deck);
  box-shadow: 0 0.8rem 1.6rem -0.9rem #0009;
  font-family: var(--font-keys);
  user-select: none;
}

.key {
  position: relative;
  display: flex;
  flex-direction: column;
  align-items: stretch;
  justify-content: space-between;
  gap: 0;
  overflow: clip;
  min-width: 0;
  margin: 0.25cqw 0.25cqw 0.55cqw;
  border-radius: 0.75cqw;
  background: var(--cap);
  box-shadow: 0 0.3cqw 0 #0005, 0 0.3cqw 0 var(--cap);
  color: var(--foreground);
  font-size: max(1.75cqw, 0.62rem);
  line-height: 1.17;
  transition: background-color 0.2s, translate 0.06s;
}

.key.gains, .swatch.gains { --cap: var(--new-tint) }
.key.waits, .swatch.waits { --cap: var(--wait-tint) }
.key.disturbed, .swatch.disturbed { --cap: var(--harm-tint) }

.key.control {
  --cap: var(--control-face);

  display: grid;
  place-content: center;
  font-size: max(1.3cqw, 0.5rem);
}

.key.unused, .key.control:disabled { opacity: 0.45 }

/* What doesn't fit across a key goes on to another line, and that row of keys grows if it has to.
   Nothing is placed by hand, so nothing can overlap, whatever the letters, the font or the width. */
.corners, .corner { display: flex; flex-wrap: wrap; align-items: baseline; column-gap: 0.1em }
.corners { padding: 0.3cqw 0.5cqw 0; text-align: left }
.corners + .corners { padding-block: 0 0.2cqw }
.corner:empty { display: none }
.plain-corner { flex: 1; min-width: min-content }
.alt-gr-shift-corner, .alt-gr-corner { margin-left: auto }
.alt-gr-corner .familiar, .alt-gr-shift-corner .familiar { color: var(--muted-foreground); font-size: 0.85em }

.legend.added, .endings { color: var(--new-ink); font-weight: 700 }
.legend.added:not(.dead) { font-size: 1.2em }
.legend.displaced { color: var(--harm-ink); font-weight: 700 }
.endings { flex: 1; font-size: 0.85em; letter-spacing: -0.02em; white-space: normal; overflow-wrap: anywhere }

/* A dead key's sign is on a tile, so that it can be told apart without its color. */
.legend.dead {
  min-width: 1.15em;
  line-height: 1.28;
  border-radius: 0.25em;
  background: #8883;
  text-align: center;
}

.legend.dead.added { background: var(--wait-ink); color: var(--sheet) }

.color-key {
  display: flex;
  flex-wrap: wrap;
  gap: 0.2rem 1.1rem;
  margin: 0;
  padding: 0;
  list-style: none;
  color: var(--muted-foreground);
  font-size: 0.8rem;
}

.color-key li { display: flex; align-items: center; gap: 0.4rem; margin-block: 0 }
.swatch { width: 0.85rem; height: 0.75rem; border-radius: 3px; background: var(--cap); box-shadow: 0 0 0 1px #0004 }

/* The keyboard that can be played. */
.live .key { width: auto; height: auto; min-height: 0; padding: 0; touch-action: manipulation }
.live .key:enabled:hover { filter: brightness(0.94) }
.live .key:enabled:active, .key.down { translate: 0 0.3cqw; box-shadow: none }
.key.idle { --cap: var(--key-face); opacity: 0.4 }
.vacant { font-size: 0.7em; opacity: 0.6 }
.key.due { outline: 0.4cqw solid var(--glow); outline-offset: 0.05cqw; z-index: 1 }
.live .key:focus-visible { outline: 0.4cqw dotted white; outline-offset: 0.05cqw; z-index: 1 }
.key.control[aria-pressed="true"] { --cap: var(--glow); color: #0b2530 }

/* The corners keep their room, so that a crowded row doesn't jump when Shift goes down. */
.shows-next .corners { visibility: hidden }
.next { position: absolute; inset: 0; display: grid; place-items: center; font-size: 1.35em }

/* The strip that moves things to other keys. */
.mover { display: flex; flex-wrap: wrap; align-items: center; gap: 0.3rem; min-height: 2.3rem; outline: 0; font-size: 0.875rem }
.mover > span { margin-inline-end: 0.3rem }
.mover p { margin: 0 }
.mover button:not(.ghost) { background: var(--sheet); box-shadow: 0 0 0 1px var(--border) }
.mover button:not(.ghost):hover { box-shadow: 0 0 0 1px var(--primary) }
.mover.active { flex-wrap: nowrap; padding: 0.2rem 0.3rem 0.2rem 0.75rem; border-radius: var(--radius); background: var(--sheet); box-shadow: 0 0 0 1px var(--border) }
.mover:has(.prompt:focus) { box-shadow: 0 0 0 2px var(--glow) }
.prompt { flex: 1; outline: 0 }
