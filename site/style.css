@import "stet/look";

@palette { color: #e3f53c; gray: cool }

:root {
  --font-sans: "Avenir Next", "Segoe UI", "Helvetica Neue", Arial, sans-serif;
  --font-size: 0.95rem;
  --radius: 10px;
  --night: #0b1320;
  --panel: #162235;
  --edge: #2a3a54;
  --ink: #101a2b;
  --chalk: #fffdf4;
  --ball: #e3f53c;
  --alarm: #ff8a84;
}

body { margin: 0; background: var(--night) }

:where(.arena button:not(.ghost, th *)) { background: var(--edge) }
:where(button:hover) { filter: brightness(1.12) }
button.primary { background: var(--ball); color: var(--ink); font-weight: 800 }

.arena {
  display: grid;
  grid-template:
    "panel stage" minmax(0, 1fr)
    "panel call" auto
    "panel keys" auto / min(24rem, 50%) minmax(0, 1fr);
  height: 100dvh;
  outline: none;
  background: var(--night);
}

.panel {
  grid-area: panel;
  display: flex;
  flex-direction: column;
  gap: 1.1rem;
  padding: 1.4rem;
  overflow-y: auto;
}

.panel > header { display: flex; align-items: center; gap: 0.25rem }
.panel > header h1 { flex: 1; margin: 0; font-size: 1.1rem; font-style: italic; font-weight: 800 }

.banner {
  margin: 0;
  font-size: 1.9rem;
  font-style: italic;
  font-weight: 800;
  line-height: 1;
  text-transform: uppercase;
}

.buttons { display: flex; gap: 0.4rem }
.buttons > button { flex: 1 1 auto; min-height: 2.6rem }

.figures { display: grid; grid-template-columns: repeat(3, 1fr); gap: 0.4rem; margin: 0 }
.figures > div { display: block; padding: 0.6rem 0.7rem; border-radius: 8px; background: var(--panel) }
.figures dt { font-size: 0.8rem }
.figures :is(dt, dd) { margin: 0; color: var(--muted-foreground) }
.figures strong { color: var(--chalk); font-size: 1.5rem }

dialog { --popover: var(--panel); --card: var(--panel); --background: var(--panel) }
dialog::backdrop { backdrop-filter: blur(18px) }

/* A phone has no room for a notice beside the game, so they all wait until the court is left. */
.in-play :is(#notices, .toasts), .in-play ~ #notices { display: none }

/* An upright phone stacks everything. */
@media (max-width: 50rem) and (orientation: portrait) {
  .arena { grid-template: "stage" minmax(0, 1fr) "call" auto "panel" 65% / minmax(0, 1fr) }
  .arena.in-play { grid-template: "panel" "stage" minmax(0, 1fr) "call" "keys" / minmax(0, 1fr) }
}

/* A phone on its side has the keys beside the court. */
@media (max-height: 32rem) and (orientation: landscape) {
  .arena { grid-template-areas: "panel stage" "keys stage" "keys call" }
  .arena { grid-template-rows: auto minmax(0, 1fr) auto }
  .arena:not(.in-play) .panel { grid-row: 1 / -1 }
}

@media (max-width: 50rem) and (orientation: portrait), (max-height: 32rem) {
  .panel { gap: 0.7rem; padding: 1rem }
  .in-play .panel { position: relative; gap: 0.35rem; height: 7.6rem; padding: 0 0.6rem 0.4rem }
  .in-play .panel > header { position: absolute; top: 0; right: 0.3rem }
  .in-play .panel > header h1 { display: none }
}
