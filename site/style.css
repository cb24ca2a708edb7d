@import "stet/look";

@palette { color: #e3f53c; gray: cool }

:root {
  --font-sans: "Avenir Next", "Segoe UI", "Helvetica Neue", Arial, sans-serif;
  --font-size: 0.95rem;
  --radius: 10px;
  --night: #0b1320;
  --panel: #162235;
  --edge: #2a3a54;
  --ink: #101a2b;
  --chalk: #fffdf4;
  --ball: #e3f53c;
  --alarm: #ff8a84;
}

body { margin: 0; background: var(--night) }

button.primary { background: var(--ball); color: var(--ink); font-weight: 800 }

.arena {
  display: grid;
  grid-template: "panel stage" minmax(0, 1fr) "panel call" auto / 23rem minmax(0, 1fr);
  height: 100dvh;
  background: var(--night);
}

.panel {
  grid-area: panel;
  display: flex;
  flex-direction: column;
  gap: 1.1rem;
  padding: 1.4rem;
  overflow-y: auto;
}

.panel > header { display: flex; align-items: center; gap: 0.25rem }
.panel > header h1 { flex: 1; margin: 0; font-size: 1.1rem; font-style: italic; font-weight: 800 }

.banner {
  margin: 0;
  font-size: 1.9rem;
  font-style: italic;
  font-weight: 800;
  line-height: 1;
  text-transform: uppercase;
}

.buttons { display: flex; gap: 0.4rem }
.buttons > button { flex: 1 1 auto; min-height: 2.6rem }

dialog::backdrop { backdrop-filter: blur(18px) }
