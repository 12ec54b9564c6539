@import "stet/look";

@palette { color: #c8372a; gray: warm }

:root {
  --font-heading: Georgia, "DejaVu Serif", serif;
  --ink: #33282b;
  --paper: #fff8e8;
  --gold: #ffcb47;
  --frost: #8fdcff;
}

.game {
  display: grid;
  grid-template: auto minmax(0, 1fr) / minmax(0, 1fr);
  height: 100dvh;
  background: var(--paper);
  color: var(--ink);
}

.game > header {
  display: flex;
  align-items: center;
  gap: 0.25rem 1rem;
  padding: 0.4rem 1.25rem;
  border-bottom: 3px solid var(--ink);
}

h1 { flex: 1; margin: 0; font-size: clamp(1rem, 2.2vw, 1.5rem); font-weight: 700; white-space: nowrap }

.stage { position: relative; overflow: hidden }
canvas { display: block; width: 100%; height: 100%; touch-action: none; user-select: none; outline: none }
