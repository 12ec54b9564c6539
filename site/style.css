@import "stet/look";

@palette { color: #c8372a; gray: warm }

:root {
  --font-heading: Georgia, "DejaVu Serif", serif;
  --ink: #33282b;
  --paper: #fff8e8;
  --gold: #ffcb47;
  --frost: #8fdcff;
}

.game {
  display: grid;
  grid-template: auto minmax(0, 1fr) / minmax(0, 1fr);
  height: 100dvh;
  background: var(--paper);
  color: var(--ink);
}

.game > header {
  display: flex;
  align-items: center;
  gap: 0.25rem 1rem;
  padding: 0.4rem 1.25rem;
  border-bottom: 3px solid var(--ink);
}

h1 { flex: 1; margin: 0; font-size: clamp(1rem, 2.2vw, 1.5rem); font-weight: 700; white-space: nowrap }

.stage { position: relative; overflow: hidden }
canvas { display: block; width: 100%; height: 100%; touch-action: none; user-select: none; outline: none }
.tools, .streets { display: flex }
.goals { min-width: 4.5em; margin: 0; font-weight: 700; text-align: center }

.practicing { background: #d9f0cf }
.practice { margin: 0 }
.practice b { padding: 0.15em 0.7em; border-radius: 1em; background: #2c6b3a; color: var(--paper) }

.streets button {
  display: grid;
  justify-items: center;
  gap: 0;
  width: auto;
  min-height: 0;
  padding: 0.2rem 0.55rem;
  border-radius: 0.5rem;
  font: 700 1rem/1.15 var(--font-sans);
}

.streets small { color: #b9ad9c; font-size: 0.7rem }
.streets b { color: #d98300 }
.streets [aria-current="true"] { background: var(--ink); color: var(--paper) }
.streets [aria-current="true"] small { color: #7d7070 }
.streets [aria-current="true"] b { color: var(--gold) }

/* Over the street, during play. */
.sign, .touches {
  position: absolute;
  bottom: 0.9rem;
  margin: 0;
  padding: 0.3rem 1rem;
  border: 3px solid var(--ink);
  border-radius: 0.6rem;
  background: var(--paper);
  box-shadow: 0 3px 0 rgb(40 24 40 / 0.35);
  font: 700 1rem/1.9rem var(--font-heading);
  font-variant-numeric: lining-nums tabular-nums;
  white-space: nowrap;
  pointer-events: none;
}

.sign { left: 50%; translate: -50%; min-width: 11.5em; font-size: 1.35rem; text-align: center }
.sign.soon { background: var(--gold) }
.sign.frozen { background: var(--frost) }
.touches { left: 0.75rem }
.my-turn { position: absolute; right: 1rem; bottom: 1.25rem; border: 3px solid var(--ink) }

.kick, .stop {
  position: absolute;
  inset: auto 1rem 1.25rem auto;
  place-content: center;
  width: 5.5rem;
  height: 5.5rem;
  border: 3px solid var(--ink);
  border-radius: 50%;
  background: #c8372a;
  color: var(--paper);
  font: 700 1.2rem var(--font-heading);
  touch-action: none;
  -webkit-user-select: none;
  user-select: none;
}

.stop { right: 7.1rem; width: 4.25rem; height: 4.25rem; background: var(--paper); color: var(--ink); font-size: 1rem }
.kick[aria-pressed="true"], .stop[aria-pressed="true"] { background: var(--gold); color: var(--ink) }

/* Under the street, between attempts. */
.panel {
  --edge: max(1.25rem, 50% - 42rem);
  position: absolute;
  inset: auto 0 0;
  align-items: center;
  gap: 0.6rem 2.25rem;
  max-height: 66%;
  overflow-y: auto;
  padding: 1rem var(--edge);
  border-top: 3px solid var(--ink);
  background: var(--paper);
}

/* This is one part of the rule in src/late_press.stet. */
.just-ended .panel * { pointer-events: none }

.prompt { display: flex }
.prompt > :first-child { flex: 1; display: grid; gap: 0.55rem }
.panel h2 { margin: 0; font: 700 1.5rem var(--font-heading); text-wrap: wrap }
.panel p { margin: 0 }

/* The key is on the slate, along the top of a diagram's panel. */
.panel.review { display: grid; grid-template-columns: minmax(0, 1fr) auto; padding-top: 0; border-top: 0 }
.review > .key, .review > .row { grid-column: 1 / -1 }
.account { display: grid; gap: 0.2rem }

.key {
  display: flex;
  flex-wrap: wrap;
  justify-content: center;
  gap: 0 1.3em;
  margin: 0 calc(-1 * var(--edge));
  padding: 0 0.5rem 0.3em;
  border-bottom: 3px solid var(--ink);
  color: var(--paper);
  font-size: 0.85rem;
  list-style: none;
}

.key li { display: flex; align-items: center; gap: 0.3em; margin: 0 }
.key svg { width: 1.15em; height: 1.15em }

.stars { display: grid; gap: 0.2rem; margin: 0; padding: 0; list-style: none }
.stars li { margin: 0 }
.stars span { font-size: 1.3em; line-height: 1 }
.stars .won { font-weight: 700 }
.stars .won span { color: #d98300 }

.story { display: flex; flex-wrap: wrap; max-height: 2lh; overflow-y: auto; margin: 0; padding: 0; list-style: none }
.story li { margin: 0 }
.story li:not(:last-child)::after { content: "→"; margin-inline: 0.5em; color: #c8372a }

/* It has room for either of its labels, so that the slider stays put under a finger. */
.play-on { min-width: 10.5em }

.scrubber { display: flex; flex: 1 1 20rem; align-items: center }
.scrubber input { flex: 1; min-width: 0; margin-left: 0.5rem }

.controls { display: grid; grid-template-columns: auto 1fr; gap: 0.35rem 0.75rem; max-width: 24rem; margin: 0; font-size: 0.85rem }
.controls dt { color: inherit; font-weight: 700 }
.controls dd { margin: 0 }
.for-touch { display: none }

/* A laptop's touch screen isn't its main pointer, so there the button waits for a finger. */
.for-touch.in-use { display: grid }

@media (pointer: coarse) {
  .for-keys { display: none }
  .for-touch { display: grid }
}

@media (max-width: 860px) and (orientation: portrait) {
  .game > header { flex-wrap: wrap; gap: 0 0.25rem; padding: 0.1rem 0.6rem }
  .streets { order: 1; flex: 1 0 75% }
  .streets button { flex: 1; padding-inline: 0 }
  .goals { order: 2; font-size: 0.8rem }
  .stars { gap: 0; font-size: 0.85rem }
  .panel { --edge: 0.9rem; flex-direction: column; align-items: stretch; padding-block: 0.7rem }
  .panel.review { grid-template-columns: minmax(0, 1fr); gap: 0.4rem }
  .panel h2 { font-size: 1.2rem }
  .review h2 { font-size: 1.05rem }
  .sign, .touches { top: 0.4rem; bottom: auto; padding: 0 0.6rem; font-size: 0.95rem }
  .sign { left: auto; right: 0.75rem; translate: none }
}

/* A short phone leaves out the words of a goal's stars, to keep room for the diagram. */
@media (max-height: 700px) and (orientation: portrait) {
  .panel.review { grid-template-columns: minmax(0, 1fr) auto }
  .review .stars li { font-size: 0 }
  .review .stars span { font-size: 1.1rem }
}

@media (max-width: 1000px) and (orientation: landscape) {
  .game > header { gap: 0.25rem; padding-inline: 0.6rem }
  h1 { min-width: 0; white-space: normal; font-size: 0.95rem; line-height: 1.1 }
  .streets button { padding-inline: 0.3rem }
  .goals { font-size: 0.8rem }
  .panel { --edge: 0.9rem; gap: 0.3rem 1rem }
  .prompt { display: grid; grid-template: auto 1fr / 3fr 2fr; align-items: start }
  .prompt > :first-child { grid-row: span 2 }
  .prompt .row { flex-wrap: nowrap; white-space: nowrap }
}

/* In a narrow window the sign or the child is to the left of Kick, so Stop goes above it. */
@media (max-width: 640px) and (orientation: landscape), (max-width: 380px) {
  .stop { right: 1.6rem; bottom: 7.35rem }
}

@media (max-width: 1000px), (max-height: 480px) {
  .key { column-gap: 0.8em; font-size: 0.7rem; line-height: 1.3 }
  .panel .row { gap: 0.2rem 0.35rem }
  .panel .row > button { padding-inline: 0.55rem; font-size: 0.85rem }
  .panel.review { padding-bottom: 0.4rem; font-size: 0.85rem; line-height: 1.3 }
  .review .stars { gap: 0; line-height: inherit }
  .review .row button, .review input { height: 2.25rem; min-height: 0 }
  .account { gap: 0 }
  .scrubber { flex-basis: 13rem }
  .practicing h1 { position: absolute; clip-path: inset(50%) }
  .practice { flex: 1 }
  .replay span { display: none }
}

@media (max-height: 480px) {
  .game > header { padding-block: 0 }
  .panel { align-items: start; column-gap: 1rem; padding-block: 0.5rem; font-size: 0.8rem }
  .panel h2 { font-size: 1.05rem }
  .panel.review, .panel .row > button { font-size: 0.8rem }
  .controls { max-width: 15rem; font-size: 0.75rem }
  .sign, .touches { bottom: 0.3rem; padding-block: 0; font-size: 0.95rem }
}
