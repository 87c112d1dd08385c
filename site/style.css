@import "stet/look";

@palette { color: #f2b04e; gray: warm }

:root {
  --font-heading: "Iowan Old Style", "Palatino Linotype", Palatino, Georgia, "Liberation Serif", serif;
  --font-size: 14px;
  --gold: #f6c572;
  --earth: #0d0b0a;
}

body { background: var(--earth) }

/* The vault takes all the height that it can, with the words and controls beside it. */
main {
  display: grid;
  grid-template: "header scene" auto "panel scene" 1fr / 23rem minmax(0, calc(100dvh - 0.75rem));
  justify-content: center;
  column-gap: clamp(0rem, 3vw, 5rem);
  min-height: 100dvh;
  background: var(--earth);
}

main > header { grid-area: header; padding: max(1.25rem, (100dvh - 48rem) / 2) 1.5rem 0 }
h1 { margin: 0 0 0.6rem; font-size: 2.2rem; font-weight: 400; line-height: 1.08 }
h1 em { display: block; color: var(--gold) }
main > header p { margin: 0; color: var(--muted-foreground) }

.scene { grid-area: scene; position: sticky; top: 0; display: grid; align-content: center; padding-top: 0.75rem; height: 100dvh }

.stage { position: relative; aspect-ratio: 1; isolation: isolate; touch-action: none; user-select: none }
.stage canvas { position: absolute; inset: 0; width: 100%; height: 100% }

/* The floor is 1,000 of the stage's 1,170 units. */
.stage #light, .stage #trail {
  inset: calc(100% * 85 / 1170);
  width: calc(100% * 1000 / 1170);
  height: calc(100% * 1000 / 1170);
  border-radius: 50%;
  mix-blend-mode: screen;
}

.hint {
  position: absolute;
  inset: auto auto 3% 50%;
  translate: -50% 0;
  margin: 0;
  padding: 0.4rem 1rem;
  border: 1px solid rgb(246 197 114 / 0.35);
  border-radius: 2rem;
  background: rgb(13 11 10 / 0.85);
  color: var(--gold);
  text-align: center;
  white-space: nowrap;
  pointer-events: none;
}

.hint.middle {
  bottom: 50%;
  translate: -50% 50%;
  border: 0;
  background: none;
  font: italic 1.7rem var(--font-heading);
}

.hint small { display: block; font-size: 1.05rem; color: var(--muted-foreground) }

.panel { grid-area: panel; padding: 1rem 1.5rem }
.panel.held { overflow-y: clip }
.panel > section { display: grid; gap: 0.6rem; padding: 0.9rem 0; border-top: 1px solid var(--border) }
.panel p { margin: 0 }

.panel .buttons { display: flex; gap: 0.5rem }
.buttons button { flex: 1 }
.kinds { display: flex; flex-wrap: wrap; align-items: center; gap: 0.3rem }
.kinds .segmented { margin-inline-end: auto }
.kinds > button { padding-inline: 0.4rem }
.examples { display: flex; flex-wrap: wrap; align-items: baseline; justify-content: space-between }
.examples button { padding-inline: 0.35rem; color: var(--gold) }

.hour { display: flex; align-items: baseline; justify-content: space-between; gap: 0.5rem }
.hour strong { font: 1.5rem var(--font-heading); font-variant-numeric: lining-nums; color: var(--gold) }
.hour span { color: var(--muted-foreground) }
.panel input[type="range"] { width: 100% }

.switches { display: flex; justify-content: space-between; gap: 0.5rem }
.story { min-height: 3em; font-variant-numeric: tabular-nums }

/* workings.stet paints with these colors. */
.key { display: flex; gap: 1.2rem; color: var(--muted-foreground) }
.key span::before { content: ""; display: inline-block; width: 1.2rem; height: 3px; margin-right: 0.4rem; vertical-align: middle }
.key .left::before { background: #4fd8c4 }
.key .right::before { background: #c9a0ff }
.key .cut::before { width: 6px; height: 6px; border-radius: 50%; background: #fff }

.tally { display: flex; justify-content: space-between; gap: 0.5rem; margin: 0 }
.tally div { display: flex; align-items: baseline; gap: 0.4rem }
.tally dt { order: 1; color: var(--muted-foreground); font-weight: 400; text-transform: lowercase }
.tally dd { margin: 0; font: 1.5rem var(--font-heading); font-variant-numeric: lining-nums }
.misfits { color: #ff8f8f }
.misfits:empty { position: absolute }

@media (max-width: 820px) {
  main { grid-template: "header" auto "scene" auto "panel" 1fr / minmax(0, 44rem) }
  main > header { padding: 1.25rem 1rem 0.5rem }
  h1 { font-size: 1.75rem }
  .scene { position: relative; height: auto }
  .stage { justify-self: center; width: min(100%, 90dvh) }
  .hint { bottom: 1%; font-size: 0.9rem; padding-block: 0.2rem }
  .panel { padding: 0 1rem 1rem }
}
