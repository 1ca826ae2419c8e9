@import "stet/look";
@palette { color: #f2b455; gray: cool }

:root {
  --font-size: 14px;
  --font-heading: "Iowan Old Style", Palatino, Georgia, serif;
  --night: #03050c;
  --moonlight: #d3daee;
  --lamplight: #f7d9a4;
  background: var(--night);
}

/* The bench is measured in buckets, as the drawing is. */
main {
  --bucket: max(7px, min(100vw / 116, (100dvh - 256px) / 47.5));
  --notes-width: calc(var(--bucket) * 47.4);
  position: relative;
  isolation: isolate;
  display: grid;
  grid-template-columns: min(100% - 16px, max(var(--bucket) * 111.4, 1130px));
  place-content: center;
  gap: 10px;
  min-height: 100dvh;
  padding-block: 10px;
  background: none;
}

canvas { position: absolute; inset: 0; z-index: -1; width: 100%; height: 100%; max-width: none; }
main > header, .controls, footer { display: flex; flex-wrap: wrap; align-items: center; justify-content: space-between; gap: 8px 16px; }

/* A dark halo keeps the stars from being read as punctuation. */
h1, .bench h2, .caption, legend { text-shadow: 0 0 3px var(--night), 0 0 6px var(--night), 0 0 12px var(--night); }
h1 { margin: 0; font-size: 1.7rem; font-weight: 500; white-space: nowrap; }

nav { display: flex; flex-wrap: wrap; gap: 2px; padding: 3px; border-radius: 9px; background: #080c1ae8; }
nav button:first-child { min-width: 9.5em; margin-right: 6px; }
nav .ghost { color: var(--moonlight); }
nav [aria-pressed="true"] { color: var(--lamplight); background: #f2b4552e; }

.bench { display: grid; grid-template-columns: calc(var(--bucket) * 56) calc(var(--bucket) * 46); justify-content: center; column-gap: calc(var(--bucket) * 8); }
.bench h2 { display: flex; justify-content: space-between; gap: 1em; margin: 0 0 calc(var(--bucket) * 1.2); font: 600 0.8rem/1.2 var(--font-sans); letter-spacing: 0.08em; text-transform: uppercase; }
.bench h2 span { font-weight: 400; letter-spacing: 0; text-transform: none; color: var(--moonlight); font-variant-numeric: tabular-nums; }
#sensor, #picture { position: relative; aspect-ratio: 56 / 40; touch-action: none; cursor: crosshair; user-select: none; }

/* This outlines the cell where Space would use the tool. The picture draws an outline of its own. */
.aim { display: none; position: absolute; width: calc(var(--bucket) * 1.6); aspect-ratio: 1; translate: -50% -50%; border: 1px solid white; border-radius: 2px; box-shadow: 0 0 0 1px black; pointer-events: none; }
#sensor:focus-visible .aim { display: block; }

/* With no GPU the sensor is blank, so the warning takes its place and pushes nothing down. */
.sensor .alert { position: absolute; inset: 3rem 1rem auto; pointer-events: none; }

/* The register and the counter are drawn in the room under the sensor. */
.sensor { position: relative; padding-bottom: calc(var(--bucket) * 4.3 + 1.1rem); }
.caption { position: absolute; bottom: 0; margin: 0; font-size: 0.8rem; line-height: 1.1rem; white-space: nowrap; color: var(--moonlight); }
.caption.register { bottom: calc(var(--bucket) * 0.9); }
.caption.count { left: calc(var(--bucket) * 59.7); translate: -50% 0; color: var(--lamplight); font-variant-numeric: tabular-nums; }

/* In every layout the notes float below the picture, and stop at the page's edges. So they can't move
   the bench, or bring a scroll bar that would. */
.notes { position: absolute; z-index: 1; width: var(--notes-width); max-height: -webkit-fill-available; max-height: stretch; overflow-y: auto; margin: calc(var(--bucket) * 1.6) 8px 0 calc(var(--bucket) * -0.7); padding: 8px 12px; border-radius: 8px; background: #050812e0; line-height: 1.35; pointer-events: none; }

/* A pixel's words spread to the right as they need to, and may cover controls, so they stop any press.
   The box takes it, since a line may be gone before the press ends. */
.notes.pixel { width: auto; min-width: var(--notes-width); background: #050812f8; pointer-events: auto; }
.notes.pixel > * { pointer-events: none; }

/* Without this, a browser takes the words for scenery, and moves a fingertip to a nearby button. */
.notes.pixel:active { background: #111830; }

.notes h3 { margin: 0 0 3px; font: 500 1.15rem/1.25 var(--font-heading); color: var(--lamplight); }
.notes p, .notes ul, .notes li { margin: 0; padding: 0; list-style: none; color: var(--moonlight); }
.notes ul:has(li:nth-child(7)) { line-height: 1.2; }
.notes b { color: white; font-variant-numeric: tabular-nums; }
.notes .stray b { color: #ffdc59; }

fieldset { min-width: 0; display: flex; flex-wrap: wrap; align-items: center; gap: 6px; margin: 0; padding: 0; border: 0; }
legend { margin-bottom: 3px; padding: 0; font-variant-numeric: tabular-nums; font-size: 0.8rem; font-weight: 400; color: var(--muted-foreground); }
.shutter { min-width: 10em; }
.segmented button { padding-inline: 7px; }

/* The ledger reads as a sum: what was collected equals the other three. */
.ledger { display: flex; flex-wrap: wrap; gap: 0 0.8em; margin: 0; }
.ledger div { display: flex; align-items: baseline; gap: 0.4em; }
.ledger div + div::before { content: "+"; color: var(--muted-foreground); }
.ledger div:nth-child(2)::before { content: "="; }
.ledger dd { order: 1; min-width: 4.6em; margin: 0; text-align: right; font-variant-numeric: tabular-nums; font-weight: 600; }
.ledger dt { order: 2; color: var(--muted-foreground); text-transform: lowercase; }

.help { width: min(100% - 2rem, 52rem); max-width: none; }
.help h2 { outline: none; }
.help .shortcuts { display: grid; grid-template-columns: 1fr 1fr; column-gap: 2em; margin-block: 1em; }

@media (min-width: 640px) {
  .help .shortcuts { grid-template-columns: 1fr 1fr 1fr; }
}

/* A long account is set smaller where there's little room under the picture. */
@media (max-height: 780px), (max-width: 1100px) {
  .notes ul:has(li:nth-child(5)) { font-size: 0.8rem; line-height: 1.2; }
}

/* The lessons close up, so that they stay in one row. */
@media (max-width: 980px) {
  nav .ghost { padding-inline: 5px; }
}

/* On a narrow, upright screen the picture goes below the sensor. They share the height that the
   header, the camera's buttons and four lines of words leave, and the rest is a scroll away. The
   shutter stays within reach. */
@media (orientation: portrait) and (max-width: 860px) {
  main {
    --bucket: min((100vw - 16px) / 63.5, max(4px, (100svh - 296px) / 88.3));
    --notes-width: min(100% - 16px, max(var(--bucket) * 62, 26rem));
    grid-template-columns: calc(100% - 16px);
    gap: 6px;
    padding-top: 6px;
  }

  main > header { order: -2; row-gap: 4px; }
  h1 { font-size: 1.3rem; }
  nav { flex-wrap: nowrap; overflow-x: auto; }
  nav button { flex: none; }
  .bench, .controls { display: contents; }
  .bench section { width: calc(var(--bucket) * 56); margin-left: calc(50% - var(--bucket) * 30.75); }
  .bench h2 { width: max-content; min-width: 100%; font-size: 0.7rem; }
  .caption.count { translate: calc(var(--bucket) * 2 - 100%) 0; }
  .picture { padding-bottom: calc(var(--bucket) * 1.6 + 7rem); }
  .notes { left: calc(50% - var(--notes-width) / 2); margin-left: 0; padding: 4px 8px; font-size: 0.875rem; }
  .camera { order: -1; position: sticky; top: 0; z-index: 2; border-radius: var(--radius); background: var(--night); }
  .camera button { flex: auto; min-width: 0; padding-inline: 8px; }
  .camera .shutter { flex-basis: 9.5em; }
  .camera legend { display: none; }
  .segmented { display: inline-flex; flex-wrap: wrap; max-width: 100%; }
}

/* On a small, wide screen the bench fills the window below the camera's buttons, and the rest is a
   scroll away. It's measured in svh so that it keeps its size as a phone's toolbar slides. */
@media (orientation: landscape) and (max-width: 860px), (orientation: landscape) and (max-height: 500px) {
  main { --bucket: min((100vw - 16px) / 112, (100svh - 92px) / 45.5); grid-template-columns: minmax(0, 1fr) auto; place-content: start stretch; gap: 8px; padding: 6px 8px 10px; }
  main > header, .controls { display: contents; }
  h1 { grid-area: 1 / 1; align-self: center; font-size: 1.3rem; }
  .camera { grid-area: 1 / 2; }
  .camera legend { display: none; }
  .bench { grid-area: 2 / 1 / auto / -1; align-items: start; }
  .bench h2 { font-size: 0.7rem; white-space: nowrap; }
  .bench h2 span { overflow: hidden; text-overflow: ellipsis; }
  .caption.count { translate: min(-50%, var(--bucket) * 3 - 100%) 0; }

  /* This is room for the tour's words, which take more lines under a smaller picture. */
  .picture { padding-bottom: max(7rem, 15rem - var(--bucket) * 20); }
  .notes { padding: 6px 8px; font-size: 0.8rem; }
  .notes h3 { font-size: 1rem; }
  nav, fieldset:not(.camera), footer { grid-column: 1 / -1; }
}
