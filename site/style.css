@import "stet/look";
@palette { color: #f2b455; gray: cool }

:root {
  --font-size: 14px;
  --font-heading: "Iowan Old Style", Palatino, Georgia, serif;
  background: #03050c;
}

/* The bench is measured in buckets, as the drawing is. */
main {
  --bucket: max(6px, min(100vw / 117, (100dvh - 250px) / 47));
  position: relative;
  isolation: isolate;
  display: grid;
  grid-template-columns: minmax(0, calc(var(--bucket) * 112));
  place-content: center;
  gap: 12px;
  min-height: 100dvh;
  padding-block: 12px;
  background: none;
}

canvas { position: absolute; inset: 0; z-index: -1; width: 100%; height: 100%; max-width: none; }
main > header { display: flex; flex-wrap: wrap; align-items: center; justify-content: space-between; gap: 6px 20px; margin-bottom: 4px; }
nav { display: flex; flex-wrap: wrap; gap: 4px; }
nav button:first-child { min-width: 9.5em; margin-right: 6px; }
nav .ghost { color: #d3daee; }
nav [aria-pressed="true"] { color: #f7d9a4; background: #f2b4552e; }
h1 { margin: 0; font-size: 1.7rem; font-weight: 500; white-space: nowrap; }

.bench { display: grid; grid-template-columns: calc(var(--bucket) * 64) 1fr; padding-inline: var(--bucket); }
.bench section { position: relative; }
.bench h2 { display: flex; justify-content: space-between; gap: 1em; margin: 0 0 calc(var(--bucket) * 1.2); font: 600 0.8rem/1.2 var(--font-sans); letter-spacing: 0.08em; text-transform: uppercase; }
.bench h2 span { font-weight: 400; letter-spacing: 0; text-transform: none; color: #c3cbe2; font-variant-numeric: tabular-nums; }
.sensor { width: calc(var(--bucket) * 56); padding-bottom: calc(var(--bucket) * 6); }
#sensor, #picture { aspect-ratio: 56 / 40; touch-action: none; cursor: crosshair; user-select: none; }
.count { position: absolute; bottom: 0; left: calc(var(--bucket) * 59.7); translate: -50% 0; margin: 0; line-height: 1.3; color: var(--primary-text); font-weight: 600; font-variant-numeric: tabular-nums; }

.controls { display: flex; flex-wrap: wrap; align-items: center; justify-content: space-between; gap: 10px 20px; }
.controls fieldset { display: flex; flex-wrap: wrap; align-items: center; gap: 6px; margin: 0; padding: 0; border: 0; }
.controls legend { margin-bottom: 4px; padding: 0; font-size: 0.8rem; font-weight: 400; color: var(--muted-foreground); }
footer { display: flex; flex-wrap: wrap; align-items: center; justify-content: space-between; gap: 8px 20px; }
.controls, footer, main > header { padding-inline: calc(var(--bucket) * 0.3); }
.controls .shutter { min-width: 10em; }

/* The ledger reads as a sum: what was collected equals the other three. */
.ledger { display: flex; flex-wrap: wrap; justify-content: center; gap: 0 0.8em; margin: 0; }
.ledger div { display: flex; align-items: baseline; gap: 0.4em; }
.ledger div + div::before { content: "+"; margin-right: 0.4em; color: var(--muted-foreground); }
.ledger div:nth-child(2)::before { content: "="; }
.ledger dd { min-width: 4.6em; margin: 0; text-align: right; font-variant-numeric: tabular-nums; font-weight: 600; }
.ledger dt { color: var(--muted-foreground); text-transform: lowercase; }

/* The notes float below the picture, so that a long one doesn't move the bench. */
.notes { position: absolute; inset-inline: calc(var(--bucket) * -0.7); margin-top: calc(var(--bucket) * 1.6); padding: 8px 12px; border-radius: 8px; background: #03050cc0; line-height: 1.35; }
.notes h3 { margin: 0 0 3px; font: 500 1.15rem/1.25 var(--font-heading); color: #f7d9a4; }
.notes p, .notes ul { margin: 0; padding: 0; list-style: none; color: #d3daee; }
.notes li { margin: 0; }
.notes b { color: white; font-variant-numeric: tabular-nums; }
.notes .stray b { color: #ffdc59; }
