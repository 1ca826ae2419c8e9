@import "stet/look";
@palette { color: #f2b455; gray: cool }

:root {
  --font-size: 14px;
  --font-heading: "Iowan Old Style", Palatino, Georgia, serif;
  --night: #03050c;
  --moonlight: #d3daee;
  --lamplight: #f7d9a4;
  background: var(--night);
}

/* ## How the bench is sized

   The bench is measured in buckets, as the drawing is. There are three layouts: the desktop's, an
   upright phone's and a sideways phone's. Each makes --bucket as large as it can, given:
   - --buckets-across and --buckets-down, which are the room that the bench needs;
   - --other-height, which is the screen pixels taken by all else that has to be in view with it.

   The parts of --other-height are measured from the page, so update them when a row is added or
   changes its height. src/page_tests/layout.tests checks what's in view. */
main {
  /* These are all in buckets. The first five have to match rules/grid.stet and draw/. */
  --columns: 56;
  --rows: 40;
  --frame: 0.7;          /* How far the frame round the sensor or the picture stands out. */
  --counter-x: 59.7;     /* From the sensor's left edge to the middle of the counter's dial. */
  --counter-radius: 2.5;
  --heading-gap: 1.2;    /* Between a heading and the sensor or picture under it. */
  --register-room: 4.3;  /* Under the sensor, for the register and the counter. */
  --counter-room: 8;     /* Between the sensor and a picture that's beside it. */
  --picture-width: 46;   /* Beside the sensor it's smaller, which leaves room for its words. */
  --notes-gap: 1.6;      /* Between the picture and its words. */

  --bench-width: calc(var(--columns) + var(--counter-room) + var(--picture-width));
  --sensor-height: calc(var(--heading-gap) + var(--rows) + var(--register-room));
}

/* ## The desktop's layout, which the other two adjust */
main {
  --control-rows: 2;  /* The heights below are for a mouse. A touch screen's controls are taller. */
  --controls-width: 1130px;  /* With less, the first row of controls would wrap. */
  --other-height: calc(
    50px                                      /* The page's padding, and its three gaps. */
    + 32px                                    /* The header. */
    + 33px                                    /* The sensor's heading and caption. */
    + (var(--control-rows) * 61.5px - 8px)    /* Each row of controls, and the gaps between. */
    + 26px                                    /* The footer. */
  );

  /* The bench has a margin of 3 buckets at each side, and the page 1 at its top and bottom. */
  --buckets-across: calc(var(--bench-width) + 6);
  --buckets-down: calc(var(--sensor-height) + 2);

  /* Below 7px the bench stops shrinking, and the page scrolls. */
  --bucket: max(
    7px,
    min(100vw / var(--buckets-across), (100dvh - var(--other-height)) / var(--buckets-down))
  );

  --framed-bench: calc(var(--bucket) * (var(--bench-width) + 2 * var(--frame)));
  --side-margins: 16px;
  position: relative;
  isolation: isolate;
  display: grid;
  grid-template-columns:
    min(100% - var(--side-margins), max(var(--framed-bench), var(--controls-width)));
  place-content: center;
  gap: 10px;
  min-height: 100dvh;
  padding-block: 10px;
  background: none;
}

canvas { position: absolute; inset: 0; z-index: -1; width: 100%; height: 100%; max-width: none; }

main > header, .controls, footer {
  display: flex;
  flex-wrap: wrap;
  align-items: center;
  justify-content: space-between;
  gap: 8px 16px;
}

/* A dark halo keeps the stars from being read as punctuation. */
h1, .bench h2, .caption, legend {
  text-shadow: 0 0 3px var(--night), 0 0 6px var(--night), 0 0 12px var(--night);
}

/* ## The header */
h1 { margin: 0; font-size: 1.7rem; font-weight: 500; white-space: nowrap; }

nav {
  display: flex;
  flex-wrap: wrap;
  gap: 2px;
  padding: 3px;
  border-radius: 9px;
  background: #080c1ae8;
}

nav button:first-child { min-width: 9.5em; margin-right: 6px; }
nav .ghost { color: var(--moonlight); }
nav [aria-pressed="true"] { color: var(--lamplight); background: #f2b4552e; }

/* The lessons close up, so that they stay in one row. */
@media (max-width: 980px) {
  nav .ghost { padding-inline: 5px; }
}

/* ## The bench */
.bench {
  display: grid;
  grid-template-columns:
    calc(var(--bucket) * var(--columns))
    calc(var(--bucket) * var(--picture-width));
  justify-content: center;
  column-gap: calc(var(--bucket) * var(--counter-room));
}

.bench h2 {
  display: flex;
  justify-content: space-between;
  gap: 1em;
  margin: 0 0 calc(var(--bucket) * var(--heading-gap));
  font: 600 0.8rem/1.2 var(--font-sans);
  letter-spacing: 0.08em;
  text-transform: uppercase;
}

.bench h2 span {
  font-weight: 400;
  letter-spacing: 0;
  text-transform: none;
  color: var(--moonlight);
  font-variant-numeric: tabular-nums;
}

#sensor, #picture {
  position: relative;
  aspect-ratio: var(--columns) / var(--rows);
  touch-action: none;
  cursor: crosshair;
  user-select: none;
}

/* This outlines the cell where Space would use the tool. The picture draws its own outline. */
.aim {
  display: none;
  position: absolute;
  width: calc(var(--bucket) * 1.6);
  aspect-ratio: 1;
  translate: -50% -50%;
  border: 1px solid white;
  border-radius: 2px;
  box-shadow: 0 0 0 1px black;
  pointer-events: none;
}

#sensor:focus-visible .aim { display: block; }

/* With no GPU the sensor is blank, so the warning takes its place and pushes nothing down. */
.sensor .alert { position: absolute; inset: 3rem 1rem auto; pointer-events: none; }

/* The register and the counter are drawn in the room under the sensor, above a line of captions. */
.sensor {
  --caption-height: 1.1rem;
  position: relative;
  padding-bottom: calc(var(--bucket) * var(--register-room) + var(--caption-height));
}

.caption {
  position: absolute;
  bottom: 0;
  margin: 0;
  font-size: 0.8rem;
  line-height: var(--caption-height);
  white-space: nowrap;
  color: var(--moonlight);
}

/* The register doesn't reach as low as the counter, so its caption is raised to meet it. */
.caption.register { bottom: calc(var(--bucket) * 0.9); }

.caption.count {
  left: calc(var(--bucket) * var(--counter-x));
  translate: -50% 0;
  color: var(--lamplight);
  font-variant-numeric: tabular-nums;
}

/* ## The controls, the ledger and the help */
fieldset {
  min-width: 0;
  display: flex;
  flex-wrap: wrap;
  align-items: center;
  gap: 6px;
  margin: 0;
  padding: 0;
  border: 0;
}

legend {
  margin-bottom: 3px;
  padding: 0;
  font-variant-numeric: tabular-nums;
  font-size: 0.8rem;
  font-weight: 400;
  color: var(--muted-foreground);
}

.shutter { min-width: 10em; }
.segmented button { padding-inline: 7px; }

/* The ledger reads as a sum: what was collected equals the other three. */
.ledger { display: flex; flex-wrap: wrap; gap: 0 0.8em; margin: 0; }
.ledger div { display: flex; align-items: baseline; gap: 0.4em; }
.ledger div + div::before { content: "+"; color: var(--muted-foreground); }
.ledger div:nth-child(2)::before { content: "="; }
.ledger dt { order: 2; color: var(--muted-foreground); text-transform: lowercase; }

.ledger dd {
  order: 1;
  min-width: 4.6em;
  margin: 0;
  text-align: right;
  font-variant-numeric: tabular-nums;
  font-weight: 600;
}

.help { width: min(100% - 2rem, 52rem); max-width: none; }
.help h2 { outline: none; }

.help .shortcuts {
  display: grid;
  grid-template-columns: 1fr 1fr;
  column-gap: 2em;
  margin-block: 1em;
}

@media (min-width: 640px) {
  .help .shortcuts { grid-template-columns: 1fr 1fr 1fr; }
}

/* ## An upright phone's layout

   The picture goes below the sensor, at the same size, and the camera's buttons stay within reach
   above them. The other controls are a scroll away, so a new row of those changes nothing here.
   Both phones' layouts use svh, so that the bench keeps its size as a toolbar slides. */
@media (orientation: portrait) and (max-width: 860px) {
  main {
    --other-height: calc(
      24px     /* The page's top padding, and three gaps. */
      + 70px   /* The header. */
      + 44px   /* The camera's buttons, at their size for a finger. */
      + 46px   /* Two headings, and the sensor's caption. */
      + 112px  /* The words: a title and four lines. */
    );

    /* The drawing runs from the sensor's frame to the counter's far side, with 0.6 to spare. */
    --drawing-end: calc(var(--counter-x) + var(--counter-radius));
    --buckets-across: calc(var(--frame) + var(--drawing-end) + 0.6);
    --buckets-down:
      calc(var(--sensor-height) + var(--heading-gap) + var(--rows) + var(--notes-gap));

    /* A short window doesn't shrink the bench below 4px, and scrolls instead. */
    --bucket: min(
      (100vw - var(--side-margins)) / var(--buckets-across),
      max(4px, (100svh - var(--other-height)) / var(--buckets-down))
    );

    grid-template-columns: calc(100% - var(--side-margins));
    gap: 6px;
    padding-top: 6px;
  }

  main > header { order: -2; row-gap: 4px; }
  h1 { font-size: 1.3rem; }
  nav { flex-wrap: nowrap; overflow-x: auto; }
  nav button { flex: none; }
  .bench, .controls { display: contents; }

  /* This centers the whole drawing, counter and all. */
  .bench section {
    width: calc(var(--bucket) * var(--columns));
    margin-left: calc(50% - var(--bucket) * (var(--drawing-end) - var(--frame)) / 2);
  }

  .bench h2 { width: max-content; min-width: 100%; font-size: 0.7rem; }

  /* The caption ends under the dial, so that it stays inside the window. */
  .caption.count { translate: calc(var(--bucket) * 2 - 100%) 0; }

  .camera {
    order: -1;
    position: sticky;
    top: 0;
    z-index: 2;
    border-radius: var(--radius);
    background: var(--night);
  }

  .camera button { flex: auto; min-width: 0; padding-inline: 8px; }
  .camera .shutter { flex-basis: 9.5em; }
  .camera legend { display: none; }
  .segmented { display: inline-flex; flex-wrap: wrap; max-width: 100%; }
}

/* ## A sideways phone's layout

   The bench fills the window below the camera's buttons. The rest is a scroll away, so a new row of
   controls changes nothing here either. */
@media (orientation: landscape) and (max-width: 860px),
  (orientation: landscape) and (max-height: 500px) {
  main {
    --other-height: calc(
      14px    /* The page's top padding, and one gap. */
      + 44px  /* The camera's buttons, at their size for a finger. */
      + 34px  /* The sensor's heading and caption, with 3px to spare. */
    );

    /* One more bucket at each side holds the frames. */
    --buckets-across: calc(var(--bench-width) + 2);
    --buckets-down: var(--sensor-height);
    --bucket: min(
      (100vw - var(--side-margins)) / var(--buckets-across),
      (100svh - var(--other-height)) / var(--buckets-down)
    );

    grid-template-columns: minmax(0, 1fr) auto;
    place-content: start stretch;
    gap: 8px;
    padding: 6px calc(var(--side-margins) / 2) 10px;
  }

  main > header, .controls { display: contents; }
  h1 { grid-area: 1 / 1; align-self: center; font-size: 1.3rem; }
  .camera { grid-area: 1 / 2; }
  .camera legend { display: none; }
  .bench { grid-area: 2 / 1 / auto / -1; align-items: start; }
  .bench h2 { font-size: 0.7rem; white-space: nowrap; }
  .bench h2 span { overflow: hidden; text-overflow: ellipsis; }

  /* Under a small dial the caption moves left, so that it keeps clear of the picture's words. */
  .caption.count { translate: min(-50%, var(--bucket) * 3 - 100%) 0; }
  nav, fieldset:not(.camera), footer { grid-column: 1 / -1; }
}

/* ## The words under the picture

   In every layout they float, and stop at the page's edges. So they can't move the bench, or bring
   a scroll bar that would. They're as wide as the picture's frame. */
.notes {
  --notes-width: calc(var(--bucket) * (var(--picture-width) + 2 * var(--frame)));
  position: absolute;
  z-index: 1;
  width: var(--notes-width);
  max-height: -webkit-fill-available;
  max-height: stretch;
  overflow-y: auto;
  margin: calc(var(--bucket) * var(--notes-gap)) 8px 0 calc(var(--bucket) * var(--frame) * -1);
  padding: 8px 12px;
  border-radius: 8px;
  background: #050812e0;
  line-height: 1.35;
  pointer-events: none;
}

.notes h3 { margin: 0 0 3px; font: 500 1.15rem/1.25 var(--font-heading); color: var(--lamplight); }
.notes p, .notes ul, .notes li { margin: 0; padding: 0; list-style: none; color: var(--moonlight); }
.notes b { color: white; font-variant-numeric: tabular-nums; }
.notes .stray b { color: #ffdc59; }

/* A pixel's words spread to the right as they need to, and may cover controls, so they stop any
   press. The box takes it, since a line may be gone before the press ends. */
.notes.pixel {
  width: auto;
  min-width: var(--notes-width);
  background: #050812f8;
  pointer-events: auto;
}

.notes.pixel > * { pointer-events: none; }

/* Without this, a browser takes the words for scenery, and moves a fingertip to a nearby button. */
.notes.pixel:active { background: #111830; }

/* A long account closes up from seven lines. Where there's little room under the picture, it does
   so from five, and is set smaller too. */
.notes ul:has(li:nth-child(7)) { line-height: 1.2; }

@media (max-height: 780px), (max-width: 1100px) {
  .notes ul:has(li:nth-child(5)) { font-size: 0.8rem; line-height: 1.2; }
}

/* In both phones' layouts, controls come straight after the picture, so it keeps room for the
   tour's words. These two conditions have to match those layouts' own. */
@media (orientation: portrait) and (max-width: 860px) {
  .picture { padding-bottom: calc(var(--bucket) * var(--notes-gap) + 7rem); }

  /* They're about as wide as the drawing. Under a small one they're wider, to take fewer lines. */
  .notes {
    --notes-width: min(100% - var(--side-margins), max(var(--bucket) * 62, 26rem));
    left: calc(50% - var(--notes-width) / 2);
    margin-left: 0;
    padding: 4px 8px;
    font-size: 0.875rem;
  }
}

@media (orientation: landscape) and (max-width: 860px),
  (orientation: landscape) and (max-height: 500px) {
  /* The words take more lines under a smaller picture, so the room grows as the buckets shrink. */
  .picture { padding-bottom: max(7rem, 15rem - var(--bucket) * 20); }
  .notes { padding: 6px 8px; font-size: 0.8rem; }
  .notes h3 { font-size: 1rem; }
}
