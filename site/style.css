@import "stet/look";
@palette { color: #f2b455; gray: cool }

:root {
  --font-size: 14px;
  --font-heading: "Iowan Old Style", Palatino, Georgia, serif;
  background: #03050c;
}

/* The bench is measured in buckets, as the drawing is. */
main {
  --bucket: max(6px, min(100vw / 117, (100dvh - 250px) / 47));
  position: relative;
  isolation: isolate;
  display: grid;
  grid-template-columns: minmax(0, calc(var(--bucket) * 112));
  place-content: center;
  gap: 12px;
  min-height: 100dvh;
  padding-block: 12px;
  background: none;
}

canvas { position: absolute; inset: 0; z-index: -1; width: 100%; height: 100%; max-width: none; }
h1 { margin: 0; font-size: 1.7rem; font-weight: 500; white-space: nowrap; }

#sensor { width: calc(var(--bucket) * 56); height: calc(var(--bucket) * 40); touch-action: none; }
