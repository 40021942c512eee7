@import "stet/look";

@palette { color: #2f8f83 }

:root { --cream: #f7f2df }

body {
  overflow: hidden;
}

.stage {
  position: fixed;
  inset: 0;
  background: #16484a;
  touch-action: none;
  user-select: none;
  overflow: hidden;
}

.stage canvas {
  position: absolute;
  max-width: none;
}

.stage canvas.full {
  width: 100%;
  height: 100%;
}

/* The bars float over the lawn, and only their controls take the pointer. */
main > header {
  position: fixed;
  inset: 0 0 auto;
  display: flex;
  justify-content: space-between;
  align-items: start;
  gap: 0.75rem;
  padding: 0.75rem 1.25rem 2rem;
  background: linear-gradient(rgb(10 26 16 / 0.7), transparent);
  color: var(--cream);
  pointer-events: none;
}

hgroup {
  display: block;
  text-shadow: 0 1px 4px rgb(6 20 10 / 0.8);
}

h1 {
  margin: 0;
  font: italic 500 1.6rem/1.15 "Iowan Old Style", Palatino, Georgia, serif;
  white-space: nowrap;
}

hgroup p {
  margin: 0;
  color: inherit;
  font-size: 0.85rem;
  font-variant-numeric: tabular-nums;
  opacity: 0.85;
}
