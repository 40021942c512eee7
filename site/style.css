@import "stet/look";

@palette { color: #2f8f83 }

:root {
  --cream: #f7f2df;
  --undo-top: 4.2rem;
}

body {
  overflow: hidden;
}

.stage {
  position: fixed;
  inset: 0;
  background: #16484a;
  outline: none;
  cursor: crosshair;
  touch-action: none;
  user-select: none;
  overflow: hidden;
}

.stage.over-float { cursor: pointer }

.stage canvas {
  position: absolute;
  max-width: none;
}

.stage canvas.full {
  width: 100%;
  height: 100%;
}

/* The bars float over the lawn, and only their controls take the pointer. */
main > header {
  position: fixed;
  inset: 0 0 auto;
  display: flex;
  justify-content: space-between;
  align-items: start;
  gap: 0.75rem;
  padding: 0.75rem min(1.25rem, 3vw) 2rem;
  background: linear-gradient(rgb(10 26 16 / 0.7), transparent);
  color: var(--cream);
  pointer-events: none;
}

hgroup {
  display: block;
  text-shadow: 0 1px 4px rgb(6 20 10 / 0.8);
}

h1 {
  margin: 0;
  font: italic 500 min(1.6rem, 5.8vw)/1.15 "Iowan Old Style", Palatino, Georgia, serif;
  white-space: nowrap;
}

hgroup p {
  margin: 0;
  color: inherit;
  font-size: 0.85rem;
  font-variant-numeric: tabular-nums;
  opacity: 0.85;
}

main > footer {
  position: fixed;
  inset: auto 0 0;
  display: grid;
  grid-template-columns: minmax(0, auto) auto;
  place-items: end center;
  gap: 0.4rem;
  padding: 2rem 0.5rem 0.6rem;
  background: linear-gradient(transparent, rgb(10 26 16 / 0.6));
  color: var(--cream);
  pointer-events: none;
}

#hint,
#unsaved {
  grid-column: 1 / -1;
  margin: 0;
  padding: 0.15rem 0.8rem;
  border-radius: 1rem;
  background: rgb(12 30 22 / 0.62);
  font-size: 0.9rem;
  text-align: center;
  text-wrap: balance;
}

#unsaved { background: #8c2f1b }

.tray {
  display: flex;
  gap: 2px;
  max-width: calc(100vw - 1rem);
  padding: 4px;
  border-radius: 1rem;
  background: rgb(14 32 24 / 0.9);
  box-shadow: 0 0 0 1px rgb(247 242 223 / 0.14), 0 4px 16px rgb(0 0 0 / 0.3);
  pointer-events: auto;
}

.tray button {
  border: 0;
  border-radius: 0.75rem;
  background: none;
  box-shadow: none;
  color: inherit;
}

.tray button:hover:enabled { background: rgb(247 242 223 / 0.12) }

.tray button[aria-pressed="true"]:enabled {
  background: var(--cream);
  color: #16362a;
}

footer button {
  flex: 0 1 auto;
  flex-direction: column;
  gap: 2px;
  width: 4.2rem;
  min-width: min-content;
  height: 3rem;
  padding: 0 0.3rem;
  font-size: 0.75rem;
}

.tray svg {
  width: 1.2rem;
  height: 1.2rem;
}

.tools {
  justify-self: end;
  max-width: 100%;
}

.steps { justify-self: start }

/* Nine buttons in a row would be too narrow to tap, so Undo and Redo go up beside the hint. */
@media (max-width: 34rem) {
  :root { --undo-top: 8.1rem }

  main > footer {
    grid-template-columns: minmax(0, 1fr) auto;
    grid-auto-flow: dense;
  }

  #hint {
    grid-column: 1;
    padding-inline: 0.6rem;
    font-size: 0.8rem;
  }

  .tools {
    grid-column: 1 / -1;
    justify-self: center;
    gap: 0;
  }

  .tools button { padding: 0 0.15rem }

  .steps button { width: 2.75rem }
}

/* The menu and its veil stop short of the tools, so that Undo is in reach after a removal. */
.scenes [role="menu"] { max-height: calc(var(--available-height) - var(--undo-top)) }

.floating-backdrop { clip-path: inset(0 0 var(--undo-top)) }

main:has(.scenes) .stage { pointer-events: none }

.scenes [role="menuitem"] {
  display: grid;
  gap: 0;
  height: auto;
  padding: 0.45rem 0.75rem;
  white-space: normal;
}

/* A phone on its side still shows every ready-made pond. */
@media (max-height: 30rem) {
  .scenes [role="menuitem"] {
    padding-block: 0.1rem;
    line-height: 1.2;
  }
}

.own {
  display: grid;
  grid-template-columns: 1fr auto;
  border-top: 1px solid rgb(247 242 223 / 0.14);
}

.scenes .own .choose {
  grid-template: 1fr 1fr / auto 1fr;
  column-gap: 0.75rem;
}

.own canvas {
  grid-row: span 2;
  width: 96px;
  height: 64px;
  border-radius: 0.4rem;
}

.own strong { align-self: end }

.own small { align-self: start }

.scenes [role="menuitem"]:focus { background: rgb(247 242 223 / 0.12) }

.scenes,
dialog { background: #10251c }

dialog h2 { outline: none }
