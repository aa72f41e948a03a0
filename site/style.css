@import "stet/look";
@palette { color: #ffc53d; gray: cool }

:root {
  --font-heading: "Iowan Old Style", Palatino, "Palatino Linotype", Georgia, serif;
  --font-size: 14px;
  --gold: #ffc53d;
  --cream: #f4ecd6;
}

html, body { margin: 0; height: 100%; overflow: hidden; background: #14252b; }
main { color: var(--cream); }

canvas { position: fixed; inset: 0; width: 100%; height: 100%; touch-action: none; cursor: crosshair; }
canvas.tool-look { cursor: grab; }

.panel {
  background: #0b171ce6;
  border: 1px solid #ffffff1c;
  border-radius: 12px;
  box-shadow: 0 4px 18px #0006;
}

.no-gpu { position: fixed; top: 45%; left: 50%; translate: -50%; padding: 1rem 1.5rem; }

/* The dock spans the window, so it has to let the pointer through to the valley. */
.dock {
  position: fixed;
  inset: auto 8px 10px;
  display: grid;
  justify-items: center;
  gap: 6px;
  pointer-events: none;
}

.hint { margin: 0; padding: 2px 12px; border-radius: 10px; background: #0b171cb3; text-align: center; }

.toolbar { display: flex; flex-wrap: wrap; justify-content: center; gap: 4px 14px; padding: 5px; pointer-events: auto; }
.toolbar > div { display: flex; align-items: center; gap: 2px; }
.toolbar button { color: var(--cream); }
.toolbar button[aria-pressed="true"] { background: var(--gold); color: #221a05; }

.toasts { --toasts-inset: auto 1rem 7rem auto; }
