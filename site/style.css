@import "stet/look";
@palette { color: #ffc53d; gray: cool }

:root {
  --font-heading: "Iowan Old Style", Palatino, "Palatino Linotype", Georgia, serif;
  --font-size: 14px;
  --gold: #ffc53d;
  --cream: #f4ecd6;
  --faded: #a9b8b8;
  --ember: #ff6a4d;
  --mint: #6ff0d0;
}

html, body { margin: 0; height: 100%; overflow: hidden; background: #14252b; }

/* The masthead, the purse and the accounts follow each other down the left, and stop short of the
   lower panels. If the accounts don't fit there, they go alongside. */
main {
  display: flex;
  flex-flow: column wrap;
  align-items: start;
  align-content: start;
  gap: 6px;
  box-sizing: border-box;
  height: 100dvh;
  padding: 10px 10px 220px;
  color: var(--cream);
}

canvas { position: fixed; inset: 0; width: 100%; height: 100%; touch-action: none; cursor: crosshair; }
canvas:focus-visible { outline: 2px solid #ffffff30; outline-offset: -2px; }
canvas.tool-look { cursor: grab; }

.panel {
  background: #0b171ce6;
  border: 1px solid #ffffff1c;
  border-radius: 12px;
  box-shadow: 0 4px 18px #0006;
}

.no-gpu { position: fixed; top: 45%; left: 50%; translate: -50%; padding: 1rem 1.5rem; }

/* These panels are only to read, so the pointer goes through them. The purse, the accounts, the
   toolbar and the toasts stop it. `solid_panels` in src/controls/covers.stet has to agree. */
.masthead, .stock, .outlook, .details {
  position: fixed;
  padding: 9px 13px;
  font-size: 13px;
  line-height: 1.4;
  font-variant-numeric: tabular-nums;
  pointer-events: none;
}

.panel :is(h1, h2, p, dl, dd) { margin: 0; }
.panel h2 { font-size: 14px; font-weight: 600; }
.urgent { --mark: var(--ember); }
.top_up { --mark: var(--mint); }

.masthead { position: relative; }
.masthead h1 { font-size: 21px; font-weight: 600; color: var(--gold); }
.masthead .premise { width: 235px; margin-bottom: 3px; color: var(--faded); font-size: 12px; }
.promise.broken { color: var(--ember); font-weight: 700; }

.purse {
  position: relative;
  display: flex;
  flex: none;
  align-items: center;
  justify-content: space-between;
  gap: 4px;
  min-width: 240px;
  min-height: 48px;
  padding: 4px 6px 4px 13px;
  font-size: 12px;
  line-height: 1.3;
  font-variant-numeric: tabular-nums;
}

.pence strong { color: var(--gold); font-size: 16px; }
.purse .short, .purse .short strong { color: var(--ember); }
.purse button { padding: 4px 8px; font-size: inherit; }
.purse button[aria-expanded="true"] { background: var(--gold); color: #221a05; }

.accounts { position: relative; min-width: 240px; max-height: 100%; overflow: auto; padding: 6px 13px; background: #0b171c; font-size: 12px; }
.accounts :is(th, td) { height: auto; padding: 2px 0; background: #0b171c; font-size: inherit; line-height: 1.3; }
.accounts :is(th, td):not(:first-child) { padding-left: 12px; }
.accounts tbody tr:last-child td { color: var(--gold); font-weight: 600; }
.accounts .best { margin-top: 4px; }

.stock { top: 10px; right: 10px; width: 190px; }
.stock dl { display: block; }
.stock dl div { display: flex; justify-content: space-between; }
.stock dt { color: var(--faded); font: inherit; }
.stock dl div:last-child { border-top: 1px solid #ffffff30; }
.stock .thrift { margin-top: 4px; color: var(--faded); font-size: 12px; }
.thrift strong { color: var(--gold); font-size: 14px; }

.outlook { bottom: 10px; left: 10px; width: 240px; }
.days { display: flex; gap: 2px; height: 44px; margin-top: 4px; }
.days div { flex: 1; display: flex; flex-direction: column; justify-content: end; }
.days i { background: var(--mark, #b8933c); }
.axis, .key { display: flex; justify-content: space-between; font-size: 12px; }
.axis { color: var(--faded); font-size: 11px; }

.details { right: 10px; bottom: 10px; width: 270px; }
.details h2 { color: var(--gold); font-size: 16px; }
.details ol { flex-wrap: wrap; justify-content: start; gap: 0 10px; margin: 2px 0 0; padding: 0; list-style: none; }
.details li { margin: 0; }

.key span::before {
  content: "";
  display: inline-block;
  width: 10px;
  height: 10px;
  margin-right: 5px;
  vertical-align: -1px;
  box-sizing: border-box;
  border: 2px solid var(--mark);
  border-radius: 50%;
}

/* The dock spans the window, so it has to let the pointer through to the valley. */
.dock {
  position: fixed;
  inset: auto 8px 10px;
  display: grid;
  justify-items: center;
  gap: 6px;
  pointer-events: none;
}

.hint { margin: 0; padding: 2px 12px; border-radius: 10px; background: #0b171cb3; text-align: center; }

.toolbar { display: flex; flex-wrap: wrap; justify-content: center; gap: 4px 14px; padding: 5px; pointer-events: auto; }
.toolbar > div { display: flex; align-items: center; gap: 2px; }
.toolbar button { color: var(--cream); }
.tools button[aria-pressed="true"] { background: var(--gold); color: #221a05; }
.settings button[aria-pressed="true"] { background: #6ff0d026; color: var(--mint); }

.toasts { --toasts-inset: auto 1rem 7rem auto; }

/* In a smaller window, the lower panels rise above the dock and the settings lose their words. */
@media (max-width: 1345px), (pointer: coarse) and (max-width: 1450px) {
  .settings span { display: none; }
}

@media (max-width: 1200px) {
  .outlook, .details { bottom: 96px; }
}

@media (max-width: 1120px) {
  .premise { display: none; }
}

/* On a phone, there's room for little but the valley. */
@media (max-width: 700px), (max-height: 500px) {
  .masthead, .stock, .details { padding: 6px 9px; font-size: 11px; }
  main { padding-bottom: 112px; }
  .masthead h1 { font-size: 16px; }
  .purse { min-width: 198px; padding-left: 9px; font-size: 11px; }
  .accounts { padding: 4px 9px; }
  .stock { width: 135px; }
  .stock .thrift, .outlook { display: none; }
  .details { bottom: 112px; width: 230px; }
  .hint { font-size: 12px; }
  .toolbar { gap: 4px; }
  .toolbar button { padding: 4px 9px; }
  .tools button { flex-direction: column; gap: 0; font-size: 11px; }
}

/* With no room alongside, accounts that don't fit scroll. */
@media (max-width: 480px) {
  main { flex-wrap: nowrap; }
}

/* The tools close up, to keep the toolbar in one row. */
@media (max-width: 400px) {
  .tools button { min-width: 34px; padding-inline: 4px; }
}

/* The purse would reach the stocktake, so it goes below that. */
@media (max-width: 355px) {
  .purse { margin-top: 28px; }
}
