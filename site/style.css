@import "stet/look";
@palette { color: #f5c46b; gray: cool }

:root { --font-size: 14px; --glass: rgb(7 13 30 / 0.72); --rim: rgb(190 215 255 / 0.16); }
html, body { margin: 0; height: 100%; overflow: hidden; background: #0d1730; }
canvas { position: fixed; inset: 0; width: 100%; height: 100%; touch-action: none; cursor: crosshair; }

/* The crosshair shows that the picture has the keyboard. */
canvas:focus-visible { outline: none; }
canvas:focus-visible + .crosshair { display: block; }
.crosshair {
  display: none; position: fixed; z-index: 1; width: 22px; height: 22px; translate: -50% -50%;
  border: 2px solid #ffd98c; border-radius: 50%; box-shadow: 0 0 0 2px #050b1c; pointer-events: none;
  background: radial-gradient(#ffd98c 1.5px, #050b1c 2px 3px, transparent 3.5px);
}
.crosshair small {
  position: absolute; top: 28px; left: 50%; translate: -50%; padding: 0.15rem 0.5rem;
  border-radius: 8px; background: var(--glass); color: #eef5ff; white-space: nowrap;
}

main > header {
  position: fixed; inset: 0.8rem 1.1rem auto; display: flex; align-items: center;
  justify-content: space-between; gap: 0.5rem; pointer-events: none;
}
h1 {
  margin: 0; font: italic 400 clamp(1.05rem, 2.4vw, 1.7rem) Georgia, serif;
  color: #eef5ff; text-shadow: 0 1px 12px #050b1c;
}
.alert { position: fixed; top: 40%; left: 50%; translate: -50%; }
.toasts { --toasts-inset: 3.9rem 0.6rem auto auto; width: auto; }

/* The controls lie over the dark rock, where nothing happens. */
.desk {
  position: fixed; inset: auto 0.5rem 0.6rem; max-width: 50rem; margin: 0 auto;
  display: grid; gap: 0.45rem; padding: 0.6rem 0.9rem; user-select: none;
  border: 1px solid var(--rim); border-radius: 14px; background: var(--glass); color: #eef5ff;
}
.desk label { gap: 0; min-width: 0; white-space: nowrap; }
.desk small { color: #a9bddf; font-weight: 400; font-variant-numeric: tabular-nums; }
.desk input[type=range] { width: 100%; min-width: 0; }
.sliders { display: grid; grid-template-columns: repeat(3, minmax(0, 1fr)); gap: 1.1rem; }
.hint {
  position: fixed; inset: 3.5rem 0.6rem auto; width: fit-content; padding: 0.15rem 0.5rem;
  border-radius: 8px; background: rgb(7 13 30 / 0.5); color: #dfe9fb; pointer-events: none;
}

/* In a wide window the ring reaches the top, so the hint keeps to the left of it and its arrows.
   Each length is ring.stet's largest_radius plus its arrow_room, as a share of one side of
   camera.stet's smallest or largest view. ring.tests checks them. */
@media (min-aspect-ratio: 11 / 10) {
  .hint {
    --ring-in-smallest-height: 42.7vh; --ring-in-largest-height: 30.4vh; --ring-in-largest-width: 24vw;
    --ring-reach: min(var(--ring-in-smallest-height), max(var(--ring-in-largest-height), var(--ring-in-largest-width)));
    max-width: calc(50vw - var(--ring-reach) - 0.6rem);
  }
}

.tools { display: flex; justify-content: space-between; }
.tools button { flex: auto; min-width: 0; padding-inline: 0.3rem; }
.tools button[aria-pressed=true] { flex-shrink: 0; }
main button[aria-pressed=true] { background: rgb(245 196 107 / 0.16); color: #ffd98c; }
.desk .spread { display: flex; align-items: center; justify-content: space-between; gap: 0.5rem; }

header [role=tablist] { pointer-events: auto; padding: 0 0.9rem; border-radius: 10px; background: var(--glass); }
.desk.guess { max-width: 40rem; }
.desk p { margin: 0; }
.desk progress { width: 100%; }
.onward { flex-wrap: wrap; }
.onward > :last-child { margin-left: auto; }
.desk form.spread { flex-direction: row; gap: 1rem; }
.desk form label { flex: 1; }
.desk form button { min-width: 9.5em; }

.winds { display: grid; grid-template-columns: repeat(4, minmax(0, 1fr)); gap: 0.3rem; border: 0; box-shadow: none; overflow: visible; }
.winds [role=tab] {
  display: grid; gap: 0; justify-content: start; min-height: 0; height: auto; margin: 0; padding: 0.2rem 0.5rem; text-align: left;
  border: 0; border-radius: 8px; box-shadow: none; background: rgb(190 215 255 / 0.07); color: inherit; font-size: 0.85rem; line-height: 1.15;
}
.winds [role=tab][aria-selected=true] { background: rgb(245 196 107 / 0.16); color: #ffd98c; box-shadow: inset 0 0 0 1px; }
.desk input[readonly] { flex: 1; width: 0; text-overflow: ellipsis; user-select: text; }
.desk .wind { display: grid; grid-template-columns: minmax(0, 8fr) minmax(0, 7fr) auto auto; align-items: center; gap: 0 0.7rem; margin: 0; padding: 0; }

/* These are the colors of the layers in the picture. */
.verdicts { display: grid; grid-template-columns: repeat(auto-fit, minmax(9rem, 1fr)); gap: 0.3rem; margin: 0; padding: 0; }
.verdicts li { display: grid; margin: 0; padding-left: 0.5rem; border-left: 3px solid; font-size: 0.8rem; line-height: 1.15; }
.verdicts b { font-weight: 500; }
.desk .layer-1, .verdicts li:nth-child(1) { color: #6ce4ff; }
.desk .layer-2, .verdicts li:nth-child(2) { color: #ff80b0; }
.desk .layer-3, .verdicts li:nth-child(3) { color: #62e86c; }
.desk .layer-4, .verdicts li:nth-child(4) { color: #ffe04a; }
.desk .mark { padding-left: 0.3rem; border-left: 0.7rem solid; font-size: 0.8rem; }
.desk .unasked { border-color: #8c8c8c; }
.gray-ice-note { display: inline-block; padding-left: 0.5rem; border-left: 0.7rem solid #8c8c8c; }

.desk label:has([role=switch]) { gap: 0.4rem; }

@media (max-width: 40rem) {
  .sliders { gap: 0.7rem; }
  .sliders small { display: block; }
  .desk.grow .spread { flex-wrap: wrap; gap: 0.2rem; }
  .desk.grow .spread button { padding-inline: 0.45rem; }
  .winds { grid-template-columns: repeat(2, minmax(0, 1fr)); }
  .desk .wind { column-gap: 0.4rem; }
  .wind button { padding-inline: 0.4rem; }
}

@media (max-height: 36rem) {
  .desk { gap: 0; padding-block: 0.2rem; bottom: 0.2rem; zoom: 0.8; }
  .verdicts:has(+ div) { margin-block: 0.2rem 0.6rem; }

  /* The panel spreads sideways, so that it stays below the ice that's asked about. */
  .desk.guess, .desk.set { max-width: 62rem; }
}

@media (max-height: 36rem) and (max-width: 40rem) {
  .desk.guess { line-height: 1.15; }
}
