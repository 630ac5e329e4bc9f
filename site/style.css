@import "stet/look";
@palette { color: #ffc233; gray: cool }

html, body { margin: 0; height: 100%; overflow: hidden; background: #070b1c; }
main { color: #eef0fa; }
canvas { position: fixed; inset: 0; width: 100%; height: 100%; touch-action: none; }
canvas:focus-visible { outline: 3px solid #fff; outline-offset: -3px; }

.panel {
  border: 1px solid #ffffff24;
  border-radius: 14px;
  background: #080c1ef0;
  box-shadow: 0 6px 24px #000a;
  user-select: none;
}

.no-gpu { position: fixed; inset: 45% 1rem auto; text-align: center; }

/* The card lets the pointer through, so that the film under it can be combed too. */
.legend { position: fixed; top: 12px; left: 12px; padding: 10px 16px 12px; pointer-events: none; }
.legend h1 { margin: 0 0 6px; font: italic 600 1.15rem/1.3 Georgia, serif; color: #ffd36b; }
.legend ul { display: grid; gap: 3px; margin: 0; padding: 0; list-style: none; }
.legend li { display: flex; align-items: center; gap: 8px; margin: 0; font-size: 0.85rem; font-variant-numeric: tabular-nums; }
.legend svg { width: 18px; height: 18px; }
.forks svg { color: #59ffe7; }
.loose-ends svg { color: #ff81da; }

.dock {
  position: fixed;
  inset: auto 0 12px;
  display: flex;
  flex-wrap: wrap;
  align-items: center;
  justify-content: center;
  gap: 6px 18px;
  width: fit-content;
  max-width: calc(100% - 16px);
  margin-inline: auto;
  padding: 7px 14px 10px;
}

/* The hint has a row to itself, and doesn't set the dock's width, which would shift the buttons. */
.hint { width: 0; min-width: 100%; margin: 0; text-align: center; font-size: 0.75rem; color: #b9c0dc; }
#keys { display: none; color: #ffd36b; }
canvas:focus-visible ~ .dock #keys { display: block; }
.tools { display: flex; gap: 2px; }
.tools button { flex-direction: column; gap: 2px; height: auto; padding: 6px 12px; font-size: 0.8rem; }
.tools button[aria-pressed="true"] { background: #ffc233; color: #181000; }
.dial { gap: 2px; width: 7rem; font-size: 0.8rem; }
.dial input { width: 100%; min-width: 0; }

.toolbar { position: fixed; top: 12px; right: 12px; display: flex; padding: 3px; }
.toolbar > button { flex-direction: column; gap: 2px; width: 44px; height: 44px; padding: 0; font-size: 0.7rem; }

.notices { position: fixed; top: 74px; right: 12px; display: grid; gap: 6px; justify-items: end; pointer-events: none; }
.notices p { margin: 0; padding: 8px 14px; border-color: #ffc233; font-size: 0.85rem; }

/* On a phone there's no room for a row beside the card. */
@media (max-width: 30rem) {
  .toolbar { flex-direction: column; }
  .notices { inset: 140px 70px auto 12px; justify-items: start; }
}
