@import "stet/look";
@palette { color: #ffc233; gray: cool }

html, body { margin: 0; height: 100%; overflow: hidden; background: #070b1c; }
main { color: #eef0fa; }
canvas { position: fixed; inset: 0; width: 100%; height: 100%; touch-action: none; }

.panel {
  border: 1px solid #ffffff24;
  border-radius: 14px;
  background: #080c1ef0;
  box-shadow: 0 6px 24px #000a;
  user-select: none;
}

.no-gpu { position: fixed; inset: 45% 1rem auto; text-align: center; }

/* The legend lets the pointer through, so that the film under it can be combed too. */
.legend { position: fixed; top: 12px; left: 12px; padding: 10px 16px 12px; pointer-events: none; }
.legend h1 { margin: 0 0 6px; font: italic 600 1.15rem/1.3 Georgia, serif; color: #ffd36b; }
.legend ul { display: grid; gap: 3px; margin: 0; padding: 0; list-style: none; }
.legend li { display: flex; align-items: center; gap: 8px; margin: 0; font-size: 0.85rem; font-variant-numeric: tabular-nums; }
.legend svg { width: 18px; height: 18px; }
.forks svg { color: #59ffe7; }
.loose-ends svg { color: #ff81da; }
