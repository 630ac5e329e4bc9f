#!/usr/bin/env node
// A long press calls for the browser's menu, which it never does in a page test's browser.
import assert from "node:assert/strict";
import { eventually, sleep, test } from "./support/browser.mjs";

// `window.menus` says, for each call for the menu, whether the page let it open.
async function open_phone(browser) {
  const tab = await browser.open("/?seed=7", {
    width: 320,
    height: 568,
    mobile: true,
    before: () => {
      window.menus = [];
      addEventListener("contextmenu", event => window.menus.push(!event.defaultPrevented));
    },
  });
  await tab.click("Pause");
  return tab;
}

await test("a finger that rests and then drags lays its whole fence", async browser => {
  const tab = await open_phone(browser);
  await tab.click("Post");
  await tab.send("Emulation.setTouchEmulationEnabled", { enabled: true });
  await tab.send("Emulation.setEmitTouchEventsForMouse", { enabled: true });
  const untouched = await tab.save();

  // The browser doesn't answer for a mouse that stands in for a finger.
  async function drag(rest) {
    await tab.run(() => {
      window.is_lifted = false;
      addEventListener("pointerup", () => { window.is_lifted = true; });
    });
    tab.mouse("mousePressed", 160, 200);
    await rest();
    tab.mouse("mouseMoved", 160, 340);
    tab.mouse("mouseReleased", 160, 340);
    await eventually(() => tab.run(() => window.is_lifted));
    const file = await tab.save();
    await tab.click("Undo");
    assert(file !== untouched && await tab.save() === untouched, "it wasn't one action");
    return file;
  }

  const rested = await drag(async () => {
    await sleep(2500);
    await eventually(() => tab.run(() => window.menus.length > 0));
  });
  assert.deepEqual(await tab.run(() => window.menus), [false]);
  assert.equal(rested, await drag(() => {}));
});

function hold(tab, holder, type, y) {
  if (holder !== "touch") return tab.mouse(type, 160, y, { pointerType: holder });
  return tab.send("Input.dispatchTouchEvent", {
    type: { mousePressed: "touchStart", mouseMoved: "touchMove", mouseReleased: "touchEnd" }[type],
    touchPoints: type === "mouseReleased" ? [] : [{ x: 160, y }],
  });
}

// Drags through these heights, and undoes it. Text among them is a call for the menu, from that
// type of pointer.
async function film_after(tab, holder, [first, ...path]) {
  await hold(tab, holder, "mousePressed", first);
  for (const step of path) {
    if (typeof step === "number") await hold(tab, holder, "mouseMoved", step);
    else await tab.run(pointerType => document.querySelector("canvas").dispatchEvent(
      new PointerEvent("contextmenu", { pointerType, bubbles: true, cancelable: true }),
    ), step);
  }

  await hold(tab, holder, "mouseReleased", path.findLast(step => typeof step === "number"));
  const file = await tab.save();
  await tab.click("Undo");
  return file;
}

// A keyboard's call has no type of pointer, or in Chromium has a mouse's.
await test("only a mouse or a key opens the menu, and that alone ends a stroke", async browser => {
  const tab = await open_phone(browser);
  for (const [holder, tool] of [["touch", "Comb"], ["pen", "Paint"], ["mouse", "Post"]]) {
    await tab.click(tool);
    const half = await film_after(tab, holder, [200, 270]);
    const whole = await film_after(tab, holder, [200, 270, 340]);
    assert.notEqual(half, whole);
    for (const caller of new Set([holder, "mouse", ""])) {
      const opens = caller === "mouse" || caller === "";
      const film = await film_after(tab, holder, [200, 270, caller, 340]);
      assert(film === (opens ? half : whole), `held by ${holder}, and called by "${caller}"`);
      assert.equal(await tab.run(() => window.menus.pop()), opens);
    }
  }
});
