#!/usr/bin/env node
// Whatever keeping has to wait for, work is kept, or else the page says that it isn't.
import assert from "node:assert/strict";
import { eventually, expect_kept, sleep, slow_storage, test } from "./support/browser.mjs";

const warning = "This browser can't keep the film. Use Save.";

await test("work is kept within 2 seconds on a stalled connection", async browser => {
  browser.is_stalled = true;
  const tab = await browser.open("/");
  await tab.click("Pause");
  await tab.lay_fence();
  const fenced = await tab.save();
  await sleep(2000);
  await tab.close();
  browser.is_stalled = false;
  await expect_kept(browser, fenced);
});

await test("a worker packs the film, and if it stops answering the page does", async browser => {
  const tab = await browser.open("/", {
    before: () => {
      const { postMessage } = Worker.prototype;
      window.jobs = 0;
      Worker.prototype.postMessage = function (...job) {
        window.jobs += 1;
        if (!window.is_deaf) postMessage.apply(this, job);
      };
    },
  });
  await eventually(() => tab.run(() => window.jobs >= 2));
  await tab.run(() => { window.is_deaf = true; });
  await tab.click("Pause");
  await tab.lay_fence();
  const fenced = await tab.save();
  await sleep(3000);
  await tab.close();
  await expect_kept(browser, fenced);
});

// Each of these holds keeping up, and leaves a `window.release` that lets it go on.
const holdups = {
  "storage that doesn't answer": () => { window.held = []; },
  "a lock that isn't let go": () => new Promise(has_lock => navigator.locks.request("film", () => {
    has_lock();
    return new Promise(release => { window.release = release; });
  })),
};

for (const [cause, hold_up] of Object.entries(holdups)) {
  await test(`${cause} gets the warning, until the work is kept`, async browser => {
    const tab = await browser.open("/", { before: slow_storage });
    await tab.run(hold_up);
    await tab.click("Pause");
    await tab.lay_fence();
    const fenced = await tab.save();
    await sleep(6000);
    assert.deepEqual(await tab.notices(), [warning]);

    await tab.run(() => window.release());
    await eventually(async () => (await tab.notices()).length === 0);
    await sleep(2000);
    await expect_kept(browser, fenced);
  });
}

await test("a first read that's held up gets the warning too", async browser => {
  const tab = await browser.open("/?seed=7", { before: slow_storage });
  await tab.send("Page.addScriptToEvaluateOnNewDocument", { source: "window.held = [];" });
  await tab.send("Page.navigate", { url: browser.origin });
  await eventually(async () => (await tab.notices()).includes(warning));
  await tab.run(() => window.release());
  await eventually(async () => await tab.offers("Pause") && (await tab.notices()).length === 0);
});
