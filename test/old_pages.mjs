#!/usr/bin/env node
// An old page never keeps its film over newer work. keeper.tests has the cases that need no real
// browser.
import assert from "node:assert/strict";
import { eventually, sleep, test } from "./support/browser.mjs";

const notice = "Newer work is kept. Reload to see it, or Save this film.";

async function expect_kept(browser, file) {
  const tab = await browser.open("/");
  assert(await tab.offers("Play"), "the next visit isn't paused");
  assert.equal(await tab.save(), file);
}

for (const state of ["playing", "paused"]) {
  await test(`Back to a visit that was left ${state} spares the newer work`, async browser => {
    const tab = await browser.open("/");
    await tab.run(() => { window.is_first_visit = true; });
    if (state === "paused") await tab.click("Pause");
    await sleep(2000);
    await tab.visit("/?seed=7");
    await tab.visit("/");
    if (state === "paused") await tab.click("Play");
    await tab.lay_fence();
    const fenced = await tab.save();
    await sleep(3000);

    const { entries, currentIndex } = await tab.send("Page.getNavigationHistory");
    await tab.send("Page.navigateToHistoryEntry", { entryId: entries[currentIndex - 2].id });
    await sleep(1000);
    assert(await tab.run(() => window.is_first_visit), "the page wasn't brought back as it was");
    if (state === "paused") await tab.click("Play");
    await sleep(5000);
    await expect_kept(browser, fenced);
    await eventually(async () => (await tab.notices()).includes(notice));
  });
}
