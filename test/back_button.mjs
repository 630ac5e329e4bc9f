#!/usr/bin/env node
// Back may bring up a page just as it was left, which a page test's browser never does.
import { eventually, expect_kept, notice, sleep, test } from "./support/browser.mjs";

for (const state of ["playing", "paused"]) {
  await test(`Back to a visit that was left ${state} spares the newer work`, async browser => {
    const tab = await browser.open("/");
    await tab.run(() => { window.is_first_visit = true; });
    if (state === "paused") await tab.click("Pause");
    await sleep(2000);
    await tab.visit("/?seed=7");
    await tab.visit("/");
    if (state === "paused") await tab.click("Play");
    await tab.click("Pause");
    await tab.lay_fence();
    const fenced = await tab.save();
    await sleep(3000);

    const { entries, currentIndex } = await tab.send("Page.getNavigationHistory");
    await tab.send("Page.navigateToHistoryEntry", { entryId: entries[currentIndex - 2].id });
    await sleep(1000);

    // A page that's left in the middle of a write is loaded afresh.
    if (!await tab.run(() => window.is_first_visit)) return expect_kept(browser, fenced);
    if (state === "paused") await tab.click("Play");
    await sleep(5000);
    await expect_kept(browser, fenced);
    await eventually(async () => (await tab.notices()).includes(notice));
  });
}
