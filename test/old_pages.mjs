#!/usr/bin/env node
// An old page never keeps its film over newer work. keeper.tests has the cases that need no real
// browser.
import assert from "node:assert/strict";
import {
  eventually, expect_kept, failing_reads, notice, sleep, slow_storage, test,
} from "./support/browser.mjs";

await test("a page that's halfway through keeping spares work done meanwhile", async browser => {
  const playing = await browser.open("/", { before: slow_storage });
  const worked = await browser.open("/");
  const is_held = () => playing.run(() => window.held.length > 0);
  await playing.run(() => { window.held = []; });
  await eventually(is_held);
  await playing.run(() => window.held.pop()());
  await eventually(is_held);

  await worked.click("Pause");
  await worked.lay_fence();
  const fenced = await worked.save();
  await sleep(2000);
  await playing.run(() => window.release());
  await sleep(2000);
  await expect_kept(browser, fenced);
});

for (const can_read of [true, false]) {
  const reads = can_read ? "a failed read" : "reads that go on failing";
  await test(`after ${reads}, an action replaces older work and spares newer`, async browser => {
    const first = await browser.open("/");
    await first.click("Pause");
    await first.lay_fence();
    await sleep(2000);
    const second = await browser.open("/", { before: failing_reads });
    const third = await browser.open("/", { before: failing_reads });
    for (const tab of [second, third]) await tab.run(can => { window.can_read = can; }, can_read);

    await second.click("Pause");
    await second.lay_fence();
    const fenced = await second.save();
    await eventually(async () => (await second.notices()).length === 0);
    await sleep(2000);
    await third.click("Pause");
    await third.lay_fence();
    await sleep(2000);
    await expect_kept(browser, fenced);
    assert.deepEqual(await third.notices(), [notice]);
  });
}
