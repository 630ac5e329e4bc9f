#!/usr/bin/env node
// Whatever keeping has to wait for, work is kept, or else the page says that it isn't.
import { expect_kept, sleep, test } from "./support/browser.mjs";

await test("work is kept within 2 seconds on a stalled connection", async browser => {
  browser.is_stalled = true;
  const tab = await browser.open("/");
  await tab.lay_fence();
  const fenced = await tab.save();
  await sleep(2000);
  await tab.close();
  browser.is_stalled = false;
  await expect_kept(browser, fenced);
});
