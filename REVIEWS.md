# Reviews

## 2027-01-09, at ce6d010

One small bug was found, and nothing against SPEC.md or a proved rule.

### The bug

**A seed that's a word, or a very long number, opens the kept film and can replace it.** At `/`,
pause and lay a fence. Visit `/?seed=tiger`, press New film, pause, and go back to `/`.

- **Right:** the fence is still there. README.md says that an address with a seed "neither reads nor
  replaces the kept one, even after Open or New film", and doesn't say what a seed may be.
- **Seen:** `/?seed=tiger` showed the kept film, with no warning. Back at `/`, the new film had
  taken its place, with nothing to undo. `/?seed=7.5` and `/?seed=99999999999999999999` open the
  kept film too.

### For the owner to decide

Each of these was seen, and follows from a rule or a gap that README.md gives. The worst is first.

1. **A forgotten tab wipes out newer work, untouched.** Leave a film playing in one tab. In a
   second, pause and lay a fence, wait for it to be kept, and close that tab. The first comes to the
   front, and within two seconds has kept its old film over the new one. The fence is gone for good.
   Should a tab that's only playing win over one that was worked in?
2. **After one failed read, one click replaces a good kept film.** With the browser's first read
   made to fail, a fresh film starts and the warning speaks only of keeping. The kept film is spared
   until a click on the film, even one with Comb that changes nothing, and then it's lost.
3. **A click that changes nothing clears Redo.** Lay a fence, Undo, and click the film once with
   Comb. The film is the same to the byte, but the fence can't be redone.
4. **A finger that rests before it drags may lose the tool.** In Chromium's emulation of a phone,
   hold Post still for 2.5 seconds and then drag. The long press counts as the browser's menu, so
   there's one post and no fence. This wants trying on a real phone, where Warm is used by holding.
5. **Undo after a stray New film sets a paused design playing,** so its sketch is dropped at once.
   Pause, Redo and Undo bring it back exactly, but few would guess that.
6. **Where paused strokes overlap, Play does more than round off the join.** At `/?seed=7`, 1100 by
   680, pause after 10 seconds. Comb from (300, 250) to (800, 250), and then the same at y = 348.
   There's one gold band of double width, from y = 243 to 271. A second after Play, a line of ink
   splits it from end to end, at y = 254 to 260. Of 60 spacings between two straight strokes, 8
   changed more than 5 cells in 1,000, and the worst 33. A tight scribble changed 35.

### What was tried, and held

- **The built page, in Chromium with a software GPU:** combing a paused film, also at the edges;
  Undo and Redo by keys; Save, Open and Picture; a reload and a restart of the browser; a kept and a
  saved film from before sketches; empty, cut, doubled and oversized files; and windows from 1 by 1
  to 9000 by 300. No real GPU, phone, Firefox or Safari was tried.
- **The proved rules:** four random sessions on the page, of tools, Heat, Play, New film, Undo and
  Redo. Each Undo and Redo matched to the byte, and playing kept the oil, mixtures and posts. A cost
  that was summed separately never rose in 60 cold steps, among posts, paint and grooves.
- **The sketch, a second after Play:** single strokes that were very short, diagonal, along an edge,
  under the lamp, over a repainted patch, and at Heats from 0 to 160.
- **Forged films with the right checksum:** marks that are nowhere do no harm. A 2 MB film with
  27,900 marks opens, stalls for about 20 seconds on Play, and then goes on.
