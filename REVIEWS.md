# Reviews

## 2027-01-09, at ce6d010

One small bug was found, and nothing against SPEC.md or a proved rule.

### The bug

**A seed that's a word, or a very long number, opens the kept film and can replace it.** At `/`,
pause and lay a fence. Visit `/?seed=tiger`, press New film, pause, and go back to `/`.

- **Right:** the fence is still there. README.md says that an address with a seed "neither reads nor
  replaces the kept one, even after Open or New film", and doesn't say what a seed may be.
- **Seen:** `/?seed=tiger` showed the kept film, with no warning. Back at `/`, the new film had
  taken its place, with nothing to undo. `/?seed=7.5` and `/?seed=99999999999999999999` open the
  kept film too.

### For the owner to decide

Each of these was seen, and follows from a rule or a gap that README.md gives. The worst is first.

1. **A forgotten tab wipes out newer work, untouched.** Leave a film playing in one tab. In a
   second, pause and lay a fence, wait for it to be kept, and close that tab. The first comes to the
   front, and within two seconds has kept its old film over the new one. The fence is gone for good.
   Should a tab that's only playing win over one that was worked in?
2. **After one failed read, one click replaces a good kept film.** With the browser's first read
   made to fail, a fresh film starts and the warning speaks only of keeping. The kept film is spared
   until a click on the film, even one with Comb that changes nothing, and then it's lost.
3. **A click that changes nothing clears Redo.** Lay a fence, Undo, and click the film once with
   Comb. The film is the same to the byte, but the fence can't be redone.
4. **A finger that rests before it drags may lose the tool.** In Chromium's emulation of a phone,
   hold Post still for 2.5 seconds and then drag. The long press counts as the browser's menu, so
   there's one post and no fence. This wants trying on a real phone, where Warm is used by holding.
5. **Undo after a stray New film sets a paused design playing,** so its sketch is dropped at once.
   Pause, Redo and Undo bring it back exactly, but few would guess that.
6. **Where paused strokes overlap, Play does more than round off the join.** At `/?seed=7`, 1100 by
   680, pause after 10 seconds. Comb from (300, 250) to (800, 250), and then the same at y = 348.
   There's one gold band of double width, from y = 243 to 271. A second after Play, a line of ink
   splits it from end to end, at y = 254 to 260. Of 60 spacings between two straight strokes, 8
   changed more than 5 cells in 1,000, and the worst 33. A tight scribble changed 35.

### What was tried, and held

- **The built page, in Chromium with a software GPU:** combing a paused film, also at the edges;
  Undo and Redo by keys; Save, Open and Picture; a reload and a restart of the browser; a kept and a
  saved film from before sketches; empty, cut, doubled and oversized files; and windows from 1 by 1
  to 9000 by 300. No real GPU, phone, Firefox or Safari was tried.
- **The proved rules:** four random sessions on the page, of tools, Heat, Play, New film, Undo and
  Redo. Each Undo and Redo matched to the byte, and playing kept the oil, mixtures and posts. A cost
  that was summed separately never rose in 60 cold steps, among posts, paint and grooves.
- **The sketch, a second after Play:** single strokes that were very short, diagonal, along an edge,
  under the lamp, over a repainted patch, and at Heats from 0 to 160.
- **Forged films with the right checksum:** marks that are nowhere do no harm. A 2 MB film with
  27,900 marks opens, stalls for about 20 seconds on Play, and then goes on.

## 2027-01-09, a second review, at 4d227bd

This one looked where the first didn't. It found two ways to lose work with no warning, and one
small bug in the marks. Nothing went against SPEC.md or a proved rule.

### The bugs, worst first

**1. The browser's Back button brings up an old film, which then replaces newer work.** In one tab,
open `/` and let it play for 10 seconds. Visit `/?seed=7`, or any other page, and then `/` again.
Pause, lay a fence, and wait 3 seconds. Press Back twice, wait 2 seconds, and open `/` in a new tab.

- **Right:** the fence is there. README.md says that the film is "there when you come back". Its
  only limit of this kind is for two tabs, and here all the work was done in one.
- **Seen:** Back showed the film as the first visit had left it, with no fence and nothing to undo.
  With no action, that was kept over the fence. If the first visit was left paused, the fence is
  lost at Play. Forward, twice, can show the fence again, but it's no longer kept, so a reload loses
  it. With Chromium's back/forward cache turned off, Back brings up the newer film, as it should.

**2. While one download is stalled, nothing is kept, and the page doesn't say so.** Serve the built
site, but leave the request for `assets/worker-jobs-….js` unanswered, as a poor connection might.
The page loads and works. At `/`, pause, lay a fence, wait 90 seconds, close the tab and come back.

- **Right:** the fence is there, since README.md says that the film is kept "within a second of an
  action's end". Failing that, the page says "This browser can't keep the film. Use Save."
- **Seen:** in 90 seconds nothing was stored and there was no warning. The next visit had a fresh
  film. If the request is answered late, the film is kept then. If it fails outright, all is well.

**3. Forks are marked among dots, where posts have been pulled.** At `/?seed=7`, 1100 by 680, lay
fences from x = 100 to 1000 at y = 180, 280, 380 and 480. Paint the whole film at 59%, and the card
reads 0 forks. Then pull all of the posts.

- **Right:** still 0 forks, since flaws are hidden wherever the film "is painted for dots".
- **Seen:** 10 forks after a second of play, and 6 after 30, on a film that's nothing but dots.
  Their marks come and go, each just where a post stood. Run without the page, 41%, 45% and 55% did
  the same, and at 41% and 45% a pair was counted as canceled.

### For the owner to decide

Each of these was seen. The worst is first.

1. **Nothing on the screen says that work at a seed's address isn't kept.** README.md does. But
   someone who follows a link to `/?seed=7` gets the usual page, and a reload drops all that they've
   made, without asking.
2. **New film and a reload lose the old film for good.** New film is just under Picture in the menu,
   asks nothing, and is kept within a second. After a reload there's nothing to undo.
3. **A double click on Save or Picture uses the tool.** The menu closes, and the second click lands
   on the film. With Post, that leaves a post under the menu. So too, a double click on Comb while
   Paint is chosen is an action on the film, since the dock narrows.
4. **A drag goes on working outside the window.** At 1400 by 400, a Post that strays over the top
   lays a fence that can't be seen until the window changes shape.
5. **Posts at the left and right edges can be under two cells apart,** by the short way. README.md
   says about four, and that those edges are joined.

### What was tried, and held

All of this was on the built page, in Chromium with a software GPU, except where it says otherwise.
No real GPU, phone, Firefox or Safari was tried.

- **Keeping:** reloads from 0 to 1 second after an action, which lost the action only under a tenth
  of a second, and never the film. A burst of 25 actions, a second window that loads while the first
  keeps, site data cleared under an open page, and a real full quota, which gave the warning and
  spared the last good film. Memory and storage stayed about level over two minutes of play.
- **A real crash of the GPU's process,** on a paused film with posts and a sketch. The page came
  back after the first. After the second it said that it needs WebGPU. Save gave the same bytes.
- **Controls:** Undo and Redo with Caps Lock and with Russian, Greek and German keys, Open by keys
  alone, double taps on the tools in nine phone and tablet windows, and pictures on dense screens.
- **The tools:** combing back over a stroke, with a hooked start or end, and in a tight circle. A
  film that's filled with posts, then melted and chilled, plays as quickly as a plain one.
- **The pattern, without the page:** a minute at each of eight Heats from 0 to 120, and cooling from
  a melt to five. Below 112 the flaws dwindle, or stand still at 0. From 112 up no pair is counted.
