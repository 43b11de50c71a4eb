# Reviews

## 2027-01-09, of commit 11d97a0

Four bugs, each of which needs two tabs. None was found with one tab.

### What was tried

All on the built page in Chromium, or by page tests that aren't committed.

- 790 random steps in three sessions: strokes in all three views, the eraser, removals, locks, Undo,
  Redo, Reach and reloads. After each, the volumes, the sum and the numbers of fragments matched a
  separate model of README.md's rules.
- All 999 specimens have five bones. The smallest has 314 cells.
- Repeated and mixed notices, keys with Caps Lock or with Help open, painting while leafing quickly
  through specimens, 253 strokes by the tutor, and Check my work in five sizes of window.
- Two tabs with storage full, with saves at the same moment, and with a change unheard. A file cut
  short, and storage erased under an open tab.

### Bugs

Each starts as a newcomer, on specimen 1 and Top slice 25 with size 3. Cells are (column, row).
"Fill storage" is `set_storage_full(true)` in a page test. Bugs 1, 3 and 4 were also seen with
Chromium's own quota.

**1. A stroke that Undo brought back is lost, if it's a locked bone's.**

- Input: dab Bone 1 at (66, 19), lock Bone 1, and remove at (52, 16), which takes out the example.
  Open a second tab. Fill storage, and press Undo in the first: the example is back, and can't be
  saved. Make room, and dab Rock at (5, 5) in the second tab.
- Right: 4 strokes, with the example first. Undoing a removal must bring back exactly what was
  there, and README.md says that the stroke keeps its place "whatever another tab adds meanwhile".
  The lock is her own, and was made after the stroke.
- Seen: 3 strokes. The example is gone, and Undo is disabled. The notice about saving goes, and a
  brief one says "Bone 1 is locked, so its brush paints nothing." After Unlock, Bone 1 is 13,053
  mm³. With Try again pressed before the second tab's dab, there are 4 strokes and it's 13,366.
- Another label's stroke comes back with holes. Drag Rock from (52, 5) to (52, 30), dab Bone 1 at
  (52, 16) with size 9, lock Bone 1, and remove at (52, 8). Go on as above, with the second tab's dab
  at (90, 68). The drag is then saved with 27 cells skipped, where it had none.

**2. A tab that runs the page from just before locks wipes the specimen.**

- Input: open a build of commit f70af96 in one tab, and this page in another, at the same origin.
  In this page, drag Rock from (52, 5) to (52, 30), with or without a lock. In the old one, dab Rock
  at (5, 5).
- Right: 4 strokes. README.md says to reload such a tab, but gives the cost of not doing so as only
  that "it drops its locks and paints the cells that were skipped".
- Seen: after the drag, the old tab says that the strokes couldn't be read, and starts empty. After
  the dab, both tabs have 1 stroke. This page's tab goes blank with no notice, and Undo is disabled.
  The three strokes are left in a file under `unread/1/`, which the page offers no way to open.

**3. The tutor paints over a hand stroke that was made after its lesson.**

- Input: open two tabs. Fill storage, and press Paint it for me in the first. Make room. In the
  second, go to Top slice 17 and dab Bone 5 at (9, 34).
- Right: that cell is hand-painted Bone 5. SPEC.md says that a hand-painted cell always keeps its
  label, and README.md that the tutor never replaces earlier paint.
- Seen: a moment after her dab, the cell turns to Bone 1, and is saved so. The tutor's stroke lies
  over hers. Neither tab has a notice, and Undo is disabled in the second.

**4. An unsaved dab is lost if it's exactly like one that she removed.**

- Input: dab Bone 2 at (19, 60), and then Rock on the same cell. Open a second tab, and fill storage.
  In the first, remove at (19, 60) twice, and dab Bone 2 there again. Make room, and dab Rock at
  (5, 5) in the second.
- Right: both removals are dropped, and her new dab goes on top, so there are 6 strokes and the cell
  is Bone 2. README.md says that the unsaved strokes go after the other tab's. That's what happens
  if the new dab is at (20, 60).
- Seen: 5 strokes, the cell is Rock, and Bone 2 goes from 3,776 mm³ to "not painted". She's told only
  that the Rock stroke's removal was dropped, and Undo is disabled.

### For the owner to decide

These may be deliberate, and README.md or an earlier note allows for most of them.

- **An Undo can be dropped without a word.** Remove a stroke, let another tab paint unheard, and
  press Undo. The stroke doesn't come back, Undo is disabled, and there's no notice, though a dropped
  removal or lock gets one. A Clear that couldn't be saved is dropped as silently.
- **A dropped unlock takes the strokes after it.** With storage full, unlock Bone 1 and paint with
  it. When another tab saves, she's told that the unlock was dropped, but only a brief notice hints
  that her strokes went too, and Undo can't bring them back.
- **Erased storage empties an open tab.** When the site's data was cleared, a tab with 19 strokes on
  show went blank at once, with no notice and no Undo, though it held the only copy.
- **Over plain http, saves at the same moment lose strokes silently.** Ten pairs of dabs from two
  tabs, timed by a script, lost 7 of the 20. On localhost none was lost.
- **A damaged file can leave a locked bone with no paint.** With Bone 1's only stroke taken out of
  the file by hand, it opens with no notice, and Bone 1 has 13,366 mm³ that connect to no stroke.
  Removing the Rock stroke is then refused, since Bone 1 "needs that stroke".
- **A long scribble lags.** With size 9, a move takes about 20 ms at first, 90 ms after 1,000 points
  in one drag, and 350 ms after 3,000.
- **On a 320 px phone,** the report's contacts are cut off until the table is scrolled sideways.

## 2027-01-09, a second review, of commit e1b7350

Two bugs, each with one tab, and each putting paint where she didn't mean it. Neither loses saved
work. The code hasn't changed since the review above, so its four bugs are still open.

### What was tried

All on the built page in Chromium, with the browser's own mouse, touch and key events. Touch screens
were emulated, and no real phone or other browser was tried.

- Touch screens from 320 to 1,024 px wide, short windows, and high-contrast mode. Two fingers, two
  mouse buttons, Help opened during a stroke, the order of Tab, and keys with a slider in focus.
- 960 random steps in eight sessions, most without waiting for the labels, and with the report sorted
  in several ways. After every 30, the pictures, the model, the charts, the advice, the contacts, the
  fragments and the scores were just the same as after a reload.
- The browser killed 2, 0.3 and 0.05 seconds after a removal, which lost nothing. Back after leaving
  the page, site data blocked, the worker's script missing, and the server gone after loading.
- Strokes saved by a build of commit 9a88b1e, sound, damaged and set aside. They opened as README.md
  says.
- Undo held down for 100 steps, and 300 dabs in a row, over which memory stayed level. With 1,000
  strokes of 60 points, a step takes 2 to 4 seconds, and the tab up to 2 GB.

### Bugs

Each starts as a newcomer, on Top slice 25 with size 3. Cells are (column, row).

**1. On a touch screen the views jump when the advice changes, so a finger hits the wrong cells.**

- Input: on a touch screen of 320 × 568, go to specimen 2 and scroll down 200 px. Tap Bone 1 at
  (20, 30), and wait for the labels. Tap Rock at (5, 5), and at once drag straight from (10, 40) to
  (60, 40), taking a second over it.
- Right: a straight stroke along row 40, as a mouse gives in a window of that size. README.md says
  that a stroke covers just the cells that the brush passed over, and style.css that "a view doesn't
  move under a finger" when the advice's words change.
- Seen: the views drop 75 px as the advice arrives. The stroke leaps from (12, 40) to (14, 16), runs
  along row 16, and is saved so, with no notice. It didn't happen with the page scrolled 240 px.
- Wider screens jump too, by 16 to 23 px at each of eight widths from 360 to 1,024, but only as
  specimen 1's advice about the examples comes or goes. At 390 × 844, her first two taps on one spot
  of the screen paint (5, 20) and then (5, 26). The ticket's case 3 fails there if the finger taps the
  same spot twice. The second tap should remove the example, and gets "That cell has no hand paint".

**2. The brush goes on painting after the left button is let go, if the right one is down.**

- Input: pick Rock, and press the left button at (52, 5). Press the right button, and then let go of
  the left. Drag to (52, 30), and let go of the right.
- Right: a dab at (52, 5), and no more paint. README.md and Help say that a drag with the right
  button moves the crosshair.
- Seen: the crosshair stays, and the right button's drag paints Rock across the example of Bone 1,
  which goes from 13,366 to 12,858 mm³. Undo takes it back.

### For the owner to decide

- **Undo can fail to bring back a Clear.** Its question says that Undo can "until you reload, leave
  this specimen or change it in another tab". After Clear and 200 dabs, Undo stops at the empty block,
  and the cleared strokes are gone. Neither the page nor README.md gives that limit of 200 steps.
- **A pinch paints.** At 390 × 844 a cell is under 4 px wide, so she may well try to zoom. A pinch on
  the example of Bone 1, with Rock in hand, zoomed nothing, and its first finger's stroke cost Bone 1
  4,290 mm³. README.md allows this, since a second finger is ignored.
- **On a phone, Show me seems to do nothing.** It moves the crosshair, but all three views are then
  above the screen, and there's no scroll or notice.
- **A bone that she has painted can be "not found".** Clear, and dab Bone 4 at (16, 37) on Top slice
  18. Check my work calls the upper fang not found, as it does any score under 1%. After one dab of
  Rock at (5, 5), it's Bone 4, with 5%.
- **In high-contrast mode,** the labels' colored dots vanish from the report and from all but the
  chosen tool, and so do the handles of the slices' sliders.
