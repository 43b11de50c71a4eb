# Reviews

## 2027-01-09, of commit 11d97a0

Four bugs, each of which needs two tabs. None was found with one tab.

### What was tried

All on the built page in Chromium, or by page tests that aren't committed.

- 790 random steps in three sessions: strokes in all three views, the eraser, removals, locks, Undo,
  Redo, Reach and reloads. After each, the volumes, the sum and the numbers of fragments matched a
  separate model of README.md's rules.
- All 999 specimens have five bones. The smallest has 314 cells.
- Repeated and mixed notices, keys with Caps Lock or with Help open, painting while leafing quickly
  through specimens, 253 strokes by the tutor, and Check my work in five sizes of window.
- Two tabs with storage full, with saves at the same moment, and with a change unheard. A file cut
  short, and storage erased under an open tab.

### Bugs

Each starts as a newcomer, on specimen 1 and Top slice 25 with size 3. Cells are (column, row).
"Fill storage" is `set_storage_full(true)` in a page test. Bugs 1, 3 and 4 were also seen with
Chromium's own quota.

**1. A stroke that Undo brought back is lost, if it's a locked bone's.**

- Input: dab Bone 1 at (66, 19), lock Bone 1, and remove at (52, 16), which takes out the example.
  Open a second tab. Fill storage, and press Undo in the first: the example is back, and can't be
  saved. Make room, and dab Rock at (5, 5) in the second tab.
- Right: 4 strokes, with the example first. Undoing a removal must bring back exactly what was
  there, and README.md says that the stroke keeps its place "whatever another tab adds meanwhile".
  The lock is her own, and was made after the stroke.
- Seen: 3 strokes. The example is gone, and Undo is disabled. The notice about saving goes, and a
  brief one says "Bone 1 is locked, so its brush paints nothing." After Unlock, Bone 1 is 13,053
  mm³. With Try again pressed before the second tab's dab, there are 4 strokes and it's 13,366.
- Another label's stroke comes back with holes. Drag Rock from (52, 5) to (52, 30), dab Bone 1 at
  (52, 16) with size 9, lock Bone 1, and remove at (52, 8). Go on as above, with the second tab's dab
  at (90, 68). The drag is then saved with 27 cells skipped, where it had none.

**2. A tab that runs the page from just before locks wipes the specimen.**

- Input: open a build of commit f70af96 in one tab, and this page in another, at the same origin.
  In this page, drag Rock from (52, 5) to (52, 30), with or without a lock. In the old one, dab Rock
  at (5, 5).
- Right: 4 strokes. README.md says to reload such a tab, but gives the cost of not doing so as only
  that "it drops its locks and paints the cells that were skipped".
- Seen: after the drag, the old tab says that the strokes couldn't be read, and starts empty. After
  the dab, both tabs have 1 stroke. This page's tab goes blank with no notice, and Undo is disabled.
  The three strokes are left in a file under `unread/1/`, which the page offers no way to open.

**3. The tutor paints over a hand stroke that was made after its lesson.**

- Input: open two tabs. Fill storage, and press Paint it for me in the first. Make room. In the
  second, go to Top slice 17 and dab Bone 5 at (9, 34).
- Right: that cell is hand-painted Bone 5. SPEC.md says that a hand-painted cell always keeps its
  label, and README.md that the tutor never replaces earlier paint.
- Seen: a moment after her dab, the cell turns to Bone 1, and is saved so. The tutor's stroke lies
  over hers. Neither tab has a notice, and Undo is disabled in the second.

**4. An unsaved dab is lost if it's exactly like one that she removed.**

- Input: dab Bone 2 at (19, 60), and then Rock on the same cell. Open a second tab, and fill storage.
  In the first, remove at (19, 60) twice, and dab Bone 2 there again. Make room, and dab Rock at
  (5, 5) in the second.
- Right: both removals are dropped, and her new dab goes on top, so there are 6 strokes and the cell
  is Bone 2. README.md says that the unsaved strokes go after the other tab's. That's what happens
  if the new dab is at (20, 60).
- Seen: 5 strokes, the cell is Rock, and Bone 2 goes from 3,776 mm³ to "not painted". She's told only
  that the Rock stroke's removal was dropped, and Undo is disabled.

### For the owner to decide

These may be deliberate, and README.md or an earlier note allows for most of them.

- **An Undo can be dropped without a word.** Remove a stroke, let another tab paint unheard, and
  press Undo. The stroke doesn't come back, Undo is disabled, and there's no notice, though a dropped
  removal or lock gets one. A Clear that couldn't be saved is dropped as silently.
- **A dropped unlock takes the strokes after it.** With storage full, unlock Bone 1 and paint with
  it. When another tab saves, she's told that the unlock was dropped, but only a brief notice hints
  that her strokes went too, and Undo can't bring them back.
- **Erased storage empties an open tab.** When the site's data was cleared, a tab with 19 strokes on
  show went blank at once, with no notice and no Undo, though it held the only copy.
- **Over plain http, saves at the same moment lose strokes silently.** Ten pairs of dabs from two
  tabs, timed by a script, lost 7 of the 20. On localhost none was lost.
- **A damaged file can leave a locked bone with no paint.** With Bone 1's only stroke taken out of
  the file by hand, it opens with no notice, and Bone 1 has 13,366 mm³ that connect to no stroke.
  Removing the Rock stroke is then refused, since Bone 1 "needs that stroke".
- **A long scribble lags.** With size 9, a move takes about 20 ms at first, 90 ms after 1,000 points
  in one drag, and 350 ms after 3,000.
- **On a 320 px phone,** the report's contacts are cut off until the table is scrolled sideways.
