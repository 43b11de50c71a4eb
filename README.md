# Fossil Slice Separator

This web page lets you practice separating fossil bones from rock in a CT scan. You brush a few
strokes of bone and rock onto slices of a block, and the page grows them through the whole block,
slowing at changes in brightness. It shows where two labels nearly tied, recommends the next slice
to paint, and reports each bone's volume, fragments and contacts. There are 999 specimens to try.
Their scans are generated, and the animals are invented.

The page runs in your browser, with no server, and keeps your work there. It's written in Stet,
whose pages are experimental, and it has only been tried in Chromium.

## Starting it

You need Stet, and Node 22.15 or later. Run this in the project's folder, and then open
http://127.0.0.1:8080.

    stet run --watch

On your first visit you'll see specimen 1, with two example strokes. Try this:

1. The report says that Bone 1 is 13,366 mm³, and the advice is to paint Top slice 17.
2. Press "Go to that slice". The views show Top 17, Front 38 and Side 30.
3. Press "Paint it for me", and a tutor paints that slice. Bones 1, 2 and 4 are now 14,571, 3,759
   and 296 mm³, and the advice is Front slice 1.
4. Press it five more times, letting the figures settle each time, and then press "Check my work".
   The page says "It's the skull of a small hunter. You've freed every bone!", and the volumes are
   12,906, 5,373, 1,731, 296 and 684 mm³.

To paint for yourself, pick Rock or a bone, and drag on any of the three views. Pink hatching marks
the near ties, and the model shows the bones without their rock. Scroll over a view to change its
slice, and drag with the right button to move the crosshair. When a bone is done, press Lock in its
row of the report. If a stroke did harm, pick "Remove a stroke" and click its paint. Press `?` for
the keys.

## What is proved, and what is only tested

The rules below that are **in bold** are proved, for a block of any shape and any shades, strokes,
locks and reach. They cover the brush, growth, near ties, the report, the choice of slice, scores,
locks, removals, and how a tab merges its work with another's. The proofs stop in these places:

- They end at the functions that the page calls. That the page passes those the right things, reads
  storage afresh before each save, writes what it then has, and shows the right pictures and
  notices is only tested. So are the paint that a removal is judged by (`Work.painted`), and that
  just the tutor's strokes are marked as the tutor's.
- They're about calls that return. That none panics or runs forever is only tested.
- They take the geometry in block.stet and slices.stet as given. Tests check it against numbers
  that were worked out by hand.
- The lengths of lists, that painted cells are inside the block, and that locks fit the paint and
  don't overlap are checked as it runs. That the page's own steps keep them so is only tested.

The other rules are only tested, and so are the making of a scan and the 3D model. Page tests drive
Chromium with a mouse, keys and emulated touch, at twelve widths, and with two tabs and full or
damaged storage. Generated sessions try strokes, lessons, locks, removals and failed saves
together. Winners, near ties, fragments, contacts, the pairing of bones and refused removals are
also compared with slow, plain versions.

`stet prove` checks the proofs, and `stet test` runs the tests, which need Chromium. `stet release`
writes the site to site/dist.

## Rules that must always hold

- **A hand-painted cell keeps the label of the last stroke that covered it, and is never in doubt.**
- **Every grown region connects to a stroke of the same label, in no more steps than the reach. A
  locked bone stays connected after any stroke or removal,** though perhaps by more steps.
- **Each label's count is right, and with the unlabeled cells they add up to the block, whatever
  order the strokes were made in.**
- **A locked bone has exactly the cells that it had when it was locked, with any strokes and at any
  reach. Locking it changes no cell's label, at the reach that's set.**
- **A removal takes out one stroke at most. The locks stay, and so do the other strokes, in their
  order.** Undoing it brings back exactly what was there.
- The tutor never replaces hand paint, whichever tab made it. **When strokes are put back under a
  lesson, the lesson skips their cells.**
- **Another tab's change never costs you any of an unsaved stroke that you painted, or that Undo
  brought back, unless a lock stops it,** and then you're told. A stroke of the tutor's still gives
  way to paint, and goes with an unsaved lesson.

## The other rules

### Painting

- A cell is a cubic millimeter. Cells touch by their faces, and not by their edges or corners.
- **A stroke covers just the cells of its slice whose centers are within half the brush's width of
  its path, rim included, so no click is lost unless a lock stops it.** A path's columns and rows
  are held between -999 and 999. The eraser is a stroke too.
- **Order matters only where two strokes give one cell different labels, counting the eraser as a
  label.** This is for strokes with no lock or unlock between them.
- One pointer paints at a time, and any other is ignored until it lifts. Escape, Undo, an
  interrupted touch or a change of specimen drops the stroke or the removal that's being made.
- A stroke, a lesson, a removal, a lock, an unlock and Clear are each one step for Undo and Redo.
  One that's refused is no step.
- Clear removes the strokes and the locks. It asks first, naming the specimen and how many there
  are of each, and Enter and Escape keep them. If they change while the question is open, it closes
  and nothing is cleared.

### Growth and advice

- A step between two cells takes 1 + 20 × (their change in brightness)² ticks, up to 2,000, on a
  copy of the scan with its grain smoothed away. Reach is how many ticks the labels grow for.
- **Outside the locked bones, the first label to arrive wins a cell, by the quickest route that
  crosses no other paint and no locked cell. A dead heat goes to rock, and then to the
  lowest-numbered bone.**
- **A cell is unlabeled only if no label could be there within the reach. At a reach of 0, only
  paint and locked cells have labels. At full reach, with no lock, one painted cell labels them
  all.** Locks can wall a cell off from every stroke.
- **A labeled cell is nearly tied if another label could get there by such a route in 1.5 times the
  winner's time, whatever the reach. Its runner-up is the quickest loser.** A cell is in doubt if
  it's nearly tied or unlabeled.
- **No slice has more cells in doubt than the recommended one, and each slice's count is right. A
  slice is found just when some cell is in doubt, and its spot is in doubt for the reason that's
  given.** That reason is the commonest there, and a spot to visit is near the middle of its region.
- The page recommends no slice until there's both bone and rock, and asks for what's missing. Then,
  if nothing is in doubt, it names the bones that aren't locked, painted or not, or calls the
  specimen finished if all five are.
- The tutor's strokes are always right. It never paints a locked cell, or with a locked bone, and
  says so if that leaves it nothing.

### The report and the scores

- **The report has all five bones. A bone's fragments are its connected pieces, largest first, and
  add up to its volume. Its contacts are the other bones that it touches, each with the number of
  faces that they share.**
- After any step but Clear, and after Undo or Redo, each volume shows its difference from the figure
  that was shown before. The differences go when Reach or the specimen changes, on Clear, on another
  tab's change to the specimen, and on reload.
- You number the bones as you like. Check my work names them, and whitens the wrong cells. **The
  true bone and the label that share the most painted cells are paired first, and so on until each
  has its own. Among equals the label with the fewest painted cells goes first, and then the lowest
  numbers.** A lock adds no paint to this, and the strokes under it still count.
- **A score is the pair's Dice overlap, rounded down.** A bone is freed at 85%.
- A bone that's not found has Show me, which moves the crosshair to its deepest cell. **That cell is
  in the true bone, and so are the six that touch it, if the bone has any such cell.**

### Locks

- Rock can't be locked, nor can a bone with no cells, nor any while the labels are being worked out.
  Unlock works at any time, and lets the bone grow from its strokes again. **Neither changes the
  strokes or the other locks.**
- **A locked bone is nobody's rival, and its cells are never in doubt.**
- **The brush and the eraser skip locked cells, and cover all the rest. A stroke is dropped just
  when it's a locked bone's, or has cells and they're all locked. What it skipped stays skipped,**
  however the lock later goes. A notice names the bone.

### Removing a stroke

- A click, a tap or Enter on a cell, in any view, **removes the whole of the last stroke on that
  cell, whoever made it. There's nothing to remove just when the cell has no stroke, or the last is
  the eraser's.** Paint that it covered shows again.
- The brush's size doesn't matter. A drag counts where it began, and takes effect when it's let go.
- **A removal is refused just when it would uncover a locked bone's paint outside the bone, uncover
  other paint inside it, or leave a piece of it with no paint.** So even a locked bone's own stroke
  may go.
- A brief notice gives the stroke's label and slice, or says why nothing was removed.

### Saving

- Each specimen's strokes and locks are a file of their own, `strokes/N`, in the browser's
  IndexedDB, so the device's room is the only limit. A lock is kept as runs of cells, and a stroke
  lists any cells that it skipped, so an unlock leaves nothing behind.
- A change shows at once and is on disk a moment later. Until then, the browser asks before the tab
  is closed. If a save fails, a notice says so until one succeeds. The tab keeps that work, even if
  you move to another specimen, and tries again at each change.
- A specimen starts empty if its file can't be read, or its locks don't fit its strokes, and a
  notice names it when it's opened. Before it's saved again, its text is copied under `unread/N/`.
- Earlier pages kept all the specimens in local storage, as `notebook`. That text is never changed.
  A specimen with no file yet is read from its own part of it, so damage elsewhere doesn't matter.
  If it has no part there, or only the example strokes, a sound one in `notebook.unread` is used,
  which is where those pages put a damaged notebook. Damage that belongs to no one specimen gets
  one notice.
- The example strokes are on specimen 1 only while it has no file and there's no `notebook`.

### When another tab saves first

Another tab may change a specimen while yours has unsaved work on it, because a save failed or
because yours hadn't yet heard. Your tab then merges the two.

- **All that the other tab saved is kept: its strokes, in their order, and its locks.** So your
  unsaved removal, Undo or Clear takes away only strokes that were never saved.
- **A tab's own step touches no other specimen, and drops no stroke that the tab hasn't seen. Any
  step but painting is made just when the work is still what it started from.**
- After a merge, Undo can take back only your strokes that went on top. Another tab's change to a
  different specimen leaves Undo alone.
- **A stroke that you painted is new, even if it's exactly like an earlier one. It goes after the
  other tab's work, and obeys all that tab's locks.** It's still new if you remove it and press
  Undo, unless the removal left nothing to save.
- Any other stroke that Undo brings back, as after a removal or a Clear, keeps its old place, under
  your later strokes and that tab's new ones. **It never shows as other paint inside a locked bone,
  or as the bone's paint outside. If all such strokes can come back whole without that, no lock
  takes anything from them.** Otherwise each obeys only the locks that it would spoil.
- A stroke of yours that Redo makes again counts as new once the tab has tried to save it. Before
  that, it's dropped.
- **An unsaved lesson is dropped, and so is its Redo,** along with any stroke that you took out of
  it and brought back.
- An unsaved lock or unlock is dropped, even if Undo, Redo or Clear made it.
- **A merge reports each lesson and removal that it drops.** A notice tells you of those, and of a
  dropped lock or unlock, until it's dismissed. A Redo that takes away just one stroke counts as a
  removal. There's no notice if the other tab removed the same stroke.

### The screen

- Only the newest brief notice shows, and a press goes through it to whatever is beneath. Notices
  that wait to be dismissed all show, and take presses.
- The advice always has room for the longest thing that it can say, so it never moves a view.
- Check my work scrolls the page just far enough to show all five scores.
- From 320 pixels wide up, nothing scrolls sideways or is cut off, and a score's bar is at least 40
  pixels long.

## Limits

Using the page:

- The advice goes by doubt alone, and never looks at the answers, so it can miss a bone that rock
  wins clearly. In one run, the tutor freed every bone within a dozen slices on 126 of the first 150
  specimens, and the slowest took 36.
- A painted bone that scores under 1% is called "not found".
- The model's smoothing can hide the smallest fragments. The report counts them, and visits them.
- For about a second after a change, the views still show some of the earlier labels.
- Undo keeps 200 steps, also after a Clear.
- If the right button goes down before the left is let go, its drag paints.
- A very long drag lags.
- A pinch zooms nothing, and its first finger paints.
- On a phone, Show me can move the crosshair while the views are off the screen.
- High-contrast mode hides the labels' dots and the sliders' handles.

Keeping your work:

- A killed browser loses only a save that's still under way. A private window keeps nothing, and a
  browser may erase a site's data when the disk is nearly full.
- Erased storage empties an open tab, with no notice.
- An Undo or a Clear that another tab gets ahead of can be dropped with no notice. A dropped unlock
  takes that bone's later strokes with it.
- Tabs take turns by a lock, which a browser only gives over https or on localhost. Elsewhere, two
  tabs that save one specimen at the same moment can lose a stroke.
- Reload any tab that still runs an earlier page. The page from just before locks can't read
  today's files, and one stroke there replaces the specimen's work. What older pages save isn't
  seen on a specimen that has a file.
- A stroke is known as the tutor's by its path, which repeats its last point. An earlier page's
  lessons mostly lack that, and so count as hand paint when tabs meet.
- Damage that leaves sound strokes and locks, such as a changed column, can't be noticed. It can
  even leave a locked bone with no paint.

## The code

It's all in site/src. Start at separation.stet, which goes from strokes to results. The rules for
unsaved strokes are in journal.stet.

| For | Files |
|-|-|
| The rules | block, slices, labels, strokes, locks, removal, frontier, growth, ties, advice, report, separation |
| What the claims hold them to | brush_rules, race_rules, report_rules, merge_rules, with the lemmas in proofs/ |
| Making a scan | skeletons, burial, noise, denoise, scan, vector |
| Practice | examples, marking, core, tutor |
| Pictures | section, mesh, render, colors, canvas |
| Saving | work, versions, journal, merging, merge_notices, notebook, keeping, drawer, old_notebook |
| State, each with its controls | bench, brush, growing, differences, viewer, answers, tutoring, commands |
| Views | app, slice_view, overlay, scrubber, model_view, findings, advice_view, report_view |
| Tests of a whole topic | layout, notices, locking, removing, saving, damaged_storage, earlier_pages, two_tabs_… |
| The tests' helpers | lab_steps, sketches, tiny_blocks, fake_drawer, fake_keeper |

It uses Stet's look, data table, undo, dialog, shortcuts, tooltips, toasts and icons. The style
sheet hides the older brief toasts, and relies on the newest being first in the list. It leaves
extra/zoomable, because a drag on a view has to paint and not pan, and extra/panes, because the
views' sizes are tied together so that a cell is the same size in each. Any view can be enlarged
instead.
