# Fossil Slice Separator

A practice bench for separating fossil bone from rock in a CT scan. Brush a few strokes onto a
slice, and the page grows them through the whole block, slowing at changes in brightness. It shows
where two labels nearly tied, recommends the next slice to paint, and reports each bone's volume,
fragments and contacts. The scans are generated, and the animals are invented.

It's written in Stet, whose pages are experimental. It has only been tried in Chromium.

    stet run --watch    # serves it at http://127.0.0.1:8080
    stet test           # needs Node 22.15 or later, and Chromium
    stet prove
    stet release        # writes the site to site/dist

## Using it

1. Pick **Rock** or one of the five **bones**, and drag on any of the three views. Scroll, or use the
   slider under a view, to change its slice. Drag with the right button to move the crosshair.
2. Pink hatching marks the near ties. **Go to that slice** takes you to the slice with the most
   doubt, and **Paint it for me** has a tutor paint it.
3. Turn the model to see the bones without their rock. **Check my work** names them, scores each
   one against what's really there, and whitens the cells that are wrong. A bone that's not found
   has **Show me**, which moves the crosshair well inside it.
4. When a bone is done, press **Lock** in its row of the report, so that later strokes can't spoil
   it.
5. If a stroke did harm, pick **Remove a stroke** and click its paint.

Press `?` for the keys. There are 999 specimens, and each one's strokes and locks are kept in the
browser while it has room.

## The rules, and how they're checked

### Proved

These hold for a block of any shape, and any shades, strokes, locks and reach. They reach up to the
functions that the page calls: `Stroke.mark`, `Locks.admit`, `Work.with_lock`, `Work.without_lock`,
`Removal.at`, `separate`, `Naming.of`, `scores`, `core_of` and the changes to `Notebook`, which is a
tab's own copy of the work.

- **A stroke covers just the cells that the brush passed over.** Those are the cells of its slice
  whose centers are within half the brush's width of its path. So no click on a slice is lost,
  unless a lock stops it.
- **A stroke skips the locked cells, and covers all the rest.** It's dropped just when it's a locked
  bone's, or has cells and they're all locked. What it covers doesn't depend on any later unlock.
- **A locked bone has exactly the cells that it had when it was locked,** with any strokes and at
  any reach. They're never in doubt, and it's nobody's rival. A lock or an unlock leaves the strokes
  and the other locks as they were.
- **Locking a bone changes no cell's label,** at the reach that it's locked at.
- **A removal takes out just the last stroke on the cell,** and leaves the locks, and the other
  strokes in their order. It finds no paint just when the cell has no stroke, or the last is the
  eraser's.
- **A removal never spoils a lock.** Afterwards none of a locked bone's paint lies outside it, no
  other paint lies inside it, and each of its pieces still has paint. A removal is refused only if
  that wouldn't be so.
- **A hand-painted cell keeps its label.** It has the label of the last stroke that covered it,
  growth never changes that, and it's never in doubt.
- **Every grown region connects to a stroke of the same label.** From any labeled cell, a chain of
  touching cells with that label leads to one that was painted with it, in no more steps than the
  reach. A locked bone is connected when it's locked, and stays so after any stroke or removal,
  though its chains may then be longer than the reach.
- **Outside the locked bones, the first label to arrive wins,** by the quickest of all the routes
  that cross no other paint and no locked cell. A dead heat goes to rock, and then to the
  lowest-numbered bone. A cell is unlabeled only if no label could be there within the reach. At a
  reach of 0 only the paint and the locked cells have labels. At full reach, with no lock, one
  painted cell is enough to label every cell.
- **The near ties are just those that the rule below gives,** at every reach, and each names a
  runner-up that no other loser is quicker than.
- **The counts add up.** Each label's count is the number of cells that have it, and with the
  unlabeled ones they total the block's size, in whatever order the strokes were made.
- **Order matters only where strokes disagree.** Unless two of them give one cell different labels,
  reordering them changes nothing: not the labels, the near ties, the report or the advice. The
  eraser counts as a label here. This is for strokes with no lock or unlock between them.
- **The report has all five bones, and their true figures.** A bone's fragments are exactly its
  connected pieces, largest first, and add up to its volume. Its contacts are exactly the other
  bones that it touches, each with the number of faces that they share. Two bones give the same area
  for each other.
- **No slice has more doubtful cells than the recommended one.** Each slice's count is right, and
  there's a recommendation just when some cell is in doubt. The spot that it points to is on that
  slice, and is in doubt for the reason that's given.
- **The true bone and the label that share the most painted cells are paired first,** and so on
  down, until each bone has a label of its own. Among equals the label with the fewest painted cells
  goes first, and then the lowest numbers.
- **A score is the Dice overlap** of a true bone and the label that it's matched with, rounded down.
- **Show me's cell is in the true bone,** and so are the six that touch it, if the bone has any such
  cell.
- **A tab's change drops no stroke that the tab hasn't seen.** A new stroke goes after all that are
  there. Any other change, such as Undo or Clear, is made just when the strokes and locks are still
  those that it started from. No change touches another specimen.
- **Catching up with another tab keeps all that it saved:** its strokes, in their order, and its
  locks. Only a stroke of the tutor's can come to skip more cells.
- **A stroke that she painted, or brought back by Undo, outlasts another tab's change.** It stays
  whole unless the merge gives a notice about a lock, or it's the tutor's and gives way to paint. A
  stroke that she has just made counts as new, whatever it looks like, and goes after that tab's
  work.
- **Her new strokes obey that tab's locks, and those that Undo brought back never show as other
  paint inside a locked bone, or as its paint outside.** If they can all come back whole without
  that, no lock takes anything from them.
- **An unsaved lesson is dropped** by another tab's change, and so is its Redo. When strokes are put
  back, none of the tutor's is left on a cell that has paint beneath it.

### Where the proofs stop

- Some unsaved work doesn't survive another tab's change. Locks, unlocks and lessons are dropped,
  and so is a step that takes saved strokes away, or a Redo that the tab hasn't yet tried to save.
- Just where a stroke that Undo brought back goes in the order is only tested, and so is that it
  obeys no lock but those that it would spoil. So are that the tutor's strokes, and no others, are
  marked as the tutor's, and that the page shows a merge's notices.
- They're about calls that return. That none panics or runs forever is only tested. The lengths of
  the lists that are passed in, and that painted cells are inside the block, are checked as it runs.
  So is that the locks don't overlap, and that they fit the paint: none of a locked bone's paint is
  outside it, and no other is inside. That the page's own steps always keep them so is only tested.
- Nothing checks that a saved lock's cells still connect to a stroke, so a damaged file can leave a
  locked bone with no paint.
- They take the block's geometry as given: the small functions in block.stet and slices.stet that
  say where a cell is and which way a plane faces. Tests check those against numbers worked out by
  hand.
- They don't cover the page's state or its views. That a drag becomes the right path, that the page
  passes on the right scan, strokes, locks and reach, that it puts each stroke through the locks,
  that it reads storage afresh before each save and writes what the notebook then has, and all
  that's drawn are only tested. So is `Work.painted`, which gives a removal the paint to judge by.

### Only tested

- Which of several equally doubtful slices is recommended, that the reason given is the commonest
  one there, and that a spot to visit is near the middle of its region.
- The pass mark, and that Show me's cell is the bone's deepest.
- The tutor's strokes are right and spare yours, on generated blocks and on real ones. On one
  specimen of each kind, its painting a dozen recommended slices frees every bone. That isn't so
  for all: in one run over the first 150, it was for 126, and the slowest took 36 slices.
- Locks: that Lock waits for the labels and then takes any bone that has cells, that the tutor plans
  round them, Undo and Redo, the notices, and the volumes' differences. The rules that must always
  hold are also tried together, over generated runs of strokes, locks, unlocks and changes of reach.
- Removals: that Undo brings back exactly what was there, Redo, the notices, and that she's told
  when another tab's change drops one. The refusals are also compared with a plain check of the
  rules, over generated runs of strokes, locks and removals on one row of cells.
- Two tabs: over generated sessions of strokes, lessons, removals, locks, Undo, Redo and Clear, with
  saves that fail or are put off, each merge is held to the rules under "How strokes are kept".
- Layout: that the views stay put through every wording of the advice, and that nothing is cut off,
  at twelve widths from 320 to 1,900 pixels, with a mouse and with an emulated touch screen.
- That only the newest brief notice shows and lets presses through, and that the scores come into
  view.
- The making and smoothing of a scan, and the 3D model.
- Saving: that damage to one specimen spares the others, that an earlier page's strokes open, that
  two tabs keep each other's strokes when storage is full or they save at once, and that there's
  room for 200 specimens of 100 strokes. That Clear asks first is only tested too.
- Page tests paint, undo, reload, interrupt gestures and use two tabs at once, and read back the
  figures and the pictures. For about a second after a change, the views still show some of the
  earlier labels while the new ones grow in.

As a check on the claims themselves, winners, near ties, fragments and contacts are also compared
with slow, plain versions, on generated blocks of seven shapes up to 4 × 4 × 6, the first two with
locks and without. The near ties of the example strokes are compared at full size too, with a reach
of 128. The pairing of bones and labels has a slow version as well.

## What the brief left open

- A cell is a cubic millimeter. Cells touch by their faces, and not by their edges or corners.
- A step between two cells takes 1 + 20 × (their change in brightness)² ticks, up to 2,000, on a
  copy of the scan with its grain smoothed away. The first label to arrive wins a cell. **Reach** is
  how many ticks the labels grow for.
- A cell is nearly tied if another label could reach it, without crossing paint or a locked cell, in
  1.5 times the winner's time. It's in doubt if it's nearly tied or unlabeled. Cells are unlabeled
  when nothing is painted, when **Reach** holds the growth back, or when locks wall them off. Reach
  doesn't hold a rival back, so a cell that has a label is nearly tied at every reach or at none.
- The page recommends no slice until there's both bone and rock. The advice goes by doubt alone, and
  never looks at the answers, so it can miss a bone that rock wins clearly.
- The smallest fragments may not show in the model, whose smoothing shrinks them to nothing. The
  report counts them, and visits them.
- The brush covers a cell whose center is exactly on its rim. A path's columns and rows are held
  between -999 and 999.
- Painting or erasing by hand replaces earlier paint. The tutor never does, whichever tab made it.
  If a stroke that Undo brought back ends up under a lesson that was saved without it, the lesson
  skips that stroke's cells.
- You number the bones as you like, and checking matches each with the true bone that you painted it
  on. The score is their Dice overlap, and a bone is freed at 85%.
- One pointer paints at a time, and any other is ignored until it lifts. Escape, Undo, an
  interrupted touch or a change of specimen drops the stroke that's being made.
- Clear asks first, and names the specimen and its numbers of strokes and locks. Enter and Escape
  keep them. If they change while the question is open, it closes and nothing is cleared.
- If another tab has painted on the specimen and this one hasn't heard, a new stroke is added to
  that work, and so is one that Undo brings back. Otherwise Undo, Redo, Clear, the tutor and a saved
  stroke's removal then only bring the views up to date. Another tab's change ends Undo's steps only
  if it's to the same specimen.
- Only the newest brief notice shows, and a press goes through it to whatever is beneath. Notices
  that wait to be dismissed all show, and take presses.
- Check my work scrolls the page just far enough to show all five scores.
- A view never moves because the advice changed. The advice always has room for the longest thing
  that it can say.
- From 320 pixels wide up, nothing scrolls sideways or is cut off, and a score's bar is at least 40
  pixels long.

## Locks

These must always hold:

- A locked bone has exactly the cells that it had when it was locked, whatever is painted
  afterwards.
- Locking a bone changes no cell's label.
- With locks as without, a hand-painted cell keeps its label, every region connects to a stroke of
  its own label, and the counts add up to the block.

The rules:

- Lock fixes the cells that a bone has at the Reach that's set, and they're then its cells at every
  Reach. A bone with no cells can't be locked, nor can any while the labels are being worked out,
  and rock never can. Unlock works at any time, and lets the bone grow from its strokes again.
- A locked bone grows no further and is nobody's rival. No label grows into or through its cells,
  and they're never in doubt. A cell that they wall off from every stroke is unlabeled.
- A lock adds no hand paint, so it doesn't change which label is matched with which true bone. The
  strokes under it still count.
- The brush and the eraser skip locked cells, and a locked bone's own brush paints nothing. A notice
  names the bone. What a stroke skipped stays skipped, even if the lock is then undone in another
  tab or dropped. A stroke that a lock leaves with nothing isn't kept, and changes nothing.
- The tutor never paints a locked cell, or with a locked bone, and says so if that leaves it
  nothing.
- A lock or an unlock is one step for Undo and Redo. Clear removes the locks too.
- A new stroke that goes after another tab's lock obeys it. A lock or an unlock that isn't saved yet
  is dropped if another tab changes the specimen first, and a notice says so. That goes for one
  that's made by Undo, Redo or Clear too.
- After a stroke, a lesson, a removal, a lock, an unlock, Undo or Redo, each volume shows its
  difference from the figure that was shown before. The differences go when Reach or the specimen
  changes, on Clear, on another tab's change to the specimen, and on reload.
- When nothing is in doubt, the advice names the bones that aren't locked, painted or not. If all
  five are, it calls the specimen finished. It still asks for rock first, if there's none.

## Removing a stroke

These must always hold:

- A removal takes out one stroke at most, and the others stay, in their order.
- Undoing a removal brings back exactly what was there.

The rules:

- A click, a tap or Enter on a hand-painted cell, in any view, removes the whole stroke that gave
  the cell its label, whoever made it. Paint that it covered shows again. A cell that's only grown,
  or that's been erased, has no stroke to remove.
- The brush's size doesn't matter. A drag counts where it began, and takes effect when it's let go,
  so whatever drops a stroke that's being made drops a removal too.
- A brief notice gives the stroke's label and slice, or says why nothing was removed. A removal is
  one step for Undo and Redo, and a refusal is none.
- The rules that must always hold for locks come first. So a stroke stays until the bone is unlocked
  if removing it would uncover that bone's paint outside its cells, uncover other paint inside them,
  or leave a piece of the bone with no paint. Any other stroke can go, even a locked bone's own, and
  the bone keeps its cells.
- If another tab changes the specimen before a saved stroke's removal is saved, the stroke stays,
  and a notice says so until it's dismissed. That goes for a removal that's made by Redo too.
  There's no notice if the other tab took out the same stroke.
- If Undo brings a stroke back and another tab changes the specimen before that's saved, the stroke
  stays whole and in its old place, under her later strokes and that tab's new ones. So do those
  that come back when a Clear is undone. One that was made since the last save is still a new
  stroke, unless its removal left nothing to save.
- Such a stroke obeys a lock only if it would now spoil it, by showing as other paint inside the
  bone or as the bone's paint outside it. She's then told, and the other locks take nothing from it.

## How strokes are kept

These must always hold:

- The tutor never replaces hand paint, whichever tab made it.
- If a stroke that she painted, or brought back by Undo, couldn't be saved, another tab's change
  never costs her any of it, unless a lock stops it and she's told.

The rules:

- Each specimen's strokes are a file of their own, `strokes/N`, in the browser's IndexedDB, so the
  device's room is the only limit. A change shows at once and is on disk a moment later. Until
  then, the browser asks before the tab is closed.
- Its locks are in the same file, each as the runs of cells that it has, and a stroke lists any
  cells that it skipped. So an unlock leaves nothing behind, however many there have been.
- If a save fails, a notice says so until one succeeds. The tab keeps those strokes, even if she
  moves to another specimen, and tries again at each change. If another tab has painted on that
  specimen meanwhile, its strokes stay, and the unsaved ones go after them, unless Undo brought
  them back. An unsaved Undo, Clear or removal then takes away only strokes that were never saved.
- If another tab changes the specimen before a lesson is saved, the lesson is dropped, and a notice
  says so until it's dismissed. That goes for one that's made again by Redo too, and for a stroke
  that she took out of an unsaved lesson and brought back. Her own unsaved strokes are kept.
- A stroke that she has just made is a new stroke, even if it's exactly like an earlier one, and is
  unsaved until it has been written.
- A specimen whose strokes can't be read starts empty, and a notice names it when it's opened.
  Before it's saved again, its text is copied to a file under `unread/N/`. The same goes for one
  whose locks can't be read, or don't fit its strokes.
- Earlier pages kept all the specimens in local storage, as `notebook`. That text is never changed.
  A specimen that has no file yet is read from its own part of it, so damage elsewhere doesn't
  matter. If it has no part there, or only the example strokes, a sound one in `notebook.unread` is
  used, which is where those pages put a damaged notebook. Damage that belongs to no one specimen
  gets one notice.
- The example strokes are on specimen 1 only while it has no file and there's no `notebook`.

The limits:

- A killed browser loses only a save that's still under way. In trials by hand, Chromium lost
  nothing when it was killed 5, 1 or 0.3 seconds after a stroke. A private window keeps nothing, and
  a browser may erase a site's data when the disk is nearly full.
- Tabs take turns by a lock, which a browser only gives over https or on localhost. Elsewhere, two
  tabs that save one specimen at the same moment can lose a stroke.
- Reload any tab that still runs an earlier page. What it saves isn't seen on a specimen that this
  page has saved, unless it's the page from just before locks. That one can't read today's files,
  and one stroke there replaces the specimen's work.
- A stroke is known as the tutor's by its path, which repeats its last point. An earlier page's
  lessons mostly lack that, and so count as hand paint when tabs meet.
- Damage that leaves sound strokes and locks, such as a changed column, can't be noticed.
- Undo keeps 200 steps, also after a Clear.
- If the right button goes down before the left is let go, its drag paints.
- A pinch zooms nothing, and its first finger paints.
- On a phone, Show me can move the crosshair while the views are off the screen.
- Erased storage empties an open tab, with no notice.
- An Undo or a Clear that another tab gets ahead of can be dropped with no notice. A dropped unlock
  takes that bone's later strokes with it.
- A very long drag lags.
- A painted bone that scores under 1% is called "not found".
- High-contrast mode hides the labels' dots and the sliders' handles.

## The code

It's all in site/src. Start at separation.stet, which goes from strokes to results.

| For | Files |
|-|-|
| The rules | block, slices, labels, strokes, locks, removal, frontier, growth, ties, advice, report, separation |
| What the claims hold them to | brush_rules, race_rules, report_rules, merge_rules, with the lemmas in proofs/ |
| Making a scan | skeletons, burial, noise, denoise, scan, vector |
| Practice | marking, core, tutor |
| Pictures | section, mesh, render, colors, canvas |
| Saving | work, versions, merging, notebook, keeping, drawer, old_notebook |
| State, each with its controls | bench, brush, growing, differences, viewer, answers, commands |
| Views | app, slice_view, overlay, scrubber, model_view, findings, advice_view, report_view |

It uses Stet's look, data table, undo, dialog, shortcuts, tooltips, toasts and icons. The style
sheet hides the older brief toasts, and relies on the newest being first in the list. It leaves
extra/zoomable, because a drag on a view has to paint and not pan, and extra/panes, because the
views' sizes are tied together so that a cell is the same size in each. Any view can be enlarged
instead.
