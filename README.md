# Fossil Slice Separator

A practice bench for separating fossil bone from rock in a CT scan. Brush a few strokes onto a
slice, and the page grows them through the whole block, slowing at changes in brightness. It shows
where two labels nearly tied, recommends the next slice to paint, and reports each bone's volume,
fragments and contacts. The scans are generated, and the animals are invented.

It's written in Stet, whose pages are experimental. It has only been tried in Chromium.

    stet run --watch    # serves it at http://127.0.0.1:8080
    stet test           # needs Node 22.15 or later, and Chromium
    stet prove
    stet release        # writes the site to site/dist

## Using it

1. Pick **Rock** or one of the five **bones**, and drag on any of the three views. Scroll, or use the
   slider under a view, to change its slice. Drag with the right button to move the crosshair.
2. Pink hatching marks the near ties. **Go to that slice** takes you to the slice with the most
   doubt, and **Paint it for me** has a tutor paint it.
3. Turn the model to see the bones without their rock. **Check my work** names them, scores each
   one against what's really there, and whitens the cells that are wrong.

Press `?` for the keys. The strokes on each of the 999 specimens are kept in the browser.

## The rules, and how they're checked

These are proved, for a block of any shape and any strokes, of every call that returns.

- **A hand-painted cell keeps its label.** It has the label of the last stroke that covered it, and
  growth never changes that. Which cells a drag of the brush covers is only tested.
- **Every grown region connects to a stroke of the same label.** From any labeled cell, a chain of
  touching cells with that label leads to one that was painted with it.
- **The counts add up.** Each label's count is the number of cells that have it, and with the
  unlabeled ones they total the block's size, in whatever order the strokes were made.
- **Order matters only where strokes disagree.** Reordering them can't change a cell's paint unless
  two of them gave it different labels. That the grown labels and the report are then the same too
  is only tested.
- **Growth reaches everywhere.** At full reach, one painted cell is enough to label every cell.
- **No slice has more doubtful cells than the recommended one.** The counting and the choice are
  proved. Finding the doubtful cells is only tested.

The rest is only tested.

- Which label wins a cell, the near ties, the fragments and the contacts are compared with slow,
  plain versions on small generated blocks.
- The tutor's strokes are right and spare yours. On one specimen of each kind, its painting a dozen
  recommended slices frees every bone.
- Page tests paint, undo, reload, interrupt gestures and use two tabs at once, and read back the
  figures and the pictures. No proof covers what's drawn. For about a second after a change, the
  views still show some of the earlier labels while the new ones grow in.

## What the brief left open

- A cell is a cubic millimeter. Cells touch by their faces, and not by their edges or corners.
- A step between two cells takes 1 + 20 × (their change in brightness)², up to 2,000, on a copy of
  the scan with its grain smoothed away. The first label to arrive wins a cell. A dead heat goes to
  rock, and then to the lowest-numbered bone.
- A cell is nearly tied if another label could reach it, without crossing paint, in 1.5 times the
  winner's time. It's in doubt if it's nearly tied or unlabeled. Cells are unlabeled when nothing
  is painted, or when **Reach** holds the growth back. Reach doesn't hold a rival back, so a cell
  that has a label is nearly tied at every reach or at none.
- Painting or erasing by hand replaces earlier paint. The tutor never does.
- You number the bones as you like, and checking matches each with the true bone that you painted it
  on. The score is their Dice overlap, and a bone is freed at 85%.
- Undo forgets its steps on a reload, on another specimen, or when another tab paints.

## The code

It's all in site/src. Start at separation.stet, which goes from strokes to results.

| For | Files |
|-|-|
| The rules | block, slices, labels, strokes, frontier, growth and proofs/growth, ties, advice, report, separation |
| Making a scan | skeletons, burial, noise, denoise, scan, vector |
| Practice | marking, tutor |
| Pictures | section, mesh, render, colors, canvas |
| State, each with its controls | bench, notebook, brush, growing, viewer, answers, commands |
| Views | app, slice_view, overlay, scrubber, model_view, findings, advice_view, report_view |

It uses Stet's look, data table, undo, dialog, shortcuts, tooltips, toasts and icons. It leaves
extra/zoomable, because a drag on a view has to paint and not pan, and extra/panes, because the
views' sizes are tied together so that a cell is the same size in each. Any view can be enlarged
instead.
