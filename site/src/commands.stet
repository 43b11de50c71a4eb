// The keyboard's shortcuts, and the help that lists them.
import icons { Icon }
import widgets/dialog { Dialog }
import widgets/shortcuts { Command, Keys }
import ./bench
import ./brush { Tool }
import ./labels
import ./overlay
import ./viewer

type Action =
  | pick(Tool)
  | resize(Int)
  | follow_advice
  | toggle_labels
  | toggle_ties
  | cancel
  | undo
  | redo
  | help

fn command(id: Action, label: Str, keys: Keys) -> Command<Action> { Command { id, label, keys } }

const commands = List.filled_by(
  5,
  i => command(:pick(:paint(labels.bones[i])), labels.bones[i].title, "{i + 1}"),
)
  + [
    command(:pick(:paint(:rock)), "Rock", "r"),
    command(:pick(:paint(:unlabeled)), "Eraser", "e"),
    command(:pick(:remove), "Remove a stroke", "x"),
    command(:pick(:look), "Move the crosshair", "m"),
    command(:resize(-1), "Smaller brush", "["),
    command(:resize(1), "Larger brush", "]"),
    command(:follow_advice, "Go to the next slice to paint", "n"),
    command(:toggle_labels, "Show or hide grown labels", "g"),
    command(:toggle_ties, "Show or hide near ties", "t"),
    command(:cancel, "Drop the stroke being made", "escape"),
    command(:undo, "Undo", "mod+z"),
    command(:redo, "Redo", "mod+shift+z"),
    command(:help, "This help", "?"),
  ]

var listener = shortcuts.Listener()
var shows_help = false

pub fn press(key: KeyEvent) {
  action = @listener.press(key, commands) else return
  match action {
    :pick(tool) => brush.pick(tool)
    :resize(change) => brush.resize(change)
    :follow_advice => follow_advice()
    :toggle_labels => viewer.toggle_labels()
    :toggle_ties => viewer.toggle_ties()
    :cancel => brush.cancel()
    :undo => brush.undo()
    :redo => bench.redo()
    :help => @shows_help = true
  }
}

// The view that had the focus may have been hidden to make way.
fn follow_advice() {
  viewer.follow_advice()
  if viewer.enlarged is some(:slices(plane)) { overlay.focus(plane) }
}

pub view Help() {
  <button class="ghost icon" aria-label="Help" data-tip="Help" on.click={@shows_help = true}>
    <Icon name={icons.circle_question_mark}/>
  </button>
  if @shows_help {
    <Dialog class="help" aria-label="How it works" on.close={@shows_help = false}>
      <div>
        <h2>"How it works"</h2>
        <p>
          "Each stroke spreads in every direction, quickly through even ground and slowly across a change in brightness. A cell goes to the label that gets there first, and a cell that you painted always keeps your label."
        </p>
        <p>
          "Pink hatching marks a near tie, where a second label needed at most half as long again. The chart under each view shows which slices have the most cells in doubt. Watch for faded bone, cracks, and pebbles that only look like bone."
        </p>
        <p>
          "The advice goes by doubt alone, so it can miss a bone that rock wins clearly. Check my work lists any bone that's not found, and Show me takes you to it."
        </p>
        <p>
          "Every stroke regrows the whole block, so press Lock in the report when a bone is done. It then keeps just the cells that it has, at any Reach. Nothing grows through them, and the brush, the eraser and the tutor skip them. A locked bone has a padlock by its name, and dots and a thicker line on the slices. Unlock lets it grow again. The figure under a volume is how much your last step changed it."
        </p>
        <p>
          "If a stroke did harm, pick Remove a stroke and click or tap its paint, in any view. The whole stroke goes, paint that it covered shows again, and your other strokes stay. Undo brings it back. A stroke that a locked bone needs stays until you unlock the bone."
        </p>
        <p>
          "Scroll over a view to step through its slices, and drag with the right button or Shift to move the crosshair. Click the model to jump to that place."
        </p>
        <p>
          "With a view in focus, the arrows move the crosshair, Enter paints or removes there, and Page Up and Page Down change the slice."
        </p>
        <button class="primary" on.click={@shows_help = false}>"Back to the block"</button>
      </div>
      <shortcuts.Sheet commands={commands}/>
    </Dialog>
  }
}
