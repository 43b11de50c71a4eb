// Shows how the work compares with what's really in the block.
import icons { Icon }
import ./bench
import ./colors { Swatch }
import ./core { core_of }
import ./growing
import ./labels { Label }
import ./marking { Naming, Score, pass_mark }
import ./scan { Scan, shape }
import ./viewer

var is_checking = false

// A new specimen's answers are a secret again.
task hide_answers {
  restart on bench.specimen

  @is_checking = false
}

live naming = if @is_checking and bench.scan is some(scan) and growing.separation is some(latest) {
  some(Naming.of(scan.truth, latest.growth.painted))
} else {
  none
}

// An unlabeled cell isn't a mistake, and none are shown until she asks.
pub fn is_mistake(cell: Size, label: Label) -> Bool {
  label != :unlabeled
    and @naming is some(names)
    and bench.scan is some(scan)
    and names.label_for(scan.truth[cell]) != label
}

action toggle_answers() {
  restart if running

  @is_checking = not @is_checking
  if not @is_checking { return }
  await next_draw()
  Window.scroll_into_view("scores")
}

pub view Answers() {
  <section class="answers" aria-label="Answers">
    <div class="row">
      <button aria-expanded={@is_checking} on.click={toggle_answers()}>
        <Icon name={icons.scan_search}/>
        if @is_checking { "Hide the answers" } else { "Check my work" }
      </button>
      if @is_checking {
        <span class="name muted">
          <span class="key-mistakes"></span>"White marks the wrong cells"
        </span>
      }
    </div>
    if @naming is some(names) and bench.scan is some(scan) and growing.separation is some(latest) {
      <ScoreList scan={scan} scores={marking.scores(names, scan.truth, latest.growth.labels)}/>
    }
  </section>
}

fn show(scan: Scan, bone: Label) {
  viewer.look_at(core_of(shape, scan.truth, bone) else panic("every scan has all five bones"))
}

view ScoreList(scan: Scan, scores: List<Score>) {
  live freed = scores.count(score => score.is_freed())

  <p class="verdict" class.success={@freed == scores.size}>
    "It's {scan.find}. "
    if @freed == scores.size {
      "You've freed every bone!"
    } else {
      "Bones that match {pass_mark}% or better: {@freed} of {scores.size}."
    }
  </p>
  <ul id="scores" class="scores">
    for i, score in scores {
      <li>
        <span class="name">
          <Swatch label={if score.percent > 0 { score.given } else { :unlabeled }}/>
          {scan.bone_names[i]}
        </span>
        if score.percent > 0 {
          <span class="muted">{score.given.title}</span>
          <meter
            aria-label="Match"
            max="100"
            low={pass_mark}
            high={pass_mark}
            optimum="100"
            value={score.percent}
          ></meter>
          <span class="percent">"{score.percent}%"</span>
        } else {
          <span class="muted">"not found"</span>
          <button
            class="link"
            aria-label="Show me the {scan.bone_names[i]}"
            on.click={show(scan, score.real)}
          >
            "Show me"
          </button>
        }
      </li>
    }
  </ul>
}
