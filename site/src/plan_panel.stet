// The planner's suggested order for what's left to do.
import icons { Icon }
import ../../share/bench { Bench, Step }
import ../../share/lengths { mm }
import ../../share/pieces { letter, Saw }
import ../../share/planner
import ../../share/plans { Plan }
import ../../share/wording
import ../../src/cases { CaseFile }
import ./dialogs { Job }

pub view PlanPanel(file: CaseFile, on.start: Job) {
  live bench = file.bench
  live saw = file.details.saw
  live plan = planner.thrifty_plan(@bench, @saw)

  <aside class="card stack plan">
    <header>
      <h2>"Suggested order"</h2>
      if file.side is :lab and @plan.steps.first() is some(first) {
        <button class="small" on.click={on.start(job_for(first))}>"Start step 1…"</button>
      }
    </header>
    if @bench.pending().is_empty() {
      <p class="muted">"No test is pending, so there's nothing to plan."</p>
      if file.side is :lab and file.conclusion is none and not @bench.is_new() {
        <button on.click={on.start(:close)}>"Close the case"</button>
      }
    } else if @plan.is_complete() {
      <p class="alert success">
        <Icon name={icons.circle_check}/>"Every pending test can be done."
      </p>
    } else {
      <p class="alert warning">
        <Icon name={icons.triangle_alert}/>
        {why_incomplete(@bench, @saw, @plan)}
      </p>
    }
    if not @plan.steps.is_empty() {
      <ol>
        for i, line in describe(@bench, @plan) key i {
          <li class.is-cut={line.is_cut}>
            <div>
              <span>{line.action}</span>
              <small>{line.detail}</small>
            </div>
          </li>
        }
      </ol>
    }
    <small class="muted">
      "Each cut is taken to waste {mm(@saw.waste)}"
      if not @saw.destroys.is_empty() { " and destroy {wording.kinds(@saw.destroys)}" }
      "."
    </small>
  </aside>
}

fn job_for(step: Step) -> Job {
  match step {
    :cut(cut) => :cut(cut)
    :run(run) => :run(run)
  }
}

fn why_incomplete(bench: Bench, saw: Saw, plan: Plan) -> Text {
  problem = "The planner found no way to do every test. It only suggests steps that cost no other test a piece and spare the fracture face where they can, which leaves {wording.test_names(bench, plan.left)}."
  match planner.fewest_to_go(bench, saw) {
    none => "{problem} There may still be a way, since it can't try them all when more than {planner.most_competing(bench)} tests compete."
    some(1) => {
      choice = wording.test_names(bench, planner.sacrifices(bench, saw), joiner: "or")
      "{problem} At the fewest, 1 test has to go. The rest would fit if the client gave up {choice}."
    }
    some(count) => "{problem} At the fewest, {count} tests have to go."
  }
}

data PlanLine { action: Text, detail: Text, is_cut: Bool }

// Later steps name pieces that don't exist yet, so each is described on the bench that it leaves.
fn describe(bench: Bench, plan: Plan) -> List<PlanLine> {
  var lines = List<PlanLine>(), current = copy bench
  for step in plan.steps {
    current = current.after(step) catch _ { panic("a plan's steps can all be taken") }
    lines.push(match step {
      :cut(cut) => PlanLine {
        action: "Cut piece {letter(cut.piece)}",
        detail: "into {wording.parts(current, cut.piece)}",
        is_cut: true,
      }
      :run(run) => PlanLine {
        action: wording.test_name(current, run.test),
        detail: "on piece {letter(run.piece)}",
        is_cut: false,
      }
    })
  }

  lines
}
