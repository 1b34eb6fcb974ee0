// Tells the analyst what a step would lead to, before she records it.
import icons { Icon }
import ../../share/bench { Step }
import ../../share/plan_spec { is_plan }
import ../../share/planner
import ../../share/wording
import ../../src/cases { CaseFile }

pub view Outlook(file: CaseFile, step: Step) {
  live has_plan = planner.plan(file.bench, file.details.saw).is_complete()
  live refusal = file.bench.refusal(step)

  // A search that fails is the slow kind, so it isn't repeated at each keystroke for nothing.
  live left = if @has_plan { left_after(file, step) } else { [] }

  <div class="outlook" role="status">
    if @refusal is some(reason) {
      <p class="alert danger">
        <Icon name={icons.octagon_x}/>{wording.explain(file.bench, reason)}
      </p>
    } else if @has_plan and @left.is_empty() {
      <p class="alert success">
        <Icon name={icons.circle_check}/>
        "Safe, and every test can still be done afterward."
      </p>
    } else if @has_plan {
      <p class="alert warning">
        <Icon name={icons.triangle_alert}/>
        "This is allowed, but the planner then finds no way to do {wording.test_names(file.bench, @left)}. The suggested order gets them all done."
      </p>
    } else {
      <Cost file={file} step={step}/>
    }
  </div>
}

// What a safe step would cost a case that has no complete plan.
view Cost(file: CaseFile, step: Step) {
  live before = planner.fewest_to_go(file.bench, file.details.saw)
  live after = if @before is none { none } else { fewest_after(file, step) }

  match (@before, @after) {
    (some(was), some(now)) if now > was => <p class="alert warning">
      <Icon name={icons.triangle_alert}/>
      "This is allowed, but the number of tests that have to go would rise from {was} to {now}."
    </p>
    (some(_), some(_)) => <p class="alert">
      <Icon name={icons.circle_check}/>"Safe: every pending test keeps a suitable piece."
    </p>
    else => <p class="alert warning">
      <Icon name={icons.triangle_alert}/>
      "This is allowed, but its cost isn't known. Too many tests compete for the planner to be sure whether one more would have to go."
    </p>
  }
}

fn fewest_after(file: CaseFile, step: Step) -> Size? {
  claim if result is some(count) {
    file.bench.after_safe(step) returns next and planner.is_enough(next, file.details.saw, count)
  }

  next = file.bench.after_safe(step) catch _ { return none }
  planner.fewest_to_go(next, file.details.saw)
}

// The tests that the best plan after this step leaves undone.
fn left_after(file: CaseFile, step: Step) -> List<Size> {
  claim if file.bench.after_safe(step) returns next {
    any steps: List<Step> { is_plan(next, file.details.saw, steps, result) }
  }

  next = file.bench.after_safe(step) catch _ { return [] }
  copy planner.plan(next, file.details.saw).left
}
