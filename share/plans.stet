// A list of steps, and the bench that it leads to.
import ./bench { Bench, Refusal, Step }
import ./plan_spec { leads_to }

// `left` is the tests that are still pending after the steps.
pub data Plan { steps: List<Step>, left: List<Size> }

pub fn Plan.is_complete(self) -> Bool { @left.is_empty() }

pub fn after_all(bench: Bench, steps: [Step]) -> Bench fails Refusal {
  claim if succeeds { leads_to(bench, steps, result) }

  var current = copy bench
  for step in steps { current = current.after_safe(step) }

  current
}

pub fn after_planned(bench: Bench, steps: [Step]) -> Bench {
  claim leads_to(bench, steps, result)

  after_all(bench, steps) catch _ { panic("a plan's steps are all safe") }
}
