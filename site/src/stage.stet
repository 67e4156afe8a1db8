// Where a campaign has got to.
import icons { Icon }
import ../../src/state { Stage }

const step_names: List<Text> = ["Lend", "Count", "Hand over"]

fn steps_done(stage: Stage, is_settled: Bool) -> Int {
  match stage {
    :lending => 0
    :counting(_) => 1
    :closed => if is_settled { 3 } else { 2 }
  }
}

pub view StageSteps(stage: Stage, is_settled: Bool) {
  live done = steps_done(stage, is_settled)

  <ol class="steps" aria-label="Stages">
    for i, name in step_names key i {
      <li class.done={i < @done} aria-current={if i == @done { "step" }}>
        <span class="mark" aria-hidden="true">
          if i < @done { <Icon name={icons.check}/> } else { "{i + 1}" }
        </span>
        <span class="step-name">{name}</span>
      </li>
    }
  </ol>
}

pub view StageBadge(stage: Stage, is_settled: Bool) {
  match stage {
    :lending => <span class="badge primary">"Lending"</span>
    :counting(_) => <span class="badge warning">"Counting"</span>
    :closed if is_settled => <span class="badge">"Settled"</span>
    :closed => <span class="badge hue-1">"Handing over"</span>
  }
}
