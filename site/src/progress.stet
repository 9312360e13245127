// How far an estate has got, in words and as a row of steps.
import icons { Icon }
import ../../share/stage { Stage }

const step_names: List<Text> = ["List belongings", "Spread points", "Divide and hand over"]

table position(stage: Stage) -> Int {
  :preparing  => 0
  :wishing(_) => 1
  :divided(_) => 2
}

pub view Steps(stage: Stage) {
  <ol class="steps" aria-label="Progress">
    for at, name in step_names key at {
      <li aria-current={if at == position(stage) { "step" }} class.done={at < position(stage)}>
        <span class="mark">
          if at < position(stage) { <Icon name={icons.check}/> } else { "{at + 1}" }
        </span>
        <span class="name">{name}</span>
      </li>
    }
  </ol>
}

pub view StageBadge(stage: Stage) {
  match stage {
    :preparing => <span class="badge">"Being prepared"</span>
    :wishing(_) => <span class="badge warning">"Wishes are open"</span>
    :divided(_) => <span class="badge success">"Divided"</span>
  }
}
