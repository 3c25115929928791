// How a standing and a verdict look everywhere. Each has an icon, so that color isn't the only
// sign.
import icons { Icon }
import ../../share/marks { Verdict }
import ../../share/stage { Stage }
import ../../share/tally { Standing }

pub view StandingBadge(standing: Standing, children: view()) {
  <span
    class="badge standing standing-{standing.name}"
    class.success={standing is :passed}
    class.warning={standing is :disputed}
    class.danger={standing is :failed}
  >
    match standing {
      :untested => <Icon name={icons.circle_dashed}/>
      :disputed => <Icon name={icons.scale}/>
      :passed => <Icon name={icons.check}/>
      :failed => <Icon name={icons.x}/>
    }
    children()
  </span>
}

pub view VerdictText(verdict: Verdict, children: view()) {
  <span class="verdict {verdict.tone}">
    <Icon name={if verdict is :passed { icons.check } else { icons.x }}/>children()
  </span>
}

// `current` is none while it's sealed, and then only the end of the interviews is known.
pub view StageBadge(current: Stage?, is_interviewing: Bool) {
  known = if is_interviewing { some(Stage.interviewing) } else { current }

  if known is some(it) {
    <span class="badge stage {it.tone}">{it.label}</span>
  } else {
    <span class="badge stage">"Interviews ended"</span>
  }
}
