// How a standing and a verdict look everywhere. Each has an icon, so that color isn't the only
// sign.
import icons { Icon }
import ../../share/marks { Verdict }
import ../../share/stage { Stage }
import ../../share/tally { Standing }

pub view StandingBadge(standing: Standing, children: view()) {
  <span
    class="badge standing standing-{standing.name}"
    class.success={standing is :passed}
    class.warning={standing is :disputed}
    class.danger={standing is :failed}
  >
    match standing {
      :untested => <Icon name={icons.circle_dashed}/>
      :disputed => <Icon name={icons.scale}/>
      :passed => <Icon name={icons.check}/>
      :failed => <Icon name={icons.x}/>
    }
    children()
  </span>
}

pub view VerdictText(verdict: Verdict, children: view()) {
  <span class="verdict {verdict.tone}">
    <Icon name={if verdict is :passed { icons.check } else { icons.x }}/>children()
  </span>
}

pub view StageBadge(current: Stage?, is_interviewing: Bool) {
  <span class="badge stage {current?.tone else ""}">{stage_label(current, is_interviewing)}</span>
}

// `current` is none while it's sealed, and then only the end of the interviews is known.
pub fn stage_label(current: Stage?, is_interviewing: Bool) -> Text {
  current?.label else if is_interviewing { Stage.interviewing.label } else { "Interviews ended" }
}
