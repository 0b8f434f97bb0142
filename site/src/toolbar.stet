// The tools along the bottom of the window.
import icons { Icon }
import ./commands
import ./controls { Mode }

fn icon_of(mode: Mode) -> icons.Drawing {
  match mode {
    :shake => icons.leaf
    :hawk => icons.bird
    :look => icons.search
  }
}

pub view Toolbar() {
  <footer class="toolbar">
    <p class="hint">{controls.mode.hint}</p>
    <div class="panel row">
      <div class="segmented" role="group" aria-label="Tool">
        for mode in Mode.all {
          <button aria-pressed={controls.mode == mode} on.click={controls.choose(mode)}>
            <Icon name={icon_of(mode)}/><span>{mode.label}</span>
          </button>
        }
      </div>
      <button
        class="ghost records"
        data-tip="Show records"
        aria-pressed={commands.shows_records}
        on.click={commands.run(:records)}
      >
        <Icon name={icons.map}/><span>"Show records"</span>
      </button>
      <Toggle
        label="Pause"
        icon={icons.pause}
        is_on={commands.is_paused}
        on.flip={commands.run(:pause)}
      />
      <Toggle
        label="Hurry"
        icon={icons.fast_forward}
        is_on={commands.is_hurried}
        on.flip={commands.run(:hurry)}
      />
      <button class="ghost icon" aria-label="Help" data-tip="Help" on.click={commands.run(:help)}>
        <Icon name={icons.circle_question_mark}/>
      </button>
    </div>
  </footer>
}

view Toggle(label: Str, icon: icons.Drawing, is_on: Bool, on.flip) {
  <button
    class="ghost icon"
    aria-label={label}
    data-tip={label}
    aria-pressed={is_on}
    on.click={on.flip()}
  >
    <Icon name={icon}/>
  </button>
}
