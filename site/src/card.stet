// The card that tells of the shrew that's being watched.
import icons { Icon }
import ./portrait { Portrait }
import ./upkeep { Verdict }

// A small window has room for only one of these at a time.
table Part | label: Str {
  now      | "Now"
  books    | "Books"
  paths    | "Paths"
}

pub view Card(portrait: Portrait, on.offer, on.close) {
  var shown = Part.now

  <section class="panel watched" aria-label="The watched shrew">
    <header>
      <h2>"{portrait.name}, the {portrait.temper.name} one"</h2>
      <div class="segmented switch" role="group" aria-label="Part of the card">
        for part in Part.all {
          <button aria-pressed={@shown == part} on.click={@shown = part}>{part.label}</button>
        }
      </div>
      <button class="ghost icon small" aria-label="Stop watching" on.click={on.close()}>
        <Icon name={icons.x}/>
      </button>
    </header>
    <div class="part" class.shown={@shown == :now}>
      <div class="pair">
        <p class="doing">{portrait.doing}</p>
        if portrait.ants_left > 0 { <p class="ants">"Ants left: {portrait.ants_left}"</p> }
      </div>
      <div class="pair">
        <div>
          <Gauge label="Belly" percent={portrait.fullness}/>
          <Gauge label="Wariness" percent={portrait.wariness}/>
        </div>
        <button class="primary small" on.click={on.offer()}>"Offer ants"</button>
      </div>
    </div>
    <div class="part" class.shown={@shown == :books}>
      <dl class="shares" aria-label="How it has spent its time">
        for (heading, share) in portrait.shares key heading {
          <div><dt>{heading.label}</dt><dd>"{share}%"</dd></div>
        }
      </dl>
      <p class="record">"Runs: {portrait.score.clean} clean of {portrait.score.runs()}"</p>
    </div>
    <div class="part" class.shown={@shown == :paths}>
      <p class="paths">
        "It keeps {portrait.stretches.with_noun("stretch", "stretches")}. {portrait.news}"
      </p>
      <dl class="verdicts" aria-label="Its verdicts on them">
        for (verdict, count) in portrait.verdicts key verdict {
          <div><dt><Sign verdict={verdict}/>{verdict.label}</dt><dd>"{count}"</dd></div>
        }
      </dl>
    </div>
    if portrait.has_way_out {
      <p class="key">
        <span class="clean">"The blue line"</span>" is the way that it would run now."
      </p>
    }
  </section>
}

// The shapes are those of draw/verges.stet.
pub view Sign(verdict: Verdict) {
  <svg class="sign {verdict.name}" viewBox="-8 -8 16 16" aria-hidden="true">
    match verdict {
      :on_trial => <circle r="5.3"/>
      :needed => <polygon points="0,-4.2 4.2,0 0,4.2 -4.2,0"/>
      :too_costly => <path d="M-3.8-3.8L3.8 3.8M-3.8 3.8L3.8-3.8" stroke-linecap="round"/>
      :worth_it => <path d="M-5.3 0H5.3" stroke-linecap="round"/>
    }
  </svg>
}

view Gauge(label: Str, percent: Int) {
  <div class="gauge">
    <span>{label}</span>
    <span class="bar" role="meter" aria-label={label} aria-valuenow={percent}>
      <span style.flex-grow="{F64(percent) / 100}"></span>
    </span>
  </div>
}
