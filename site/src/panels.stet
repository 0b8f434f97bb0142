// The words around the picture: what the wood is doing, how the last scare went, and the life of
// the shrew that's being watched.
import icons { Icon }
import ./portrait { Portrait }
import ./report { Report }
import ./shrew { Temper }
import ./tally { Score, Tally }

pub view Summary(report: Report) {
  <section class="panel summary" aria-label="The wood">
    <h1>"Keeping the Runways Clear"</h1>
    <p class="census">
      "{report.shrews.with_commas()} elephant shrews · {report.sweeping} sweeping · {report.eating} eating"
    </p>
    if report.tally.total().runs() > 0 { <Scare tally={report.tally}/> }
  </section>
}

view Scare(tally: Tally) {
  <div class="scare">
    <h2>
      "Last scare: "
      <span class="clean">"{tally.total().clean} ran clean"</span>
      ", "
      <span class="tripped">"{tally.total().tripped} tripped"</span>
    </h2>
    <ul>
      for temper in Temper.all.reversed() { <ScoreBar temper={temper} score={tally.of(temper)}/> }
    </ul>
  </div>
}

view ScoreBar(temper: Temper, score: Score) {
  <li>
    <span class="temper">{temper.name}</span>
    <span class="bar">
      <span class="clean" style.flex-grow="{score.clean}"></span>
      <span class="tripped" style.flex-grow="{score.tripped}"></span>
    </span>
    <span class="figure">"{score.clean} of {score.runs()}"</span>
  </li>
}

pub view Card(portrait: Portrait, on.close) {
  <section class="panel watched" aria-label="The watched shrew">
    <header>
      <h2>"{portrait.name}, the {portrait.temper.name} one"</h2>
      <button class="ghost icon small" aria-label="Stop watching" on.click={on.close()}>
        <Icon name={icons.x}/>
      </button>
    </header>
    <p class="doing">{portrait.doing}</p>
    <Gauge label="Belly" percent={portrait.fullness}/>
    <Gauge label="Wariness" percent={portrait.wariness}/>
    <p class="paths">
      "It keeps {portrait.stretches.with_noun("stretch", "stretches")}. {portrait.news}"
    </p>
    <p class="key">
      <span class="clean">"The blue line"</span>" is the way that it would run now."
    </p>
  </section>
}

view Gauge(label: Str, percent: Int) {
  <div class="gauge">
    <span>{label}</span>
    <span class="bar" role="meter" aria-label={label} aria-valuenow={percent}>
      <span style.flex-grow="{F64(percent) / 100}"></span>
    </span>
  </div>
}
