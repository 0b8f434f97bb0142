// The words around the picture: what the wood is doing, how the scares have gone, and the life of
// the shrew that's being watched.
import icons { Icon }
import extra/data_table
import ./portrait { Portrait }
import ./report { Report }
import ./shrew { Temper }
import ./standing { Standing }
import ./tally { Score, Tally }

pub view Summary(report: Report) {
  var shows_all = false

  <section class="panel summary" aria-label="The wood">
    <h1>"Keeping the Runways Clear"</h1>
    <p class="census">
      "{report.shrews.with_commas()} elephant shrews · {report.sweeping} sweeping · {report.eating} eating"
    </p>
    <div class="segmented switch" role="group" aria-label="Scares">
      <button aria-pressed={not @shows_all} on.click={@shows_all = false}>"Last scare"</button>
      <button aria-pressed={@shows_all} on.click={@shows_all = true}>"All scares"</button>
    </div>
    if @shows_all {
      <AllScares standings={report.standings}/>
    } else if report.tally.total().runs() > 0 {
      <Scare tally={report.tally}/>
    } else {
      <p class="no-runs">"No runs to count yet."</p>
    }
  </section>
}

view AllScares(standings: List<Standing>) {
  live columns = [
    data_table.column("temper", "Temper", sortable: false),
    data_table.column("clean", "Ran clean", sortable: false),
    data_table.column("sweeping", "Sweeping", sortable: false, numeric: true),
    data_table.column("belly", "Belly", sortable: false, numeric: true),
  ]

  live table = data_table.table(standings, standing => standing.temper.name, @columns)

  <data_table.Table table={@table} label="All scares, by temper" cards={false} class="standings">
    view cell(standing, field) {
      match field {
        "temper" => <span class="temper">{standing.temper.name}</span>
        "clean" => <Runs
          score={Score { clean: standing.clean, tripped: standing.runs - standing.clean }}
        />
        "sweeping" => "{standing.sweeping}%"
        else => "{standing.belly}%"
      }
    }
  </data_table.Table>
}

view Scare(tally: Tally) {
  <div class="scare">
    <h2>
      "Last scare: "
      <span class="clean">"{tally.total().clean} ran clean"</span>
      ", "
      <span class="tripped">"{tally.total().tripped} tripped"</span>
    </h2>
    <ul>
      for temper in Temper.all.reversed() {
        <li><span class="temper">{temper.name}</span><Runs score={tally.of(temper)}/></li>
      }
    </ul>
  </div>
}

view Runs(score: Score) {
  <span class="runs">
    <span class="bar">
      <span class="clean" style.flex-grow="{score.clean}"></span>
      <span class="tripped" style.flex-grow="{score.tripped}"></span>
    </span>
    <span class="figure">"{score.clean} of {score.runs()}"</span>
  </span>
}

pub view Card(portrait: Portrait, on.close) {
  <section class="panel watched" aria-label="The watched shrew">
    <header>
      <h2>"{portrait.name}, the {portrait.temper.name} one"</h2>
      <button class="ghost icon small" aria-label="Stop watching" on.click={on.close()}>
        <Icon name={icons.x}/>
      </button>
    </header>
    <p class="doing">{portrait.doing}</p>
    <Gauge label="Belly" percent={portrait.fullness}/>
    <Gauge label="Wariness" percent={portrait.wariness}/>
    <p class="paths">
      "It keeps {portrait.stretches.with_noun("stretch", "stretches")}. {portrait.news}"
    </p>
    <p class="key">
      <span class="clean">"The blue line"</span>" is the way that it would run now."
    </p>
  </section>
}

view Gauge(label: Str, percent: Int) {
  <div class="gauge">
    <span>{label}</span>
    <span class="bar" role="meter" aria-label={label} aria-valuenow={percent}>
      <span style.flex-grow="{F64(percent) / 100}"></span>
    </span>
  </div>
}
