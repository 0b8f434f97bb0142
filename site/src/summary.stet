// The summary of the wood: what its shrews are doing, and how the scares have gone.
import icons { Icon }
import extra/data_table
import ./draw/figures { coat_of }
import ./report { Report }
import ./score { Score }
import ./shrew { Temper }
import ./standing { Standing }
import ./tally { Tally }

// In a small window it's folded while a shrew is being watched, until it's opened.
pub view Summary(report: Report, shows_records: Bool) {
  var shows_all = false
  var is_open = false

  fn show(all: Bool) { (@shows_all, @is_open) = (all, report.watched is not none) }

  <section class="panel summary" class.open={@is_open} aria-label="The wood">
    <h1>"Keeping the Runways Clear"</h1>
    <p class="census">
      "{report.shrews.with_commas()} elephant shrews · {report.sweeping} sweeping · {report.eating} eating"
    </p>
    <header>
      <div class="segmented switch" role="group" aria-label="Scares">
        <button aria-pressed={not @shows_all} on.click={show(false)}>"Last scare"</button>
        <button aria-pressed={@shows_all} on.click={show(true)}>"All scares"</button>
      </div>
      <button
        class="ghost icon small fold"
        aria-label="Summary"
        aria-expanded={@is_open}
        on.click={@is_open = not @is_open}
      >
        <Icon name={icons.chevron_down}/>
      </button>
    </header>
    <div class="scores">
      if @shows_all {
        <AllScares standings={report.standings}/>
      } else if report.tally.total().runs() > 0 {
        <Scare tally={report.tally}/>
      } else {
        <p class="no-runs">"No runs to count yet."</p>
      }
      <ul class="legend coats" aria-label="Coats">
        for temper in Temper.all.reversed() { <Coat temper={temper}/> }
      </ul>
      if shows_records {
        <ul class="legend tints" aria-label="Records">
          <li><span class="more-clean"></span>"More clean"</li>
          <li><span class="as-many"></span>"As many"</li>
          <li><span class="more-tripped"></span>"More tripped"</li>
        </ul>
      }
    </div>
  </section>
}

view Coat(temper: Temper) {
  coat = coat_of(temper)

  <li>
    <span style.background-color="rgb({coat >> 16} {(coat >> 8) & 255} {coat & 255})"></span>
    <span class="temper">{temper.name}</span>
  </li>
}

view AllScares(standings: List<Standing>) {
  live columns = [
    data_table.column("temper", "Temper", sortable: false),
    data_table.column("score.clean", "Ran clean", sortable: false),
    data_table.column("sweeping", "Sweeping", sortable: false, numeric: true),
    data_table.column("belly", "Belly", sortable: false, numeric: true),
  ]

  live table = data_table.table(standings, standing => standing.temper.name, @columns)

  <data_table.Table table={@table} label="All scares, by temper" cards={false} class="standings">
    view cell(standing, field) {
      match field {
        "temper" => <span class="temper">{standing.temper.name}</span>
        "score.clean" => <Runs score={standing.score}/>
        "sweeping" => "{standing.sweeping}%"
        else => "{standing.belly}%"
      }
    }
  </data_table.Table>
}

view Scare(tally: Tally) {
  <div class="scare">
    <h2>
      "Last scare: "
      <span class="clean">"{tally.total().clean} ran clean"</span>
      ", "
      <span class="tripped">"{tally.total().tripped} tripped"</span>
    </h2>
    <ul>
      for temper in Temper.all.reversed() {
        <li><span class="temper">{temper.name}</span><Runs score={tally.of(temper)}/></li>
      }
    </ul>
  </div>
}

view Runs(score: Score) {
  <span class="runs">
    <span class="bar">
      <span class="clean" style.flex-grow="{score.clean}"></span>
      <span class="tripped" style.flex-grow="{score.tripped}"></span>
    </span>
    <span class="figure">"{score.clean} of {score.runs()}"</span>
  </span>
}
