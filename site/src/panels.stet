// The words around the picture: what the wood is doing, and how the last scare went.
import ./report { Report }
import ./shrew { Temper }
import ./tally { Score, Tally }

pub view Summary(report: Report) {
  <section class="panel summary" aria-label="The wood">
    <h1>"Keeping the Runways Clear"</h1>
    <p class="census">
      "{report.shrews.with_commas()} elephant shrews · {report.sweeping} sweeping · {report.eating} eating"
    </p>
    if report.tally.total().runs() > 0 { <Scare tally={report.tally}/> }
  </section>
}

view Scare(tally: Tally) {
  <div class="scare">
    <h2>
      "Last scare: "
      <span class="clean">"{tally.total().clean} ran clean"</span>
      ", "
      <span class="tripped">"{tally.total().tripped} tripped"</span>
    </h2>
    <ul>
      for temper in Temper.all.reversed() { <ScoreBar temper={temper} score={tally.of(temper)}/> }
    </ul>
  </div>
}

view ScoreBar(temper: Temper, score: Score) {
  <li>
    <span class="temper">{temper.name}</span>
    <span class="bar">
      <span class="clean" style.flex-grow="{score.clean}"></span>
      <span class="tripped" style.flex-grow="{score.tripped}"></span>
    </span>
    <span class="figure">"{score.clean} of {score.runs()}"</span>
  </li>
}
