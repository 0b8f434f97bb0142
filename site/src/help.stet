// What the viewer is looking at, and the keys.
import widgets/dialog
import widgets/shortcuts
import ./card { Sign }
import ./commands
import ./upkeep { Verdict }

table meaning(verdict: Verdict) -> Str {
  :on_trial   => "it was opened under 30 seconds ago."
  :needed     => "the shrew couldn't give it up, whatever it cost."
  :too_costly => "the shrew would give it up from one of its ends."
  :worth_it   => "it's worth the sweeping."
}

pub view Help(on.close) {
  <dialog.Dialog class="dark help" aria-label="About the wood" on.close={on.close()}>
    // The focus begins here, or the help would open scrolled down to its button.
    <h2 tabindex="-1" autofocus>"About the wood"</h2>
    <p>
      "Each shrew keeps its own paths between green cover and ants' nests. Sweeping costs it feeding time, so it gives up a stretch that's too much work, and that one goes dull. A fright makes it sweep more, and open shortcuts."
    </p>
    <p>
      "When a shadow comes, it takes the quickest route that it remembers, whatever has fallen there since. "
      <span class="clean">"Blue"</span>
      " is a clean run, and "
      <span class="tripped">"red"</span>
      " is one that met a leaf."
    </p>
    <h3>"Whose housekeeping paid off"</h3>
    <p>
      "Fussy shrews have blue coats, steady ones black, and easygoing ones plum. The summary has their runs in the last scare. \"All scares\" has every run since the wood began, with each temper's share of time spent sweeping, and its average belly now."
    </p>
    <p>
      "\"Show records\", the button with a map, tints a territory blue if its shrew has run clean more often than it has tripped, red if less often, and pale if as often. One that has had no runs isn't tinted."
    </p>
    <h3>"Watching one"</h3>
    <p>
      "Its card has its books: how its time has gone on eating, sweeping, walking, resting and being scared, and how many of its runs were clean. On a small screen, choose Now, Books or Paths. Signs beside each stretch that it keeps give its verdict:"
    </p>
    <ul>
      for verdict in Verdict.all {
        <li><Sign verdict={verdict}/><b>"{verdict.label}: "</b>{meaning(verdict)}</li>
      }
    </ul>
    <h3>"Feeding it"</h3>
    <p>
      "\"Offer ants\" on its card, or A, gives the watched shrew a handful of 300 mouthfuls, and another press tops that up. In the open it stops to eat them, and needs no nest. Once it's full, the rest crawl away. If it's fleeing or under cover it keeps them for later, and they're still its own when you stop watching."
    </p>
    <h3>"Getting around"</h3>
    <p>
      "Scroll or pinch to zoom. To move, use the arrow keys, the right button or two fingers. Hold S or H to keep the leaves or the hawk over the middle as you go."
    </p>
    <shortcuts.Sheet commands={commands.all}/>
    <button class="primary" on.click={on.close()}>"Back to the wood"</button>
  </dialog.Dialog>
}
