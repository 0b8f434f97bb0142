// What the viewer is looking at, and the keys.
import widgets/dialog
import widgets/shortcuts
import ./commands

pub view Help(on.close) {
  <dialog.Dialog class="dark help" aria-label="About the wood" on.close={on.close()}>
    <h2>"About the wood"</h2>
    <p>
      "Each shrew keeps its own paths between green cover and ants' nests. Sweeping costs it feeding time, so it gives up a stretch that's too much work, and that one goes dull. A fright makes it sweep more, and open shortcuts."
    </p>
    <p>
      "When a shadow comes, it takes the quickest route that it remembers, whatever has fallen there since. "
      <span class="clean">"Blue"</span>
      " is a clean run, and "
      <span class="tripped">"red"</span>
      " is one that met a leaf."
    </p>
    <p>
      "Scroll or pinch to zoom. To move, use the arrow keys, the right button or two fingers. Hold S or H to keep the leaves or the hawk over the middle as you go."
    </p>
    <shortcuts.Sheet commands={commands.all}/>
    <button class="primary" on.click={on.close()}>"Back to the wood"</button>
  </dialog.Dialog>
}
