// The page that explains the lagoon, and what a diver can do in it.
import widgets/dialog
import widgets/shortcuts
import ../chronicle { reef_coral }
import ./toolbar

pub view Guide(on.close) {
  <dialog.Dialog class="guide" aria-label="Guide" on.close={on.close()}>
    <h2 tabindex="-1" autofocus>"How to grow a reef"</h2>
    <p>
      "Snappers eat in the meadow by night, and fertilize the coral that they rest on by day. More "
      "coral has room for more fish, and coral that nobody feeds wears away."
    </p>
    <ol>
      <li>
        <strong>"Choose a place. "</strong>
        "Two bare rocks are waiting, and you have stones for four cairns of your own."
      </li>
      <li>
        <strong>"Show it to them. "</strong>
        "A fish only moves to a shelter that it has seen in the past week. At night they follow "
        "your torch, so lead them past it."
      </li>
      <li>
        <strong>"Unsettle their home. "</strong>
        "Hover in a school by day. At dawn, the timid ones start to choose somewhere calmer."
      </li>
      <li>
        <strong>"Let months go by. "</strong>
        "Leave the newcomers in peace. At {reef_coral.with_commas()} units of coral, it's a reef."
      </li>
    </ol>
    <p>"Nothing is saved. If you reload, close or leave this page, the lagoon is gone."</p>
    <p>"To swim, press or drag on the water, or use the arrow keys. These keys do the rest:"</p>
    <shortcuts.Sheet commands={toolbar.commands}/>
    <button class="primary" on.click={on.close()}>"Back to the water"</button>
  </dialog.Dialog>
}
