// The page that explains the lagoon, and what a diver can do in it.
import widgets/dialog
import widgets/shortcuts
import ../chronicle { reef_coral }
import ./toolbar

pub view Guide(on.close) {
  <dialog.Dialog class="guide" aria-label="Guide" on.close={on.close()}>
    <h2 tabindex="-1" autofocus>"How to grow a reef"</h2>
    <p>
      "Snappers eat in the meadow by night, and fertilize the coral that they rest on by day. More "
      "coral has room for more fish, and coral that nobody feeds wears away."
    </p>
    <ol>
      <li>
        <strong>"Choose a place. "</strong>
        "Two bare rocks are waiting, and you have stones for four cairns of your own. You can take "
        "back the newest while no fish lives there. To empty it, switch the torch off first, and "
        "then hover in its school."
      </li>
      <li>
        <strong>"Hang your torch on it. "</strong>
        "Swim near to hang it, and then keep clear. Each night, hunters come to circle the light, "
        "and grow fond of that shelter. You can also carry the torch, and lead them past."
      </li>
      <li>
        <strong>"Let months go by. "</strong>
        "At dawn, a fish that's fond enough moves in. This is the gentle way. At "
        "{reef_coral.with_commas()} units of coral, yours is a reef too. Switch the torch off once "
        "the new reef has grown, or in time an old one may waste away."
      </li>
    </ol>
    <p>
      <strong>"The quick, costly way "</strong>
      "is to hover in a school by day. Its fish leave for any calmer shelter that they've seen in the "
      "past week, and their old reef wastes away. A hung torch draws most of them to your rock."
    </p>
    <p>"Nothing is saved. If you reload, close or leave this page, the lagoon is gone."</p>
    <p>"To swim, press or drag on the water, or use the arrow keys. These keys do the rest:"</p>
    <shortcuts.Sheet commands={toolbar.commands}/>
    <button class="primary" on.click={on.close()}>"Back to the water"</button>
  </dialog.Dialog>
}
