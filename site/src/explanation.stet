// How the division works, in a dialog so that reading it doesn't leave a half-filled form.
import widgets/dialog

pub view ExplanationButton() {
  var is_open = false

  <button type="button" class="link" on.click={@is_open = true}>"How the division works"</button>
  if @is_open {
    <dialog.Dialog
      class="explanation"
      aria-label="How the division works"
      on.close={@is_open = false}
    >
      <div class="stack">
        <div class="row spread">
          <h2>"How the division works"</h2>
          <button type="button" on.click={@is_open = false}>"Close"</button>
        </div>
        <Explanation/>
      </div>
    </dialog.Dialog>
  }
}

view Explanation() {
  <p>
    "You "
    <i>"envy"</i>
    " someone if, by your own points, their share is worth more than yours. The app takes the belongings that anyone put points on, and goes round these steps until none is left."
  </p>
  <ol>
    <li>
      <b>"An heir whom nobody envies takes their favorite of what's left."</b>
      " If there are several, those who want something that's left come first. Of them, it's the one who has least so far by their own points. If two are level, one who gave points goes before one who gave none. Only then is it the one who put more points on their favorite, and then the one with fewer items. A dead heat is settled by lot. An heir who gave no points counts each item as one."
    </li>
    <li>
      <b>"If envy forms a loop, whole shares are swapped."</b>
      " Say that you'd rather have your brother's share, and he'd rather have yours. You trade, and both are better off."
    </li>
  </ol>
  <p>
    <b>"Belongings that nobody put points on are then dealt round like cards,"</b>
    " one to each heir in turn, envied or not, in the order that the belongings and the heirs were listed. If the last round would leave an heir who gave no points two belongings behind someone, those who have the most go last in it."
  </p>
  <h3>"What you can count on"</h3>
  <ul>
    <li>
      "By your points, nobody's share is better than yours once its best item is set aside. That's about the division, and not any swaps or gifts afterward."
    </li>
    <li>"What the will assigns stays out of it, and everything else goes to exactly one heir."</li>
    <li>
      "Your points are shown to nobody, not even the executor. The others do see who gets what, which may hint at what you wanted."
    </li>
  </ul>
  <h3>"Spreading your points"</h3>
  <p>
    "Points aren't bids, and the highest doesn't always win. An heir who is already envied has to wait, so you may miss something that you wanted, or get something that you didn't ask for. Give at least a point to anything that you'd be glad to have."
  </p>
}
