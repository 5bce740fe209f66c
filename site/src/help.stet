// The rules, as the player reads them.
import widgets/dialog
import widgets/shortcuts
import ./beaches { Seller }
import ./keys

pub view Help(on.close) {
  <dialog.Dialog aria-label="How to play" class="help" on.close={on.close()}>
    <h2 tabindex="-1" autofocus>"How to play"</h2>
    <p>"Sell more cones than any rival between 10 am and 6 pm. Each hour goes like this."</p>
    <ol>
      <li>
        <strong>"You brake. "</strong>
        "Press the button or the beach, and your cart parks at the pink mark. "
        "Two carts never share a place, so the mark skips any that's taken."
      </li>
      <li>
        <strong>"Your rivals reply, one at a time. "</strong>
        "Each takes the free place in its reach that wins the most of the crowd that's there now, "
        "and may pass other carts to get to it. "
        "If several are as good, it takes the nearest, and then the one on the left."
      </li>
      <li>
        <strong>"Everyone buys one cone from the nearest cart, "</strong>
        "measured along the beach. Places are 20 m apart. "
        "People who are exactly halfway between two carts split evenly, and an odd one out goes left."
      </li>
      <li>
        <strong>"The shade and the tide move. "</strong>
        "People crowd into the shadows when it's hot, and follow the sea out when it's not."
      </li>
    </ol>
    <ul class="rivals">
      for seller in Seller.all[1..] {
        <li>
          <i class="scoop seller-{seller.name}"></i>"{seller.title} reaches {seller.reach} places"
        </li>
      }
    </ul>
    <p>
      "After each hour, tiles show what you would have sold at every place. "
      "The best is filled in pink, and yours has a dark ring."
    </p>
    <p class="muted">
      "Carts tend to end up side by side, though everyone would walk less if they spread out. "
      "Economists call that Hotelling's law."
    </p>
    <h3>"Practice"</h3>
    <p>
      "Press “Practice” on the menu, or “Practice from” at closing to reopen an hour of that day. "
      "Your cart doesn't roll. Move the mark with the arrows, or by pressing the beach. "
      "Outlines show where your rivals would move, and the bubbles and towels show the sales after that."
    </p>
    <p>
      "“Park” plays the hour, and “Take back” undoes your latest parking, as far back as 10 am. "
      "A practice earns no stars and isn't kept, and it never changes your records or an unfinished game."
    </p>
    <p>
      "If you began from a real day's closing, “Finish as before” parks each hour that's left "
      "where you parked on the real day, and goes straight to the closing. "
      "If a rival is in that place now, you get the nearest free one, and of two the left."
    </p>
    <shortcuts.Sheet commands={keys.all()}/>
    <footer><button class="primary" on.click={on.close()}>"Got it"</button></footer>
  </dialog.Dialog>
}
