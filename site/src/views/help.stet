import widgets/dialog
import widgets/shortcuts { Command }
import ../rules/orders { agents_wage, crew_wages }
import ../rules/titles { kings_fortune }
import ../words { dollars }

pub type Shortcut = next_month | run | undo | help

pub live commands = [
  Command { id: Shortcut.next_month, label: "Go on a month", keys: "n" },
  Command { id: Shortcut.run, label: "Run or pause", keys: "r" },
  Command { id: Shortcut.undo, label: "Undo an order", keys: "mod+z" },
  Command { id: Shortcut.help, label: "Show this page", keys: "?" },
]

pub view Help(on.close) {
  <dialog.Dialog class="help" aria-label="The ice trade" on.close={on.close()}>
    <h2 tabindex="-1" autofocus>"The ice trade"</h2>
    <p>
      "All Boston thinks you're mad. You have ten years to sell its ponds to the tropics, and if you end with {dollars(kings_fortune)} in cash they'll call you the Ice King."
    </p>
    <p>
      <b>"Cut "</b>
      "in January and February. Two winters will be too mild to give much, and the almanac warns you the September before."
    </p>
    <p>
      <b>"Stack "</b>
      "with the Length and Width sliders, or move single blocks, by dragging or with the arrow keys and Enter. Ice melts by each face that meets the air, so a big stack lasts best, about twice as wide as it's tall. Three layers of sawdust cut the loss to a quarter, and one rots each year."
    </p>
    <p>
      <b>"Ship "</b>
      "it south. Far towns pay more, but more melts on the way. A ship lands what fits, and waits in port with the rest. While she's in Boston you can trade her in for a larger kind, at its price less half of what she cost."
    </p>
    <p>
      <b>"Teach "</b>
      "each town with cheap samples, and then raise the price. Ice is worth most in the hottest months. If a town gets none from June to August, it forgets the habit entirely. Rio's summer is December to February."
    </p>
    <p>
      <b>"Hire "</b>
      "an agent in any town, for {dollars(agents_wage)} in each month when it has ice in store. He buys sawdust for 20 tons or more, restacks, and raises the price as the habit spreads. In a mild year he closes the stall if that will save some ice for summer. The price and the stacking are his until you switch him off, and he never builds, cuts or sails. He won't take you below {dollars(crew_wages)}, and quits if his wage would."
    </p>
    <shortcuts.Sheet commands={@commands}/>
    <button class="primary" on.click={on.close()}>"Back to the ice"</button>
  </dialog.Dialog>
}
