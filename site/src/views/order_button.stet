import ../rules/orders { Order }
import ../session
import ../words { dollars }

// A button that shows what its order costs, and is disabled while the order would be refused.
pub view OrderButton(order: Order, label: Str, ...button) {
  live cost = order.cost(session.company)
  live refusal = session.game.refusal(order)

  <button
    disabled={@refusal is not none}
    data-tip={@refusal?.reason}
    on.click={session.give(order)}
    ...
  >
    {label}
    if @cost > 0 { <span class="cost">" {dollars(@cost)}"</span> }
  </button>
}
