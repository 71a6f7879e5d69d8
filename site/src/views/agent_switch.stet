import ../rules/orders { agents_wage }
import ../rules/town { Town }
import ../session
import ../words { dollars }

pub const wage_label = "{dollars(agents_wage)} a month"

const agent_tip = "He sees to the sawdust, the stacking and the price, and is paid in each month when there's ice in store."

pub view AgentSwitch(town: Town, ...input) {
  <input
    type="checkbox"
    role="switch"
    data-tip={agent_tip}
    checked={session.company.port(town).has_agent}
    disabled={session.game.is_over()}
    on.change={session.give(:set_agent(town, checked))}
    ...
  />
}
