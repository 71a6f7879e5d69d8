// One port at a time: its picture, its store and its market.
import widgets/tabs
import ../rules/orders { Refusal }
import ../rules/port { Port }
import ../rules/room { Footprint, Side }
import ../rules/town { Town }
import ../session
import ../words { percent, tons }
import ./agent_switch { AgentSwitch, wage_label }
import ./market_stall { MarketStall }
import ./order_button { OrderButton }
import ./pond { Pond }
import ./yard_canvas { YardCanvas }

pub view PortPanel() {
  live shown = session.ports[Int(session.town)]

  <section id="port" class="panel port" aria-label="Ports">
    <tabs.Tabs
      id="ports"
      aria-label="Towns"
      items={Town.all}
      selected={session.town}
      on.select={session.visit(value)}
    >
      view label(town) { {town.label} }
    </tabs.Tabs>
    <tabs.Panel id="ports">
      <YardCanvas key={session.town.name} town={session.town}/>
      if session.town == :boston and session.date.is_cutting_season() { <Pond/> }
      <Agency key={session.town.name} port={@shown.port}/>
      <Store key={session.town.name} port={@shown.port} packed={@shown.packed}/>
      <MarketStall port={@shown.port}/>
    </tabs.Panel>
  </section>
}

view Agency(port: Port) {
  <div class="controls agency">
    <label><AgentSwitch town={port.town}/>"Agent, {wage_label}"</label>
    if port.has_agent { <p class="muted">{Refusal.left_to_agent.reason}</p> }
  </div>
}

view Store(port: Port, packed: Port) {
  live melted = session.forecast.melted

  <section class="store" aria-label="The store">
    <dl class="figures">
      <div>
        <dt>"In store"</dt>
        <dd>
          {tons(port.stack.pounds())}<small>" of {port.stack.room.blocks().with_commas()}"</small>
        </dd>
      </div>
      <div><dt>"Exposed faces"</dt><dd>"{port.stack.exposed_faces()}"</dd></div>
      <div><dt>"Sawdust"</dt><dd>{port.sawdust.label}</dd></div>
      <div>
        <dt>"Melts this month"</dt>
        <dd>{tons(@melted)}<small>" {percent(@melted, port.stack.pounds())}"</small></dd>
      </div>
    </dl>
    <Stacking port={port} packed={packed}/>
    <Improvements port={port}/>
  </section>
}

view Stacking(port: Port, packed: Port) {
  // Winter hides the cost of a sprawling stack, so this shows what the year's worst heat would do.
  live melted_in_summer = packed.melt_at(port.town.hottest)
  live refusal = session.game.refusal(:restack(port.town, port.footprint))

  fn restack(length: Side, width: Side) {
    session.give(:restack(port.town, Footprint { length, width }))
  }

  <div class="controls">
    <SideSlider
      label="Length"
      side={port.footprint.length}
      most={port.stack.room.length}
      refusal={@refusal}
      on.slide={restack(value, port.footprint.width)}
    />
    <SideSlider
      label="Width"
      side={port.footprint.width}
      most={port.stack.room.width}
      refusal={@refusal}
      on.slide={restack(port.footprint.length, value)}
    />
    <p class="summer">
      if port.stack.is_empty() {
        "Ice is stacked within the chalk"
      } else {
        "At {port.town.hottest}°F it loses "
        <b>{percent(@melted_in_summer, packed.stack.pounds())}</b>
        " a month"
      }
    </p>
  </div>
}

view SideSlider(label: Str, side: Side, most: Side, refusal: Refusal?, on.slide: Side) {
  <label class="slider">
    <span>"{label} {side}"</span>
    <input
      type="range"
      aria-label={label}
      min="1"
      max={most}
      value={side}
      disabled={refusal is not none}
      data-tip={refusal?.reason}
      on.input={on.slide(value)}
    />
  </label>
}

view Improvements(port: Port) {
  <div class="controls">
    if port.takes_sawdust() {
      <OrderButton order={:add_sawdust(port.town)} label="Add sawdust"/>
    }
    if port.building.next() is some(building) {
      <OrderButton
        order={:build(port.town)}
        label="Build a {building.room.blocks().with_commas()}-ton {building.label}"
      />
    }
    if port.building == :quay {
      <p class="muted">"An open quay holds no sawdust."</p>
    } else if port.sawdust == :buried {
      <p class="muted">"A layer of sawdust rots each year."</p>
    }
  </div>
}
