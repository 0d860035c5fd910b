// The figures and buttons that are shown over the picture.
import icons { Icon }
import ./rules/books { order_size }
import ./rules/grill { row_count }
import ./session
import ./status { OrderStatus, Status, naira }

pub view Tally(status: Status) {
  <dl class="tally panel">
    <div><dt>"Dawn at 6"</dt><dd>{status.clock}</dd></div>
    <div><dt>"Sticks left"</dt><dd>{status.meat.with_commas()}</dd></div>
    <div><dt>"In line"</dt><dd>{status.waiting.with_commas()}</dd></div>
    <div><dt>"Gone home"</dt><dd>{status.gone_home.with_commas()}</dd></div>
    <div>
      <dt>"Far side"</dt>
      <dd>
        if status.meters_to_go == 0 { "Reached" } else { "{status.meters_to_go} m" }
      </dd>
    </div>
    <div>
      <dt>"Breeze"</dt>
      <dd class="vane" style.rotate="{status.breeze_degrees}deg">
        <Icon name={icons.move_right}/>
      </dd>
    </div>
  </dl>
}

pub view TakingsSoFar(total: Int) {
  <dl class="takings panel"><dt>"Takings"</dt><dd>{naira(total)}</dd></dl>
}

pub view Orders(orders: [OrderStatus]) {
  <ol class="orders panel" aria-label="Orders">
    for order in orders {
      <li class="order-{order.state.name}">
        <b class="order-badge">{order.badge()}</b>
        <span class="crowd">{order.occasion.title}</span>
        <span class="due">"by {order.due}"</span>
        <span class="count">"{order.count}/{order_size}"</span>
        <span class="state">
          match order.state {
            :open if order.is_rushing => "Rushing"
            :open => "Open, {order.in_line.with_commas()} in line"
            :filled => "Filled"
            :missed => "Missed"
          }
        </span>
        if order.can_rush {
          <button
            class="primary"
            aria-keyshortcuts="{order.number()}"
            aria-description={order.occasion.title}
            on.click={session.send(:rush(order.index))}
          >
            "Rush"
          </button>
        }
      </li>
    }
  </ol>
}

pub view Buttons(status: Status) {
  <nav class="buttons panel" aria-label="Grill">
    <button
      class="primary"
      aria-label="Turn skewers"
      disabled={status.rows_ready == 0}
      on.click={session.send(:turn_skewers)}
    >
      <span class="flames">
        for row in 0..row_count {
          <span class.spent={row >= status.rows_ready}><Icon name={icons.flame}/></span>
        }
      </span>
      <span>"Turn skewers"</span>
    </button>
    <Toggle
      label="Hold the line"
      is_on={not status.is_serving}
      on.toggle={session.send(:toggle_serving)}
    >
      <Icon name={icons.hand}/>
    </Toggle>
    <Toggle
      label="Whole town"
      is_on={status.shows_whole_town}
      on.toggle={session.send(:toggle_whole_town)}
    >
      <Icon name={icons.map}/>
    </Toggle>
    <Toggle
      label="Let Musa play"
      is_on={status.is_watching}
      on.toggle={session.send(:toggle_apprentice)}
    >
      <Icon name={icons.chef_hat}/>
    </Toggle>
    <button class="ghost icon" aria-label="Pause and help" on.click={session.pause(true)}>
      <Icon name={icons.pause}/>
    </button>
  </nav>
}

view Toggle(label: Str, is_on: Bool, children: view(), on.toggle) {
  <button class="ghost" aria-label={label} aria-pressed={is_on} on.click={on.toggle()}>
    children()
    <span>{label}</span>
  </button>
}
