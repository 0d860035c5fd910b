// Turns the browser's pointer and key events into the game's inputs.
import browser
import shading { Vec2, vec2 }
import extra/gestures
import widgets/shortcuts { Command }
import ./game { Input }
import ./session

pub const keys: List<Command<Input>> = [
  Command { id: :turn_skewers, label: "Turn the skewers", keys: "t" },
  Command { id: :fan(vec2(0, -1)), label: "Fan north", keys: "up" },
  Command { id: :fan(vec2(-1, 0)), label: "Fan west", keys: "left" },
  Command { id: :fan(vec2(0, 1)), label: "Fan south", keys: "down" },
  Command { id: :fan(vec2(1, 0)), label: "Fan east", keys: "right" },
  Command { id: :lead(vec2(0, -1)), label: "Lead the line north", keys: "w" },
  Command { id: :lead(vec2(-1, 0)), label: "Lead the line west", keys: "a" },
  Command { id: :lead(vec2(0, 1)), label: "Lead the line south", keys: "s" },
  Command { id: :lead(vec2(1, 0)), label: "Lead the line east", keys: "d" },
  Command { id: :bend(vec2(0, -1)), label: "Bend the line north", keys: "shift+w" },
  Command { id: :bend(vec2(-1, 0)), label: "Bend the line west", keys: "shift+a" },
  Command { id: :bend(vec2(0, 1)), label: "Bend the line south", keys: "shift+s" },
  Command { id: :bend(vec2(1, 0)), label: "Bend the line east", keys: "shift+d" },
  Command { id: :toggle_serving, label: "Hold the line, or serve again", keys: "h" },
  Command { id: :rush(order_index: 0), label: "Rush order 1", keys: "1" },
  Command { id: :rush(order_index: 1), label: "Rush order 2", keys: "2" },
  Command { id: :rush(order_index: 2), label: "Rush order 3", keys: "3" },
  Command { id: :toggle_whole_town, label: "See the whole town", keys: "m" },
  Command { id: :zoom(1.25), label: "Zoom in", keys: "i" },
  Command { id: :zoom(0.8), label: "Zoom out", keys: "o" },
]

var listener = shortcuts.Listener()
var pointers = gestures.Pointers.new()

pub fn press_key(event: KeyEvent) {
  input = @listener.press(event, keys) else return

  // A key that's kept down repeats, which would flick a switch on and off.
  if event.repeat and input is :toggle_serving | :toggle_whole_town { return }

  // Any input that's sent closes the opening card.
  if input is :rush(order_index) and not has_rush_button(order_index) { return }
  session.send(input)
}

fn has_rush_button(order_index: Int) -> Bool {
  session.status is some(status)
    and status.orders.any(order => order.index == order_index and order.can_rush)
}

fn hand(event: PointerEvent) -> Vec2 {
  vec2(F32(event.x / max(event.width, 1.0)), F32(event.y / max(event.height, 1.0)))
}

// A second finger turns whatever the first was doing into a pinch.
fn press(event: PointerEvent) {
  if event.button != 0 { return }
  @pointers.press(event)
  session.send(if @pointers.count() == 1 { :press(hand(event)) } else { :cancel })
}

fn move(event: PointerEvent) {
  motion = @pointers.move(event) else return
  session.send(
    if motion.pointer_count == 1 { :move(hand(event)) } else { :zoom(F32(motion.scale)) }
  )
}

fn end(event: PointerEvent, input: Input) {
  @pointers.cancel(event)
  session.send(input)
}

pub view Canvas() {
  <canvas
    role="img"
    aria-label="A city at night, with a suya grill, its smoke and its queue. Tap to turn the skewers, swipe to fan, and drag the queue's tail to bend it."
    on.mount={session.show_on(element)}
    on.pointerdown={press(event)}
    on.pointermove={move(event)}
    on.pointerup={end(event, :lift)}
    on.pointercancel={end(event, :cancel)}
    on.wheel.prevent={session.send(:zoom(F32(gestures.wheel(event, always_zooms: true).scale)))}
  ></canvas>
}
