// The page: the canvas, and what's shown over it.
import browser
import ./session

view Page() {
  <main class="dark">
    <canvas
      role="img"
      aria-label="A city at night, with a suya grill, its smoke and its queue."
      on.mount={session.show_on(element)}
    ></canvas>
    if session.has_gpu == false {
      <p class="no-gpu">"This page needs a browser with WebGPU."</p>
    }
  </main>
}
