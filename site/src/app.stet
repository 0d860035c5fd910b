// The page: the canvas, and what's shown over it.
import ./controls { Canvas }
import ./session

view Page() {
  <main class="dark" on.keydown={controls.press_key(event)}>
    <Canvas/>
    if session.has_gpu == false {
      <p class="no-gpu">"This page needs a browser with WebGPU."</p>
    }
  </main>
}
