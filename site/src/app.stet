// The page: the canvas, and what's shown over it.
import widgets/toasts { ToastList }
import ./bearings { Signs, TownMap }
import ./cards { Ending, Help, Welcome }
import ./controls { Canvas }
import ./hud { Buttons, Orders, TakingsSoFar, Tally }
import ./session
import ./status { Status }

view Page() {
  <main class="dark" on.keydown={controls.press_key(event)}>
    <Canvas/>
    if session.has_gpu == false {
      <p class="no-gpu panel">"This page needs a browser with WebGPU."</p>
    } else if session.status is some(status) {
      <Overlay status={status}/>
    }
    if session.is_paused { <Help/> }
    <ToastList/>
  </main>
}

view Overlay(status: Status) {
  <Signs signs={session.signs} fed={status.fed} orders={status.orders}/>
  <div class="overlay">
    <Tally status={status}/>
    <aside>
      <TakingsSoFar total={status.takings.total()}/>
      <Orders orders={status.orders}/>
      if session.plan is some(plan)
          and session.progress is some(progress)
          and not status.shows_whole_town {
        <TownMap plan={plan} progress={progress} fed={status.fed} orders={status.orders}/>
      }
    </aside>
    <div class="stage"></div>
    <footer>
      if status.outcome is some(outcome) {
        <Ending outcome={outcome} status={status}/>
      } else {
        <div class="advice">
          <p class="panel" role="status">{status.caption else status.advice?.text else ""}</p>
        </div>
        if session.shows_welcome { <Welcome/> } else { <Buttons status={status}/> }
      }
    </footer>
  </div>
}
