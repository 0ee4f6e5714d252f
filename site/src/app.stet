import ./state/roaming
import ./views/walking { Walking }

view Page() {
  <div class="app light" on.keydown={roaming.hold_key(event)} on.keyup={roaming.release_key(event)}>
    <header class="masthead"><h1>"Beating the Bounds"</h1></header>
    <main><Walking/></main>
  </div>
}
