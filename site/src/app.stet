import ./state/roaming
import ./views/close_view { CloseView }

view Page() {
  <div class="app light" on.keydown={roaming.hold_key(event)} on.keyup={roaming.release_key(event)}>
    <main class="stage"><CloseView/></main>
  </div>
}
