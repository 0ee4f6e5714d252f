import widgets/dialog
import ./state/game
import ./state/roaming
import ./views/ending { Ending }
import ./views/walking { Walking }

// On a phone, the buttons that change the screen are below the map.
task show_new_screen {
  restart on game.circuit.is_over

  Window.focus("stage")
  Window.scroll("html", 0, 0)
}

view Page() {
  <div class="app light" on.keydown={roaming.hold_key(event)} on.keyup={roaming.release_key(event)}>
    <header class="masthead"><h1>"Beating the Bounds"</h1></header>
    <main>
      if game.circuit.is_over { <Ending/> } else { <Walking/> }
    </main>
    <dialog.ConfirmDialog/>
  </div>
}
