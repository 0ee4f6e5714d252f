// The page's frame, which shows either the walk or its ending.
import icons { Icon }
import site
import storage
import widgets/dialog
import widgets/toasts
import ./state/commands
import ./state/game
import ./state/other_tabs
import ./state/roaming
import ./state/visit
import ./views/ending { Ending }
import ./views/parish_chooser { ParishChooser }
import ./views/walking { Walking }
import ./views/welcome { Welcome, WornWelcome }

const config = site.Config { base: "./" }

// Giving up and starting again can't be undone, so no button or key does either without asking.
claim before game.give_up() { dialog.confirm returned true }
claim before visit.start_again() { dialog.confirm returned true }

// Nor does a yes count until a check, made after it, finds that no other tab has changed the walk.
claim before game.give_up() { other_tabs.is_unchanged_since returned true }
claim before visit.start_again() { other_tabs.is_unchanged_since returned true }
claim before other_tabs.is_unchanged_since(_) { dialog.confirm returned true }

live welcomed = storage.slot("welcomed", false)
live told_of_holes = storage.slot("told_of_holes", false)

var is_reading_help = not @welcomed.value
var is_choosing = false

fn close_help() {
  @is_reading_help = false
  @welcomed.set(true)
  if game.edition == :worn { @told_of_holes.set(true) }
}

// On a phone, the buttons that change the screen are below the map.
task show_new_screen {
  restart on visit.number, game.edition, game.circuit.is_over

  Window.focus("stage")
  Window.scroll("html", 0, 0)
}

view Page() {
  <div class="app light" on.keydown={commands.press(event)} on.keyup={roaming.release_key(event)}>
    <header class="masthead">
      <h1>"Beating the Bounds"</h1>
      <button class="ghost small" aria-label="Parishes" on.click={@is_choosing = true}>
        <Icon name={icons.map}/><span class="wide-only">"Parishes"</span>
      </button>
      <button class="ghost small" aria-label="How to play" on.click={@is_reading_help = true}>
        <Icon name={icons.book_open}/><span class="wide-only">"How to play"</span>
      </button>
    </header>
    if visit.number is some(number) {
      <main key={(number, game.edition)}>
        if game.circuit.is_over { <Ending/> } else { <Walking/> }
      </main>
    }
    if @is_reading_help {
      <Welcome on.close={close_help()}/>
    } else if game.edition == :worn and not @told_of_holes.value {
      <WornWelcome on.close={close_help()}/>
    }
    if @is_choosing { <ParishChooser on.close={@is_choosing = false}/> }
    <dialog.ConfirmDialog/>
    <toasts.ToastList/>
  </div>
}
