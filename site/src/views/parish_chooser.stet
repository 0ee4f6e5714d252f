// A dialog for going to another parish, or for sharing this one.
import browser
import router
import widgets/dialog
import widgets/toasts
import ../making/parish { ParishNumber, parish_count }
import ../rules/holes { Edition }
import ../state/address
import ../state/game
import ../state/visit

pub view ParishChooser(on.close) {
  var wanted: ParishNumber? = none
  var edition = game.edition

  fn go() {
    address.go_to(@wanted else return, @edition)
    on.close()
  }

  <dialog.Dialog aria-label="Parishes" on.close={on.close()}>
    <form on.submit={go()}>
      <h2>"Parishes"</h2>
      <p>
        "{game.current.name} is number {visit.number else 0} of {parish_count.with_commas()}. "
        "This browser keeps your last twenty walks, so a number will bring you back to one."
      </p>
      <fieldset>
        <legend>"Copy of the charter"</legend>
        <div class="row">
          for choice in Edition.all {
            <label>
              <input
                type="radio"
                name="copy"
                checked={@edition == choice}
                on.change={@edition = choice}
              />
              if choice == :fair { "Fair copy" } else { "Worn copy" }
            </label>
          }
        </div>
        <small>"The mice have made holes in the worn copy, which is harder."</small>
      </fieldset>
      <label>
        "Parish number"
        <span class="input">
          <input aria-label="Parish number" inputmode="numeric" value={edit @wanted}/>
          <button disabled={@wanted is none}>"Go"</button>
        </span>
      </label>
      <footer>
        <button type="button" class="ghost" on.click={on.close()}>"Stay here"</button>
        <button type="button" on.click={await copy_link()}>"Copy a link"</button>
        <button
          type="button"
          class="primary"
          autofocus
          on.click={
            address.go_elsewhere(@edition)
            on.close()
          }
        >
          "Pick one for me"
        </button>
      </footer>
    </form>
  </dialog.Dialog>
}

fn copy_link() {
  if await Clipboard.write("{window.origin}{router.url}") {
    toasts.show("A link to {game.current.name} is copied.", kind: :success)
  } else {
    toasts.show("This browser wouldn't copy it. The link is in the address bar.", kind: :error)
  }
}
