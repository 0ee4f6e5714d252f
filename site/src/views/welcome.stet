// Says what the game is, and how to play it.
import widgets/dialog
import widgets/shortcuts
import ../drawing/features { Vignette }
import ../rules/trace { Trace }
import ../state/commands
import ./clause_words { Hole }

pub view Welcome(on.close) {
  <dialog.Dialog class="welcome" aria-label="How to play" on.close={on.close()}>
    <h2>"Beating the Bounds"</h2>
    <p>
      "Once a year the village walks its boundary, and strikes each marker with a willow wand. "
      "This year you lead the way. Your only guide is a charter that's a thousand years old."
    </p>
    <div class="changes">
      <Change from={:hollow_oak} to={:hollow_stump} caption="Oaks have fallen"/>
      <Change from={:ford} to={:road_bridge} caption="Fords are bridged"/>
      <Change from={:wolf_pit} to={:woolpit} caption="A wolf pit is Woolpit Field"/>
    </div>
    <p>
      "Each clause fits " <b>"exactly one"</b> " thing in sight of the last marker, inside the "
      "dotted ring. Walk up and look closely before you beat it, since some things are newer "
      "than they seem."
    </p>
    <AboutHoles/>
    <p>"To walk, tap or hold on the map, or use the arrow keys or WASD."</p>
    <shortcuts.Sheet class="wide-only" commands={commands.all}/>
    <button class="primary" autofocus on.click={on.close()}>"Take up the wand"</button>
  </dialog.Dialog>
}

// For someone who knows the game, but is new to worn copies.
pub view WornWelcome(on.close) {
  <dialog.Dialog class="welcome" aria-label="A worn copy" on.close={on.close()}>
    <h2>"A worn copy"</h2>
    <AboutHoles/>
    <button class="primary" autofocus on.click={on.close()}>"Take up the wand"</button>
  </dialog.Dialog>
}

// No charter has an ash, so the example can't give a real hole away.
view AboutHoles() {
  <p>"In a " <b>"worn copy"</b> ", the mice have made holes. Work back from the next clause:"</p>
  <p class="example">"Thence south-east to " <Hole/> ". And on north to the lone ash."</p>
  <p>
    "The hole could be any old landmark in sight to the south-east, but only one has the ash in "
    "sight to its north. Beat a guess, look round, and take it back if it's wrong, which costs "
    "nothing."
  </p>
}

view Change(from: Trace, to: Trace, caption: Str) {
  <figure>
    <Vignette thing={from}/>
    <Vignette thing={to}/>
    <figcaption>{caption}</figcaption>
  </figure>
}
