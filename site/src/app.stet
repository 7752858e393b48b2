import ./instrument { Instrument }
import ./keyboard { Keyboard }
import ./melody
import ./pad { Pad }
import ./player

// A key or a button that's let go in another window is never reported.
task let_go_on_leaving {
  loop {
    await Window.wait_for(["blur"])
    player.let_go()
    melody.release_all()
  }
}

view Page() {
  <main class="dark" on.keydown={keyboard.key_down(event)} on.keyup={keyboard.key_up(event)}>
    <header>
      <h1>"The Buzzing Hurdy-Gurdy"</h1>
    </header>
    <section class="melody-side" aria-label="The melody">
      <Instrument crank={player.session.crank} held={melody.held}/>
      <Keyboard held={melody.held}/>
    </section>
    <section class="panel crank-side" aria-label="The crank">
      <Pad session={player.session}/>
    </section>
  </main>
}
