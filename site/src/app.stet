import ./pad { Pad }
import ./player

// A button that's let go in another window is never reported.
task let_go_on_leaving {
  loop {
    await Window.wait_for(["blur"])
    player.let_go()
  }
}

view Page() {
  <main class="dark">
    <header>
      <h1>"The Buzzing Hurdy-Gurdy"</h1>
    </header>
    <section class="panel crank-side" aria-label="The crank">
      <Pad session={player.session}/>
    </section>
  </main>
}
