import ./controls { Caption, Transport }
import ./playhead
import ./sprites { Sprites }
import ./stage { Stage }

task open_with_the_rampage { playhead.play_from(1) }

view Page() {
  <main>
    <Sprites/>
    <h1>"Undo the Piglet"</h1>
    <section class="theater" aria-label="The yard">
      <Stage/>
      <Transport/>
      <Caption/>
    </section>
  </main>
}
