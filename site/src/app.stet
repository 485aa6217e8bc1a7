import widgets/toasts
import ./chapters { chapters }
import ./controls { Caption, StrikeButton, Transport }
import ./footnote { Footnote }
import ./playhead
import ./scoreboard { Badge, Scoreboard }
import ./sprites { Sprites }
import ./stage { Stage }
import ./timeline { Timeline }

task open_with_the_rampage { playhead.play_from(1) }

view Page() {
  <div class="page">
    <Sprites/>
    <Masthead/>
    <main>
      <section class="story" aria-label="The yard">
        <hgroup>
          <h2>{chapters[0].title}</h2>
          <p>{chapters[0].blurb}</p>
        </hgroup>
        <div class="theater">
          <Stage/>
          <Transport/>
        </div>
        <div class="narrator">
          <Caption/>
          <StrikeButton/>
        </div>
      </section>
      <section class="history" aria-label="The history">
        <Scoreboard/>
        <div class="sheet">
          <Timeline/>
          <Footnote/>
        </div>
      </section>
    </main>
    <toasts.ToastList/>
  </div>
}

view Masthead() {
  <header class="masthead">
    <Badge sprite="piglet-front"/>
    <h1>"Undo the Piglet"</h1>
    <p>"Strike out a few steps, so that the eggs stay whole and the piglet ends on the scale."</p>
  </header>
}
