import ./attempt { Attempt }
import ./chapters { chapters }
import ./motion
import ./sprites { Sprites }
import ./stage { Stage }

var current = Attempt(chapters[7].rampage())
var moment = 0

view Page() {
  <main class="flow">
    <Sprites/>
    <h1>"Undo the Piglet"</h1>
    <Stage
      scene={motion.scene_at(@current.frames, @current.rampage.recording.steps, F64(@moment))}
    />
    <input type="range" aria-label="Moment" min="0" max="30" value={edit @moment}/>
  </main>
}
