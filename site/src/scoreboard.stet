// How the story ends as it now stands, and how many strikes that has taken.
import icons { Icon }
import ./game
import ./symbols { Badge }

pub view Scoreboard() {
  live ending = game.current.ending().yard
  live whole_count = @ending.nests.size - @ending.smashed_count()
  live distance = @ending.piglet.distance_to(@ending.scale)

  <dl class="scoreboard">
    <div id="eggs" class.met={@ending.smashed_count() == 0}>
      <dt>"Eggs at the end"</dt>
      <dd>
        <Badge sprite={if @ending.smashed_count() == 0 { "nest" } else { "smashed-nest" }}/>
        "{@whole_count} of {@ending.nests.size} nests whole"
      </dd>
    </div>
    <div id="piglet" class.met={@distance == 0}>
      <dt>"Piglet at the end"</dt>
      <dd>
        <Badge sprite={if @distance == 0 { "piglet-front" } else { "piglet-back" }}/>
        if @distance == 0 {
          "On the scale"
        } else {
          "{@distance.with_noun("square", "squares")} off the scale"
        }
      </dd>
    </div>
    <div id="strikes">
      <dt>"Strikes, par {game.current.rampage.par()}"</dt>
      <dd>
        <span class="pips">
          for i in 0..game.current.rampage.allowance {
            <span class.used={i < game.current.struck.size}><Icon name={icons.scissors}/></span>
          }
        </span>
        "{game.current.strikes_left()} left"
      </dd>
    </div>
  </dl>
}
