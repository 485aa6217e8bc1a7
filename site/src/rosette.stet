// The prize for a repaired rampage, and the banner that awards it.
import icons { Icon }
import ./game
import ./navigation

// A gold one is for making par.
pub view Rosette(is_gold: Bool) {
  <svg
    class="rosette"
    class.gold={is_gold}
    viewBox="-40 -40 80 104"
    role="img"
    aria-label={if is_gold { "Gold rosette" } else { "Blue rosette" }}
  >
    <g class="inked">
      <path class="ribbon" d="M-18 18l-10 40l14 -6l8 10l8 -40zM18 18l10 40l-14 -6l-8 10l-8 -40z"/>
      for petal in 0..12 {
        <circle class="ribbon" cy="-26" r="9" transform="rotate({petal * 30})"/>
      }
      <circle class="paint" r="24"/>
      <use href="#piglet-front" transform="scale(0.48)"/>
    </g>
  </svg>
}

pub view Banner() {
  live count = game.current.struck.size
  live par = game.current.rampage.par()

  <div class="confetti" aria-hidden="true">
    for i in 0..28 {
      <i
        style.left="{i * 37 % 100}%"
        style.animation-delay="{i * 53 % 700}ms"
        style.background-color="hsl({i * 67} 85% 62%)"
      ></i>
    }
  </div>
  <div class="banner">
    <Rosette is_gold={@count <= @par}/>
    <p>
      <b>"Repaired in {@count.with_noun("strike", "strikes")}!"</b>
      <span>
        if @count <= @par {
          "That's par, the fewest possible."
        } else {
          "For gold, do it in {@par}."
        }
      </span>
    </p>
    <button class="primary" aria-label="Next rampage" on.click={navigation.go_on()}>
      "Next"<Icon name={icons.arrow_right}/>
    </button>
  </div>
}
