// Small drawings that go beside words.
import icons { Icon }
import ./grid { Direction }

// One of the drawings in sprites.stet, by itself.
pub view Badge(sprite: Literal) {
  <svg class="sprite" viewBox="-54 -54 108 108" aria-hidden="true"><use href="#{sprite}"/></svg>
}

pub view Arrow(direction: Direction) {
  <span class="arrow {direction.name}"><Icon name={icons.arrow_right}/></span>
}
