// Draws what's in a yard. The large picture and the timeline's small ones share these.
import ./grid { Direction }
import ./motion { Scene, pose_on, square_size }
import ./yard { Kind }

// A bare lawn for a small picture of a yard.
pub view Miniature(children: view()) {
  (width, height) = (grid.columns * square_size, grid.rows * square_size)

  <svg class="miniature" viewBox="0 0 {width} {height}" aria-hidden="true">
    <rect fill="url(#lawn)" width={width} height={height}/>
    children()
  </svg>
}

// The scale and the nests, which everything else passes over.
pub view Ground(scene: Scene) {
  <use href="#scale" transform={pose_on(scene.after.yard.scale).transform()}/>
  for i, nest in scene.after.yard.nests key i {
    sprite: Literal = if scene.is_nest_whole(i) { "nest" } else { "smashed-nest" }
    <use href="#{sprite}" transform={pose_on(nest.at).transform()}/>
  }
}

pub view Things(scene: Scene) {
  things = scene.after.yard.things

  for i, thing in things key i {
    // A gate draws its own post, so that the post is always on top.
    if thing.kind == :post and things.any(other => other.kind == :gate(thing.at)) { continue }
    <g transform={scene.thing_pose(i).transform()}>
      <use href="#{sprite_of(thing.kind)}" class.mirrored={thing.kind == :goose(:left)}/>
      if thing.kind is :goose(heading) { <use href="#pointer" class="pointing-{heading.name}"/> }
      if thing.kind is :gate(_) { <use href="#post"/> }
    </g>
  }
}

table sprite_of(kind: Kind) -> Literal {
  :bale     => "bale"
  :bucket   => "bucket"
  :gate(_)  => "gate"
  :goose(_) => "goose"
  :post     => "post"
  :tree     => "tree"
  :trough   => "trough"
}

pub view Piglet(scene: Scene) {
  <g class="piglet" transform={scene.piglet_pose().transform()}>
    <use href="#piglet-{side_shown(scene.facing)}" class.mirrored={scene.facing == :left}/>
  </g>
}

table side_shown(facing: Direction) -> Literal {
  :up             => "back"
  :down           => "front"
  :left or :right => "side"
}

// Draws the piglet where it was in the old story, unless it's in the same place in the new.
pub view Ghost(old_scene: Scene, scene: Scene) {
  is_apart = old_scene.after.yard.piglet != scene.after.yard.piglet
    or (scene.progress < 1.0 and old_scene.before.yard.piglet != scene.before.yard.piglet)

  if is_apart {
    <g class="ghost-piglet"><Piglet scene={old_scene}/></g>
  }
}
