// Short ways to make the things of a test's scene.
import ./scene { Location, Relation, Scene, Thing }

// The id is the adjectives and then the name, joined by "_". Anything after a "#" only tells twins
// apart.
pub fn thing(id: Str) -> Thing {
  (label, _) = id.cut('#')
  parts = label.split('_').map(part => copy part)
  Thing { id, names: parts.last_items(1), adjectives: parts[..parts.size - 1] }
}

pub fn scenery(id: Str) -> Thing { Thing { ..thing(id), is_scenery: true } }

pub fn placed(id: Str, relation: Relation, anchor: Str) -> Thing {
  Thing { ..thing(id), locations: [Location { relation, id: anchor }] }
}

pub fn scene_of(things: [Thing]) -> Scene {
  Scene.new(things) catch e { panic("{e}") }
}
