// The things that most tests speak of.
import ./scene { Location, Relation, Scene, Thing }

// The id is the adjectives and then the name, joined by "_". Anything after a "#" only tells twins
// apart.
pub fn thing(id: Str) -> Thing {
  (label, _) = id.cut('#')
  parts = label.split('_').map(part => copy part)
  Thing { id, names: parts.last_items(1), adjectives: parts[..parts.size - 1] }
}

pub fn placed(id: Str, relation: Relation, anchor: Str) -> Thing {
  Thing { ..thing(id), locations: [Location { relation, id: anchor }] }
}

pub fn storeroom_things() -> List<Thing> {
  [
    Thing { ..thing("table"), is_scenery: true },
    Thing { ..thing("top_shelf"), is_scenery: true },
    Thing { ..thing("bottom_shelf"), is_scenery: true },
    placed("small_red_box", :on, "table"),
    placed("big_red_box", :on, "bottom_shelf"),
    placed("blue_box", :on, "top_shelf"),
    placed("lamp", :on, "table"),
    placed("key", :inside, "blue_box"),
    thing("red_ball"),
  ]
}

pub fn scene_of(things: [Thing]) -> Scene {
  Scene.new(things) catch e { panic("{e}") }
}

pub fn storeroom() -> Scene { scene_of(storeroom_things()) }

pub fn storeroom_without(id: Str) -> Scene {
  scene_of(storeroom_things().filter(thing => thing.id != id))
}
