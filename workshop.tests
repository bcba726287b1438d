// The things that most tests speak of.
import ./scene { Scene, Thing }
import ./things { placed, scene_of, thing }

pub fn workshop_things() -> List<Thing> {
  [
    Thing { ..thing("table"), is_scenery: true },
    Thing { ..thing("top_shelf"), is_scenery: true },
    Thing { ..thing("bottom_shelf"), is_scenery: true },
    placed("small_red_box", :on, "table"),
    placed("big_red_box", :on, "bottom_shelf"),
    placed("blue_box", :on, "top_shelf"),
    placed("lamp", :on, "table"),
    placed("key", :inside, "blue_box"),
    thing("red_ball"),
  ]
}

pub fn workshop() -> Scene { scene_of(workshop_things()) }

pub fn workshop_without(id: Str) -> Scene {
  scene_of(workshop_things().filter(thing => thing.id != id))
}
