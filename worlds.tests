// Small random worlds, for the tests that compare the parser with a plain model.
import random { Rng }
import ./visible { Location, Scene, Thing }

pub table Noun | plural: Str {
  box          | "boxes"
  shelf        | "shelves"
  key          | "keys"
}

pub type Color = red | blue

// An item's id is its position, and it's on the item at `support`.
pub data Item {
  noun: Noun,
  color: Color,
  is_small: Bool,
  support: Int,
  is_scenery: Bool = false,
  is_present: Bool = true,
  traits: List<Text> = [],
}

// Such as "small red box".
pub data Kind { noun: Noun, color: Color?, is_small: Bool }

pub fn random_world(edit rng: Rng) -> List<Item> {
  size = 2 + rng.below(8)
  List.filled_by(size, _ => Item {
    noun: Noun.all[rng.below(3)],
    color: Color.all[rng.below(2)],
    is_small: rng.below(2) == 0,
    support: rng.below(size + 1),
  })
}

pub fn random_traits(edit rng: Rng) -> List<Text> {
  traits: List<Text> = ["light", "hollow", "sharp"]
  traits.filter(_ => rng.below(5) < 3)
}

pub fn maybe_color(edit rng: Rng) -> Color? { Color.all.get(rng.below(5)) }

pub fn random_kind(edit rng: Rng) -> Kind {
  Kind { noun: Noun.all[rng.below(3)], color: maybe_color(edit rng), is_small: rng.below(5) == 0 }
}

pub fn world_scene(world: [Item], more_things: [Thing] = []) -> Scene {
  things = present(world).map(at => Thing {
    id: "{at}",
    names: ["{world[at].noun}"],
    adjectives: [if world[at].is_small { "small" } else { "big" }, "{world[at].color}"],
    locations: [Location { relation: :on, id: "{world[at].support}" }],
    is_scenery: world[at].is_scenery,
    traits: world[at].traits,
  })

  Scene.new(things + more_things) catch e { panic("{e}") }
}

pub fn Kind.text(self, is_plural: Bool = false) -> Text {
  color = if @color is some(named) { "{named} " } else { "" }
  "{if @is_small { "small " } else { "" }}{color}{if is_plural { @noun.plural } else { @noun.name }}"
}

pub fn present(world: [Item]) -> List<Int> {
  List.filled_by(world.size, at => at).filter(at => world[at].is_present)
}

pub fn of_kind(world: [Item], kind: Kind) -> List<Int> {
  present(world).filter(at => {
    item = world[at]
    item.noun == kind.noun
      and (kind.color else item.color) == item.color
      and (item.is_small or not kind.is_small)
  })
}

pub fn ids(positions: [Int]) -> List<Text> { positions.map(at => "{at}") }
