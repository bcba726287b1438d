// A house whose things have traits, and patterns that ask for them.
import ./stage { Stage }
import ./things { placed, scenery, thing }
import ./visible { Thing }

// Its id is such as "light#hall".
pub fn fixture(name: Str, room: Str, traits: [Text]) -> Thing {
  Thing { ..placed("{name}#{room}", :inside, room), traits }
}

pub const house = Stage {
  things: ["kitchen", "hall", "bedroom", "garage"].map(id => scenery(id)) + [
    fixture("light", "kitchen", ["switchable"]),
    fixture("fan", "kitchen", ["switchable"]),
    fixture("door", "kitchen", ["lockable"]),
    fixture("light", "hall", ["switchable"]),
    fixture("door", "hall", []),
    fixture("light", "bedroom", ["switchable"]),
    fixture("door", "garage", ["lockable"]),
    Thing { ..thing("red_box"), traits: ["container"] },
    thing("blue_box"),
    Thing { ..thing("key"), traits: ["opener"] },
  ],
  patterns: [
    ("off", "turn off <things:switchable>"),
    ("lock", "lock <things:lockable>"),
    ("take", "take <things>"),
    ("put", "put <things> in <target:container>"),
    ("unlock", "unlock <thing:lockable> with <tool:opener|magic>"),
    ("plug", "plug <things:switchable> into <target>"),
  ],
}
