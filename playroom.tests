// A scene in which a word such as "red" fits both the things to move and where they might go.
import ./stage { Stage }
import ./things { placed, scenery, thing }

pub const playroom = Stage {
  things: [
    scenery("table"),
    scenery("shelf"),
    thing("red_box"),
    thing("blue_box"),
    placed("red_ball", :on, "table"),
    placed("green_ball", :on, "shelf"),
    thing("yellow_ball"),
    placed("lamp", :on, "table"),
  ],
  patterns: [
    ("put_in", "put <things> in <target>"),
    ("get", "take <things>"),
    ("get", "pick <things> up"),
    ("turn_off", "turn off <things>"),
    ("burn", "burn <things>"),
    ("open", "open <thing> with <tool>"),
    ("move", "push <things> to <target> with <tool>"),
    ("give", "give <target> <things>"),
    ("look", "look at <target>"),
  ],
}

// The same room, with every ball on the table or the shelf.
pub const tidy_room = playroom.with_only(
  playroom.things[..4] + [
    placed("red_ball", :on, "table"),
    placed("green_ball", :on, "table"),
    placed("yellow_ball", :on, "shelf"),
    placed("lamp", :on, "table"),
  ]
)
