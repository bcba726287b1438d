// The things that most tests speak of. Tests that bring their own things use these patterns too.
import ./stage { Stage }
import ./things { placed, scenery, thing }

pub const workshop = Stage {
  things: [
    scenery("table"),
    scenery("top_shelf"),
    scenery("bottom_shelf"),
    placed("small_red_box", :on, "table"),
    placed("big_red_box", :on, "bottom_shelf"),
    placed("blue_box", :on, "top_shelf"),
    placed("lamp", :on, "table"),
    placed("key", :inside, "blue_box"),
    thing("red_ball"),
  ],
  patterns: [
    ("get", "take|get <things>"),
    ("get", "pick up <things>"),
    ("drop", "drop <things>"),
    ("drop", "drop <things> on <target>"),
    ("move", "move <things> to <target>"),
    ("move", "push <things> to <target> with <tool>"),
    ("move", "send <things> to <target> now"),
    ("put_on", "put <things> on <target>"),
    ("put_in", "put <things> in|into <target>"),
    ("give", "give <things> to <target>"),
    ("give", "give <target> <things>"),
    ("open", "open <thing>"),
    ("open", "open <thing> with <tool>"),
    ("look", "look"),
    ("look", "look at <target>"),
    ("turn_on", "turn <things> on"),
    ("turn_off", "turn <things> off"),
  ],
}
