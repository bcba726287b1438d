// A store with boxes and cups on a table and a shelf, where one box has things in it.
import ./stage { Stage }
import ./things { placed, scenery, thing }

pub const store = Stage {
  things: [
    scenery("table"),
    scenery("shelf"),
    placed("red_box", :on, "table"),
    placed("blue_box", :on, "table"),
    placed("lamp", :on, "table"),
    placed("green_box", :on, "shelf"),
    placed("red_cup", :on, "shelf"),
    placed("blue_cup", :on, "shelf"),
    placed("key", :inside, "red_box"),
    placed("coin", :inside, "red_box"),
  ],
  patterns: [
    ("burn", "burn <things>"),
    ("get", "take <things>"),
    ("open", "open <thing>"),
    ("put_in", "put <things> in <target>"),
    ("turn_off", "turn <things> off"),
  ],
}
