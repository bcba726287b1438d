// A scene in which a word such as "red" fits both the things to move and where they might go.
import ./conversation { Verb, summary }
import ./things { placed, scene_of, thing }
import ./visible { Parser, Thing }

const sentences: List<(Verb, Text)> = [
  (:put_in, "put <things> in <target>"),
  (:get, "take <things>"),
  (:get, "pick <things> up"),
  (:turn_off, "turn off <things>"),
  (:burn, "burn <things>"),
  (:open, "open <thing> with <tool>"),
  (:move, "push <things> to <target> with <tool>"),
  (:give, "give <target> <things>"),
  (:look, "look at <target>"),
]

fn playroom_things() -> List<Thing> {
  [
    Thing { ..thing("table"), is_scenery: true },
    Thing { ..thing("shelf"), is_scenery: true },
    thing("red_box"),
    thing("blue_box"),
    placed("red_ball", :on, "table"),
    placed("green_ball", :on, "shelf"),
    thing("yellow_ball"),
    placed("lamp", :on, "table"),
  ]
}

// The same room, with every ball on the table or the shelf.
pub fn tidy_things() -> List<Thing> {
  playroom_things()[..4] + [
    placed("red_ball", :on, "table"),
    placed("green_ball", :on, "table"),
    placed("yellow_ball", :on, "shelf"),
    placed("lamp", :on, "table"),
  ]
}

pub fn new_parser() -> Parser<Verb> {
  var parser = Parser<Verb>.new()
  for (verb, sentence) in sentences {
    parser.add(verb, sentence) catch e { panic("{e}") }
  }

  parser
}

// Says each of the utterances, which are separated by " / ", and returns the last reply.
pub fn reply_among(things: [Thing], script: Str) -> Text {
  scene = scene_of(things)
  var parser = new_parser(), last = ""
  for text in script.split_text(" / ") { last = summary(parser.hear(text, scene)) }
  last
}

pub fn reply(script: Str, more_things: [Thing] = []) -> Text {
  reply_among(playroom_things() + more_things, script)
}

pub fn tidy_reply(script: Str) -> Text { reply_among(tidy_things(), script) }
