// Plays a scripted conversation among some things, and gives a short form for its replies.
import ./things { scene_of }
import ./visible { Limits, Parser, Reply, Scene, Thing }

// What a test can speak of, and each verb with a way to say it.
pub data Stage { things: List<Thing>, patterns: List<(Text, Text)> }

pub fn Stage.with_more(self, more: [Thing]) -> Stage { @with_only(@things + more) }
pub fn Stage.with_only(self, things: [Thing]) -> Stage { Stage { things, patterns: @patterns } }
pub fn Stage.without(self, id: Str) -> Stage { @with_only(@things.filter(thing => thing.id != id)) }

pub fn Stage.with_traits(self, id: Str, traits: [Text]) -> Stage {
  @with_only(@things.map(thing => if thing.id == id { Thing { ..thing, traits } } else { thing }))
}

pub fn Stage.scene(self) -> Scene { scene_of(@things) }

pub fn Stage.parser(self, limits: Limits = Limits {}) -> Parser<Text> {
  parser_for(@patterns, limits)
}

pub fn parser_for(patterns: [(Text, Text)], limits: Limits = Limits {}) -> Parser<Text> {
  var parser = Parser<Text>.new(limits)
  for (verb, pattern) in patterns {
    parser.add(verb, pattern) catch e { panic("{e}") }
  }

  parser
}

// Plays the steps of a new conversation, which are separated by " / ", and returns the last reply.
// Those in brackets are the program's: "[mention key]", "[remove key]", and "[set key magic]" for a
// thing's traits.
pub fn Stage.reply(take self, script: Str) -> Text {
  var parser = @parser(), last = ""
  for step in script.split_text(" / ") {
    said: List<Text> = step.trim_suffix("]").words().map(word => copy word)
    match said[..] {
      ["[mention", ..] => parser.mention(said[1..], @scene())
      ["[remove", id] => self = @without(id)
      ["[set", id, ..] => self = @with_traits(id, said[2..])
      else => last = summary(parser.hear(step, @scene()))
    }
  }

  last
}

// The problem `:unsuitable` is shown by its traits and ids, which its own words leave out.
pub fn summary(reply: Reply<Text>) -> Text {
  match reply {
    :action(action) => {
      var parts = [action.verb] + action.things
      if action.target is some(id) { parts.push("-> {id}") }
      if action.tool is some(id) { parts.push("with {id}") }
      if not action.skipped.is_empty() { parts.push("skipping {action.skipped.join(" ")}") }
      parts.join(" ")
    }
    :question(question) => question.text
    :problem(:unsuitable(things, traits)) =>
      "not {traits.join("|")}: {things.map(mention => mention.id).join(" ")}"
    :problem(problem) => "{problem}"
    :canceled => "canceled"
  }
}
