// A storeroom to give orders in. It reads one command or answer from each line of standard input.
import io
import visible { Action, Location, Parser, Relation, Scene, Thing }

type Verb = look | put_on | put_in | burn

fn new_parser() -> Parser<Verb> {
  var parser = Parser<Verb>.new()
  parser.add(:look, "look")
  parser.add(:put_on, "move|put <things:portable> to|on|onto <target:surface|container>")
  parser.add(:put_on, "put <things:portable> on top of <target:surface|container>")
  parser.add(:put_in, "put <things:portable> in|into <target:container>")
  parser.add(:burn, "burn <things:flammable>")
  parser
}

fn on(id: Str) -> List<Location> { [Location { relation: :on, id }] }

fn storeroom() -> List<Thing> {
  furniture = Thing { id: "table", names: ["table"], is_scenery: true, traits: ["surface"] }
  box = Thing { id: "box", names: ["box"], traits: ["portable", "container", "flammable"] }
  [
    furniture,
    Thing { ..furniture, id: "top shelf", names: ["shelf"], adjectives: ["top"] },
    Thing { ..furniture, id: "low shelf", names: ["shelf"], adjectives: ["low"] },
    Thing { ..box, id: "small box", adjectives: ["small", "red"], locations: on("table") },
    Thing { ..box, id: "big box", adjectives: ["big", "red"], locations: on("low shelf") },
    Thing {
      id: "blue box",
      names: ["box", "crate"],
      adjectives: ["blue"],
      traits: ["portable", "container"],
    },
    Thing {
      id: "lamp",
      names: ["lamp", "light"],
      locations: on("table"),
      traits: ["portable", "flammable"],
    },
  ]
}

// The parser says what was meant, and that it has the traits. The rest is up to the program.
fn perform(edit things: List<Thing>, action: Action<Verb>) {
  match action.verb {
    :look => for thing in things {
      places = thing.locations.map(place => " {place.relation.preposition} {place.id}")
      Console.print("{thing.id}{places.join("")}")
    }
    :put_on => put(edit things, action, :on)
    :put_in => put(edit things, action, :inside)
    :burn => {
      things.retain(thing => not action.things.has(thing.id))
      for edit thing in things {
        thing.locations.retain(place => not action.things.has(place.id))
      }

      Console.print("Burned: {action.things.join(", ")}.")
    }
  }

  if not action.skipped.is_empty() { Console.print("Skipped: {action.skipped.join(", ")}.") }
}

fn put(edit things: List<Thing>, action: Action<Verb>, relation: Relation) {
  target = action.target else panic("every pattern for putting has a target")
  if action.things.has(target) { return Console.print("Nothing can hold itself.") }
  for edit thing in things {
    if action.things.has(thing.id) { thing.locations = [Location { relation, id: target }] }
  }

  Console.print("Now {relation.preposition} {target}: {action.things.join(", ")}.")
}

fn main() {
  var parser = new_parser(), things = storeroom()
  Console.print("You can look, move, put and burn.")
  io.each_stdin_line(f: line => {
    match parser.hear(line.utf8_lossy(), Scene.new(things)) {
      :action(action) => perform(edit things, action)
      :question(question) => Console.print(question.text)
      :problem(problem) => Console.print("{problem}")
      :canceled => Console.print("All right.")
    }
  })
}
