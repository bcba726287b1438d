// Follows every answer to a command's questions, for the tests that compare it with a model.
import ./visible { Parser, Scene }
import ./worlds { ids }

// The things and the target of an action.
pub data Ending { things: List<Text>, target: Text? = none }

// Every action that the parser comes to after these words, by any answers to its questions. If this
// is just what the words could mean, it has neither guessed nor let an excepted thing in.
pub fn endings(take parser: Parser<Text>, text: Str, scene: Scene) -> Set<Ending> {
  var found = Set<Ending>()
  match parser.hear(text, scene) {
    :action(action) => found.add(Ending { things: action.things.sorted(), target: action.target })
    :question(question) => {
      numbers = List.filled_by(question.options.size, at => at + 1)
      for answer in combinations(numbers, question.wanted) {
        found.add_all(endings(parser, ids(answer).join(" and "), scene))
      }
    }
    :problem(_) | :canceled => {}
  }

  found
}

// Every way to choose `count` of the options.
pub fn combinations(options: [Int], count: Int) -> List<List<Int>> {
  if count == 0 { return [[]] }
  first = options.first() else return []
  with_first: List<List<Int>> = combinations(options[1..], count - 1).map(rest => [first] + rest)
  with_first + combinations(options[1..], count)
}
