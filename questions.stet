// Puts a query into words.
import unicode
import ./decide { Query }
import ./decisions
import ./problems { Mention, Problem, join_with_or }
import ./readings { Reading }
import ./resolve { Doubt }
import ./scene { Scene }
import ./sifting { Meaning }

// `id` is the thing that it stands for, unless it's a way to read the command.
pub data Option { text: Text, id: Text? = none }

// `text` numbers the options from 1, and `wanted` is how many of them to choose. A question that
// asks for the rest of a command has no options.
pub data Question { text: Text, options: List<Option>, wanted: Int = 1 }

// Returns the problem to report, if the options are things and they've all gone.
internal fn Question.lost(self, scene: Scene) -> Problem? {
  if @options.is_empty()
      or not @options.all(option => option.id is some(id) and not scene.has(id)) {
    return none
  }

  :gone(@options.filter_map(option => Mention { id: try option.id, text: option.text }))
}

pub fn word(query: Query, scene: Scene) -> Question {
  claim decisions.shows(result, query)

  match query {
    :which_things(_, doubt, _) => {
      options = thing_options(doubt, scene)
      count = if doubt.wanted == 1 { "" } else { " {doubt.wanted}" }
      text = "Which{count} do you mean by \"{doubt.said}\": {numbered(options)}?"
      Question { text, options, wanted: doubt.wanted }
    }
    :which_meaning(meanings) => {
      options = meaning_options(meanings, scene)
      Question { text: "Do you mean {numbered(options)}?", options }
    }
    :rest(unfinished) => Question { text: word_rest(unfinished), options: [] }
  }
}

// Such as "Put the key on what or in what?".
fn word_rest(unfinished: [Reading]) -> Text {
  var endings = List<Text>()
  for reading in unfinished {
    var ending = reading.next_words()
    if ending.size < reading.missing.size { ending.push("what") }
    endings.push_unique(ending.join(" "))
  }

  so_far = unfinished[0].full_text()
  initial = unicode.first_graphemes(so_far, 1)
  "{unicode.upper(initial)}{so_far.trim_prefix(initial)} {join_with_or(endings)}?"
}

fn numbered(options: [Option]) -> Text {
  join_with_or(List.filled_by(options.size, at => "{at + 1}) {options[at].text}"))
}

fn thing_options(doubt: Doubt, scene: Scene) -> List<Option> {
  // The things that are withheld come last, and only count as look-alikes.
  ids = doubt.options.keys() + doubt.withheld.keys()
  texts = tell_apart(ids.map(id => scene.label(id)), at => scene.whereabouts(ids[at]))
  List.filled_by(doubt.options.size, at => Option { text: texts[at], id: ids[at] })
}

fn meaning_options(meanings: [Meaning], scene: Scene) -> List<Option> {
  // Readings that only share their next question may still end differently, so each is shown.
  shown: List<List<Reading>> = meanings.map(meaning => {
    if meaning.outcome is :deed(_) { meaning.readings[..1] } else { meaning.readings }
  })

  // Without brackets, one option would only repeat a command that has a late exception.
  all_shown = shown.flat_map(list => list)
  needs_brackets = Set.of(all_shown.map(reading => reading.late_exception_count)).size > 1
  sharers = readings.sharers(all_shown)
  paraphrases = shown.map(list => {
    wordings = list.map(reading => reading.paraphrase(sharers, needs_brackets))
    Set.of(wordings).keys().join(" / ")
  })

  texts = tell_apart(paraphrases, at => {
    ids = match meanings[at].outcome {
      :deed(deed) => deed.ids()
      :doubt(_, doubt) => doubt.options.keys()
    }

    " [{ids.map(id => scene.label(id)).join(", ")}]"
  })

  texts.map(text => Option { text })
}

// Adds more detail to the texts that are the same as another.
fn tell_apart(texts: [Text], detail: fn(Int) -> Text) -> List<Text> {
  var counts = Map<Text, Int>()
  for text in texts { counts.increment(text) }
  List.filled_by(texts.size, at => {
    if counts.get(texts[at]) == 1 { texts[at] } else { texts[at] + detail(at) }
  })
}
