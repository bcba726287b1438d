// Why something that was said can't be acted on.

// A thing, with words for it that can be shown to the person.
pub data Mention { id: Text, text: Text }

// A Text here is the phrase that's at fault, as it was said but in lower case.
pub type Problem =
  | not_understood           // It fits no pattern.
  | too_long(Int)            // It has more words than `Limits.max_words`, which is this.
  | too_many_readings(Int)   // It has more readings than `Limits.max_readings`, which is this.
  | nothing_mentioned(Text)  // There's a pronoun, but nothing has been spoken of yet.
  | gone(List<Mention>)      // A pronoun or a question means these things, which have gone.
  | no_such_thing(Text)
  | not_there(Text)     // There is such a thing, but not in the place that was said.
  | not_among(Text)     // An exception fits none of the things that it's taken from.
  | too_few(Text, Int)  // This many things fit.
  | only_one(Text)      // The phrase means several things, where the verb takes one.
  | nothing_left(Text)  // All that fits was excepted or left out.
  | changed(Text)       // What this phrase was taken to mean has gone, or no longer fits it.
  | not_an_answer       // It neither answers the open question nor is a new command.
  | wrong_count(Int)    // An answer chose fewer things than this.
  // The command needs these things, or some of them, and they have none of their slot's traits.
  | unsuitable(List<Mention>, List<Text>)

Problem is Shown {
  fn text(self) -> Text {
    match self {
      :not_understood => "I don't understand that."
      :too_long(limit) => "That's longer than my limit of {limit} words."
      :too_many_readings(limit) => "That can be read in more ways than my limit of {limit}."
      :nothing_mentioned(said) => "I don't know what \"{said}\" refers to."
      :gone(things) => "I no longer see {any_of(things)}."
      :no_such_thing(said) | :not_there(said) => "Nothing here fits \"{said}\"."
      :not_among(said) => "None of those fits \"{said}\"."
      :too_few(said, count) => "I only see {count} for \"{said}\"."
      :only_one(said) => "That takes just one thing, and \"{said}\" is several."
      :nothing_left(said) => "That leaves nothing for \"{said}\"."
      :changed(said) => "What you chose for \"{said}\" doesn't fit any more."
      :not_an_answer => "That doesn't answer the question."
      :wrong_count(count) => "Please choose {count}."
      :unsuitable(things, _) => "I can't do that with {any_of(things)}."
    }
  }
}

fn any_of(things: [Mention]) -> Text { join_with_or(things.map(thing => thing.text)) }

// Makes "a, b or c".
pub fn join_with_or(items: [Text]) -> Text {
  if items.size < 2 { return items.join("") }
  "{items[..items.size - 1].join(", ")} or {items[items.size - 1]}"
}
