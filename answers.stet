// Reads short answers to questions, such as "the red one", "both" or "2", and works them into the
// command. option_numbers.stet, descriptions.stet and ruling_out.stet each read one kind.
import ./commands
import ./decide { Query }
import ./decisions
import ./descriptions
import ./option_numbers
import ./outcomes
import ./patterns { Role }
import ./problems { Problem }
import ./pronouns { Focus }
import ./readings { Reading }
import ./resolve { Doubt }
import ./ruling_out
import ./selections { Reader }
import ./suiting
import ./words { Term }

// `narrowed` holds the options that an answer which is itself ambiguous might mean.
pub type Answer = chosen(Set<Text>) | narrowed(Set<Text>)

// A question about things, with all that it takes to read an answer to it.
pub data Offer {
  doubt: read Doubt,
  // The options that the answer hasn't ruled out. They keep the numbers that they had in the doubt.
  left: Set<Text>,
  // The command's words before the phrase, which people repeat: "Put it on the shelf." "Which?" "On
  // the top one."
  echoes: List<Term>,
  focus: read Focus,
}

// The command with an answer worked into it, or else the same question with fewer options.
pub type Progress = answered(List<Reading>) | narrowed(Query)

pub fn is_cancel(said: [Text]) -> Bool {
  said.join(" ") is "cancel" | "never mind" | "nevermind" | "no" | "neither" | "none" | "nothing"
}

// Returns none if the words don't answer the query.
pub fn apply(query: Query, reader: Reader, focus: Focus) -> Progress? fails Problem {
  claim if succeeds and result is some(:answered(command)) { decisions.completes(command, query) }
  claim if succeeds and result is some(:narrowed(next)) { decisions.narrows(next, query) }

  match query {
    :rest(unfinished) => {
      continued = commands.read_rest(unfinished, reader)
      if continued.is_empty() { none } else { :answered(continued) }
    }
    :which_meaning(meanings) => {
      [at] = (try option_numbers.read_positions(reader.said, meanings.size))[..] else return none
      :answered(meanings[at].readings)
    }
    :which_things(role, doubt, asked) => {
      match try read_answer(reader, doubt, asked[0], role, focus) {
        :chosen(ids) => :answered(asked.map(reading => reading.choosing(role, doubt.at, ids)))
        :narrowed(options) => {
          // Some of them may have stopped suiting since they were offered.
          next = suiting.withhold(Doubt { ..doubt, options }, reader.scene)
          :narrowed(:which_things(role, next, asked))
        }
      }
    }
  }
}

// Returns none if the words don't pick from the options. The doubt is about this slot of `asked`.
fn read_answer(reader: Reader, doubt: Doubt, asked: Reading, role: Role, focus: Focus) -> Answer?
    fails Problem {
  claim if succeeds and result is some(:chosen(ids)) { decisions.picks_from(ids, doubt) }
  claim if succeeds and result is some(:narrowed(ids)) {
    every id in ids { doubt.options.has(id) }
  }

  var offer = Offer {
    doubt,
    left: doubt.options,
    echoes: asked.words_before(role, doubt.at),
    focus,
  }

  choosing = try ruling_out.read_first_part(reader, edit offer)
  found =
    read_yes(choosing, offer) else read_any(choosing, offer, asked) else read_named(choosing, offer)
  answer = try found

  // "Both" may answer a question about one thing, but a number in the command has to be met.
  match answer {
    :chosen(ids) | :narrowed(ids) if ids.size < doubt.wanted => fail :wrong_count(doubt.wanted)
    :chosen(ids) if ids.size > doubt.wanted and doubt.wanted > 1 => Answer.narrowed(ids)
    else => answer
  }
}

fn read_yes(reader: Reader, offer: Offer) -> Answer? {
  if reader.said == ["yes"] and offer.left.size == offer.doubt.wanted {
    :chosen(offer.left)
  } else {
    none
  }
}

// Reads "any", "either one" or "any two of them", which leave the choice to the parser.
fn read_any(reader: Reader, offer: Offer, asked: Reading) -> Answer? {
  first = try reader.said.first()
  if first is not "any" | "either" | "whichever" { return none }
  var rest = reader.said[1..]
  if words.leading_number(rest) is some(number) and number.value == offer.doubt.wanted {
    rest = rest[number.word_count..]
  }

  if not rest.is_empty() and rest != ["of", "them"] { return none }

  // In "all but one", it would do nothing to except a thing that's left out anyway.
  spared = outcomes.target_and_tool(asked, reader.scene, offer.focus)
  present = offer.left.keys().filter(id => reader.scene.entries.has(id))
  best_first = present.sorted_by(id => {
    is_scenery = reader.scene.entries.get(id)?.is_scenery == true
    (reader.scene.is_unsuitable(id, offer.doubt.traits), spared.has(id), is_scenery)
  })

  :chosen(Set.of(best_first.first_items(offer.doubt.wanted)))
}

// Reads numbers or words that name some of the options that are left.
pub fn read_named(reader: Reader, offer: Offer) -> Answer? fails Problem {
  claim if succeeds and result is some(:chosen(ids) | :narrowed(ids)) {
    every id in ids { offer.left.has(id) }
  }

  ids = option_numbers.read_options(reader.said, offer.doubt, reader.scene)
    else return descriptions.read_answer(reader, offer)
  if offer.left.has_all(ids) { :chosen(ids) } else { none }
}
