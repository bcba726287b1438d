// Applies a slot's traits to what its words mean. They have no say in what the words match, so this
// comes after resolve.stet.
import ./patterns { Traits }
import ./phrases
import ./problems { Mention, Problem }
import ./readings { Slot }
import ./resolve { Context, Doubt }
import ./rules
import ./scene { Scene }

// Returns the question to ask, if there's a doubt.
pub fn review(slot: Slot, by_phrase: [Set<Text>], doubts: [Doubt], context: Context) -> Doubt?
    fails Problem {
  require by_phrase.size == slot.selection.included.size
  proved require every doubt in doubts { rules.is_about_selection(doubt, slot.selection, context) }
  claim if succeeds { (result is none) == doubts.is_empty() }
  claim if succeeds and result is some(doubt) {
    rules.offers(doubt, doubts[0], slot, context.scene)
  }

  claim if succeeds and doubts.is_empty() { are_met(slot, by_phrase, context.scene) }

  check(slot, by_phrase, doubts, context)
  ask(slot, try doubts.first(), context.scene)
}

// Takes out the things that don't suit, and returns them.
pub fn skip(edit ids: Set<Text>, traits: Traits, scene: Scene) -> Set<Text> {
  claim every id: Text {
    result.has(id) == ((old ids).has(id) and scene.is_unsuitable(id, traits))
      and ids.has(id) == ((old ids).has(id) and not scene.is_unsuitable(id, traits))
  }

  claim ids.size <= (old ids).size

  unsuitable = ids.filter(id => scene.is_unsuitable(id, traits))
  ids.retain(id => not unsuitable.has(id))
  unsuitable
}

// Fails if a phrase of the slot can't be met with things that suit, however its doubts are
// answered. Each phrase has all that it might mean in `by_phrase`.
fn check(slot: Slot, by_phrase: [Set<Text>], doubts: [Doubt], context: Context) fails Problem {
  require by_phrase.size == slot.selection.included.size
  claim if succeeds and doubts.is_empty() { are_met(slot, by_phrase, context.scene) }

  selection = slot.selection

  // While a place or an exception is in doubt, nothing has been excepted yet, so a count may turn
  // out to be met with fewer things.
  are_exceptions_pending = not selection.exceptions.is_empty()
    and doubts.first() is some(first)
    and not first.is_about_any(selection.included)
  excepted = if are_exceptions_pending { surely_excepted(slot, doubts, context) } else { Set() }
  for at, phrase in selection.included {
    ids = by_phrase[at]
    needed = if phrase.quantity == :all or are_exceptions_pending {
      1
    } else {
      doubts.first_where(doubt => doubt.at == phrase.at)?.wanted else ids.size
    }

    if ids.count(id => not excepted.has(id) and not context.scene.is_unsuitable(id, slot.traits))
        >= needed {
      continue
    }

    unsuitable =
      ids.filter(id => not excepted.has(id) and context.scene.is_unsuitable(id, slot.traits))
    if not unsuitable.is_empty() { fail problem(unsuitable, slot.traits, context.scene) }
  }
}

// Whether each plural has a thing that suits, and each other phrase has only such things.
pub spec fn are_met(slot: Slot, by_phrase: [Set<Text>], scene: Scene) -> Bool {
  by_phrase.size == slot.selection.included.size and every at, phrase in slot.selection.included {
    (by_phrase[at].is_empty()
        or any id in by_phrase[at] { not is_unsuitable(id, slot.traits, scene) })
      and every id in by_phrase[at] {
        phrase.quantity == :all or not is_unsuitable(id, slot.traits, scene)
      }
  }
}

spec fn is_unsuitable(id: Text, traits: Traits, scene: Scene) -> Bool {
  scene.entries.has(id) and not rules.suits(id, traits, scene)
}

// Returns things that the slot's exceptions take out, however its doubts are answered.
fn surely_excepted(slot: Slot, doubts: [Doubt], context: Context) -> Set<Text> {
  var ids = Set<Text>()
  for phrase in slot.selection.exceptions.flat_map(list => list) {
    own = doubts.first_where(doubt => {
      doubt.at == phrase.at or phrases.place_of(doubt.at, [phrase]) is not none
    })

    doubt = own else {
      // A phrase that shares its place may not fit alone, and then nothing is sure.
      ids.add_all(resolve.may_mean(phrase, context) catch _ { continue })
      continue
    }

    // "All but two" can only choose among what suits.
    if not phrase.is_only_a_number() { continue }
    suitable = doubt.options.filter(id => not context.scene.is_unsuitable(id, slot.traits))
    if suitable.size <= doubt.wanted { ids.add_all(suitable) }
  }

  ids
}

// Returns the doubt as it's to be asked. A place or an exception needn't suit, but "all but one"
// would except nothing if it chose a thing that's skipped anyway.
fn ask(slot: Slot, doubt: Doubt, scene: Scene) -> Doubt fails Problem {
  proved require doubt.options.size > doubt.wanted and doubt.traits.is_empty()
  claim if succeeds { rules.offers(result, doubt, slot, scene) }

  must_suit = doubt.is_about_any(slot.selection.included + slot.selection.excepted_numbers())
  if must_suit { withhold(Doubt { ..doubt, traits: slot.traits }, scene) } else { doubt }
}

// Leaves out the options that don't suit. Fails if that leaves too few.
pub fn withhold(take doubt: Doubt, scene: Scene) -> Doubt fails Problem {
  claim if succeeds {
    identical(result, Doubt { ..old doubt, options: result.options, withheld: result.withheld })
      and ((old doubt).options.size < result.wanted or result.options.size >= result.wanted)
      and every id: Text {
        result.options.has(id)
          == ((old doubt).options.has(id) and not scene.is_unsuitable(id, result.traits))
      }
  }

  unsuitable = skip(edit doubt.options, doubt.traits, scene)
  if unsuitable.is_empty() { return doubt }
  if doubt.options.size < doubt.wanted { fail problem(unsuitable, doubt.traits, scene) }
  doubt.withheld.add_all(unsuitable)
  doubt
}

// A thing that has a look-alike is named with where it is.
fn problem(ids: Set<Text>, traits: Traits, scene: Scene) -> Problem {
  var counts = Map<Text, Int>()
  for _, entry in scene.entries { counts.increment(entry.label) }
  mentions = ids.map(id => {
    label = scene.label(id)
    Mention { id, text: if counts.get(label) == 1 { label } else { label + scene.whereabouts(id) } }
  })

  :unsuitable(mentions, traits)
}
