// What may be decided from a command's readings, and how an answer may change them. Like
// rules.stet, none of this is compiled. It does call two of the functions that it judges by. One is
// `outcomes.work_out`, whose own claims say what its deeds have. The other is
// `middles.passed_over_by`, which has no claims, so finding a middle place is only tested.
part proofs/decisions

import ./decide { Decision, Query }
import ./middles
import ./outcomes { Deed, Outcome }
import ./patterns { Pattern, Role }
import ./phrases { Phrase }
import ./pronouns { Focus }
import ./questions { Question }
import ./readings { Piece, Reading, Slot }
import ./resolve { Context, Doubt }
import ./rules
import ./scene { Scene }
import ./sifting { Fitting, Meaning }

// Rule 5 of NOTES.md, with rules 1 to 3 for a deed.
pub spec fn is_right(decision: Decision, readings: [Reading], scene: Scene, focus: Focus) -> Bool {
  match decision {
    :act(deed) => may_act(deed, readings, scene, focus)
    :ask(query) => may_ask(query, readings, scene, focus)
  }
}

// A complete reading permits the deed, and none leads to another deed or to a question.
pub spec fn may_act(deed: Deed, readings: [Reading], scene: Scene, focus: Focus) -> Bool {
  (any reading in readings {
    reading.missing.is_empty() and rules.permits(reading, deed, scene, focus)
  })
    and every reading in readings {
      if is_candidate(reading, readings, scene, focus)
          and outcomes.work_out(reading, scene, focus) returns outcome {
        are_alike(outcome, :deed(deed))
      }
    }
}

// A question is about these readings and no others, and leaves out none that's complete and fits.
pub spec fn may_ask(query: Query, readings: [Reading], scene: Scene, focus: Focus) -> Bool {
  match query {
    :which_things(role, doubt, asked) => {
      outcome = Outcome.doubt(role, doubt)
      lead_to(outcome, asked, readings, scene, focus) and every reading in readings {
        if is_candidate(reading, readings, scene, focus) { is_one_of(reading, asked) }
      }
    }
    :which_meaning(meanings) => meanings.size > 1
      and are_meanings(meanings, readings, scene, focus)
      and every reading in readings {
        if is_candidate(reading, readings, scene, focus) { is_offered(reading, meanings) }
      }
    :rest(unfinished) => not unfinished.is_empty()
      and (every reading in unfinished {
        is_one_of(reading, readings) and not reading.missing.is_empty()
      })
      and every reading in readings { not is_candidate(reading, readings, scene, focus) }
  }
}

// Whether these are the readings that fit, with none left out that's complete.
pub spec fn is_sifted(fitting: Fitting, readings: [Reading], scene: Scene, focus: Focus) -> Bool {
  match fitting {
    :complete(meanings) => not meanings.is_empty()
      and are_meanings(meanings, readings, scene, focus)
      and are_permitted(meanings, readings, scene, focus)
      and every reading in readings {
        if is_candidate(reading, readings, scene, focus) { is_offered(reading, meanings) }
      }
    :unfinished(unfinished) => may_ask(:rest(unfinished), readings, scene, focus)
  }
}

// Whether a complete reading permits each of the deeds.
pub spec fn are_permitted(
  meanings: [Meaning],
  readings: [Reading],
  scene: Scene,
  focus: Focus,
) -> Bool {
  every meaning in meanings {
    if meaning.outcome is :deed(deed) {
      any reading in readings {
        reading.missing.is_empty() and rules.permits(reading, deed, scene, focus)
      }
    }
  }
}

// Deeds are one action if they differ only in what they skip, and doubts are one question if they
// differ only in what they don't offer.
pub spec fn are_alike(a: Outcome, b: Outcome) -> Bool {
  match a {
    :deed(deed) => b is :deed(other)
      and (deed.verb, deed.target, deed.tool) == (other.verb, other.target, other.tool)
      and every id: Text { deed.things.has(id) == other.things.has(id) }
    :doubt(role, doubt) => b is :doubt(other_role, other)
      and role == other_role
      and doubt == Doubt { ..other, traits: doubt.traits, withheld: doubt.withheld }
  }
}

pub spec fn is_candidate(
  reading: Reading,
  readings: [Reading],
  scene: Scene,
  focus: Focus,
) -> Bool {
  reading.missing.is_empty()
    and not may_give_way(reading, readings, scene, focus)
    and outcomes.work_out(reading, scene, focus) returns _
}

pub spec fn is_dropped(reading: Reading, readings: [Reading], scene: Scene, focus: Focus) -> Bool {
  may_give_way(reading, readings, scene, focus) or outcomes.work_out(reading, scene, focus) fails _
}

pub spec fn are_all_dropped(readings: [Reading], scene: Scene, focus: Focus) -> Bool {
  every reading in readings { is_dropped(reading, readings, scene, focus) }
}

// Whether some reading passes over an empty middle place that suits, and each candidate does.
pub spec fn pass_over_middle(readings: [Reading], scene: Scene, focus: Focus) -> Bool {
  (any reading in readings { middles.passed_over_by(reading, scene, focus) is not none })
    and every reading in readings {
      if is_candidate(reading, readings, scene, focus) {
        middles.passed_over_by(reading, scene, focus) is not none
      }
    }
}

// Whether an exception of the reading has an item that fits as a place in another, and that
// describes nothing which suits the slot.
pub spec fn may_give_way(
  reading: Reading,
  readings: [Reading],
  scene: Scene,
  focus: Focus,
) -> Bool {
  any piece in reading.pieces {
    piece is :slot(slot) and any list in slot.selection.exceptions {
      any item in list {
        fits_as_place(item.at, slot.role, readings, scene, focus)
          and suits_nothing(item, slot.traits, scene, focus)
      }
    }
  }
}

pub spec fn fits_as_place(
  at: Int,
  role: Role,
  readings: [Reading],
  scene: Scene,
  focus: Focus,
) -> Bool {
  any reading in readings {
    any piece in reading.pieces {
      piece is :slot(slot)
        and slot.role == role
        and rules.has_place_at(slot.selection, at)
        and rules.do_places_fit(slot.selection, Context { scene, focus, choices: slot.choices })
    }
  }
}

pub spec fn suits_nothing(phrase: Phrase, traits: [Text], scene: Scene, focus: Focus) -> Bool {
  every id: Text {
    not (rules.describes(phrase, id, scene, focus) and rules.suits(id, traits, scene))
  }
}

pub spec fn is_one_of(reading: Reading, readings: [Reading]) -> Bool {
  any other in readings { identical(other, reading) }
}

pub spec fn is_offered(reading: Reading, meanings: [Meaning]) -> Bool {
  any meaning in meanings { is_one_of(reading, meaning.readings) }
}

// Whether these are some of the readings, and each is complete and has this outcome.
pub spec fn lead_to(
  outcome: Outcome,
  chosen: [Reading],
  readings: [Reading],
  scene: Scene,
  focus: Focus,
) -> Bool {
  not chosen.is_empty() and every reading in chosen {
    is_one_of(reading, readings)
      and reading.missing.is_empty()
      and outcomes.work_out(reading, scene, focus) returns own
      and are_alike(outcome, own)
  }
}

// No two are the same, so nobody is asked to choose where it makes no difference.
pub spec fn are_meanings(
  meanings: [Meaning],
  readings: [Reading],
  scene: Scene,
  focus: Focus,
) -> Bool {
  every at, meaning in meanings {
    lead_to(meaning.outcome, meaning.readings, readings, scene, focus)
      and every earlier in 0..at { not are_alike(meanings[earlier].outcome, meaning.outcome) }
  }
}

// Whether these are the command's readings, with nothing changed but what a bare "it" refers to.
pub spec fn binds(bound: [Reading], command: [Reading], scene: Scene, focus: Focus) -> Bool {
  bound.size == command.size
    and every at, reading in bound { binds_reading(reading, command[at], scene, focus) }
}

pub spec fn binds_reading(reading: Reading, before: Reading, scene: Scene, focus: Focus) -> Bool {
  identical(reading, Reading { ..before, pieces: reading.pieces })
    and reading.pieces.size == before.pieces.size
    and every at, piece in reading.pieces { binds_piece(piece, before.pieces[at], scene, focus) }
}

pub spec fn binds_piece(piece: Piece, before: Piece, scene: Scene, focus: Focus) -> Bool {
  :slot(earlier) = before else return piece == before
  piece is :slot(slot)
    and identical(slot, Slot { ..earlier, selection: slot.selection })
    and slot.selection.exceptions == earlier.selection.exceptions
    and slot.selection.included.size == earlier.selection.included.size
    and every at, phrase in slot.selection.included {
      binds_phrase(phrase, earlier.selection.included[at], slot.traits, scene, focus)
    }
}

// An "it" that was bound before the question keeps its meaning. With no target or tool, it can only
// ever mean the subjects, and so it needn't be bound.
pub spec fn binds_phrase(
  phrase: Phrase,
  before: Phrase,
  traits: [Text],
  scene: Scene,
  focus: Focus,
) -> Bool {
  is_new_it = before.said == "it" and before.places.is_empty() and before.referent == :unbound
  if not is_new_it or (focus.target is none and focus.tool is none) { return phrase == before }
  phrase == Phrase { ..before, referent: phrase.referent }
    and phrase.referent != :unbound
    and every id: Text {
      rules.refers_to(phrase, id, focus) == rules.it_means(id, traits, scene, focus)
    }
}

// Rule 4. However the words are read, they have a pronoun that means something which has gone.
pub spec fn speak_of_lost(readings: [Reading], scene: Scene, focus: Focus) -> Bool {
  not readings.is_empty()
    and every reading in readings { rules.has_lost_pronoun(reading, scene, focus) }
}

// The same, of the command that a question is about.
pub spec fn asks_of_lost(query: Query, scene: Scene, focus: Focus) -> Bool {
  match query {
    :which_things(_, _, readings) | :rest(readings) => speak_of_lost(readings, scene, focus)
    :which_meaning(meanings) => not meanings.is_empty()
      and every meaning in meanings { speak_of_lost(meaning.readings, scene, focus) }
  }
}

// Whether it's a question about things, none of which is present.
pub spec fn offers_only_lost(query: Query, scene: Scene) -> Bool {
  query is :which_things(_, doubt, _)
    and not doubt.options.is_empty()
    and every id in doubt.options { not scene.entries.has(id) }
}

// Whether the question has the query's options in their order, since answers may use their numbers.
pub spec fn shows(question: Question, query: Query) -> Bool {
  match query {
    :which_things(_, doubt, _) => question.wanted == doubt.wanted
      and question.options.size == doubt.options.size
      and every at, option in question.options { option.id == doubt.options.key_at(at) }
    :which_meaning(meanings) => question.wanted == 1 and question.options.size == meanings.size
    :rest(_) => question.options.is_empty()
  }
}

// Rule 6. The command is the one that was asked about, with only the answer added.
pub spec fn completes(command: [Reading], query: Query) -> Bool {
  match query {
    :rest(unfinished) => rules.all_continue(command, unfinished)
    :which_meaning(meanings) => any meaning in meanings { identical(command, meaning.readings) }
    :which_things(role, doubt, asked) => any ids: Set<Text> {
      picks_from(ids, doubt)
        and command.size == asked.size
        and every at, reading in command { adds_choice(reading, asked[at], role, doubt.at, ids) }
    }
  }
}

// A question about one thing may be answered with several.
pub spec fn picks_from(ids: Set<Text>, doubt: Doubt) -> Bool {
  (every id in ids { doubt.options.has(id) })
    and (ids.size == doubt.wanted or (doubt.wanted <= 1 and ids.size > doubt.wanted))
}

pub spec fn adds_choice(
  reading: Reading,
  before: Reading,
  field: Role,
  position: Int,
  ids: Set<Text>,
) -> Bool {
  reading.verb == before.verb
    and reading.missing == before.missing
    and reading.pieces.size == before.pieces.size
    and every at, piece in reading.pieces {
      has_choice(piece, before.pieces[at], field, position, ids)
    }
}

// Only this field's slot changes, and only for the phrase at this position.
pub spec fn has_choice(
  piece: Piece,
  before: Piece,
  field: Role,
  position: Int,
  ids: Set<Text>,
) -> Bool {
  :slot(earlier) = before else return piece == before
  if not rules.is_for(earlier.role, field) { return identical(piece, before) }
  piece is :slot(slot)
    and slot.role == earlier.role
    and slot.traits == earlier.traits
    and slot.selection == earlier.selection
    and (slot.choices.get(position) is some(chosen) and identical(chosen, ids))
    and every other: Int {
      other == position or identical(slot.choices.get(other), earlier.choices.get(other))
    }
}

// It's the same question about the same command, with no new option.
pub spec fn narrows(query: Query, before: Query) -> Bool {
  :which_things(role, doubt, asked) = before else return false
  query is :which_things(next_role, next, next_asked)
    and next_role == role
    and identical(next_asked, asked)
    and identical(next, Doubt { ..doubt, options: next.options, withheld: next.withheld })
    and every id in next.options { doubt.options.has(id) }
}

// Whether each of the query's readings is of one of the patterns.
pub spec fn follows(query: Query, patterns: [Pattern]) -> Bool {
  match query {
    :which_things(_, _, readings) | :rest(readings) => rules.all_follow(readings, patterns)
    :which_meaning(meanings) => every meaning in meanings {
      rules.all_follow(meaning.readings, patterns)
    }
  }
}
