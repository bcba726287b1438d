// Noun phrases, such as "two of the red boxes on the table". They hold words and not things, so one
// can be resolved again when the scene has changed.
import ./all_but
import ./rules
import ./scene { Relation, Scene }
import ./words { Term }

pub type Quantity = one | exactly(Int) | all

// What a phrase has in its noun's position.
pub type Head =
  | name    // "the red box"
  | one     // "the red one"
  | thing   // "the red thing", "everything" or "it"
  | unsaid  // "the red" or "the box", in an answer or an exception, where the noun is optional

// Which things of the focus a pronoun refers to. Only a bare "it" is ever bound, and any pronoun
// that's unbound refers to the subjects.
pub type Referent = unbound | subjects | target | tool | target_or_tool

pub data Phrase {
  // The position of its first word, which tells it from the other phrases of its selection. In a
  // late exception, it's negative, and below those of any earlier one.
  at: Int,
  // Its words as they were said, without its places.
  said: Text,
  // The words before its adjectives, such as "two of the".
  lead: List<Text> = [],
  quantity: Quantity,
  // How many have to fit at least, which is 9 in "two of the nine boxes".
  total: Int = 0,
  // Whether it refers to what was last spoken of, as "it" and "those boxes" do.
  is_pronoun: Bool = false,
  referent: Referent = :unbound,
  // Its adjectives, and then its name if it has one.
  description: List<Text> = [],
  head: Head = :thing,
  places: List<Place> = [],
  // The words of "one box", if this is the "all" of "all but one box". Only all_but.stet uses it.
  kind_said: Text? = none,
}

// Such as "on the table and the shelf", where the table and the shelf are the anchors. Any one of
// the relations will do, to any one of the anchors.
pub data Place { said: Text, relations: List<Relation>, anchors: List<Phrase> }

pub fn Place.with_anchors(self, take anchors: List<Phrase>) -> Place { Place { ..self, anchors } }

// A middle place is an anchor between the first and the last of a list. Unlike those, it needn't
// hold any of what the place describes.
pub fn Place.is_middle(self, anchor_at: Int) -> Bool { 0 < anchor_at < @anchors.size - 1 }
pub fn Place.has_middle(self) -> Bool { @anchors.size > 2 }

// Where a phrase stands. An answer or an exception picks from things that are already known, so it
// can be shorter than a phrase that stands alone.
pub type Setting = alone | among_others

pub fn Phrase.full_text(self) -> Text {
  places = @places.map(place => {
    "{place.said} {place.anchors.map(anchor => anchor.full_text()).join(" and ")}"
  })

  ([@said] + places).join(" ")
}

// Returns the phrase with the words to blame if too few things fit. Those are the words that said
// its kind, as "one box" does for the "all" of "all but one box". For "two of the nine boxes",
// they're just "the nine boxes".
pub fn Phrase.blamed(self) -> Phrase {
  if @total == 0 { return Phrase { ..self, said: all_but.kind_words(self) } }
  article_at =
    @lead.find_where(word => article_of(word) is not none) else panic("a total has an article")
  Phrase { ..self, said: @said.trim_prefix("{@lead[..article_at].join(" ")} ") }
}

// Places are put in parentheses, which show what each one describes. `sharers` has the positions of
// the phrases that another reading gives a shared place, so that one with no place can say so.
pub fn Phrase.paraphrase(self, sharers: Set<Int>) -> Text {
  if @places.is_empty() and sharers.has(@at) { return "{@said} (anywhere)" }
  places = @places.map(place => {
    "({place.anchors.map(anchor => "{place.said} {anchor.paraphrase(sharers)}").join(" and ")})"
  })

  ([@said] + places).join(" ")
}

// Returns the positions of the phrases, however deep in the list, that share a place with another.
pub fn sharers(list: [Phrase]) -> List<Int> {
  var found = List<Int>()
  for phrase in list {
    for place in phrase.places {
      if list.count(other => other.places.has(place)) > 1 { found.push(phrase.at) }
      found.append(sharers(place.anchors))
    }
  }

  found
}

// In "one of the balls", it's the balls that a place describes.
pub fn Phrase.is_plural(self) -> Bool { @quantity != :one or @lead.has("of") }

// Whether only its places say which things it is, as in "the one" or "two things".
pub fn Phrase.is_nondescript(self) -> Bool { @description.is_empty() and not @is_pronoun }

pub fn Phrase.is_bare_it(self) -> Bool { @said == "it" and @places.is_empty() }

pub fn Phrase.has_turned(self) -> Bool { @referent is :target | :tool | :target_or_tool }

pub fn Phrase.is_only_a_number(self) -> Bool {
  @quantity != :all and @is_nondescript() and @places.is_empty()
}

pub fn Phrase.is_everything(self) -> Bool { @quantity == :all and @is_nondescript() }

// Whether a place of the phrase, or of a phrase in its places, passes the test.
pub fn Phrase.any_place(self, test: fn(Place) -> Bool) -> Bool {
  @places.any(place => test(place) or place.anchors.any(anchor => anchor.any_place(test)))
}

// Whether a place of the phrase, or of a phrase in its places, has several anchors.
pub fn Phrase.has_place_list(self) -> Bool {
  claim result == rules.has_place_list(self)

  @places.any(
    place => place.anchors.size > 1 or place.anchors.any(anchor => anchor.has_place_list())
  )
}

// Whether it, or a phrase in its places, is a plural whose adjectives are joined by "and".
pub fn Phrase.has_joined_plural(self) -> Bool {
  @is_joined_plural() or @any_place(place => place.anchors.any(anchor => anchor.is_joined_plural()))
}

fn Phrase.is_joined_plural(self) -> Bool {
  @quantity == :all and @said.contains(" and ") and not @description.has("and")
}

// Adds an offset to the positions of the phrase and of those in its places.
pub fn Phrase.shifted(self, offset: Int) -> Phrase {
  places = @places.map(place => {
    place.with_anchors(place.anchors.map(anchor => anchor.shifted(offset)))
  })

  Phrase { ..self, at: @at + offset, places }
}

// Returns the place, however deep in the list, that has the phrase at this position as an anchor.
pub fn place_of(at: Int, list: [Phrase]) -> Place? {
  for phrase in list {
    for place in phrase.places {
      if place.anchors.any(anchor => anchor.at == at) { return place }
      if place_of(at, place.anchors) is some(inner) { return inner }
    }
  }

  none
}

// Returns the words of the first pronoun in the phrase or its places.
pub fn Phrase.pronoun(self) -> Text? {
  claim (result is not none) == rules.phrase_has_pronoun(self)

  if @is_pronoun {
    all_but.kind_words(self)
  } else {
    @places.filter_map(place => place.pronoun()).first()
  }
}

fn Place.pronoun(self) -> Text? {
  claim (result is not none) == rules.place_has_pronoun(self)

  @anchors.filter_map(anchor => anchor.pronoun()).first()
}

// Returns each way to read the words as one phrase with no places. There can be several, as in "the
// one ring", because a name may contain any word.
pub fn read_simple(said: [Text], at: Int, setting: Setting, scene: Scene) -> List<Phrase> {
  if pronoun_quantity(said.join(" ")) is some(quantity) {
    return [Phrase { at, said: said.join(" "), quantity, is_pronoun: true }]
  }

  // These words were probably cut off.
  if said == ["every"] and not scene.is_name(said) { return [] }

  var found = List<Phrase>()
  for cut in 0..=min(said.size, longest_lead) {
    lead = read_lead(said[..cut]) else continue
    for phrase in read_after_lead(lead, said[cut..], setting, scene) {
      found.push(Phrase { ..phrase, at, said: said.join(" "), lead: said[..cut] })
    }
  }

  found
}

table pronoun_quantity(said: Str) -> Quantity? {
  "it"                 => :one
  "them" or "them all" => :all
  "them both"          => :exactly(2)
  else                 => none
}

// The words before a phrase's adjectives, such as "all three of those".
data Lead {
  // This is none if it's up to the noun.
  quantity: Quantity? = none,
  total: Int = 0,
  // Whether it begins with "each" or "every".
  is_each: Bool = false,
  article: Article? = none,
  ends_in_of: Bool = false,
}

type Article = the | a | this | these

// As in "all twenty one of the twenty one".
const longest_lead = 7

table article_of(word: Str) -> Article? {
  "the"              => :the
  "a" or "an"        => :a
  "this" or "that"   => :this
  "these" or "those" => :these
  else               => none
}

fn read_lead(said: [Text]) -> Lead? {
  var lead = Lead {}, rest = said
  if rest.first() is some(word) and is_quantifier(word) {
    lead.quantity = quantity_of_quantifier(word)
    lead.is_each = word is "each" | "every"
    rest = rest[1..]
  }

  if words.leading_number(rest) is some(number) {
    // "Every one" is still all of them.
    if not lead.is_each or number.value > 1 { lead.quantity = counted(number.value) }
    rest = rest[number.word_count..]
  }

  if rest.size < said.size and rest.first() == "of" {
    lead.ends_in_of = rest.size == 1

    // "Any of the boxes" is one box, though the noun is plural.
    lead.quantity = lead.quantity else :one
    rest = rest[1..]
  }

  article = rest.first() else return lead
  lead.article = try article_of(article)
  if lead.article == :a {
    return if said.size == 1 { Lead { ..lead, quantity: :one } } else { none }
  }

  if rest.size == 1 { return lead }

  // In "two of the three boxes", it's the first number that says how many are wanted.
  number = try words.leading_number(rest[1..])
  if lead.quantity is none or lead.quantity == :all {
    lead.quantity = counted(number.value)
  } else {
    lead.total = number.value
  }

  if rest.size == 1 + number.word_count { lead } else { none }
}

fn is_quantifier(word: Str) -> Bool { word is "all" | "every" | "each" | "both" | "any" | "either" }

table quantity_of_quantifier(word: Str) -> Quantity? {
  "all" or "every" or "each" => :all
  "both"                     => :exactly(2)
  "either"                   => :one
  else                       => none
}

fn counted(count: Int) -> Quantity {
  if count == 1 { :one } else { :exactly(count) }
}

// The caller fills in `at`, `said` and `lead`.
fn read_after_lead(lead: Lead, rest: [Text], setting: Setting, scene: Scene) -> List<Phrase> {
  is_pronoun = lead.article == :this or lead.article == :these
  bare = Phrase {
    at: 0,
    said: "",
    quantity: lead.quantity else :one,
    total: lead.total,
    is_pronoun,
  }

  if lead.ends_in_of {
    return if rest == ["them"] { [Phrase { ..bare, is_pronoun: true }] } else { [] }
  }

  last = rest.last() else return [read_lead_alone(lead, bare, setting)].filter_map(found => found)
  unnamed = read_unnamed(lead, bare, rest, scene)

  // A name may end in any word, as "Swamp Thing" does.
  is_named = last is not "one" | "ones" | "thing" | "things" | "everything"
    or scene.name_start(rest) is not none
  head = if setting == :alone { Head.name } else { Head.unsaid }
  named = if is_named {
    describe(lead, bare, head, rest, scene.ends_in_plural(rest), scene)
  } else {
    none
  }

  [unnamed, named].filter_map(found => found)
}

// Reads "everything", and words such as "red ones" that end in a word for any thing.
fn read_unnamed(lead: Lead, bare: Phrase, rest: [Text], scene: Scene) -> Phrase? {
  if rest == ["everything"] and lead == Lead {} { return Phrase { ..bare, quantity: :all } }

  // A bare "one" is a number, and "that one" is left to the article, so neither is read twice.
  if rest == ["one"] and (lead == Lead {} or bare.is_pronoun) { return none }
  last = try rest.last()
  head: Head = match last {
    "one" | "ones" => :one
    "thing" | "things" => :thing
    else => return none
  }

  describe(lead, bare, head, rest[..rest.size - 1], last is "ones" | "things", scene)
}

fn describe(
  lead: Lead,
  bare: Phrase,
  head: Head,
  said: [Text],
  is_plural: Bool,
  scene: Scene,
) -> Phrase? {
  description = if can_describe(said, scene) { copy said } else { try without_joiners(said, scene) }
  quantity = lead.quantity else if is_plural { :all } else { :one }
  Phrase { ..bare, quantity, head, description }
}

// Reads "all", "those", "two" and the like, with no noun after them.
fn read_lead_alone(lead: Lead, bare: Phrase, setting: Setting) -> Phrase? {
  match lead.article {
    some(:a) => none
    some(:this) => bare
    some(:these) => Phrase { ..bare, quantity: lead.quantity else :all }
    some(:the) => if lead.quantity is some(:exactly(_)) { bare } else { none }
    // "Take two" means two of them, and "take each" each of them. Only "all" is everything.
    none => {
      is_partitive = try lead.quantity != :all or lead.is_each
      Phrase { ..bare, is_pronoun: is_partitive and setting == :alone }
    }
  }
}

// Drops the commas and "and"s between adjectives, as in "big, black and white cat".
fn without_joiners(said: [Text], scene: Scene) -> List<Text>? {
  var kept = List<Text>()
  for at, word in said {
    if word is not "," | "and" {
      kept.push(word)
    } else if not scene.ends_in_adjective(kept) or not scene.starts_with_adjective(said[at + 1..]) {
      return none
    }
  }

  if can_describe(kept, scene) { kept } else { none }
}

// A word that gives a command its structure can only describe a thing as part of a name or an
// adjective that's in the scene, such as "jack in the box".
fn can_describe(said: [Text], scene: Scene) -> Bool {
  for at in 0..said.size {
    is_count = at == 0 and words.number(said[at]) is not none
    if (is_count or is_structural(said[at..])) and not scene.knows_term_around(said, at) {
      return false
    }
  }

  true
}

fn is_structural(rest: [Text]) -> Bool {
  require not rest.is_empty()

  word = rest[0]
  word is "," | "and" | "of" | "which" | "that's" | "it" | "them" | "everything"
    or is_quantifier(word)
    or article_of(word) is not none
    or words.leading(rest, exception_openings) is not none
    or read_preposition(rest) is not none
}

pub const exception_openings: List<Term> =
  words.terms("except|except for|but|but not|apart from|other than|excluding")

pub data Preposition { relations: List<Relation>, word_count: Int }

const links: List<Term> = words.terms("that is|that are|that's|which is|which are")

const prepositions: List<(List<Term>, List<Relation>)> = [
  (words.terms("on|upon|on top of|off|off of|from on top of"), [:on]),
  (words.terms("in|inside|inside of|within|out of|from inside"), [:inside]),
  (words.terms("under|underneath|beneath|below|from under"), [:under]),
  (words.terms("above|over|from above"), [:above]),
  (words.terms("behind|from behind"), [:behind]),
  (words.terms("in front of"), [:in_front]),
  (words.terms("beside|next to|near|by"), [:beside]),
  (words.terms("at"), [:at]),
  (words.terms("from"), [:on, :inside, :under, :at]),
]

const preposition_starts: Set<Text> =
  Set.of((links + prepositions.flat_map(((terms, _)) => terms)).map(term => term[0]))

// Reads the longest preposition that the words begin with, and any "that is" before it.
pub fn read_preposition(said: [Text]) -> Preposition? {
  // This is asked at every word of every span, and few words begin one.
  if not preposition_starts.has(try said.first()) { return none }
  link_size = words.leading(said, links) else 0
  found = prepositions.filter_map(((terms, relations)) => {
    Preposition { relations, word_count: link_size + try words.leading(said[link_size..], terms) }
  })

  found.max_by(preposition => preposition.word_count)
}
