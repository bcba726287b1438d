# Notes

## Open questions about the spec
- **Is "all but one on the table" a number of a kind?** Yes, it's only of the things on the table, as "all
  but one of the things on the table" is. "All but a box" and "all but both cups" have no number of their
  own, and "all on the table but one box" has said what it's of, so none of those is only boxes or cups.
- **Does "all but one box and …" refuse words that can be read another way?** No, only that reading is
  dropped. So in "put all in the box but one red box and the blue box", the exception is the target's, and in
  "all but two boxes on the table and the shelf", the shelf is a place.
- **Is "things" a noun, for "those"?** Yes, and "ones" isn't. So "except those things on the table" has a
  pronoun, and "except those ones on the table" doesn't. "These" is always a pronoun. "Every box" counts as a
  plural noun, and "everything" doesn't.
- **Is "the three" an option's number, as "the 3" is?** No. Like "the one" and "the two", it counts things.
- **Is an empty middle place that suits refused even where no harm would come?** Yes. "Turn off everything
  in the kitchen, the fan and the hall" is refused though the fan is in the kitchen, and so is "turn off the
  lights except the ones in" that list, though the fan is no light.

## Questions that the owner has settled
- **What does "the two red boxes except the small one" count?** Either count is accepted. With two
  red boxes it means the one that isn't small, and with three it means the two that aren't. With
  more, the parser asks which two.
- **Is "the box" in "the key in the box" a singular phrase of its own?** Yes, but it only matches
  the boxes that hold a key. So there's a question if two boxes hold one, and not if the second box
  is empty. Likewise "except the small one" only matches among the things that it's taken from.
- **Does "a box" or "any box" let the parser choose?** No. The spec says that a singular phrase
  always asks. The person can then answer "any".
- **Does a list of exceptions ask about words that it may share?** No. It only shares nouns, and otherwise
  excepts the most that it could mean. "Everything except the cups and plates on the table" keeps every
  cup, and in "except the blue boxes and the red ones" any red thing is kept. That's a limit of rule 5.
- **What does an answer such as "not the red one" rule out?** Every red option. I'm asked again among
  the others, even if that's just one.
- **Can "the shelf" in "the red and blue boxes on the shelf" be a different shelf for each color?**
  No. If no shelf holds both, those words don't fit. Otherwise I'm asked among the shelves that hold
  either, if there are several.
- **If the scene changes before my answer, can a reading that didn't fit come back?** No. Only the
  readings that fitted when I was asked are resolved again, so rule 5 is about those.
- **Is "one of the balls on the table and the shelf" a plural phrase?** For its list of places it is,
  since they describe the balls. Otherwise the shelf would be burned with no question.
- **If phrases share a place, must it hold something of each?** In a list of places, no. In "the red
  and green balls on the table and the shelf", each needs a red ball or a green one.
- **Are an exception for the target and one for the things "two in a row"?** "Put the balls in any box
  but the red one except the green one" is understood. If the balls have an exception straight after
  them as well, it isn't.
- **What does the "nine" of "except two of the nine boxes" count?** Only the boxes that the exception is
  taken from, as "except the nine boxes" does.
- **Does "put all but one box in the box" ask about the target first too?** No, only a number does. After
  "one box" or "one of them", "any" can except the box that I choose next.
- **Does "any" pass over what another exception means?** No. In "put the balls but one in the blue box
  except the red one" it may choose the red ball, and then none is left to fit "the red one".
- **What if one item of an exception's list suits and another doesn't?** "Turn off everything except the
  lights in the kitchen, the fan and the hall" fits as three places, with an empty one in the middle.
  Reading the hall only as a place would turn off the fan, against rule 3. So I'm still asked.
- **Is it a problem if what I chose for "all but one" has stopped suiting?** No, since an exception needn't
  suit. It's excepted, and isn't listed.
- **Should "lock the three doors except one" offer the door that can't be locked?** It doesn't, as an
  exception that's only a number offers only what suits. So each answer ends in the problem.
- **Do a verb's patterns conflict if their words only overlap?** Yes, if they have the same slots with other
  traits, as `turn|switch off <things:a>` and `turn off <things:b>` do. `<thing:a>` and `<things:b>` don't.
- **Does "it" turn to the box if the key has gone?** No. Rule 4 comes first, so I'm told about the key. If
  it's the box that has gone, that doesn't suit: "it" turns to a tool that does, or the problem is the key's.
- **Can "it" turn while a question is open?** No, it keeps the meaning that it had when I said it. If that
  has gone or stopped suiting, I'm told. If it had turned and the key now suits, the problem is `:changed`.
- **Which "it" is bare?** One with no place of its own, even in a list or before an exception. So it turns
  in "close it and the jar", but not in "close it on the table", or as an answer to "Which box?".
- **What if the key suits a slot of another pattern that the words fit?** Each reading goes by its own slot.
  So with `turn <thing:container>` and `turn <thing:opener> in <target>`, "turn it" is complete with the box.

## Rules that must always hold
1. An action only names things that are present, and that fit every word I used for them.
2. If I speak of one thing and several fit, I'm asked which, even if only one of them suits its slot.
   An "it" that turns to the last target or tool only fits those that suit.
3. What I excepted is never included, whether I say so in the middle of the command or at its end,
   however many exceptions I gave and whichever places I listed.
4. If "it" or "them" means something that has gone, I'm told, and nothing takes its place.
5. If my command could mean two different actions on the things present, I'm asked which, and the
   option that I choose does what it says.
6. My answer completes the command that I gave, and only picks from what I was offered.
7. An action never has a thing, target or tool that doesn't suit its slot.
8. Nothing is dropped silently for its traits: it's listed as skipped, or I'm asked or told. What I
   excepted is neither acted on nor listed, and nor is what "it" has turned away from.
9. "It" never turns to the last action's target or tool while something that it usually means suits the slot.
10. "It" only ever means something from the last action that had a slot, or what the program has mentioned
    since.
11. "All but" some number of a kind of thing only ever acts on that kind.
12. What I except as "those" in some place is never included, whatever I did before.
13. An answer that says which I want never chooses an option that it didn't name.

## Other rules
- "It" and "them" usually mean the things of the last action, or else its target or tool. An action with
  no slots, a problem and a cancel leave that alone. If it's several things, "it" asks which.
- If any of those things has gone, every pronoun reports it, even "that key" when the key remains.
- If none of them suits its slot, a bare "it" turns to that action's target or tool, whichever suits, and
  asks if both do. That's in any slot, and in the rest of a command, but not in a place or an exception.
  The target and tool are remembered for as long as the things are, so `mention` forgets them.
- While a question is open, pronouns in its command and its answers mean what they did when the
  command was given, whatever `mention` is given. A new command gets the new meaning. If what the
  command's pronoun means has gone, any answer is told so, and the question is dropped.
- "Everything" leaves out scenery. A plural with no number leaves out the action's target and tool.
  A singular or counted phrase doesn't, so an action can name one thing in two slots.
- An exception covers the whole list before it, and all that follows "except" is excepted. One that
  fits none of the listed things is a problem, since the person may have meant to protect another.
- An exception after a target or a tool is read as that slot's and as the things', even if more words
  follow, the command is unfinished or this is its rest. After a pattern's last word it's
  the things'. There it means what it would straight after them. `<thing>` counts as things too.
- Things may take late exceptions though they already have one. Each is taken from what those before it
  leave, and a count may be met before, between or after them. They don't take two in a row.
- If such an exception fits neither way, the problem is from the reading whose things it's among.
- "From", "out of", "off" or "off of" after an exception says where everything comes from, as in "all but
  the lamp off the table", unless it's all that describes the exception or follows "that is". Where it does,
  the list after it may be places, even if the exception is singular. After a second exception, it narrows
  what the first is taken from.
- A noun that a list shares is a whole name, and may bring the adjectives before it. "The small and big
  red boxes" asks whether the small ones have to be red.
- An item with no article may take adjectives, "those" or a count from the item before it, and one with
  no place may take the place of the item after it. That may stop anywhere in the list. An item with
  adjectives of its own only takes more if it has the same noun.
- In a list, "one" and "ones" stand for the noun before them. Elsewhere in a command they stand for
  any thing, and not for an earlier command's noun. A bare "the ones" isn't understood.
- "Those" with a place, and no noun or adjective of its own, is "the ones" anywhere in an exception but its
  source. It's that too straight after a plural item that has a noun, or that stands for one, as in "the
  boxes on the table, those on the shelf and two of those in the bag". Elsewhere it's a pronoun.
- With no noun, "each" and a number are of what "them" means, but "all" is everything. A bare "every"
  isn't understood.
- A bare "all" is only of one kind if its first exception, early or late, begins with a number of that
  kind, such as "one box on the table" or "two of them". It then has that phrase's places too. In "all but
  the lamp and one box" it's everything.
- A name may have any words, and is read beside their usual meaning. Only a bare "it" or "them" is
  never a name, so a book called "It" has to be "the It".
- A command needs a noun or "one". An answer or an exception can be just an adjective.
- A noun that's both singular and plural among the things present, such as "sheep", is singular.
- After a plural phrase or "everything", a list that follows a preposition may be places, or places
  and then things. Its items share words as in any list, and a count covers all its places together.
- A list is only places if its first and last each hold such a thing. In an exception, that thing has to
  be among those that the exception is taken from, and for "everything" it can't be scenery.
- A place between them has to be present, and as many as I said. It isn't asked about if nothing that
  fits it holds such a thing. For "everything", scenery is no reason to ask about it either, though it
  is for the first and the last.
- If such an empty place itself suits a slot that has traits, there's no action until I've been shown the
  command's readings and have chosen one. Where there's no other reading to ask about, the problem is
  `:not_there`. That goes for a list in an exception, in another place, in an unfinished command or in an
  answer, and by the scene at each answer. A place that holds a thing which is skipped or excepted isn't empty.
- "Two of the nine boxes" needs nine or more to fit, before any exception and again after each answer.
  Otherwise it gets the problem that "the nine boxes" gets. As a place, it counts the empty ones too.
- A count can't span a list of things. "Two of the cups and plates" isn't understood, and "two cups and
  plates" means two plates or all of them.
- A complete reading that fits the scene wins over an unfinished one. But two slots in a row don't
  part a word such as "that" or "one" from its noun, so "give that lamp" is unfinished.
- Words that could be an answer or a new command are an answer. Digits are always an option's number,
  but "the first" is an adjective if an option has it.
- A number that's all of one part of an answer is an option's, as in "3, the green one" or "the 3 and the
  red one". The answer chooses all that its parts name. "All 3" and "3 boxes" are counts.
- In "not the red one, the blue one", the first part rules out every option that it could mean as an answer,
  and the second chooses among the rest, which keep their numbers. It's no answer if either means none of
  those. The comma of "not the big, red one" parts nothing if an option is both, but that of "not big, red" does.
- An answer may repeat the preposition before the phrase, or use one like it. If "in the big one" could
  be the big box or the box that's in it, I'm asked again.
- Questions are about the things, then the target, then the tool. But the things come last if one of
  their exceptions is only a number, such as "one", "two things" or "a thing".
- "Any" chooses the first options. If it can, it passes over those that no longer suit, then the target
  and tool, and then scenery.
- "Yes" chooses all the options of a question that has just as many as it wants. With more, it's no answer.
- An answer to a singular question may choose several things, if the slot takes several.
- A question stays open after words that neither answer it nor are a command, and after an answer
  with the wrong number of things.
- If all of a question's things have gone, anything but a cancel or a new command is told which they
  were, and the question is dropped.
- After an answer, the whole command is resolved against the new scene. A chosen thing that has gone,
  or no longer fits, is a problem.
- A comma between a digit and just three more is part of a number, so "1,200" isn't options 1 and 200.
- Case, quotes and closing punctuation are ignored. So is "please" at either end, unless a pattern
  has that word.
- Readings that go on to the same question share an option, which shows them with " / " between.
- Where one option gives an item a place that it shares with another item, each option that gives it no
  place says "(anywhere)" after it.
- Questions put "the" before a thing, unless its description begins with a capital letter.
- A plural with no number skips what doesn't suit. What it leaves out anyway isn't listed, and a later
  pronoun doesn't mean what was skipped. A slot for one thing refuses a plural that fits several, however
  many of them suit.
- A singular or counted phrase matches and asks whatever the traits, but offers only what suits. Its
  options are told apart from look-alikes that don't. If an answer narrows it, it offers what suits then.
- It's the problem `:unsuitable` if a plural is left with nothing that suits, or another phrase can only
  be met with a thing that doesn't, or a thing that I chose for it has stopped suiting. That comes at
  once, even in an unfinished command, unless it turns on a place or an exception that I've yet to choose.
  Any other problem of the same reading comes first.
- That problem is about the first such phrase of the target, the tool or the things, in that order. A
  reading that has it isn't offered. If no reading fits, it's reported before any other but a pronoun's.
- Readings that differ only in what they skip are one action, which lists what the first one skips.
- Places and exceptions needn't suit. But an exception that's only a number offers only what suits, and
  gets `:unsuitable` at once if it would except all of that.
- Where "and the hall" in an exception fits as a place, it isn't also read as a thing unless a hall
  suits. That holds even if reading it as a place leaves nothing to act on.
