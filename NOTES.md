# Notes
"I" is the person who gives a command. README.md lists the wordings that are known to be misread.

## Rules that must always hold
1. An action only names things that are present, and that fit every word I used for them. So "all but" some
   number of a kind of thing only ever acts on that kind.
2. If I speak of one thing and several fit, I'm asked which, even if only one of them suits its slot.
   An "it" that turns to the last target or tool only fits those that suit.
3. What I excepted is never included, whether I say so in the middle of the command or at its end, however
   many exceptions I gave and whichever places I listed. That goes for "those" in some place too, whatever I
   did before.
4. If "it" or "them" means something that has gone, I'm told, and nothing takes its place.
5. If my command could mean two different actions on the things present, I'm asked which, and the
   option that I choose does what it says.
6. My answer completes the command that I gave, and only picks from what I was offered. If it says which I
   want, it never chooses an option that it didn't name.
7. An action never has a thing, target or tool that doesn't suit its slot.
8. Nothing is dropped silently for its traits: it's listed as skipped, or I'm asked or told. What I
   excepted is neither acted on nor listed, and nor is what "it" has turned away from.
9. "It" never turns to the last action's target or tool while something that it usually means suits the slot.
10. "It" only ever means something from the last action that had a slot, or what the program has mentioned
    since.

## Other rules
### Words and patterns
- Case, quotes and closing punctuation are ignored. So is "please" at either end, unless a pattern has that word.
- A comma between a digit and just three more is part of a number, so "1,200" isn't options 1 and 200.
- A name may have any words, and is read beside their usual meaning. Only a bare "it" or "them" is never a
  name, so a book called "It" has to be "the It".
- A noun that's both singular and plural among the things present, such as "sheep", is singular.
- A command needs a noun or "one". An answer or an exception can be just an adjective. A bare "every" or "the
  ones" isn't understood.
- A complete reading that fits the scene wins over an unfinished one. But two slots in a row don't part a word
  such as "that" or "one" from its noun, so "give that lamp" is unfinished.
- A verb's patterns conflict if their words overlap and they have the same slots with other traits, as
  `turn|switch off <things:a>` and `turn off <things:b>` do. `<thing:a>` and `<things:b>` don't.

### Quantities
- "A box" and "any box" ask which, as "the box" does.
- "Everything" leaves out scenery. A plural with no number leaves out the action's target and tool. A singular
  or counted phrase doesn't, so an action can name one thing in two slots.
- With no noun, "each" and a number are of what "them" means, but "all" is everything.
- A count may be met before, between or after the exceptions. So "the two red boxes except the small one" fits
  two red boxes or three, and asks which two if there are more.
- "Two of the nine boxes" needs nine or more to fit, before any exception and again after each answer.
  Otherwise it gets the problem that "the nine boxes" gets. As a place, it counts the empty ones too, and as an
  exception, only those that it's taken from.

### Lists
- A noun that a list shares is a whole name, and may bring the adjectives before it. "The small and big red
  boxes" asks whether the small ones have to be red.
- An item with no article may take adjectives, "those" or a count from the item before it, and one with no
  place may take the place of the item after it. That may stop anywhere in the list. An item with adjectives of
  its own only takes more if it has the same noun.
- In a list, "one" and "ones" stand for the noun before them. Elsewhere in a command they stand for any thing,
  and not for an earlier command's noun.
- A count can't span a list of things. "Two of the cups and plates" isn't understood, and "two cups and plates"
  means two plates or all of them.

### Places
- "The box" in "the key in the box" only matches the boxes that hold a key, and asks if there are several.
- Phrases that share a singular place are in the same one. If no shelf holds both, "the red and blue boxes on
  the shelf" doesn't fit. Otherwise I'm asked among the shelves that hold either, if there are several.
- After a plural phrase, "one of the balls" or "everything", a list that follows a preposition may be places, or
  places and then things. Its items share words as in any list, and a count covers all its places together.
- A list is only places if its first and last each hold such a thing. In an exception, that thing has to be
  among those that the exception is taken from, and for "everything" it can't be scenery. If phrases share the
  list, as in "the red and green balls on the table and the shelf", a thing of either will do.
- A middle place has to be present, and as many as I said. It isn't asked about if nothing that fits it holds
  such a thing. For "everything", scenery is no reason to ask about it either, though it is for the first and last.
- If an empty middle place itself suits a slot that has traits, there's no action until I've been shown the
  command's readings and have chosen one. Where there's no other reading to ask about, the problem is
  `:not_there`, even if no harm would come, as in "turn off everything in the kitchen, the fan and the hall".
  That goes for a list in an exception, in another place, in an unfinished command or in an answer, and by the
  scene at each answer. A place that holds a thing which is skipped or excepted isn't empty.

### Exceptions
- An exception covers the whole list before it, and all that follows "except" is excepted. It only matches among
  the things that it's taken from. One that fits none of them is a problem, since I may have meant to protect another.
- A list of exceptions only shares nouns, and otherwise excepts the most that it could mean, with no question.
  "Everything except the cups and plates on the table" keeps every cup, and in "except the blue boxes and the red
  ones" any red thing is kept. That's a limit of rule 5.
- An exception after a target or a tool is read as that slot's and as the things', even if more words follow, the
  command is unfinished or this is its rest. After a pattern's last word it's the things'. There it means what it
  would straight after them. `<thing>` counts as things too. If it fits neither way, the problem is from the
  reading whose things it's among.
- Each exception is taken from what those before it leave, and the things don't take two in a row. "Put the balls
  in any box but the red one except the green one" is understood, unless the balls have one straight after them too.
- "From", "out of", "off" or "off of" after an exception says where everything comes from, unless it's all that
  describes the exception or follows "that is". Where it does, the list after it may be places, even if the
  exception is singular. After a second exception, it narrows what the first is taken from.
- A bare "all" is only of one kind if its first exception, early or late, begins with a number of that kind, such
  as "one box", "one on the table" or "two of them". It then has that phrase's places too. It's everything in "all
  but a box", "all but both cups" and "all but the lamp and one box", and "all on the table" isn't bare.
- If such a number goes on to other things, only that reading is dropped. So in "all but two boxes on the table
  and the shelf", the shelf is a place.

### Pronouns
- A problem and a cancel don't change what a pronoun means. If that's several things, "it" asks which.
- If any of those things has gone, every pronoun reports it, even "that key" when the key remains.
- A bare "it" has no place of its own. It may be in any slot, in a list, before an exception or in the rest of a
  command, but it doesn't turn as an answer to "Which box?". Each reading goes by its own slot.
- A target or a tool that has gone doesn't suit, so "it" doesn't turn to that.
- While a question is open, pronouns in its command and its answers mean what they did when the command was given,
  whatever `mention` is given. If that has gone or stopped suiting, I'm told. If "it" had turned, and what it
  turned from now suits, the problem is `:changed`.
- "Those" with a place, and no noun or adjective of its own, is "the ones" anywhere in an exception but its
  source. It's that too straight after a plural item that has a noun, or that stands for one, as in "the boxes on
  the table, those on the shelf and two of those in the bag". Here "things" is a noun and "ones" isn't, and "every
  box" is a plural noun and "everything" isn't. Elsewhere "those" is a pronoun, as "these" always is.

### Traits
- What a plural leaves out anyway isn't listed as skipped, and a later pronoun doesn't mean what was skipped. A
  slot for one thing refuses a plural that fits several, however many of them suit.
- A question's options are told apart from look-alikes that don't suit. If an answer narrows it, it offers what
  suits then.
- It's the problem `:unsuitable` if a plural is left with nothing that suits, or another phrase can only be met
  with a thing that doesn't, or a thing that I chose for it has stopped suiting. That comes at once, even in an
  unfinished command, unless it turns on a place or an exception that I've yet to choose. Any other problem of
  the same reading comes first.
- That problem is about the first such phrase of the target, the tool or the things, in that order. A reading
  that has it isn't offered. If no reading fits, it's reported before any other but a pronoun's.
- Readings that differ only in what they skip are one action, which lists what the first one skips.
- An exception that's only a number offers only what suits, even if every answer then ends in `:unsuitable`, and
  gets that at once if it would except all that suits. What I chose is excepted even if it has stopped suiting.
- Where "and the hall" in an exception fits as a place, it isn't also read as a thing unless a hall suits. That
  holds even if reading it as a place leaves nothing to act on. If another item of the list suits, as in "except
  the lights in the kitchen, the fan and the hall", I'm still asked.

### Questions
- Questions are about the things, then the target, then the tool. But the things come last if one of their
  exceptions is only a number, such as "one", "two things" or "a thing", and not "one box" or "one of them".
- Readings that go on to the same question share an option, which shows them with " / " between.
- Where one option gives an item a place that it shares with another item, each option that gives it no place
  says "(anywhere)" after it.
- Questions put "the" before a thing, unless its description begins with a capital letter.
- A question stays open after words that neither answer it nor are a command, and after an answer with the wrong
  number of things.
- If all of a question's things have gone, or what its command's pronoun means, anything but a cancel or a new
  command is told which they were, and the question is dropped.
- After an answer, the readings that fitted when I was asked are resolved against the new scene, and rule 5 is
  about those. No other comes back. A chosen thing that has gone, or no longer fits, is a problem.

### Answers
- Words that could be an answer or a new command are an answer.
- An answer to a singular question may choose several things, if the slot takes several. It chooses all that its
  parts name.
- A number that's all of one part of an answer is an option's, as in "3, the green one" or "the 3 and the red
  one". "All 3", "3 boxes" and "the three" are counts, and "the first" is an adjective if an option has it.
- "Not the red one" rules out every red option. If there were several, I'm asked again among the others, even if
  that's just one.
- In "not the red one, the blue one", the first part rules out every option that it could mean as an answer, and
  the second chooses among the rest, which keep their numbers. It's no answer if either means none of those. The
  comma of "not the big, red one" parts nothing if an option is both, but that of "not big, red" does.
- An answer may repeat the preposition before the phrase, or use one like it. If "in the big one" could be the big
  box or the box that's in it, I'm asked again.
- "Any" chooses the first options. If it can, it passes over those that no longer suit, then the target and tool
  if they're known, and then scenery. It doesn't pass over what another exception means.
- "Yes" chooses all the options of a question that has just as many as it wants. With more, it's no answer.
