# Reviews
Bugs 1 to 4 of the first review and bug 1 of the second have been fixed. The others are open, and bug 9 of
the second now goes for "off" and "out of" as well as "from".

## 2027-01-09, of commit 9fa857e
I called the package from a driver that isn't committed. I tried about 190 conversations by hand, with
exceptions, lists, answers, odd names, changing scenes and an "it" that turns. I also tried 460,000 random
utterances, scenes of up to 40,000 things, and a search for slow commands. Nothing panicked, no action
named an absent thing, and I found no fault in how "it" turns.

### Bugs, worst first
Each gives a wrong action with no warning. The patterns are `burn <things>`, `take <things>` and
`open <thing>`. The table and the shelf are scenery. On the table are a red box, a blue box and a lamp.
On the shelf are a green box, a red cup and a blue cup. In the red box are a key and a coin.

1. **"Except those on the table" doesn't except what's on the table.**
   - Input: "open the red box", then "burn the boxes except those that are on the table". The same goes
     for "except those on the table".
   - Right: burn the green box, as "except the ones on the table" does, or ask. SPEC.md says that an
     excepted object is never included.
   - Got: it burns the **blue box** and the green box. With no earlier action, it's refused with "I don't
     know what "those" refers to". Likewise, after "take the red cup", "burn the boxes on the table and
     those on the shelf" burns the **red cup** and not the green box.
2. **An answer with an option's number and its words can choose every option.**
   - Input: "burn the box", which offers 1) red, 2) blue and 3) green, then "3, the green one".
   - Right: burn the green box, or refuse the answer. NOTES.md says that digits are always an option's
     number.
   - Got: it burns **all three boxes**, as it does for "3 and the red one". After "burn the cup", each of
     "2, the blue one", "2, blue" and "the 2" burns both cups.
3. **"All but one of the boxes" acts on the whole scene.**
   - Input: "burn all but one of the boxes", which asks among the three boxes, then "1".
   - Right: burn the blue and green boxes, as "burn all of the boxes but one" does. The words can only
     mean boxes, and SPEC.md says that an action's objects fit every word used for them. NOTES.md does
     say that a bare "all" is everything, but nobody who says this means the lamp.
   - Got: it burns those two, and **the lamp, the key, the coin and both cups**. So does "all but one box".
     After "take the cups", "burn all but one of them" burns everything except one cup.
4. **"Out of the box" and "off the table" are lost after an exception.**
   - Input: "take everything but the key out of the red box".
   - Right: take the coin, as both "take everything out of the red box but the key" and "take everything
     but the key from the red box" do, or ask (rules 1 and 5).
   - Got: it takes the coin, and **all three boxes, the lamp and both cups**. Likewise "take the boxes
     except the red one off the table" takes the green box, which is on the shelf.
5. **"Both the cup and the key" takes two cups.**
   - Input: "burn both the cup and the key".
   - Right: ask which cup, as "burn the cup and the key" does. SPEC.md says that a singular phrase which
     matches several objects always produces a question.
   - Got: it burns **both cups** and the key. And "burn both the key and the lamp" is refused with "I only
     see 1 for "both the key"".
6. **An exception is never taken from a place, so what it protects is acted on.** Here the scene is a blue
   box that holds a red ball and a green ball, and a red box that holds a white ball.
   - Input: "burn the balls in every box except the red one".
   - Right: burn the red and green balls, or ask whether the red box or the red ball is meant (rules 3
     and 5). "Put the balls in the box except the red one" does ask.
   - Got: it burns the green ball and the **white ball, which is in the red box**. And "… except the red
     box" is refused with "None of those fits "the red box"".

### For the owner to decide
I saw each of these. They follow from NOTES.md or look deliberate, but could hurt someone.
- **A number after "and" means the last things.** With things named "lamp 1" and "lamp 2", after an action
  on two fans, "burn lamp 1 and 2" burns lamp 1 and both fans, with no question.
- **An empty place becomes a thing.** If the shelf is empty, "burn everything on the table and the shelf"
  burns the shelf itself, though it's scenery, with no question.
- **Words that don't fit aren't shared.** With no red plate, "burn the red cups and plates" burns a white
  plate. With no cup on the table, "burn the cups and plates on the table" burns a cup that's elsewhere.
- **"The red and the blue boxes" has one red box.** With two, "burn everything except the red and the blue
  boxes" asks which is meant by "the red boxes", and "1" burns the other.
- **"Any" can put a thing in itself.** "Put the red box in a box" and then "any" chooses the red box,
  though there are two others.
- **"The second" may be the third.** Asked between the first drawer and the third, it chooses the third.
- **A hidden key blocks "close it".** If the program leaves the key out of the scene once it's in the box,
  the ticket's own example gets "I no longer see the key". That's the first open question in NOTES.md.
- **Some commands are slower than README.md's slowest.** It gives 0.3 s for 100 things. With 100 boxes that
  are each red, blue and big, and are each on and in a box, this takes 5.5 s for `give <target> <things>`
  beside 14 other patterns. Only a stranger would say it:
  "give two on red and blue blue two boxes red and blue blue boxes and red and blue boxes and red and red
  boxes and blue box red red and blue boxes and blue boxes red and blue boxes and boxes boxes blue boxes and
  boxes boxes and boxes blue boxes red and blue boxes and boxes and with boxes and boxes and red and with red
  blue boxes and two and blue boxes and red blue boxes and red two boxes and red blue boxes and red two boxes
  and red blue and blue boxes and red blue and".

## 2027-01-09, second review, of commit d785a2b
The code hasn't changed since the review above, so I looked elsewhere. With a driver that isn't committed, I
tried about 400 conversations by hand: commas, answers in words, the wording of options, unfinished commands,
names that look like grammar, Unicode, huge numbers, and answers among 10,000 things. I also followed every
numbered answer to 98,000 random commands. A scene's order never changed what they could lead to. In 17,600 I
changed the scene after the first question, and none led to an action that it couldn't if said afresh. Nothing
panicked. README.md's example, imported by another project, and its demo print what it says.

### Bugs, worst first
The patterns are `burn <things>`, `take <things>` and `open <thing>`. The table and the shelf are scenery. On
the table are a big blue box, a small red box and a white cup. On the shelf are a small green box and a black
cup. A coin is in the blue box, a key is in the green box, and a lamp is nowhere.

1. **Correcting myself in an answer chooses a third thing.**
   - Input: "burn the box", then "not the red one, the blue one". The same goes for "not red, blue".
   - Right: burn the blue box, or ask again or refuse, as for "the blue one, not the red one".
   - Got: it burns the **green box**, which I never spoke of.
2. **Words after a comma that say which I mean are taken as more things.**
   - Input: "burn the boxes, the small ones".
   - Right: burn the red and green boxes, or ask. As a list, "the small ones" would add nothing, and SPEC.md
     says that an action's objects fit every word used for them.
   - Got: it burns those and the **big box**. After "take the key", "burn the cups, all of them" burns the
     cups and the **key**.
3. **If I except all that there is, part of it is acted on.** Here the scene is a kitchen and a hall, which
   are scenery, with a light in each and nothing else.
   - Input: "burn everything except the lights in the kitchen and the hall".
   - Right: "That leaves nothing", as it is for a slot with traits. Rule 3 says that what I excepted is never
     included, whichever places I listed. With a fan in the scene too, it asks.
   - Got: it burns the **hall's light**, with no question.
4. **"All of the cup" is every cup.**
   - Input: "burn all of the cup", worded as in "eat all of the apple".
   - Right: ask which cup. SPEC.md says that a singular phrase which matches several always asks.
   - Got: it burns **both cups**.
5. **An answer that describes one thing chooses two, and neither fits it.**
   - Input: "burn the box", then "the big, red one" or "the big, red box".
   - Right: refuse it, as "the big red one" is, since no box is big and red (rule 1).
   - Got: it burns the **big blue box and the small red box**.
6. **"One from the table" doesn't stand for the noun before it.**
   - Input: "take the cups", then "burn one box from the shelf and one from the table".
   - Right: ask which box on the table, as "… and the one from the table" does. NOTES.md says that in a
     list, "one" stands for the noun before it.
   - Got: it burns the green box and the **white cup**. With no earlier action, it's refused with "I don't
     know what "one" refers to".
7. **"The red and blue cups and plates" can't mean red and blue plates.** Here the scene is a red, a blue
   and a white cup, and a plate of each of those colors.
   - Input: "burn the red and blue cups and plates".
   - Right: one option is the four red and blue things (rule 5), as "the red cups and plates" offers the red.
   - Got: two options, of which one burns the **white plate** and the other **leaves the red plate**. If
     there's no blue plate, it burns the white one with no question.
8. **An option's brackets can list what's kept, where its neighbor's list what's burned.** Here the scene
   is a cup that's red and blue, a red cup and a green cup.
   - Input: "burn the cups except the red and blue one".
   - Right: options that can be told apart, and do what they say (rule 5).
   - Got: the same words twice, ending in "[the red cup, the green cup]" and "[the red blue cup, the red cup]".
     The first burns just what it lists. The second, and then "2" for the next question, burns only the
     **green cup**, the one that it doesn't list.
9. **Two exceptions that each say "from" are misread.**
   - Input: "burn everything except the cup from the table and the box from the shelf".
   - Right: burn all but the white cup and the green box, as it does with "on" for "from", or ask (rule 5).
   - Got: it burns the blue and red boxes and the key, and **silently leaves the black cup, the coin and the
     lamp**. And "… except the red box from the table and the cup from the shelf" is refused with "None of
     those fits "the red box from the table"".

### For the owner to decide
I saw each of these. They follow from NOTES.md or look deliberate, but could hurt someone.
- **"It" never means something in its own sentence (rule 10).** After "open the blue box", "burn the green box
  and everything in it" burns the green box and the coin that's in the blue box.
- **"All of them", as an answer, isn't the options.** After "open the red box", "burn everything except the
  box" and then "all of them" keeps only the red box, and burns the other two.
- **"Burn all" during a question is the whole scene.** That's so even straight after "Which do you mean by
  "the cup"…?", where "all" alone is the cups.
- **Excepting a room protects nothing.** If the kitchen is scenery, "burn everything except the kitchen" does
  just what "burn everything" does, with no warning, and so burns the kitchen's light.
- **A singular exception takes one place.** "Everything except the light in the kitchen and the hall" includes
  the hall's light with no question, even with traits that the hall doesn't suit.
- **Traits can widen a command.** With `melt <things:wax>`, a red candle and a white figure of wax, and a red
  figure that isn't, "melt the red candles and figures" melts the white figure. Without traits, it asks.
- **The first item of a list can become the target.** With `give <things> to <target>` and
  `give <target> <things>`, "give the lamp, the key and the coin" gives the key and the coin to the lamp.
- **"From" in a pattern says nothing of where the things are.** With only `remove <things> from <target>`,
  "remove everything from the red box" names things from all over the scene. README.md doesn't warn of that.
