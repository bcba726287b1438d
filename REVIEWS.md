# Reviews

## 2027-01-09, of commit 9fa857e
I called the package from a driver that isn't committed. I tried about 190 conversations by hand, with
exceptions, lists, answers, odd names, changing scenes and an "it" that turns. I also tried 460,000 random
utterances, scenes of up to 40,000 things, and a search for slow commands. Nothing panicked, no action
named an absent thing, and I found no fault in how "it" turns.

### Bugs, worst first
Each gives a wrong action with no warning. The patterns are `burn <things>`, `take <things>` and
`open <thing>`. The table and the shelf are scenery. On the table are a red box, a blue box and a lamp.
On the shelf are a green box, a red cup and a blue cup. In the red box are a key and a coin.

1. **"Except those on the table" doesn't except what's on the table.**
   - Input: "open the red box", then "burn the boxes except those that are on the table". The same goes
     for "except those on the table".
   - Right: burn the green box, as "except the ones on the table" does, or ask. SPEC.md says that an
     excepted object is never included.
   - Got: it burns the **blue box** and the green box. With no earlier action, it's refused with "I don't
     know what "those" refers to". Likewise, after "take the red cup", "burn the boxes on the table and
     those on the shelf" burns the **red cup** and not the green box.
2. **An answer with an option's number and its words can choose every option.**
   - Input: "burn the box", which offers 1) red, 2) blue and 3) green, then "3, the green one".
   - Right: burn the green box, or refuse the answer. NOTES.md says that digits are always an option's
     number.
   - Got: it burns **all three boxes**, as it does for "3 and the red one". After "burn the cup", each of
     "2, the blue one", "2, blue" and "the 2" burns both cups.
3. **"All but one of the boxes" acts on the whole scene.**
   - Input: "burn all but one of the boxes", which asks among the three boxes, then "1".
   - Right: burn the blue and green boxes, as "burn all of the boxes but one" does. The words can only
     mean boxes, and SPEC.md says that an action's objects fit every word used for them. NOTES.md does
     say that a bare "all" is everything, but nobody who says this means the lamp.
   - Got: it burns those two, and **the lamp, the key, the coin and both cups**. So does "all but one box".
     After "take the cups", "burn all but one of them" burns everything except one cup.
4. **"Out of the box" and "off the table" are lost after an exception.**
   - Input: "take everything but the key out of the red box".
   - Right: take the coin, as both "take everything out of the red box but the key" and "take everything
     but the key from the red box" do, or ask (rules 1 and 5).
   - Got: it takes the coin, and **all three boxes, the lamp and both cups**. Likewise "take the boxes
     except the red one off the table" takes the green box, which is on the shelf.
5. **"Both the cup and the key" takes two cups.**
   - Input: "burn both the cup and the key".
   - Right: ask which cup, as "burn the cup and the key" does. SPEC.md says that a singular phrase which
     matches several objects always produces a question.
   - Got: it burns **both cups** and the key. And "burn both the key and the lamp" is refused with "I only
     see 1 for "both the key"".
6. **An exception is never taken from a place, so what it protects is acted on.** Here the scene is a blue
   box that holds a red ball and a green ball, and a red box that holds a white ball.
   - Input: "burn the balls in every box except the red one".
   - Right: burn the red and green balls, or ask whether the red box or the red ball is meant (rules 3
     and 5). "Put the balls in the box except the red one" does ask.
   - Got: it burns the green ball and the **white ball, which is in the red box**. And "… except the red
     box" is refused with "None of those fits "the red box"".

### For the owner to decide
I saw each of these. They follow from NOTES.md or look deliberate, but could hurt someone.
- **A number after "and" means the last things.** With things named "lamp 1" and "lamp 2", after an action
  on two fans, "burn lamp 1 and 2" burns lamp 1 and both fans, with no question.
- **An empty place becomes a thing.** If the shelf is empty, "burn everything on the table and the shelf"
  burns the shelf itself, though it's scenery, with no question.
- **Words that don't fit aren't shared.** With no red plate, "burn the red cups and plates" burns a white
  plate. With no cup on the table, "burn the cups and plates on the table" burns a cup that's elsewhere.
- **"The red and the blue boxes" has one red box.** With two, "burn everything except the red and the blue
  boxes" asks which is meant by "the red boxes", and "1" burns the other.
- **"Any" can put a thing in itself.** "Put the red box in a box" and then "any" chooses the red box,
  though there are two others.
- **"The second" may be the third.** Asked between the first drawer and the third, it chooses the third.
- **A hidden key blocks "close it".** If the program leaves the key out of the scene once it's in the box,
  the ticket's own example gets "I no longer see the key". That's the first open question in NOTES.md.
- **Some commands are slower than README.md's slowest.** It gives 0.3 s for 100 things. With 100 boxes that
  are each red, blue and big, and are each on and in a box, this takes 5.5 s for `give <target> <things>`
  beside 14 other patterns. Only a stranger would say it:
  "give two on red and blue blue two boxes red and blue blue boxes and red and blue boxes and red and red
  boxes and blue box red red and blue boxes and blue boxes red and blue boxes and boxes boxes blue boxes and
  boxes boxes and boxes blue boxes red and blue boxes and boxes and with boxes and boxes and red and with red
  blue boxes and two and blue boxes and red blue boxes and red two boxes and red blue boxes and red two boxes
  and red blue and blue boxes and red blue and".
