# Notes

## Open questions about the spec
- **What does "the two red boxes except the small one" count?** Either count is accepted. With two
  red boxes it means the one that isn't small, and with three it means the two that aren't. With
  more, the parser asks which two.
- **Is "the box" in "the key in the box" a singular phrase of its own?** Yes, but it only matches
  the boxes that hold a key. So there's a question if two boxes hold one, and not if the second box
  is empty. Likewise "except the small one" only matches among the things that it's taken from.
- **Does "a box" or "any box" let the parser choose?** No. The spec says that a singular phrase
  always asks. The person can then answer "any".

## Rules that must always hold
1. An action only names things that are present, and that fit every word I used for them.
2. If I speak of one thing and several fit, I'm asked which.
3. What I excepted is never included.
4. If "it" or "them" means something that has gone, I'm told, and nothing takes its place.
5. If my command could mean two different actions on the things present, I'm asked which.
6. My answer completes the command that I gave, and only picks from what I was offered.
