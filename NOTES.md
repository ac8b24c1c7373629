# Notes

## Open questions about the spec
- With `switch 0s`, one time limit has to cover both rule 13 and all that was settled before it. So
  a show whose handovers take more than four fifths of the limit to settle can lose the rest to the
  search for gloves alone, and then needs a longer `--time-limit`. Is that a fair trade?

## Rules that must always hold
1. Every character in a scene is on one hand, and no hand wears two puppets.
2. No hand is given a change that it hasn't time to make, counting the scenes that it sits out.
3. Nobody crosses their own arms or reaches past a neighbor.
4. The numbers of handovers and switches that I'm told are the numbers in the tables.
5. A plan is called the best only if no plan that works has fewer handovers or, with a `switch`
   line, as many with fewer switches, wherever the resting performers might stand.
6. I'm told that no plan works only if none does, wherever the resting performers might stand, and
   the scene that's named is the first that can't be reached under all of the rules.
7. The page agrees with itself: each performer has one place, each handover names who last played
   the character and who plays it now, and a resting hand is told the next thing that it has to do.
8. Nobody is late, or takes a puppet from someone who still needs it, by doing just what each scene's
   page says, without reading ahead. The same goes for those who see only their own card, and do
   nothing in the scenes that are left out.
9. With a `switch` line, nobody is given a change of place that there isn't time for. Scene 1 has
   the performers as they're listed. After that, each pair whose order is reversed is one switch,
   and the break just before the scene has to hold them all, one at a time.
10. With a `switch` line, a scene has a Move line for just those whose place differs from the scene
    before, in order of new place.
11. Every line under a card's scene agrees with the plan above it. A card has every scene in which
    its performer has a puppet on stage, gives or takes one, or has a Move line.
12. `--cards` only adds cards after a plan. It changes nothing else that's printed, and no exit code.
13. If a show is settled in a second or two without a `switch` line, adding `switch 0s` gives as few
    handovers, or the same dead end, within the default limit.
14. With a `switch` line, a show in which nobody need change a glove or move is settled in seconds,
    however slow its puppets are.

## Other rules
- A hand may change gloves while its partner plays or changes, and while its performer moves.
- The first puppet on each hand is put on before the show, so there's always time for it, unless
  another hand wears that puppet earlier.
- A change that takes exactly the time that's available fits.
- A puppet that moves to the same performer's other hand isn't a handover, but it takes the same
  time. Such moves are left out where that's easy, with no promise that they're the fewest.
- Without a `switch` line, changing places takes no time, and nothing is done to keep it rare. A
  performer with nothing on stage then keeps their place, even between two who are working.
- With one, a dead end is blamed on places only if the show could be played through that scene with
  `switch 0s`. If the search can't tell in time, it's blamed on the changes from scene 1 on.
- A scene's title may have commas and colons, so its length and cast are the last ones on the line.
- Brackets in a performer's name are counted in order, so `Ben ((a)` is refused and `1) Ben` isn't.
  A puppet's name or a title may leave one open.
- A bare carriage return or a word processor's line break ends a line too.
