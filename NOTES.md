# Notes

## Rules that must always hold
1. Every character in a scene is on one hand, and no hand wears two puppets.
2. No hand is given a change that it hasn't time to make, counting the scenes that it sits out.
3. Nobody crosses their own arms or reaches past a neighbor.
4. With a `switch` line, nobody is given a change of place that there isn't time for. Scene 1 has
   the performers as they're listed. After that, each pair whose order is reversed is one switch,
   and the break just before the scene has to hold them all, one at a time.
5. A plan is called the best only if no plan that works has fewer handovers or, with a `switch`
   line, as many with fewer switches, wherever the resting performers might stand.
6. The director is told that no plan works only if none does, wherever the resting performers might
   stand, and the scene that's named is the first that can't be reached under all of the rules.
7. All that's printed agrees with the plan's tables, in which each performer has one place:
   - Each handover names who last played the character and who plays it now.
   - With a `switch` line, a scene has a Move line for just those whose place differs from the scene
     before, in order of new place.
   - A resting hand is told the next thing that it has to do.
   - The numbers of handovers and switches are those in the tables.
   - Every line on a card is the plan's, and a card has every scene in which its performer has a
     puppet on stage, gives or takes one, or has a Move line.
8. Nobody is late, or takes a puppet from someone who still needs it, by doing just what each scene's
   page says, without reading ahead. The same goes for those who see only their own card, and do
   nothing in the scenes that are left out.
9. If a show is settled in a second or two without a `switch` line, adding `switch 0s` gives as few
   handovers, or the same dead end, within the default limit.
10. With a `switch` line, a show in which nobody need change a glove or move is settled in seconds,
    however slow its puppets are.

## Other rules
- A hand may change gloves while its partner plays or changes.
- The first puppet on each hand is put on before the show, so there's always time for it, unless
  another hand wears that puppet earlier.
- A change that takes exactly the time that's available fits.
- A puppet that moves to the same performer's other hand isn't a handover, but it takes the same
  time. Such swaps are left out where that's easy, with no promise that they're the fewest.
- Without a `switch` line, nothing is done to keep changes of place rare. A performer with nothing
  on stage keeps their place, even between two who are working.
- If the search can't tell in time whether places are to blame for a dead end, it blames the changes
  from scene 1 on.
- A scene's title may have commas and colons, so its length and cast are the last ones on the line.
- Brackets in a performer's name are counted in order, so `Ben ((a)` is refused and `1) Ben` isn't.
  A puppet's name or a title may leave one open.
- A bare carriage return or a word processor's line break ends a line too.
