# Notes

## Open questions about the spec
- **Is there one puppet for each character?** Taken as yes. So a puppet has to come off one hand
  before it can start going onto another, and a handover takes time too. A company with doubles
  could play some shows that are refused here.
- **May performers change places between scenes?** Taken as yes, since the plan says who stands
  where in each scene. The spec gives no time for it, so it takes none, even with no break.
- **Can a hand change gloves while the performer's other hand is on stage?** Taken as yes, since
  the spec counts the scenes that a *hand* sits out. Both hands may also change at once.
- **Whose left and right?** The performers', as they face the audience.

## Rules that must always hold
1. Every character in a scene is on one hand, and no hand wears two puppets.
2. No hand is given a change that it hasn't time to make, counting the scenes that it sits out.
3. Nobody crosses their own arms or reaches past a neighbor.
4. The number of handovers that I'm told is the number in the plan.
5. A plan is called the best only if no plan that works has fewer handovers.
6. I'm told that no plan works only if none does, and the scene that's named is the first that
   can't be reached.
7. The page agrees with itself: each performer has one place, each handover names who last played
   the character and who plays it now, and a resting hand is told the next thing that it has to do.
8. Nobody is late who does just what each scene's page says, without reading ahead.

## Other rules
- The first puppet on each hand is put on before the show, so there's always time for it, unless
  another hand wears that puppet earlier.
- A change that takes exactly the time that's available fits.
- A puppet that moves to the same performer's other hand isn't a handover, but it takes the same
  time. Such moves are left out where that's easy, with no promise that they're the fewest.
- A performer with nothing on stage keeps their place in the line, even between two who are working.
  Nothing is done to keep changes of place few.
- A scene's title may have commas and colons, so its length and cast are the last ones on the line.
  Two scene lines that have been run together are read as one scene with a long title.
- A bare carriage return or a word processor's line break ends a line too.
