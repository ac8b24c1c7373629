# hands

Plans a glove puppet show: who stands where in the booth, and which puppet is on which hand, in
each scene. It looks for the plan with the fewest *handovers*, where a character passes from one
performer to another. If you say how long it takes to change places, it allows for that too, and
keeps those moves few.

    stet build
    tmp/main examples/punch.show
    tmp/main --time-limit 5m examples/punch.show
    tmp/main --cards examples/punch.show

## The show file

    # Characters are listed from left to right, as the performers see them.
    performers Ann, Ben

    puppet Punch: on 6s, off 3s
    puppet Judy: on 6s, off 3s
    puppet Baby: on 2s, off 1s
    puppet Constable: on 8s, off 4s
    puppet Crocodile: on 20s, off 10s

    scene Minding the baby, 2m: Punch, Baby, Judy
    break 5s
    scene The arrest, 1m30s: Punch, Constable, Judy
    break 5s
    scene Sausages, 3m: Punch, Constable, Crocodile
    break 30s
    scene Finale, 1m: Judy, Punch, Constable, Crocodile

- A `puppet` line gives the time to put it on and to take it off. It comes before the puppet's scenes.
- A `scene` line gives a title, a length and the characters from left to right. Left is the
  performers' left as they face the audience. A scene may have no characters.
- A `break` goes between two scenes. Without one, the second follows at once.
- One `switch` line, such as `switch 5s`, may stand anywhere. See "Changing places", below.
- Times are whole numbers with units, such as `45s`, `1m30s` or `1h`. They have no commas.
- Names may have spaces, but no commas or colons, and a puppet's can't start with `-`. Their case,
  extra spaces and invisible characters don't matter.
- A line that starts with `#` is a comment. A comment can't follow anything else on its line, and
  there a word may only start with `#` if it's a number, as in `Guard #2`.
- A page break (form feed) ends a line, but isn't counted in the line numbers that errors give.

Some slips would change the show without a word, so they're refused:

- A title can't hold a comma, a time and a colon in a row, with or without spaces between them. That
  catches `scene One, 1m: Punch scene Two, 2m: Baby`, though it also refuses `London, 1920s: fog`.
- A title can't end with a comma, a whole number and `min`, `mins`, `minute`, `minutes`, `hr`, `hrs`,
  `hour` or `hours`, in any case and with or without spaces. That catches
  `scene Song, 2 min, 30s: Punch`. A length with a comma in it, such as `2m, 30s`, is refused too.
- A performer's name can't open a round bracket without closing it. That catches
  `performers Ann, Ben (ill, back in May)`.

`Act 1, scene 2: the quarrel`, `Bedtime, 1914` and `Ann (understudy)` are all fine. These rules won't
catch every slip: `scene Song, two min, 30s: Punch` is 30 seconds long, `performers Ben [ill, away]`
is two people, and a scene on a comment's line is part of the comment. So check that the plan has the
titles and names that you meant.

## The plan

The plan for that show ends like this:

    Scene 3: Sausages
      Place  Performer  Left hand  Right hand
      1      Ann        Punch      Constable
      2      Ben        Crocodile  - (Judy off for 4, Crocodile in 4, after 3)

    Scene 4: Finale
      Handover: Judy passes from Ben to Ann.
      Handover: Constable passes from Ann to Ben.
      Place  Performer  Left hand  Right hand
      1      Ann        Judy       Punch
      2      Ben        Constable  Crocodile

    2 handovers. This plan is proved the best: none has fewer.

Places are numbered from the left. There's one puppet for each character, so it has to come off one
hand before it can go onto another. A `-` is a hand that sits the scene out. It may need all of that
time to change, so it should start on its hint as soon as the scene before is over:

| Hint | Meaning |
|-|-|
| `Punch off for 4` | Take Punch off, since another hand needs it for scene 4 |
| `Judy in 5` | Change to Judy, for scene 5 |
| `Judy in 5, after 4` | The same, but leave Judy to other hands until scene 4 is over |

"After" names the last scene before the cue in which any other hand plays that puppet, which may be
the very scene that the hint is in.

If no plan works, the command names the first scene that can't be reached, and says why.

The search stops after about 30 seconds, or the `--time-limit` that you give, or when a million
partial plans at a time weren't enough. It then prints the plan that it has, doesn't call it the
best, and says how few handovers might still be possible. With shuffled casts, 4 performers, 12
characters and 20 scenes took from 1 to 15 seconds to settle. With 16 characters and 30 scenes it
found plans but ran out of time to prove them the best, and used up to 1 GB of memory. Checking and
tidying the plan come on top of the limit, which only shows if there are thousands of scenes.

| Exit code | Meaning |
|-|-|
| 0 | A plan was printed, whether or not it's proved the best |
| 1 | No plan works |
| 2 | The file or the command line is wrong |
| 3 | The search stopped before it could tell whether any plan works |
| 4 | The output couldn't be written |

## Changing places

Without a `switch` line, changing places takes no time and isn't counted. `switch 5s` says that two
neighbors need five seconds to switch places, and `switch 0s` counts the switches without timing
them. With either:

- In scene 1 the performers stand as they're listed.
- From one scene to the next there's one switch for each pair whose order is reversed, whether or
  not they have anything on stage. Someone who's resting may move, to be ready for a later scene.
- Switches happen one at a time, and all have to fit in the break just before the scene. Gloves are
  changed meanwhile.
- The best plan has the fewest handovers, and among those the fewest switches.

Each performer whose place has changed gets a line above the scene's table:

    Move: Ben goes from place 2 to place 1.

The last line says whether both counts are proved, only the handovers are, or those aren't:

    2 handovers, 1 switch. This plan is proved the best: none has fewer handovers, or as many with fewer switches.
    2 handovers, 3 switches. No plan has fewer handovers, but the search stopped early, so one may have fewer switches.
    2 handovers, 3 switches. The search stopped early, so there may be a plan with as few as 1 handover.

If a scene can't be reached, but could be with `switch 0s`, the reason is that the performers can't
get to their places.

The one time limit covers all of the searching. Of 48 generated shows with 4 performers, 14 puppets
and 24 scenes of two to five characters, most were settled in under 5 seconds, and the slowest in 22.
Even one puppet that takes minutes to put on can make that longer than the limit, but a show in which
nobody need change a glove or move is settled at once. This search forgets some of what it has learned
to stay near 1 GB of memory, so it only stops early at the time limit.

`switch 0s` rules out no plan, and nor does a line whose breaks all have time for any order. If such a
show's handovers aren't settled with a fifth of the limit left, it's then planned as it would be
without the line, which takes that search's memory too. So a large company gets as few handovers as
that much time would give it without the line, though its switches may be far from the fewest. A show
whose handovers take more than four fifths of the limit to settle may need a longer `--time-limit`.

## Cards

With `--cards`, any plan that's printed is followed by a card for each performer, to pin up in the
booth. Each scene has the handovers that they give or take, their Move line, and their row of the
table:

    Card for Ben
      Scene 1: The quarrel
        Place 2. Left: Baby. Right: Judy.
      Scene 2: The arrest
        Handover: Judy passes from Ben to Ann.
        Move: Ben goes from place 2 to place 1.
        Place 1. Left: Baby. Right: - (Ghost in 3).

As with the plan, start on a scene's lines as soon as the show's previous scene is over.

A card leaves out the scenes in which its performer just rests, and says `Nothing to do.` if that's
all of them. Someone with nothing on stage isn't just resting if they:

- hand a puppet over, or change places, or
- start on a glove change that wouldn't fit in the break just before the scene that it's for. That
  keeps the scene after the hand was last on stage, if it has a puppet to take off. If putting the new
  puppet on is too slow by itself, it also keeps the first scene in which both the hand and that
  puppet are free, which may be scene 1.

## How it searches

It gives hands to the characters one at a time, taking a slow puppet along with the scene in which
it has to start going on (src/glove_search/agenda.stet), and merges partial plans that have the same future
(src/glove_search/step.stet). When there are too many it drops the costliest, and remembers how good they might
have been (src/glove_search/sweep.stet). It keeps more on each pass, first until it has any plan
(src/glove_search/first_hands.stet), and then until nothing that was dropped could beat the plan that it has
(src/glove_search/best_hands.stet). The rules that it uses are in src/pair_rules.stet. The plan then becomes lineups
(src/lineup.stet), handovers and hints (src/cue_sheet.stet), any cards (src/card.stet), and then words
(src/report.stet).

With a `switch` line, each partial plan would come in every order of the performers, which is too
many to sweep. So a second search fills one place at a time (src/place_search/position.stet), depth first, and
remembers how much the rest of the show must cost from each position (src/place_search/solver.stet). It finds any
plan or the first dead end (src/place_search/first_choices.stet), where the first search tells whether gloves
alone are to blame. Then it settles the handovers and the switches (src/place_search/best_choices.stet), taking
turns with a quick search for good plans (src/place_search/scout.stet). It starts from as many scenes as can be
played with no change of glove or place (src/steady.stet), which the first search also falls back on.
If places can't matter, it takes plans and floors from the first search.

## How sure you can be

The proofs start at the show as it was read, and stop at the contents of each scene's page, just
before those are put into words. By *a way to play* a show they mean a lineup for each scene, in
which every performer has one place, the raised hands show the cast from left to right, and there's
time for every change of glove. With a `switch` line, the performers also start as they're listed,
and each break holds its switches, while those who rest may stand anywhere. That's `can_be_played` in
src/booth.stet, which is short enough to read.

**Checked on every run,** by checks that are themselves proved. If one failed, the command would
stop with a panic and print no answer.
- A plan that's printed is a way to play the show. So nobody crosses their arms or reaches past a
  neighbor, and there's time for every change of glove and, with a `switch` line, of place.
- A scene that's named as unreachable is the first such scene: there's a way to play all the earlier
  ones.

**Proved, of any plan that's been checked and printed:**
- Each puppet is on the performer and the hand that the checked plan gave it, and nothing else is
  raised. Without a `switch` line, someone with nothing on stage keeps their place.
- A scene lists a handover for just those of its characters that somebody else played last, with
  that performer as the giver and the new one as the taker. The lists add up to the plan's number.
- With a `switch` line, a scene lists a move for just those whose place has changed, with both
  places, in order of the new one. The number of switches is the lineups' own.
- A resting hand's hint gives the next puppet that it raises, if there is one, and the scene for it,
  however far ahead that is. "After" names the last scene before that one which has the puppet on
  stage, counting the current scene, and is left out only if there's none.
- A hint says to take a puppet off just if the last one that the hand raised goes to another hand
  next, in a scene that's still to come.
- If it's called the best, no way to play the show has fewer handovers or, with a `switch` line, as
  many with fewer switches. If the search stopped early, none has fewer handovers than are said to
  be possible.

**Proved, of what goes on a card:**
- Its scenes are in order. Each has that performer's place, hands and hints from the plan's page, and
  just their own handovers and move, in the page's order.
- It has every scene in which they have a puppet on stage, a handover or a move. It has any other
  scene just if a slow change starts there, as "Cards" describes.
- If a change is too slow for the break just before it's needed, the card of whoever takes the puppet
  off has the scene after they last played it. If putting on alone is too slow, the card of whoever
  does that has the first scene in which they can start.

**Also proved:**
- When a scene is found to be unreachable, there's no way to play the show through that scene.
- The check on plans is no stricter than the rules: it refuses no way to play the show.
- A file that's accepted has no character in a scene twice, and no two performers with exactly the
  same name.

**Only tested:**
- That the show that's read is the one in the file. Generated shows are written out and read back,
  also with odd times, comments, line and page breaks, names and lines that have run together.
- The words, names and numbers on the page, and the exit codes. The tests read printed plans back,
  work out each handover, move and hint from the tables alone, and act the plan out with a clock.
- That the hints are enough: nobody is late in a company that only does what each page says.
- That each performer gets their own card, in the listed order and in the right words, and that
  `--cards` changes nothing else.
- That nobody who works from their card alone is late, or takes a puppet that another needs first.
- That the search reaches an answer at all, and stops at its time limit. On small shows, what's
  printed is compared with a separate planner that tries everything, also when the search is cut
  short or a puppet takes the whole show to put on.
- That a show which needs no change of glove or place is settled at once, and that a `switch` line
  which rules out no plan gives as few handovers, or the same dead end, as having none.
- The reason that's given for a dead end, including whether places are to blame, and avoiding
  needless swaps between a performer's own hands.
