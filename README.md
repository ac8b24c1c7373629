# hands

`hands` plans a glove puppet show. You list the performers, the puppets and the scenes, and it tells
you who stands where in the booth, and which puppet is on which hand, in each scene. Nobody has to
cross their arms, reach past a neighbor or change a glove faster than they can. It looks for the plan
with the fewest *handovers*, where a character passes from one performer to another.

## Planning a show

Build the command, and run it on the sample show:

    stet build
    tmp/main examples/punch.show

That file holds this:

    # Characters are listed from left to right, as the performers see them.
    performers Ann, Ben

    puppet Punch: on 6s, off 3s
    puppet Judy: on 6s, off 3s
    puppet Baby: on 2s, off 1s
    puppet Constable: on 8s, off 4s
    puppet Crocodile: on 20s, off 10s

    scene Minding the baby, 2m: Punch, Baby, Judy
    break 5s
    scene The arrest, 1m30s: Punch, Constable, Judy
    break 5s
    scene Sausages, 3m: Punch, Constable, Crocodile
    break 30s
    scene Finale, 1m: Judy, Punch, Constable, Crocodile

The plan that's printed ends like this:

    Scene 3: Sausages
      Place  Performer  Left hand  Right hand
      1      Ann        Punch      Constable
      2      Ben        Crocodile  - (Judy off for 4, Crocodile in 4, after 3)

    Scene 4: Finale
      Handover: Judy passes from Ben to Ann.
      Handover: Constable passes from Ann to Ben.
      Place  Performer  Left hand  Right hand
      1      Ann        Judy       Punch
      2      Ben        Constable  Crocodile

    2 handovers. This plan is proved the best: none has fewer.

Places are numbered from the left. There's one puppet for each character, so it has to come off one
hand before it can go onto another. A `-` is a hand that sits the scene out. It may need all of that
time to change, so it should start on its hint as soon as the scene before is over.

| Hint | Meaning |
|-|-|
| `Punch off for 4` | Take Punch off, since another hand needs it for scene 4. |
| `Judy in 5` | Change to Judy, for scene 5. |
| `Judy in 5, after 4` | Do the same, but leave Judy to other hands until scene 4 is over. |

"After" names the last scene before the cue in which any other hand plays that puppet, which may be
the very scene that the hint is in.

If no plan works, the command names the first scene that can't be reached, and says why.

| Exit code | Meaning |
|-|-|
| 0 | A plan was printed, whether or not it's proved the best. |
| 1 | No plan works. |
| 2 | The file or the command line is wrong. |
| 3 | The search stopped before it could tell whether any plan works. |
| 4 | The output couldn't be written. |

## The show file

- A `performers` line names the performers, with commas between them.
- A `puppet` line gives the time to put it on and to take it off. It comes before the puppet's scenes.
- A `scene` line gives a title, a length and the characters from left to right. Left is the
  performers' left as they face the audience. A scene may have no characters.
- A `break` goes between two scenes. Without one, the second follows at once.
- One `switch` line, such as `switch 5s`, may stand anywhere. See "Changing places", below.
- Times are whole numbers with units, such as `45s`, `1m30s` or `1h`. They have no commas.
- Names may have spaces, but no commas or colons, and a puppet's can't start with `-`. Their case,
  extra spaces and invisible characters don't matter.
- A line that starts with `#` is a comment. A comment can't follow anything else on its line, and
  there a word may only start with `#` if it's a number, as in `Guard #2`.
- A page break (form feed) ends a line, but isn't counted in the line numbers that errors give.

Some slips would change the show without a word, so they're refused:

- A title can't hold a comma, a time and a colon in a row, with or without spaces between them. That
  catches `scene One, 1m: Punch scene Two, 2m: Baby`, though it also refuses `London, 1920s: fog`.
- A title can't end with a comma, a whole number and `min`, `mins`, `minute`, `minutes`, `hr`, `hrs`,
  `hour` or `hours`, in any case and with or without spaces. That catches
  `scene Song, 2 min, 30s: Punch`. A length with a comma in it, such as `2m, 30s`, is refused too.
- A performer's name can't open a round bracket without closing it. That catches
  `performers Ann, Ben (ill, back in May)`.

`Act 1, scene 2: the quarrel`, `Bedtime, 1914` and `Ann (understudy)` are all fine. These rules won't
catch every slip: `scene Song, two min, 30s: Punch` is 30 seconds long, `performers Ben [ill, away]`
is two people, and a scene on a comment's line is part of the comment. So check that the plan has the
titles and names that you meant.

## Changing places

Without a `switch` line, changing places takes no time and isn't counted. `switch 5s` says that two
neighbors need five seconds to switch places, and `switch 0s` counts the switches without timing
them. Either line adds these rules:

- In scene 1 the performers stand as they're listed.
- From one scene to the next there's one switch for each pair whose order is reversed, whether or
  not they have anything on stage. Someone who's resting may move, to be ready for a later scene.
- Switches happen one at a time, and all have to fit in the break just before the scene. Gloves are
  changed meanwhile.
- The best plan has the fewest handovers, and among those the fewest switches.

Each performer whose place has changed gets a Move line. `tmp/main examples/bedtime.show` ends so:

    Scene 3: Bedtime
      Handover: Baby passes from Ann to Ben.
      Move: Ben goes from place 2 to place 1.
      Move: Ann goes from place 1 to place 2.
      Place  Performer  Left hand  Right hand
      1      Ben        Baby       -
      2      Ann        Clown      -

    1 handover, 1 switch. This plan is proved the best: none has fewer handovers, or as many with fewer switches.

The last line says whether both counts are proved the fewest, only the handovers are, or neither is.
A dead end is blamed on places only if the show could be played through that scene with `switch 0s`.

## Cards

With `--cards`, any plan that's printed is followed by a card for each performer, to pin up in the
booth. Each scene has the handovers that they give or take, their Move line, and their row of the
table. `tmp/main --cards examples/bedtime.show` prints this one for Ann:

    Card for Ann
      Scene 1: Opening
        Place 1. Left: Clown. Right: Baby.
      Scene 2: The quarrel
        Place 1. Left: Clown. Right: - (Baby off for 3).
      Scene 3: Bedtime
        Handover: Baby passes from Ann to Ben.
        Move: Ann goes from place 1 to place 2.
        Place 2. Left: Clown. Right: -.

As with the plan, start on a scene's lines as soon as the show's previous scene is over.

A card leaves out the scenes in which its performer just rests, and says `Nothing to do.` if that's
all of them. Someone who hands a puppet over or changes places isn't just resting. Nor is someone who
starts on a glove change that wouldn't fit in the break just before the scene that it's for. So the
card keeps the scene after that hand was last on stage, if it has a puppet to take off. If putting
the new puppet on is too slow by itself, it also keeps the first scene in which both the hand and
that puppet are free, which may be scene 1.

## Limits

The search stops after about 30 seconds, unless you give another limit, as in `--time-limit 5m`. It
then prints the plan that it has, doesn't call it the best, and says how few handovers might still be
possible. Checking and tidying the plan come on top of the limit, which only shows if there are
thousands of scenes.

- A show for four performers, with a dozen characters and twenty scenes, is usually settled in time.
  A larger one may get a plan that isn't proved the best, and so may one in which a puppet takes
  minutes to put on. With a `switch` line, a show in which nobody need change a glove or move is
  settled at once, however slow its puppets are.
- A hard show can take about 1 GB of memory. Without a `switch` line, the search also stops early if
  a million partial plans at a time weren't enough. With one, it only stops at the time limit.
- `switch 0s` rules out no plan, and nor does a line whose breaks all have time for any order. If
  such a show's handovers aren't settled with a fifth of the limit left, it's then planned as it
  would be without the line, which takes more memory. It gets as few handovers as that much time
  would give it without the line, though its switches may be far from the fewest. So a show whose
  handovers take more than four fifths of the limit to settle may need a longer `--time-limit`.

## What's proved, and what's only tested

The proofs start at the show as it was read, and stop at the contents of each scene's page, just
before those are put into words. By *a way to play* a show they mean a lineup for each scene, in
which every performer has one place, the raised hands show the cast from left to right, and there's
time for every change of glove. With a `switch` line, the performers also start as they're listed,
and each break holds its switches, while those who rest may stand anywhere. Those rules are all in
src/booth.stet, which is short enough to read.

**These are checked on every run,** by checks that are themselves proved. If one failed, the command
would stop with a panic and print no answer.
- A plan that's printed is a way to play the show. So nobody crosses their arms or reaches past a
  neighbor, and there's time for every change of glove and, with a `switch` line, of place.
- If a scene is named as the first that can't be reached, there's a way to play all the earlier ones.

**These are proved of any plan that's been checked and printed:**
- If it's called the best, no way to play the show has fewer handovers or, with a `switch` line, as
  many with fewer switches. If the search stopped early, none has fewer handovers than are said to
  be possible.
- Each puppet is on the performer and the hand that the checked plan gave it, and nothing else is
  raised. Without a `switch` line, someone with nothing on stage keeps their place.
- A scene lists a handover for just those of its characters that somebody else played last, with
  that performer as the giver and the new one as the taker. The lists add up to the plan's number.
- With a `switch` line, a scene lists a move for just those whose place has changed, with both
  places, in order of the new one. The number of switches is the lineups' own.
- A resting hand's hint gives the next puppet that it raises, if there is one, and the scene for it,
  however far ahead that is. "After" names the last scene before that one which has the puppet on
  stage, counting the current scene, and is left out only if there's none.
- A hint says to take a puppet off just if the last one that the hand raised goes to another hand
  next, in a scene that's still to come.

**These are proved of a card:**
- Its scenes are in order. Each has that performer's place, hands and hints from the plan's page, and
  just their own handovers and move, in the page's order.
- It has every scene in which they have a puppet on stage, a handover or a move. It has any other
  scene just if a slow change starts there, as "Cards" describes.
- If a change is too slow for the break just before it's needed, the card of whoever takes the puppet
  off has the scene after they last played it. If putting on alone is too slow, the card of whoever
  does that has the first scene in which they can start.

**These are proved too:**
- When a scene is found to be unreachable, there's no way to play the show through that scene.
- The check on plans is no stricter than the rules: it refuses no way to play the show.
- A file that's accepted has no character in a scene twice, and no two performers with exactly the
  same name.

**These are only tested:**
- The show that's read is the one in the file. Generated shows are written out and read back, also
  with odd times, comments, line and page breaks, names and lines that have run together.
- The words, names and numbers on the page are right, and so are the exit codes. The tests read
  printed plans back, and work out each handover, move and hint from the tables alone.
- Nobody is late, or takes a puppet that another needs first, by doing only what each page says, or
  only what their own card says. The tests act the show out with a clock.
- Each performer gets their own card, in the listed order and in the right words, and `--cards`
  changes nothing else.
- The search reaches an answer, and stops at its time limit. On small shows, what's printed is
  compared with a separate planner that tries everything, also when the search is cut short or a
  puppet takes the whole show to put on.
- A show that needs no change of glove or place is settled at once. A `switch` line that rules out no
  plan gives as few handovers, or the same dead end, as having none.
- The reason that's given for a dead end is right, including whether places are to blame.
- A puppet doesn't swap between a performer's own hands if it could simply stay on one.

To run the proofs and all the tests, use `stet prove --thorough` and `stet test --thorough --scripts`.
AGENTS.md has a map of the code.
