# Reviews

## 2027-01-06, at 605db55 (after `--cards`)

**No bug found.** Four gaps are listed below for the owner to decide.

### What I tried
- 12,000 generated shows of 1 to 4 performers, with and without a `switch` line, including times of
  0s, exact fits, empty scenes and slow puppets. The 6,000 small ones were compared with my own
  planner that tries everything. Both counts, each dead end's scene and its reason all agreed.
- Every card of those shows agreed with its plan, and `--cards` changed nothing else. Acted out
  with a clock from the cards alone, nobody was late, apart from gap 1.
- About 650 larger shows, of up to 12 performers or 60 scenes. None panicked or ran far past its
  time limit. A five-minute search stayed under 1 GB.
- Odd text: a byte order mark, accents, wide and control characters, titles that look like times,
  stray comments, the same lines twice, an empty file, the longest times, and bad options.

### For the owner to decide
1. **A card can tell someone to put on a puppet that another performer is about to play.** README.md
   and NOTES.md both name this gap.

       performers Ann, Ben
       puppet Punch: on 4s, off 2s
       puppet Judy: on 4s, off 2s
       puppet Baby: on 4s, off 2s
       puppet Ghost: on 4s, off 2s
       scene One, 1m: Judy, Punch, Baby
       break 10s
       scene Two, 1m: Punch, Ghost, Judy, Baby

   Under scene 1, Ben's card says `Left: - (Judy in 2)`. Those words usually mean "start now", but
   Ann plays Judy in scene 1, and nothing under that scene tells him to wait. When performers took
   any free puppet as soon as their card named it, someone was late or had no puppet in 298 of
   10,646 plans. When they knew to leave it alone, that never happened. Should the hint say
   `Judy in 2, after 1`? That would change the plan's wording too.

2. **With a `switch` line, a large company can get a very poor plan, even after minutes.** Take nine
   performers, `switch 0s`, puppets C0 to C8 that are each `on 5s, off 3s`, and these scenes:

       scene S1, 60s: C8, C5, C2, C1, C6, C3, C0
       scene S2, 60s: C2, C5, C0, C6
       break 30s
       scene S3, 60s: C2, C5, C7, C0
       break 30s
       scene S4, 60s: C5, C7, C8
       scene S5, 60s: C3, C5, C4, C1
       scene S6, 60s: C5, C3, C1, C0, C2
       break 30s
       scene S7, 60s: C2, C3, C7, C5, C1, C0, C4
       scene S8, 60s: C3, C5, C1, C4, C8, C7, C2

   One puppet each needs no handovers, and without the `switch` line the program finds a plan with
   none in 0.04 s. With it, it prints one with 16, both at the default limit and at
   `--time-limit 3m`. A show with twelve performers got 25 for 0 after five minutes. I don't count
   this as a bug, since the last line says that the search stopped early, and SPEC.md speaks of "a
   few" performers. With four or five, every show that I gave the default limit was settled. Do
   companies this large matter?

3. **Some slips in the file change the show with no error.**
   - `scene A, 1m: Punch; break 5s; scene B, 1m: Judy` is one scene, with Judy alone, as NOTES.md
     says. So are two scene lines with only a page break (form feed) between them. A scene that
     follows a comment and a page break is dropped. Each plan is still called the best.
   - `scene Song, 2 min, 30s: Punch` is read as 30 seconds long, with the title "Song, 2 min". In
     one show that gave "No plan works", where `2m30s` gave a plan.

4. **A card can have a scene in which its performer needn't do anything.** If Ann's only part is
   Punch (`on 4s`) in scene 3, with no break before it, her card also has scene 1, with
   `- (Punch in 3)`. NOTES.md has a hand's first puppet put on before the show, so this could count
   as just resting. It's part of the first open question there, and only costs two lines.
