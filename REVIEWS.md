# Reviews

## 2027-01-06, at 605db55 (after `--cards`)

**No bug found.** Four gaps are listed below for the owner to decide.

### What I tried
- 12,000 generated shows of 1 to 4 performers, with and without a `switch` line, including times of
  0s, exact fits, empty scenes and slow puppets. The 6,000 small ones were compared with my own
  planner that tries everything. Both counts, each dead end's scene and its reason all agreed.
- Every card of those shows agreed with its plan, and `--cards` changed nothing else. Acted out
  with a clock from the cards alone, nobody was late, apart from gap 1.
- About 650 larger shows, of up to 12 performers or 60 scenes. None panicked or ran far past its
  time limit. A five-minute search stayed under 1 GB.
- Odd text: a byte order mark, accents, wide and control characters, titles that look like times,
  stray comments, the same lines twice, an empty file, the longest times, and bad options.

### For the owner to decide
1. **A card can tell someone to put on a puppet that another performer is about to play.** README.md
   and NOTES.md both name this gap.

       performers Ann, Ben
       puppet Punch: on 4s, off 2s
       puppet Judy: on 4s, off 2s
       puppet Baby: on 4s, off 2s
       puppet Ghost: on 4s, off 2s
       scene One, 1m: Judy, Punch, Baby
       break 10s
       scene Two, 1m: Punch, Ghost, Judy, Baby

   Under scene 1, Ben's card says `Left: - (Judy in 2)`. Those words usually mean "start now", but
   Ann plays Judy in scene 1, and nothing under that scene tells him to wait. When performers took
   any free puppet as soon as their card named it, someone was late or had no puppet in 298 of
   10,646 plans. When they knew to leave it alone, that never happened. Should the hint say
   `Judy in 2, after 1`? That would change the plan's wording too.

2. **With a `switch` line, a large company can get a very poor plan, even after minutes.** Take nine
   performers, `switch 0s`, puppets C0 to C8 that are each `on 5s, off 3s`, and these scenes:

       scene S1, 60s: C8, C5, C2, C1, C6, C3, C0
       scene S2, 60s: C2, C5, C0, C6
       break 30s
       scene S3, 60s: C2, C5, C7, C0
       break 30s
       scene S4, 60s: C5, C7, C8
       scene S5, 60s: C3, C5, C4, C1
       scene S6, 60s: C5, C3, C1, C0, C2
       break 30s
       scene S7, 60s: C2, C3, C7, C5, C1, C0, C4
       scene S8, 60s: C3, C5, C1, C4, C8, C7, C2

   One puppet each needs no handovers, and without the `switch` line the program finds a plan with
   none in 0.04 s. With it, it prints one with 16, both at the default limit and at
   `--time-limit 3m`. A show with twelve performers got 25 for 0 after five minutes. I don't count
   this as a bug, since the last line says that the search stopped early, and SPEC.md speaks of "a
   few" performers. With four or five, every show that I gave the default limit was settled. Do
   companies this large matter?

3. **Some slips in the file change the show with no error.**
   - `scene A, 1m: Punch; break 5s; scene B, 1m: Judy` is one scene, with Judy alone, as NOTES.md
     says. So are two scene lines with only a page break (form feed) between them. A scene that
     follows a comment and a page break is dropped. Each plan is still called the best.
   - `scene Song, 2 min, 30s: Punch` is read as 30 seconds long, with the title "Song, 2 min". In
     one show that gave "No plan works", where `2m30s` gave a plan.

4. **A card can have a scene in which its performer needn't do anything.** If Ann's only part is
   Punch (`on 4s`) in scene 3, with no break before it, her card also has scene 1, with
   `- (Punch in 3)`. NOTES.md has a hand's first puppet put on before the show, so this could count
   as just resting. It's part of the first open question there, and only costs two lines.

## 2027-01-06, at 185595d (a second look)

**One bug found.** The four gaps above are still open.

### Bug: with a `switch` line, one slow puppet can leave an easy show with no plan after minutes

    performers Ann, Ben, Cy, Di, Ed
    switch 5s
    puppet C0: on 300s, off 30s
    puppet C1: on 5s, off 3s
    puppet C2: on 5s, off 3s
    puppet C3: on 5s, off 3s
    puppet C4: on 5s, off 3s
    puppet C5: on 5s, off 3s
    puppet C6: on 5s, off 3s
    puppet C7: on 5s, off 3s
    puppet C8: on 5s, off 3s
    puppet C9: on 5s, off 3s
    scene S1, 20s: C0, C2, C3, C4, C6, C8
    scene S2, 20s: C0, C1, C3, C4, C5, C7, C9
    scene S3, 20s: C0, C1, C2, C3, C4, C5, C6, C7, C8, C9
    scene S4, 20s: C0, C1, C2, C3, C6, C9
    scene S5, 20s: C1, C2, C3, C4, C5, C8, C9
    scene S6, 20s: C0, C2, C3, C4, C5, C6, C7, C8, C9
    scene S7, 20s: C0, C1, C2, C3, C4, C5, C6, C7, C9
    scene S8, 20s: C1, C2, C4, C5, C6, C8, C9
    scene S9, 20s: C0, C1, C2, C3, C4, C5, C6, C7, C8, C9
    scene S10, 20s: C0, C2, C3, C4, C6, C7, C8, C9
    scene S11, 20s: C0, C3, C5, C7, C8, C9
    scene S12, 20s: C0, C1, C2, C4, C5, C7, C8, C9
    scene S13, 20s: C0, C1, C2, C3, C4, C5, C6, C7, C9
    scene S14, 20s: C0, C1, C2, C3, C4, C5, C6, C7, C8, C9
    scene S15, 20s: C0, C1, C2, C3, C4, C5, C6, C7, C9
    scene S16, 20s: C0, C2, C3, C4, C5, C7
    scene S17, 20s: C0, C1, C2, C3, C4, C5, C6, C7, C8, C9
    scene S18, 20s: C0, C1, C3, C4, C5, C6, C7, C8, C9
    scene S19, 20s: C0, C1, C2, C3, C4, C5, C6, C7, C9
    scene S20, 20s: C0, C1, C2, C4, C5, C8, C9

**The right answer** is a plan with 0 handovers and 0 switches, proved the best. There are ten
puppets for ten hands, and every cast is in the same order. So Ann wears C0 and C1 for the whole
show, Ben wears C2 and C3, and so on. Nobody changes a glove or moves.

**The program** prints no plan and exits with 3, both at the default limit and at `--time-limit 5m`:

    The search stopped before it could tell whether any plan works.

That line is true, but this is minutes of work where seconds would do. Without the `switch` line, or
with C0 at `on 5s, off 3s`, the program settles the show in 0.01 s. README.md only warns that
*several* slow puppets can make a show take longer than the limit to settle.

It shows in other ways too:
- **A dead end isn't named.** Add `puppet C10: on 5s, off 3s` and a 21st scene with C0 to C10. That
  has eleven characters for ten hands, so scene 21 should be named, with exit code 1, as it is at
  once without the `switch` line. The program exits with 3 at the default limit.
- **Other shows get no plan.** Two more of this shape had none after five minutes. One with four
  performers, eight puppets (two of them `on 10m`) and 24 scenes had none after three, though it needs
  no handover or switch. One with `switch 0s`, which rules out no plan, had none after four, and was
  settled in 0.01 s without that line.
- **Shows of the size that the switch ticket wanted "usually settled" aren't.** I made 24 with four
  performers, `switch 5s`, 14 puppets and 24 scenes of two to five characters. Scenes took 20 to 60 s,
  and breaks 10 to 20 s. With every puppet at `on 5s, off 3s`, each was settled in under 10 s. With
  one at `on 5m, off 30s`, all got a plan, but only 6 were settled within the default limit.

Times are from a machine with four cores, with up to four searches running at once.

### What else I tried
- 2,500 shows built from a known plan, with 2 to 6 performers and 6 to 24 scenes. None was called
  impossible, and no "best" or "as few as" was beaten by the known plan. Some 4,200 more, mostly with
  slow puppets, narrowed down the bug.
- About 1,700 shows, changed one way at a time: mirrored, played backwards, with all times scaled,
  with longer breaks, with one more performer, and with `switch 0s` added. Wherever both answers were
  settled, they compared as they should. For the 286 dead ends, I also ran the earlier scenes alone,
  and checked the reason by running the blamed scenes alone or with `switch 0s`. Nothing disagreed.
- The same shows on the builds from before `--cards` and, if they had no `switch` line, from before
  that too. The output was the same.
- Files: a link, a loop of links, a folder, a pipe, UTF-16, Latin-1, odd names, a plan piped back in,
  and the sample cut short at every byte. Each was read, or refused with exit code 2.
