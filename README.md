# Live from Under the Ash

This is a gentle game for the browser. A megapode chick has hatched under 150 cm of warm volcanic
ash. You coax it up to daylight, enormous feet first, while Win Aldous and Sione Taufa cover the
climb in a whisper, as they have for forty-one seasons.

It's written in Stet, whose pages are experimental. It has only been tried in Chromium, and it has no
sound.

## Get your first chick out

You need Stet, and Node 22.15 or later. Run this from the project's folder:

    stet run

1. Open http://127.0.0.1:8080, choose one of the three grounds, and press **Begin coverage**.
2. Hold the Up arrow, and the chick digs upward. If it gets stuck, follow Win's chalk with the other
   arrows. Or turn on **Just watch**, and it finds its own way in about three minutes.
3. At the surface it shakes itself and flies, and the highlights roll. Sione names your first chick
   Pickle, and **Notebook** now has its page.

Each egg has a random seed, so your climb will be its own. This runs seed 7 on The Warm Slope without
a browser, and prints the chick's time:

    $ stet eval site/src/show/coverage.stet 'clock(just_watched(:warm_slope, 7).tape.live.time())'
    clock(just_watched(:warm_slope, 7).tape.live.time()) => "2:34"

## How to play

- **Point** or tap, and the chick digs to that spot. **Press and hold,** or hold the **arrow keys,**
  and it keeps going.
- **Hold still,** and it yawns and dozes. A nap puts the spring back in its legs.
- Go around roots and pumice. The claws may reach around a thin root, but the chick never passes
  through one.
- Damp ash is slow, and a seam of fine sand runs as soon as it's scratched.
- A best kick or a widest yawn is replayed while play goes on, and **Transcript** has the last 300
  lines.
- **New egg** starts again on the same ground. A climb isn't saved, so a reload starts a new egg
  too, without a warning.

## The main rules

`stet prove` proves the claims, for every input. `stet test --scripts` runs the tests, many of them in
Chromium, and takes about a quarter of an hour. **Whatever isn't called proved below is only tested.**
For every rule, that includes the drawing, the words, the browser's storage, what the page passes to
the proved code, and that nothing panics or hangs.

**No ash is ever created or lost.** It's proved that each tick leaves just as much ash, sand, rock and
air as it found (`Climb.advance`). It's also proved that in the part of the ground that's to be
painted, each grain gets either a solid pixel or a dot, and air gets neither (`sort_grains`). That the
right part is painted is only tested. The specks that fall through the pocket trace grains that have
just been moved, and the eggshell is only paint.

**The pocket never crushes the chick.** It's proved that no grain is ever within 6 cm of the chick's
middle (`Burrow`). The feet are drawn reaching past that circle, to scratch.

**There is always a way up, with no time limit.**

- It's proved that on any ground, and after any coaxing, there's a route along which the chick can be
  led out (`rescued_after`). Each step comes within six seconds, however tired it is or long it has
  slept (`wait_for_step`). It does the last 7 cm by itself, and they have no root or stone
  (`see_out`). Only daylight ends a climb (`Climb.advance`).
- It's only tested that the keys and the pointer can ask for those steps, that the chick follows other
  angles and slides along an obstacle, and that Just watch and the neighbors wake up and finish.

**Every replay and statistic comes from what really happened on this climb.**

- It's proved that a replay goes through the very states that the live climb was in, in order and
  down to the last grain (`Clip`, `Tape` and `Coverage`). The climb's log is in order and never
  rewritten, and a hatch, kick, yawn or nap is only logged of a chick that was doing it
  (`Climb.advance`). Each highlight is the best of its kind in the log, with a tie going to the
  earlier, and its clip covers the time when it happened (`Reel` and `span_of`).
- It's only tested that the log misses nothing, that the figures worked out from it are right, that a
  clip shows the whole feat with as many grains as are said, and which highlight is rolled when.

## The climb

**A loose grain falls until it rests.** Whatever the chick scratches out is loose even if it's damp,
and rain sets a grain only once it has landed. Grains roll off the chick in the open air. Packed ash
can roof a hollow, and a scrap that's cut off falls in the top 13 cm, but stays put below that. After
a shallow trench, a chick may shake itself a few centimeters above the ash.

- It's proved that the ground comes to rest in the end, if the chick is left alone below the last
  7 cm or has reached its perch. No loose grain then has air right under it, except for the chick's
  own 6 cm (`hold_still`).
- It's only tested that it rests soon, that the chick gets to its perch, and that the sky is clear at
  the finish.

**A stuck chick is shown the way.**

- It's proved that while the chick is marked as stuck, Win has a route that it fits through, to 21 cm
  higher or to daylight (`Coverage`). She keeps that route, or draws a fresh one, until the chick is
  level with its top or in the last 7 cm (`Coverage.tick`).
- It's only tested that the chick is marked whenever a root or a stone stops it, and that the chalk is
  rubbed out at the end.

**Only the first finger, mouse or pen that's pressed steers,** until it's lifted or canceled. A finger
that's still down then doesn't take over, and the next new touch steers as usual. A pause, a dialog,
Just watch or leaving the window lets go, and a finger then has to touch afresh.

- It's proved that the first pointer takes hold, and that no other changes anything while it's held.
  Nor does a finger that's left down (`Hand`).
- It's only tested that the chick goes where that pointer leads.

**New egg never discards an unseen result without asking.** It asks until the result has been shown
once. A climb goes on behind the question, but its highlights wait for the answer. The button for the
next ground waits a second, so that a press that was meant for the highlights doesn't lose the result.

- It's proved that `go_to`, which lays a new egg, is only called after a yes or when there's no result
  to come (app.stet). A result counts as seen only once it's reached (`minds_the_result`).
- It isn't proved that nothing but `go_to` replaces a climb.

## The commentary and the figures

**What Win and Sione say is true as they begin to say it,** whether it's of this climb, a replay, the
neighbors, an earlier chick or a record. A fact checker hears 36 broadcasts (show/commentary.tests).
It checks every figure, but checks other words only against lists of phrases, so a new line needs a
reader too.

- The chick is only called asleep, tired or stuck, and the weather wet or dry, if it still is. A root
  or a stone may dam a seam, so nobody says that all of one came loose.
- Another tab may enter a chick between two lines, so only an exchange's first line says how a record
  stands. An earlier chick's figure is always in the same line as its name.
- When Win says that she has underlined a figure, it's underlined. Her writing stays in shot wherever
  the chick is.

**The figures are counted like this.**

- The three neighbors dig through grounds of their own by the same rules, and a split is compared with
  theirs at the same mark. One that leads by a fraction is called ahead, though the board shows the
  same second.
- Nests that are out in the same whole second share a place, even if the neighbor is still underground
  as ours surfaces.
- Naps are compared in whole seconds. A nap of under a second, or a kick that moves nothing, is
  counted, but it's no highlight and sets no record.
- A seam counts once, even if it's been cut in pieces. A root or a stone is bumped again only after 20
  steps without a push against it.

**The friendship has fifteen chapters, and none is skipped.** No chapter begins while the notebook, the
transcript or a question is open, or for three seconds after. A chapter counts only when its last line
has been shown with nothing opened over it, even during a pause. One that's opened over runs on, but
like one that's cut short, it's begun again when the next is due.

- It's proved that no chapter is begun while the broadcast is marked as covered (`Director.next`). The
  count goes up by one at a time, and only for a chapter that was begun in this tab and hasn't been
  covered since, or else it catches up with a higher count that it's given (`Director`).
- It's only tested that each dialog marks the broadcast as covered, that a chapter counts at its last
  line, and that the chapters do come, about as often when there's a notebook to talk about.

## Win's notebook

The notebook opens at any time, and a climb goes on behind it. It has each ground's records, and then
a page for each chick, newest first, with its figures and a sketch of its route. The result's **Open
its page** leads there. That's still offered after later chicks have pushed the page out, and it then
opens the records.

**Every chick that gets out is entered exactly once, as it really climbed, and its page never
changes.** One that's left underground never is. Chicks are numbered from 1 across all grounds, and
Sione has 36 names, which come round with II, III and so on.

- It's proved that a chick is ready to be entered as it surfaces, and never before (`Coverage`).
  Entering it adds one page and alters no other, though an old one may go. It gets the next number,
  passing over any that would be taken for a torn-out page's (`Notebook.enter`). It's only made ready
  again if another chick turns up under its number, and never once it's torn out (`Coverage.read_up`).
- It's only tested that it's then entered just once, even when two tabs save in the same instant, that
  its figures and place are right, and that no two chicks share a name.

**A record is the best that any entered chick has done on that ground.** There are four: quickest
climb, best kick, widest yawn and longest nap. They're compared in the whole figures that are shown,
and a tie stays with the earlier chick. The first figure of a kind sets a record, and breaks none.

- It's proved that this holds whatever pages have gone, counting from when the notebook was last empty
  (notebook/proofs/keeping.stet), and that a figure beats the record just if there was one, and it's
  better than every earlier page's (`beaten_by`).
- It's also proved that entering a chick keeps the latest 50 pages that are left and the record
  holders, and no others (`Notebook.enter`).

**The commentators remember earlier chicks,** which are those entered before ours on the same ground,
even in another tab during this climb. The welcome recalls the latest that has a page, the splits are
set against the quickest, and quiet spells bring reminiscences. A kick, yawn or nap that beats the
record is called live if there's a lull, and over its highlight. A record time is called at the
finish. What a chick broke is settled as it's entered.

**The sketch shows everywhere that the chick went and nowhere else, to within 3 cm.**

- It's proved that Win has a mark within 2.4 cm of each spot that she's given, and that each mark is
  one of those spots. No 2 cm square gets more than three marks, however long the climb (`Trail`).
- It's only tested that she's given every spot, and that her marks, the roots and the stones are drawn
  rightly.

**Tear out takes one page out for good, in every tab, but doesn't undo the climb.** It asks first, and
a yes does nothing if the page has gone by then. The notebook stays open at the page below, or else
the one above, or else the records. The chick's number and name aren't given again, and its result no
longer offers the page. Its records stand in its name until they're beaten, so it may still be in the
splits, and in a call of a split or a record. No later welcome or reminiscence is about it. One that
has begun gets its answer, but nobody speaks of the page as if it were still there.

- It's proved that `tear_out` is only called after a yes to the question about that chick (app.stet).
  A tear leaves a *stub*, which hides that page in any copy of the notebook, however stale, and hides
  no other in its own (notebook/proofs/tearing.stet). Adding a stub never removes another (`Stubs`).
- It's only tested that the right stub is made, and that once it's saved, every tab gets it, keeps it
  and goes by it. It isn't proved that nothing but `tear_out` makes a stub.

## What's saved

The notebook, its stubs and the place in the friendship survive a reload, and all tabs share them. No
proof says that they're saved, or that one tab's save never undoes another's.

- **If the place can't be saved,** the chapters go on in order in that tab, with no notice.
- **If the notebook can't be read,** you're told, and the next chick is entered without it, so the
  numbers and the records may begin again. The old text is then set aside under `notebook.unread`.
- **If it can't be saved,** you're told, and the new pages stay in that tab. They're saved with its
  next chick if there's room by then, unless another tab has written in the notebook meanwhile. Then
  this tab keeps its own until it's reloaded, and never overwrites the other's.
- **If a tear can't be saved,** you're told that it holds only in that tab. It's saved with that tab's
  next chick or tear, if there's room by then.
- **Each stub is a key under `torn-out/`,** and is never removed. There's room for 10,000 beside the
  fullest notebook. A torn-out page is dropped from storage by the first chick that finds it holding
  no record. Until then, a tab with a version from before Tear out shows it, since that ignores stubs.

## The layout

These rules hold from 360 by 360 up, with any default font from 16 to 24 px. Nothing is promised above
24 px. They're tested in 22 windows, and in some hundreds more with larger fonts.

- **The picture and the current caption are in view together,** whole and without scrolling, whether
  or not anything can be saved. So are the replay and the buttons that begin, skip and go on, and no
  two controls overlap. In a small window the scoreboard is below, and the title, the lobby's
  headline, the portraits and the line before may be left out.
- **A notice leaves the caption clear.** One about reading or saving the notebook lies over the top of
  a small window's picture for 12 seconds, or until it's dismissed. The one about a tear stays at the
  top of the notebook.
- **A replay never hides the live chick or Win's chalk,** and the picture doesn't move for it. It plays
  above the scoreboard in a large window, and next to the captions in a small one.
- **The nests show who leads.** Each marker is as far up its shaft as the chick is, and 25 cm moves it
  by more than half of its size. Where a replay leaves no room for that, there are just the figures.
- **The text follows the browser's font** if the window is 22.5 times that size each way, which is 540
  by 540 at 24 px. Otherwise it's as large as fits, and it's never smaller than it is there at 16 px.
  Writing that's part of a picture goes by the picture's size.

## The code

The program is in site/src, and `stet run --watch` reloads the page as you edit it. Before you change
a text size or a layout, read the top of site/font.css.

| Where | What's there |
|-|-|
| rules/ | The ground, the chick, its log and the tape, with most of the claims. Start at burrow.stet and climb.stet |
| rules/way_up.stet, rules/settling.stet | Claims about many ticks, which the page doesn't run |
| rules/proofs/, notebook/proofs/ | What the longer claims mean, and their lemmas |
| notebook/ | Win's pages, stubs, records, names and trail. Start at binder.stet. Pages and stubs are saved types |
| booth/ | What Win and Sione say, and when. Their story is in friendship.stet |
| picture/ | The painting. The feet have a file to themselves |
| show/ | One whole broadcast, still without any vars. Start at coverage.stet |
| state/ | The page's vars: the broadcast, the pointer and keys, and what's saved |
| app.stet, views/ | The markup |
| page_tests/ | The tests of the page, with a file for each subject. Other tests are beside their code |

The scripts in test/ check what a page test can't: the default font, and blocked storage.

The page uses Stet's look, icons, dialogs, toasts and data table. It leaves out widgets/shortcuts,
which runs a command at a press, since the only keys here are arrows that are held. It also leaves out
widgets/tabs for the choice of ground, since that lays out a new climb and has no panel to show.
