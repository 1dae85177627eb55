# Live from Under the Ash

A megapode chick has hatched under 150 cm of warm volcanic ash. You coax it up to daylight, enormous
feet first, while Win Aldous and Sione Taufa cover the climb in a whisper, as they have for forty-one
seasons. A climb takes about three minutes, or as long as you like.

It's a web page written in Stet, and Stet's pages are experimental. It has only been tried in
Chromium. It has no sound.

    stet run --watch    # serves it at http://127.0.0.1:8080, and needs Node 22.15 or later
    stet prove          # proves the claims
    stet test           # runs the tests, some of them in Chromium. --scripts adds those in test/

## How to play

Choose one of three grounds, and begin the coverage.

- **Point** or tap, and the chick digs to that spot. **Press and hold,** or hold the **arrow keys,**
  and it keeps going.
- **Only the first finger on the picture steers,** until it's lifted or its touch is canceled. One
  that's still down then doesn't take over, and the next new touch steers as usual. A mouse or a pen
  that's held down isn't interrupted either.
- **Hold still,** and it yawns and dozes. A nap puts the spring back in its legs.
- Go around roots and pumice. The claws may reach around a thin root, but the chick never passes
  through one. If it gets stuck, Win chalks a way out.
- Damp ash is slow, and a seam of fine sand runs as soon as it's scratched. A root or a stone may dam
  a seam, so nobody says that all of one came loose.
- **Just watch** lets the chick find its own way, and **Transcript** has the last 300 lines.
- **New egg** starts again on the same ground. It asks first, until the result has been shown once.
  A climb goes on behind the question, but its highlights wait for the answer.

A best kick or a widest yawn is replayed beside the picture while play goes on. At the surface the
chick shakes itself and flies, and the highlights roll. A climb isn't saved, so a reload starts a new
egg, without a warning. The button for the next ground waits a second, so that a press that was meant
for the highlights doesn't lose the result. After a shallow trench, a chick may shake itself a few
centimeters above the ash.

A split that leads by a fraction of a second is called ahead, though the board shows the same second.

The commentators' friendship has fifteen chapters, and the browser remembers which comes next, in
every tab. If it can't save that, they go on in order in that tab, with no notice. One that's cut
short is begun again. None begins while the notebook, the transcript or a question is open, or for
three seconds after. If one of those is opened before a chapter's last line, even during a pause, the
chapter runs on but doesn't count, and it's begun again when the next is due.

## Win's notebook

**Notebook** opens it at any time, and a climb goes on behind it. It has each ground's records, and
then a page for each chick, newest first. The result has a button for its own chick's page. It still
offers that after later chicks have pushed the page out, and the notebook then opens at its records.

- **A chick is entered as it surfaces,** and never if it's left underground. Chicks are numbered from
  1 across all grounds. Sione has 36 names, which come round with II, III and so on.
- **A page** has the chick's figures, and Win's sketch of its route. Nests that are out in the same
  whole second share a place, even if the neighbor is still underground as ours surfaces. A nap of
  under a second counts among the naps, but it's no longest nap, just as it's no highlight.
- **Each ground has four records:** quickest climb, best kick, widest yawn and longest nap. They're
  compared in the whole figures that are shown, and a tie stays with the earlier chick. The first
  figure of a kind sets a record, and breaks none.
- **An earlier chick** is one that was entered before ours on the same ground, even if that was in
  another tab during this climb. The welcome recalls the latest that has a page, the splits are set
  against the quickest, and quiet spells bring reminiscences. A kick, yawn or nap that beats the
  record is called live if there's a lull, and over its highlight. A record time is called at the
  finish. What a chick broke is settled as it's entered.
- **It keeps** the latest 50 of the pages that are left, and an older one while that holds a record.
  It survives a reload, and all tabs share it.
- **Tear out** takes a page out for good, in every tab. It asks first, and a climb goes on behind the
  question. The notebook stays open at the page below, or else the one above, or else the records. A
  yes does nothing if the page has gone by then. No later welcome or reminiscence is about that
  chick, though one that has begun gets its answer, and its result no longer offers the page.
- **Tearing out a page doesn't undo the climb.** The chick's number and name aren't given again. A
  record that it holds stands in its name until it's beaten, so it may still be in the splits, and
  in a call of a split or a record. Nobody speaks of the page as if it were still there, even in
  answer to a line from before the tear.
- **If it can't be read,** you're told, and the next chick is entered without it, so the numbers may
  begin again. The old text is then set aside in the browser's storage, under `notebook.unread`.
- **If it can't be saved,** you're told, and the new pages stay in that tab. They're saved with its
  next chick if there's room by then, unless another tab has written in the notebook meanwhile.
  Then this tab keeps its own until it's reloaded, and never overwrites the other's.
- **If a tear can't be saved,** you're told that it holds only in that tab. It's saved with that tab's
  next chick or tear, if there's room by then.
- **A tear is saved as a stub,** which is a key under `torn-out/` in the browser's storage. Stubs are
  never removed, and there's room for 10,000 beside the fullest notebook. The page itself is hidden
  at once, and is dropped from storage by the first chick that finds it holding no record. A version
  of this page from before Tear out ignores the stubs, and shows what hasn't been dropped.

## The rules that it keeps

Each rule says which part of it is proved, if any. These are only tested, for all of them:

- that the code doesn't panic or hang
- that the page passes the right things to the proved code, and draws and shows its answers
- saving and reading the browser's storage, and sharing it between tabs
- the commentators' words, and those of a question

### The climb

**No ash is ever created or lost.**

- Proved: each tick leaves just as much ash, sand, rock and air as it found (`Climb.advance`). In the
  part of the ground that's to be painted, each grain gets either a solid pixel or a dot, and air
  gets neither (`sort_grains`).
- Only tested: that the right part is painted. The specks that fall through the pocket trace grains
  that have just been moved, and the eggshell is only paint.

**The pocket never crushes the chick.**

- Proved: no grain is ever within 6 cm of the chick's middle (`Burrow`). The feet are drawn reaching
  past that circle, to scratch.

**A loose grain falls until it rests.**

- Proved: the ground comes to rest in the end, if the chick is left alone below the last 7 cm, or has
  reached its perch. No loose grain then has air right under it, except for the chick's own 6 cm
  (`hold_still`).
- Only tested: that it rests soon, that the chick gets to its perch, and that the sky is clear at the
  finish. Grains roll off the chick in the open air, whatever it scratches out is loose even if it's
  damp, and rain sets a grain only once it has landed. Packed ash can roof a hollow. A scrap of it
  that the chick cuts off falls in the top 13 cm, and stays put below that.

**There is always a way up, with no time limit.**

- Proved: on any ground, and after any coaxing at all, there's a route along which the chick can be
  led out (`rescued_after`). Each step comes within six seconds, however tired it is or long it has
  slept (`wait_for_step`). The last 7 cm have no root or stone, and it does them by itself
  (`see_out`). Only daylight ends a climb (`Climb.advance`).
- Only tested: that the keys and the pointer can ask for those steps, that the chick follows a
  pointer at other angles and slides along an obstacle, and that **Just watch** and the neighbors
  wake from their naps and finish.

**A held finger keeps steering, whatever other fingers do.**

- Proved: the first pointer to be pressed takes hold, and until it's lifted or canceled, no other's
  press, move, lift or cancellation changes anything. Nor does a finger that's left down (`Hand`).
- Only tested: that the chick goes where that pointer leads. A pause, a dialog, Just watch or leaving
  the window lets go of it, and a finger then has to touch afresh.

**A stuck chick is shown the way.**

- Proved: while the chick is marked as stuck, Win has a route that it fits through, from where it is
  to 21 cm higher or to daylight (`Coverage`). She keeps that route, or draws a fresh one, until the
  chick is level with its top or in the last 7 cm (`Coverage.tick`).
- Only tested: that the chick is marked as stuck whenever a root or a stone stops it, and that the
  chalk is rubbed out at the end.

### The broadcast

The *log* is the list of what has happened on a climb.

**Every replay comes from what really happened on this climb.**

- Proved: a replay goes through the very states that the live climb was in, in order and down to the
  last grain (`Clip`, `Tape` and `Coverage`). Each highlight is the best of its kind in the log, with
  a tie going to the earlier, and its clip covers the time when it happened (`Reel` and `span_of`).
  Naps are compared in whole seconds, and a nap of under a second, or a kick that moves nothing,
  isn't a highlight.
- Only tested: that the whole feat can be seen in its clip, with as many grains as are said, and which
  highlight is rolled when.

**So does every statistic.**

- Proved: the log is in order and never rewritten, and a hatch, kick, yawn or nap is only logged of a
  chick that was doing it (`Climb.advance`).
- Only tested: that the log misses nothing, and that the figures worked out from it are right. A seam
  counts once, even if a root or a stone has cut it in pieces. A root or a stone is bumped again only
  after 20 steps without a push against it. The three neighbors dig through grounds of their own by
  the same rules, so their splits are real too.

**New egg never discards an unseen result without asking.**

- Proved: `go_to`, which lays a new egg, is only called after a yes, or when there's no result still
  to come (app.stet). Playing or skipping through a broadcast counts its result as seen only on
  reaching it (`minds_the_result`).
- Not proved: that nothing but `go_to` replaces a climb. That it stops asking after the result is
  only tested.

**A chapter counts only when all of it has been shown with nothing open over it, and none is skipped.**

- Proved: while the broadcast is marked as covered, no chapter is begun (`Director.next`). The count
  goes up by one at a time, and only for a chapter that was begun in this tab and hasn't been covered
  since. Its only other change is to catch up with a higher count that it's given (`Director`).
- Only tested: that each dialog and question marks it as covered, that a chapter counts at its last
  line, and that the chapters do come, about as often when there's a notebook to talk about.

The rest of the broadcast's rules are only tested. Those about the layout are tested in 22 windows,
from 360 by 360 up, and in some hundreds more with larger fonts (test/any_font.mjs).

**The layout's rules hold with any default font from 16 to 24 px,** and no two controls overlap.
Nothing is promised above 24 px. The text follows the browser's font if the window is 22.5 times that
size each way, which is 540 by 540 at 24 px. In a smaller window it's as large as fits, and it's never
smaller than it is there at 16 px. Writing that's part of a picture goes by the picture's size.

**A replay never hides the live chick or the way that Win has chalked.** It plays outside the live
picture, which doesn't move for it: above the scoreboard in a large window, and next to the captions
in a small one.

**The nests show who leads.** Wherever there are shafts, each marker is as far up its own as the chick
is, and 25 cm moves it by more than half of its size. Where a replay leaves no room for that, the
heights are given in figures alone.

**The picture and the current caption are in view together,** whole and without scrolling, whether or
not anything can be saved. So are the replay and the buttons that begin, skip and go on. In a small
window the scoreboard is below, and the page's title, the lobby's headline, the portraits and the line
before may be left out. A notice that the notebook can't be read or saved lies over the top of a small
window's picture for 12 seconds, or until it's dismissed. The one about a tear stays at the top of the
notebook instead, since a toast would cover the page.

**Win's chalk bears her out.** When she says that she has underlined a figure, it's underlined, and
her writing stays in shot wherever the chick is.

**What Win and Sione say of this climb or the neighbors is true as they begin to say it.** The chick is
only called asleep, tired or stuck, and the weather wet or dry, if it still is. What's said over a
replay is true of that replay, and a split is compared with the neighbors' at the same mark.

**So is what they say of an earlier chick or a record.** Another tab may enter a chick between two
lines, so only the first line of an exchange says how a record stands. An earlier chick's figure is
always in the same line as its name. A line that speaks of a page has other words ready, in case
that has been torn out by then.

For those two rules, a fact checker hears 36 broadcasts (show/commentary.tests). It checks every
figure, but checks other words only against lists of phrases, so a new line needs a reader too.

### The notebook

These proofs are about one copy of the notebook. None says that it's saved, or that one tab's save
never undoes another's.

**Every chick that gets out is entered exactly once, as it really climbed, and its page never
changes.**

- Proved: a chick is ready to be entered as soon as it surfaces, and never before (`Coverage`).
  Entering it adds one page and alters no other, though an old one may go. It gets the next number,
  passing over any that an old stub would hide (`Notebook.enter`). Once entered, it's only made ready
  again if a check finds another chick under its number, and never once its page has been torn out
  (`Coverage.read_up`).
- Only tested: that it's then entered, and just once. That includes the check, and entering it afresh
  when two tabs save in the same instant. The page's figures and place are only tested too, and so is
  that no two chicks share a name.

**A record is the best that any entered chick has done on that ground, even after old pages have
gone.**

- Proved: that holds whatever has been torn out, with a tie going to the earlier chick
  (notebook/proofs/keeping.stet). It counts from when the notebook was last empty, so the records
  begin again if it can't be read. Entering a chick keeps the latest 50 pages that are left and the
  record holders, and no others (`Notebook.enter`). A figure beats the record just if there was one,
  and it's better than every earlier page's (`beaten_by`).

**No page is torn out without a yes, and then only the one that was chosen.**

- Proved: `tear_out` is only called after a yes to the question about that page's chick (app.stet). A
  page's stub hides no other page in its notebook (notebook/proofs/tearing.stet).
- Not proved: that nothing but `tear_out` makes a stub. That it makes the right one, and none for a
  page that has gone, is only tested.

**Once the change is saved, no tab ever brings a torn-out page back.**

- Proved: a stub hides its page in any copy of the notebook, however stale
  (notebook/proofs/tearing.stet). Adding a stub never removes another (`Stubs`).
- Only tested: that every tab gets the stub and keeps it, and shows and recalls only the pages that
  are left. A tab that's running a version from before Tear out doesn't keep this rule.

**The sketch shows everywhere that the chick went and nowhere else, to within 3 cm.**

- Proved: Win has a mark within 2.4 cm of each spot that she's given, and each mark is one of those
  spots. No 2 cm square gets more than three marks, however long the climb (`Trail`).
- Only tested: that she's given the chick's spot at every tick, that all of her marks get onto its
  page and are joined up rightly, the roots and stones, and that the fullest notebook fits in the
  browser's storage.

## The code

It's all in site/src. The scripts in test/ drive the built site in Chromium, for what a page test
can't set: the default font, and blocked storage.

| | |
|-|-|
| rules/ | The ground, the chick and the tape, with most of the claims. Start at burrow.stet and climb.stet |
| rules/way_up.stet, rules/settling.stet | Claims about many ticks. The page doesn't run these |
| rules/proofs/ | What the longer claims mean, and their lemmas |
| notebook/ | Win's pages, stubs, records, names and trail, with their claims. Pages and stubs are saved types |
| booth/ | What Win and Sione say, and when. Their story is in friendship.stet, and the earlier chicks are in memories.stet |
| picture/ | The painting. The feet have a file to themselves |
| show/ | Joins those into one broadcast, still without any vars |
| broadcast.stet | The page's state |
| app.stet, views/ | Its markup |

The page uses Stet's look, icons, dialogs, toasts and data table. It leaves out widgets/shortcuts, which runs
a command at a press, since the only keys here are arrows that are held. It also leaves out
widgets/tabs for the choice of ground, since that lays out a new climb and has no panel to show.
