# Live from Under the Ash

A megapode chick has hatched under 150 cm of warm volcanic ash. You coax it up to daylight, enormous
feet first, while Win Aldous and Sione Taufa cover the climb in a whisper, as they have for forty-one
seasons. A climb takes about three minutes, or as long as you like.

It's a web page written in Stet, and Stet's pages are experimental. It has only been tried in
Chromium. It has no sound.

    stet run --watch    # serves it at http://127.0.0.1:8080, and needs Node 22.15 or later
    stet prove          # proves the claims
    stet test           # runs the tests, some of them in Chromium

## How to play

Choose one of three grounds, and begin the coverage.

- **Point** or tap, and the chick digs to that spot. **Press and hold,** or hold the **arrow keys,**
  and it keeps going.
- **Hold still,** and it yawns and dozes. A nap puts the spring back in its legs.
- Go around roots and pumice. The claws may reach around a thin root, but the chick never passes
  through one. If it gets stuck, Win chalks a way out.
- Damp ash is slow, and a seam of fine sand runs as soon as it's scratched. A root or a stone may dam
  a seam, so nobody says that all of one came loose.
- **Just watch** lets the chick find its own way, and **Transcript** has the last 300 lines.
- **New egg** starts again on the same ground. It asks first, until the result has been shown once.
  A climb goes on behind the question, but its highlights wait for the answer.

A best kick or a widest yawn is replayed beside the picture while play goes on. At the surface the
chick shakes itself and flies, and the highlights roll. The commentators' friendship has fifteen
chapters, and the browser remembers which comes next, in every tab. One that's cut short is begun
again. A climb isn't saved, so a reload starts a new egg, without a warning. The button for the next
ground waits a second, so that a press that was meant for the highlights doesn't lose the result.

## Win's notebook

**Notebook** opens it at any time, and a climb goes on behind it. It has each ground's records, and
then a page for each chick, newest first. The result has a button for its own chick's page.

- **A chick is entered as it surfaces,** and never if it's left underground. Chicks are numbered from
  1 across all grounds. Sione has 36 names, which come round with II, III and so on.
- **A page** has the chick's figures, and Win's sketch of its route. Nests that are out in the same
  whole second share a place, even if the neighbor is still underground as ours surfaces. A nap of
  under a second counts among the naps, but it's no longest nap, just as it's no highlight.
- **Each ground has four records:** quickest climb, best kick, widest yawn and longest nap. They're
  compared in the whole figures that are shown, and a tie stays with the earlier chick. The first
  figure of a kind sets a record, and breaks none.
- **An earlier chick** is one that was entered before ours on the same ground, even if that was in
  another tab during this climb. The welcome recalls the latest that has a page, the splits are set
  against the quickest, and quiet spells bring reminiscences. A kick, yawn or nap that beats the
  record is called live if there's a lull, and over its highlight. A record time is called at the
  finish. What a chick broke is settled as it's entered.
- **It keeps** the latest 50 of the pages that are left, and an older one while that holds a record.
  It survives a reload, and all tabs share it.
- **Tear out** takes a page out for good, in every tab. It asks first, and a climb goes on behind the
  question. The notebook stays open at the page below, or else the one above, or else the records. A
  yes does nothing if the page has gone by then. No later welcome or reminiscence is about that
  chick, though one that has begun gets its answer, and its result no longer offers the page.
- **Tearing out a page doesn't undo the climb.** The chick's number and name aren't given again. A
  record that it holds stands in its name until it's beaten, so it may still be in the splits, and
  in a call of a split or a record.
- **If it can't be read,** you're told, and the next chick is entered without it, so the numbers may
  begin again. The old text is then set aside in the browser's storage, under `notebook.unread`.
- **If it can't be saved,** you're told, and the new pages stay in that tab. They're saved with its
  next chick if there's room by then, unless another tab has written in the notebook meanwhile.
  Then this tab keeps its own until it's reloaded, and never overwrites the other's.
- **If a tear can't be saved,** you're told that it holds only in that tab. It's saved with that tab's
  next chick or tear, if there's room by then.
- **A tear is saved as a stub,** which is a key under `torn-out/` in the browser's storage. Stubs are
  never removed, and there's room for 10,000 beside the fullest notebook. The page itself is hidden
  at once, and is dropped from storage by the first chick that finds it holding no record. A version
  of this page from before Tear out ignores the stubs, and shows what hasn't been dropped.

## The rules that it keeps

The proofs are about calls that return. That the code doesn't panic or hang is only tested. No proof
covers the canvas or the commentators' words.

**No ash is ever created or lost.** It's proved that each tick of a climb leaves just as much ash,
sand, rock and air as it found (`Climb.advance`). It's also proved that, in the part of the ground
that's to be painted, each grain gets either a solid pixel or a dot, and air gets neither
(`sort_grains`). Choosing that part and putting the paint on the canvas are only tested, by reading
it back around the crater and down a very tall window. The specks that fall through the pocket trace
grains that have just been moved, and the eggshell is only paint.

**The pocket never crushes the chick.** It's proved that no grain is ever within 6 cm of the chick's
middle (`Burrow`). The drawing isn't covered, and the feet reach past that circle to scratch.

**A loose grain falls until it rests.** It's proved that the ground comes to rest if the chick is
left alone below the last 7 cm, or has reached its perch, and that no loose grain then has air right
under it, unless that air is within the chick's 6 cm (`hold_still`). The proof allows far longer than
it really takes, so that it's soon is only tested. So are the hop to the perch, and the clear sky at
the finish, where those 6 cm stay at the perch: grains roll off the chick in the open air, whatever
it scratches out is loose, even if it's damp, and rain sets a grain only once it has landed. Packed
ash can roof a hollow. A scrap of it that the chick cuts off falls in the top 13 cm, and stays put
below that. Both are only tested.

**There is always a way up, with no time limit.** It's proved that on any ground, and after any
coaxing at all, pointing along the guide's route gets the chick out (`rescued_after`). Each step
comes within six seconds, however tired it is or long it has slept (`wait_for_step`). The last 7 cm
have no root or stone, and it does them by itself (`see_out`). Only daylight ends a climb
(`Climb.advance`). That the keys and the pointer can ask for those steps is only tested. So are
following a pointer at other angles, sliding along an obstacle, and that **Just watch** and the
neighbors wake from their naps and finish.

**A stuck chick is shown the way.** It's proved that for as long as the chick is marked as stuck,
Win has a route that it fits through, from where it is to 21 cm higher or to daylight (`Coverage`).
It's also proved that each tick leaves that route as it was, or draws it afresh, until the chick is
as high as it goes or in the last 7 cm (`Coverage.tick`). That the chick is marked whenever a root or
a stone stops it, the arrow that Win draws, and that it's rubbed out at the end are only tested.

**Every replay comes from what really happened on this climb.** It's proved that whatever is being
replayed goes through the very states that the live climb was in, in order and down to the last grain
(`Clip`, `Tape` and `Coverage`). It's proved that each highlight is a feat in the climb's record, and
that no other of its kind there is better, with a tie going to the earlier (`Reel` and `Coverage`).
Naps are compared in whole seconds, and a nap of under a second, or a kick that moves nothing, isn't
a highlight. It's proved that a clip takes in its feat's ticks, such as the half second before a kick
is recorded (`span_of` lists them), and that a hatch, kick, yawn or nap is only recorded of a chick
that was doing it (`Climb.advance`). That the whole feat can be seen in those ticks, with as many
grains as are said, is only tested, by playing the clips of random climbs. So are which highlight is
rolled when, and the pose that's drawn.

**So does every statistic.** They're worked out from the record, which is proved to be in order and
never rewritten. That they're right is only tested, by scorers who never see the record and watch
chicks that are steered at random and left to doze. A seam counts once, even if a root or a stone
has cut it in pieces. A root or a stone is bumped again only after 20 steps without a push against
it. The three neighbors dig through grounds of their own by the same rules, so their splits are real
too.

**New egg never discards an unseen result without asking.** It's proved that `go_to` only lays a new
egg after a yes, or after finding that there's no result still to come (app.stet). It's also proved
that a result is to come from the start of the coverage until the broadcast first goes to it
(`minds_the_result`). That `go_to` is the only way to replace a climb isn't proved. The question's
words, that it's not asked after the result, and that the result is really drawn are only tested.

**A replay never hides the live chick or the way that Win has chalked.** It plays outside the live
picture, which doesn't move for it: above the scoreboard in a large window, and next to the captions
in a small one. This is only tested, in 22 windows from 360 by 360 up.

**The nests show who leads.** Wherever there are shafts, each marker is as far up its own as the chick
is, and 25 cm moves it by more than half of its size. Where a replay leaves no room for that, the
heights are given in figures alone. That's tested in the same windows, and at 25 more heights.

**The picture and the current caption are in view together,** whole and without scrolling, and so
are the replay and the buttons that begin, skip and go on. That's tested in the same windows. In a
small one the scoreboard is below, and the page's title, the lobby's headline, the portraits and the
line before may be left out. A notice that the notebook can't be read or saved lies over the top of a
small window's picture for 12 seconds, or until it's dismissed. The one about a tear stays at the top
of the notebook instead, since a toast would cover the page.

**Win's chalk bears her out.** When she says that she has underlined a figure, it's underlined, and
her writing stays in shot wherever the chick is. Both are only tested.

**What Win and Sione say of this climb or the neighbors is true as they begin to say it.** The chick is
only called asleep, tired or stuck, and the weather wet or dry, if it still is. What's said over a
replay is true of that replay, and a split is compared with the neighbors' at the same mark. This is
only tested, by a fact checker who hears 18 broadcasts (show/commentary.tests), and by going through
each review and each line about a seam. Every figure is checked, but other words are only checked
against lists of phrases, so a new line needs a reader too.

**No chapter is skipped.** A chapter counts once its last line has been shown. That's only tested, and
so is that they come about as often when there's a notebook to talk about.

**Every chick that gets out is entered exactly once, as it really climbed, and its page never
changes.** It's proved that a chick is due to be entered from the tick that it surfaces, and never
before (`Coverage`). Once entered, it's only due again if the saved notebook has another chick under
its number (`Coverage.read_up`), which takes two tabs saving in the same instant, and never once
its page has been torn out. It's proved that entering a chick adds one page with the next number,
and changes no other (`Notebook.enter`). If the numbers have begun again, it passes over one that an
old stub would hide. That the page enters each chick that's due, and saves it, is only tested. So are
the page's figures and place, against an onlooker and the scoreboard, and that no two chicks share a
name.

**A record is the best that any entered chick has done on that ground, even after old pages have
gone.** That's proved of a notebook that began empty, whatever has been torn out, with a tie going to
the earlier chick (notebook/proofs/keeping.stet). It's also proved that a page is kept just if it's
among the latest 50 that are left or holds a record (`Notebook.enter`), and that a figure only beats
the record if there was one, and it's better than every earlier page's (`beaten_by`). What the
notebook and the result then show is only tested.

**No page is torn out without a yes, and then only the one that was chosen.** It's proved that
`tear_out` is only called after a yes to the question about that page's chick (app.stet), and that
a page's stub hides no other in its notebook (notebook/proofs/tearing.stet). That `tear_out` is the
only way to make a stub isn't proved. That it makes the right one, and none for a page that has
gone, is only tested. So are the question's words, the focus, and the layout in the 22 windows.

**Once the change is saved, no tab ever brings a torn-out page back.** It's proved that a tab's stubs
only grow as more are added (`Stubs`), and that a stub hides its page in any notebook at all, however
stale (notebook/proofs/tearing.stet). That each tab saves and reads the stubs, and shows and recalls
only the pages that are left, is only tested. Those tests have a tab that's frozen, one that
couldn't save, and one that saves a chick in the same instant.

**The sketch shows everywhere that the chick went and nowhere else, to within 3 cm.** It's proved that
Win has a mark within 2.4 cm of each spot that she's given, that each mark is one of those spots, and
that no 2 cm square gets more than three marks, however long the climb (`Trail`). That she's given
the chick's spot at every tick is only tested. So are the lines that join the marks, the roots and
stones, and that the fullest notebook fits in the browser's storage.

**What Win and Sione say of an earlier chick or a record is true as they begin to say it.** Another tab
may enter a chick between two lines, so only the first line of an exchange says how a record stands.
An earlier chick's figure is always in the same line as its name. This is only tested, by the fact
checker, who hears 18 more broadcasts while another tab enters a chick every eight seconds.

## The code

It's all in site/src.

| | |
|-|-|
| rules/ | The ground, the chick and the tape, with most of the claims. Start at burrow.stet and climb.stet |
| rules/way_up.stet, rules/settling.stet | Claims about many ticks. The page doesn't run these |
| rules/proofs/ | What the longer claims mean, and their lemmas |
| notebook/ | Win's pages, stubs, records, names and trail, with their claims. Pages and stubs are saved types |
| booth/ | What Win and Sione say, and when. Their story is in friendship.stet, and the earlier chicks are in memories.stet |
| picture/ | The painting. The feet have a file to themselves |
| show/ | Joins those into one broadcast, still without any vars |
| broadcast.stet | The page's state |
| app.stet, views/ | Its markup |

The page uses Stet's look, icons, dialogs, toasts and data table. It leaves out widgets/shortcuts, which runs
a command at a press, since the only keys here are arrows that are held. It also leaves out
widgets/tabs for the choice of ground, since that lays out a new climb and has no panel to show.
