# Live from Under the Ash

A megapode chick has hatched under 150 cm of warm volcanic ash. You coax it up to daylight, enormous
feet first, while Win Aldous and Sione Taufa cover the climb in a whisper, as they have for forty-one
seasons. A climb takes about three minutes, or as long as you like.

It's a web page written in Stet, and Stet's pages are experimental. It has only been tried in
Chromium. It has no sound.

    stet run --watch    # serves it at http://127.0.0.1:8080, and needs Node 22.15 or later
    stet prove          # proves the claims
    stet test           # runs the tests, some of them in Chromium

## How to play

Choose one of three grounds, and begin the coverage.

- **Point** or tap, and the chick digs to that spot. **Press and hold,** or hold the **arrow keys,**
  and it keeps going.
- **Hold still,** and it yawns and dozes. A nap puts the spring back in its legs.
- Go around roots and pumice. If the chick gets stuck, Win chalks a way out. Damp ash is slow, and
  a seam of fine sand runs as soon as it's scratched.
- **Just watch** lets the chick find its own way, and **Transcript** has the last 300 lines.

A best kick or a widest yawn is replayed beside the picture while play goes on. At the surface the
chick shakes itself and flies, and the highlights roll. The commentators' friendship has fifteen
chapters, and the browser remembers which comes next. Nothing else is saved, so a reload starts a
new egg.

## The rules that it keeps

The proofs are about calls that return. That the code doesn't panic or hang is only tested.

**No ash is ever created or lost.** It's proved that each tick of a climb leaves just as much ash,
sand, rock and air as it found (`Climb.advance`). That the picture paints each of those grains is
only tested. The specks that fall through the pocket trace grains that have just been moved, and the
eggshell is only paint.

**The pocket never crushes the chick.** It's proved that no grain is ever within 6 cm of the chick's
middle (`Burrow`). The drawing isn't covered, and the feet reach past that circle to scratch.

**A loose grain falls until it rests.** It's proved that once the ground has come to rest, no loose
grain has air right under it, unless that air is within the chick's 6 cm (`Climb` and
`nothing_hangs_at_rest`). That the ground does come to rest is only tested. So is the clear sky at
the finish, where those 6 cm stay at the chick's perch: grains roll off it in the open air, whatever
it scratches out is loose, even if it's damp, and rain sets a grain only once it has landed. Packed
ash stays where it is, so it can roof a hollow, and a scrap of a roof can be left on its own.

**There is always a way up, with no time limit.** It's proved that, wherever the chick has got to,
a path of single steps leads to daylight clear of every root and stone (`Burrow`), that the ground
never refuses such a step (`Burrow.wriggle`), and that there's a place to point that steers just that
step (`any_step_can_be_asked_for`). That the chick then finds the strength to take it, however tired
it is or long it has slept, is only tested. So are the last 7 cm, which it does by itself, and Win's
chalked route.

**Every replay and statistic comes from what really happened on this climb.** It's proved that a clip
goes through the very states that the live climb was in, in order and down to the last grain (`Clip`
and `Tape`). Choosing the right clip for a highlight, and the pose that's drawn from it, are only
tested. So are the statistics, which are worked out from the climb's record of events. The kicks,
grains, naps, yawns and splits are checked against a second scorer that only watches the chick. The
three neighbors dig through grounds of their own by the same rules, so their splits are real too.

**A replay never hides the live chick or the way that Win has chalked.** It plays outside the live
picture, which doesn't move for it: above the scoreboard in a large window, and next to the captions
in a small one. This is only tested, in 22 windows from 360 by 360 up.

**The picture and the current caption are in view together,** whole and without scrolling, and so
are the replay and the buttons that begin, skip and go on. That's tested in the same windows. In a
small one the scoreboard is below, and the page's title, the lobby's headline, the portraits and the
line before may be left out.

**Win's chalk bears her out.** When she says that she has underlined a figure, it's underlined, and
her writing stays in shot wherever the chick is. Both are only tested.

## The code

It's all in site/src.

| | |
|-|-|
| rules/ | The ground, the chick and the tape, with every claim. Start at burrow.stet and climb.stet |
| booth/ | What Win and Sione say, and when. Their story is in friendship.stet |
| picture/ | The painting. The feet have a file to themselves |
| show/ | Joins those into one broadcast, still without any vars |
| broadcast.stet | The page's state |
| app.stet, views/ | Its markup |

The page uses Stet's look, icons, dialogs and data table. It leaves out widgets/shortcuts, which runs
a command at a press, since the only keys here are arrows that are held. It also leaves out
widgets/tabs for the choice of ground, since that lays out a new climb and has no panel to show.
