# Reviews

## 2027-01-08, of 9f510dc

Two bugs, both small. Neither loses a page or a figure.

### Bugs

The four chicks are those of TICKET.md's cases.

**1. When the browser can't save, a second notice hides the caption or the buttons until it's dismissed.**

- **Input:** Fill the site's storage, or block site data. Begin the coverage in a window of 360 by
  360, and wait until the first chapter of the friendship ends, at about 0:41.
- **Right answer:** The current caption stays whole and in view, and so do the buttons that skip and
  go on. README.md promises that in every window. The only notices that it allows lie over the top of
  the picture for 12 seconds, or at the top of the notebook.
- **What it did:** "Your changes couldn't be saved on this device." came up at the foot of the window,
  though the viewer had changed nothing. It was still there 45 seconds later, and went only when it
  was dismissed. At 360 by 360 it hid all of the current caption, and at 360 by 640 most of it. At
  844 by 390 it hid Next and Skip to the result, and then Open its page and half of On to Black
  Beach. It lay over the open notebook too.

**2. Sione has his thumb on a page that has been torn out.**

- **Input:** With the four chicks, tear out Ginger's page. Lay a new egg on The Warm Slope, seed 7,
  and Just watch.
- **Right answer:** The split may name Ginger, whose record stands, but it can't speak of a page that
  has gone. README.md has it that what's said of an earlier chick is true as it's begun.
- **What it did:** At 50 cm, Sione said "Which makes it 4 seconds behind Ginger. I’ve got my thumb on
  the page." The notebook's pages were 4, 3 and 1.

### For the owner to decide

README.md names each of these. I tried them, and they could hurt someone.

- **Should a tab that once failed to save go on losing its chicks?** Tab A couldn't save chick 5, and
  then tab B saved one. A's next chick wasn't saved either, though there was room by then, and a
  reload lost both. A does say that its new pages are only in that tab.
- **Should a tab from before Tear out be stopped from writing?** With 50 pages and No. 20 torn out,
  that version showed No. 20 again. Its next chick pushed out No. 1 for good, which is the page that
  the tear was to save, and this version keeps. Nobody is told.
- **Should there be a way back from a notebook that can't be read?** With its last five characters
  cut off, all four pages and the records went, and the next chick was No. 1. The old text is kept in
  storage, but nothing on the page offers it.
- **Should a torn-out chick keep its records?** After Ginger's page had gone, the records still said
  "Ginger, No. 2", and Ginger was on the scoreboard and in both split calls of the next climb. That
  lasts until the record is beaten. The question does warn of it.

One more isn't in README.md. A result still offers Open its page once other tabs' chicks have pushed
that page out, and the button then opens the notebook at its records. That takes 50 more chicks.

### What else I tried

All of this was right. It was in Chromium, except for the 180 broadcasts.

- **The question:** a double click and a double tap, with the yes right under the page's button. Also
  a double click on each answer, a held Enter, Escape twice, a click outside, and arrows behind it.
- **Tearing out:** in the lobby, our own chick before it's named, and a page that another tab was
  asking about or had the focus on.
- **Tabs:** a frozen one, one that came back by the Back button, and three that were made to save a
  chick in the same instant.
- **Storage:** blocked, full, and unreadable twice over.
- **Size:** with 50 pages of 3,000 marks and 10,000 stubs, loading, opening the notebook and tearing
  out each took under a second.
- **180 whole broadcasts** on new seeds, steered at random and heard by the project's fact checker.
  Each got to its result without a panic, and with as much ash as at the egg.

## 2027-01-08, of d30a55f

The review above was mostly of the notebook, so this one is of the climb, the broadcast, the controls
and the layout. The code is the same, so its findings stand. There are two more bugs, both small.
Neither loses a page or a figure.

### Bugs

**1. With a larger font set in the browser, a narrow window cuts off the caption beside a replay.**

- **Input:** Set Chromium's default font size to 24 px (Very large), in a window of 390 by 844. Just
  watch until the first replay, at about 0:25.
- **Right answer:** The current caption is whole. README.md promises that from 360 by 360 up, and
  makes no exception for the font. The captions are the only way to follow the commentary.
- **What it did:** Of Sione's "Slow it right down. Look at the reach on that right foot.", only "Look
  at the reach on that right foot." was in view, in a column 54 px wide. Just watch and Transcript
  were also printed over each other, in every width up to 476. At 20 px (Large) and 360 by 640, that
  line lost its speaker's name, and the two labels overlapped in widths up to 396. With desktop
  scrollbars, the longest replay lines lost more than half of their height at that size.

**2. A tab that's resumed can skip a chapter of the friendship.** It's rare, since the other tab has
to have told exactly 14 chapters.

- **Input:** With empty storage, begin in tab A, and pause it a second after "Forty-one, then." Begin
  in tab B, and let its chick doze until "Tell me the one about your hip again.", at 8:38. Pause B,
  and resume A.
- **Right answer:** The next chapter is the first again, which that line has just asked for. README.md
  says that no chapter is skipped, and that one counts once its last line has been shown.
- **What it did:** The saved count went from 15 to 16 within a second, with no chapter told. A's next
  chapter was the second, "Tea? It’s the ginger one."

### For the owner to decide

- **Should a chapter count when the notebook hides it?** At 360 by 640 the notebook covers the
  captions. With it open for five minutes over a dozing chick, eight of the fifteen chapters were
  counted as told. They're in the transcript only until the next egg.
- **Should a reload warn that it loses the climb?** README.md says that it doesn't. A reload at 10 cm
  from daylight lost the chick, and one during the highlights kept its page but lost its result. New
  egg asks in both cases.
- **Should a split in the same second always be level?** On Black Beach, seed 0, by Just watch, Win
  said "Through 50 centimeters in 0:32, ahead of every nest on the hill." The board had 0:32 for
  Cinder too. It's true by a fraction of a second, but a chick that's behind by a fraction is called
  level, and a finish in the same second is shared.
- **Should a second finger end a press and hold?** With one finger held above the chick, a brief touch
  elsewhere sent it to that spot, where it dozed. Moving the first finger then led it only as far as a
  tap would, though that finger had never been lifted.
- **May the chick shake itself in midair?** After a trench was dug just under the surface, it perched
  about 3 to 6 cm above the ash in 2 of 336 climbs, both on Black Beach. I measured that by
  `stet eval`, and didn't get a picture of it.

### What else I tried

All of this was right, in the built page in Chromium.

- **Layout:** 615 window sizes at the usual font, with a mouse and with a touch screen. Each had the
  longest captions put into the lobby, the climb, a replay, the highlights and the result.
- **A two-hour climb** of 13,737 kicks, mostly in circles. Frames got no slower, memory didn't grow,
  and it got its result, its page and its sketch.
- **Steering:** a mouse and a pen released outside the picture, arrows after a click on the splits, and
  arrows behind the transcript and New egg's question.
- **Saved work:** clearing the site's data under an open tab, and then restoring a copy of it from
  another. The pages came back, the torn-out one didn't, and the numbers went on from there.
- **About 3,400 random steps** of clicks, keys, resizes and uneven frames, with no error.
