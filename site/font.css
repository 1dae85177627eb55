/* How the page follows the browser's default font. The other sheets are written in rems, and leave
   all of that to this one.

   1. A rem is the browser's font if the window has room for 22.5 of them each way, and otherwise
      the largest size that fits, down to 16px. A rem in a media query is the exception, since that
      is always the browser's font.

   2. So a larger font leaves fewer rems, and can bring on a tighter layout that has smaller print.
      But asking for a larger font must never make any text smaller than it is at 16px.

   3. So small print has a floor, which is the size that it has in that window at 16px. A sheet asks
      for it in just one way, and the floor is set below, in the windows that need it:

          font-size: max(0.75rem, var(--floor-tip, 0px))

   To add small print, give it a floor here. If you change its full size, change its floor too. A
   length that's written as `calc(40 * 16px)` is where another sheet's `40rem` falls at 16px, so
   move the two together. test/font_floors.mjs fails if they part, and test/any_font.mjs fails if
   any text shrinks. That script and page_tests/layout.tests each list the changes of layout that
   they try. */

:root { font-size: min(1rem, max(16px, 100svmin / 22.5)) }

/* Print that goes by the size of the window. A media query can say just where it's larger at 16px. */

/* The buttons above the picture (style.css) */
@media (width > calc(25 * 16px)) {
  :root { --floor-button: 14px; --floor-switch: min(1em, 16px) }
}

/* The captions (commentators.css) */
@media (width > calc(40 * 16px)) and (height > calc(32 * 16px)) {
  :root { --floor-caption: 17.6px; --floor-caption-before: 16px }

  @media (width > calc(66 * 16px)) {
    :root { --floor-caption: 21.6px }
  }
}

/* Print that goes by the size of a box, such as the picture. No query can say how large the box
   would be at 16px, so these floors are there whenever a rem is more than that. They're measured in
   --px, which is then one pixel, and is otherwise nothing. The hundredth allows for rounding. */
:root { --px: clamp(0px, round(up, 1rem - 16.01px, 1px), 1px) }

/* The lobby (lobby.css), and a chick's name in the notebook (notebook.css) */
:root {
  --floor-headline: min(4.4vw, 48 * var(--px));
  --floor-venue: min(3.3vw, 14 * var(--px));
  --floor-blurb: calc(14.4 * var(--px));
  --floor-name: min(5.5vw, 36 * var(--px));
}

/* The notebook's writing (notebook.css). A leaf is 2.5 rems narrower than the window. */
@media (width > calc((30 + 2.5) * 16px)) {
  :root { --floor-writing: calc(16.8 * var(--px)) }
}

/* What's laid over the picture (style.css and results.css), which is at least 3 rems lower than
   the window. A highlight's button has a floor for its width too, so that its words still fit. */
@media (height > calc((22 + 3) * 16px)) {
  :root {
    --floor-badge: calc(14 * var(--px));
    --floor-tip: calc(14 * var(--px));
    --floor-result: min(max(4vw, 24px), 36 * var(--px));
    --floor-placing: calc(18.4 * var(--px));
    --floor-record: calc(14.4 * var(--px));
    --floor-highlight: min(1em, 16 * var(--px));
    --floor-highlight-width: calc(200 * var(--px));
  }
}

/* The nests' heights (scoreboard.css). A large window may give those in larger figures, so they
   have a floor in a small window that would be a large one at 16px. */
@media (width > calc(56 * 16px)) and (height > calc(32 * 16px)) {
  @media (max-width: 56rem), (max-height: 32rem) {
    :root { --floor-height: calc(17.6 * var(--px)) }
  }
}
