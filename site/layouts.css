/* The page's layouts, and when each applies. Every query about the window's size is here, and the
   other sheets use them by name, as in `@variant small-window { … }`. The pixels are at the usual
   16 to a rem.

   Layout        Window                                     What it does
   ------------  -----------------------------------------  --------------------------------------------
   wide          over 896 wide, and at least 600 high       The panel stands beside the map.
   small-window  on its side and under 600 high, or else    The map stays put at the left, and all the
                 600 to 896 wide and at most 8/7 as high    rest scrolls beside it.
   tablet        600 to 896 wide, and more than 8/7 as      One column, in which the map gives up height
                 high                                       until the tools are in view.
   phone         upright, and under 600 wide                One column, which scrolls.

   A sheet's plain rules are the wide layout. Its `narrow` rules make that the phone's, and those for
   `tablet` and `small-window` come later and go on top.

   src/layout.stet has the same four, since a canvas needs its size in numbers. A test checks that the
   two files agree. */

/* Tailwind is here only for `@custom-variant` and `@variant`. Its theme is emptied, or it would
   replace the look's fonts and shadows. */
@import "tailwindcss/theme";
@theme { --*: initial; }

@custom-variant narrow { @media (max-width: 56rem) { @slot; } }

@custom-variant tablet { @media (37.5rem <= width <= 56rem) and (aspect-ratio < 7/8) { @slot; } }

@custom-variant small-window {
  @media (orientation: landscape) and (height < 37.5rem), (37.5rem <= width <= 56rem) and (aspect-ratio >= 7/8) { @slot; }
}

/* The rest fit one part or another to the room that it has, and cut across the layouts. */

/* Any layout but the wide one. */
@custom-variant cramped { @media (max-width: 56rem), (height < 37.5rem) { @slot; } }

/* The wide layout, or a small window. */
@custom-variant panel-at-right {
  @media (min-width: 56rem) { @slot; }
  @variant small-window { @slot; }
}

/* The map has no width to spare for a margin. */
@custom-variant very-narrow { @media (max-width: 36rem) { @slot; } }

/* The window is higher than a phone on its side. */
@custom-variant over-phone-height { @media (height > 30rem) { @slot; } }

/* It's at least 600 each way. */
@custom-variant roomy { @media (min-width: 37.5rem) and (min-height: 37.5rem) { @slot; } }

/* The ending's card wouldn't fit in the sea below the squares. */
@custom-variant small-map { @media (max-width: 76rem), (max-height: 46rem) { @slot; } }

/* The panel beside the map has no height for the key to its colors. */
@custom-variant short-panel { @media (min-width: 56rem) and (max-height: 46rem) { @slot; } }
