/* Everything that depends on the window's size is here, and no other sheet has a size query.

   A window gets exactly one of four arrangements. At the usual 16 pixels to the rem:

                       under 568 wide   568 to 832   over 832
     over 672 high     Tall             Tall         Columns
     545 to 672        Short            Short        Columns
     544 or less       Short            Sideways     Sideways

   It also gets a size. The other sheets are written for the largest, and each of these is a part of
   the one before, and adds to it: Medium, Small, Tight, Packed, Scrolling.

   Each selector starts with `main`, so that it outranks its twin in another sheet. */

main { height: 100dvh }

/* Arrangements */

/* Columns: the tale is beside the stage. */
@media (width > 52rem) and (height > 34rem) {
  main { grid-template-columns: minmax(0, 1fr) clamp(24rem, 37vw, 36rem) }
}

/* Tall: the tale is under the stage. A phone's toolbars can make 100dvh less than the query's height. */
@media (width <= 52rem) and (height > 42rem) {
  main { grid-template: minmax(0, 41fr) minmax(0, 59fr) / minmax(0, 1fr); min-height: 42rem }
}

/* Short: the tale is under the stage, which takes more than its share if the picture needs it. */
@media (width <= 52rem) and (34rem < height <= 42rem), (width < 35.5rem) and (height <= 34rem) {
  main { grid-template: minmax(min-content, 41fr) minmax(0, 59fr) / minmax(0, 1fr) }
  main .picture { min-height: 150px }
}

/* Sideways: there's no room to stack them, so each has half of the width. If the page scrolls, the
   tale goes by and the stage stays. */
@media (width >= 35.5rem) and (height <= 34rem) {
  main { grid-template: minmax(0, 1fr) / repeat(2, minmax(0, 1fr)) }
  main .stage { position: sticky; top: 0; height: 100dvh }
  main .picture { min-height: 0 }
}

/* Sizes */

/* Medium: up to 1088 wide, or up to 544 high. The row of homes doesn't name their people. */
@media (width <= 68rem), (height <= 34rem) {
  main .homes { gap: 0.2rem; padding-inline: 0.7rem }
  main .homes button { padding: 0.1rem 0 0.2rem 0.15rem }
  main .homes .age { font-size: 1.1rem }
  main .homes .title { font-size: 0.68rem; line-height: 1.1 }
  main .homes .company, main .homes small { display: none }
}

/* Small: every arrangement but Columns. Everything is smaller, and the tally goes. */
@media (width <= 52rem), (height <= 34rem) {
  main h1 { font-size: 1.15rem }
  main .stage header { padding: 0.5rem 0.3rem 0 0.9rem }
  main .stage hgroup p { margin: 0; font-size: 0.82rem; line-height: 1.2 }
  main .tally { display: none }
  main .homes { padding-bottom: 0 }

  main .tale { padding: 0 0.9rem 0.6rem }
  main #story { padding: 1.1rem 0.5rem 1rem; margin-inline: -0.5rem; font-size: 0.97rem; line-height: 1.36 }
  main .passage { scroll-margin: 1rem }
  main .aside { margin: 0.3rem 0; font-size: 0.85rem }
  main .farewell, main #recollection { font-size: 0.88rem }

  main .offer { gap: 0.2rem; margin-top: 0.2rem }
  main .offer button { padding-block: 0.15rem }
  main .offer span { font-size: 0.9rem }

  /* The way there takes two lines, as the heading beside it does. */
  main #story button.way, main small.way { width: 4.8rem; padding: 0; font-size: 0.8rem }
  main #recollection:has(.way) h2 { letter-spacing: 0 }

  main #choices { font-size: 0.87rem }
  main .senses, main .names { gap: 0.2rem }
  main :is(.senses, .names, .pillow) button { min-height: 2.25rem; padding-block: 0 }
  main :is(.senses, .names, .pillow) small { font-size: 0.72rem }

  /* Four pastimes have to fit in the room that three take. */
  main .with-gift button { min-height: 2rem }
}

/* Tight: Short, Sideways, and Tall up to 416 wide. The look enlarges buttons for a touch screen, and
   the tools would squeeze the title and the story. */
@media (width <= 26rem), (width <= 52rem) and (height <= 42rem), (height <= 34rem) {
  main .tools button { width: 2rem; min-width: 0; height: 2.1rem; min-height: 0 }
}

/* Packed: Short, and Sideways under 360 high. The choices are closer, to leave the story its room. */
@media (width <= 52rem) and (34rem < height <= 42rem), (width < 35.5rem) and (height <= 34rem), (height < 22.5rem) {
  main .tale { padding-bottom: 0.3rem }
  main .passage { scroll-margin: 0.5rem }
  main #story { mask-image: linear-gradient(transparent, #000 0.5rem, #000 calc(100% - 0.5rem), transparent) }

  main #choices .aside { margin: 0.1rem 0 }
  main #choices :is(.senses, .names, .pastimes) { gap: 0.15rem }
  main #choices button { min-height: 1.9rem }
  main #choices .with-gift button { min-height: 1.65rem }
}

/* Scrolling: under 320 high, or under 568 wide and 548 high. Not everything fits, so the page
   scrolls, and the story keeps four lines. 34.25rem is the least height that Short is squeezed into
   on a narrow phone. It has nothing to do with 34rem, at which a wider window turns Sideways. */
@media (height < 20rem), (width < 35.5rem) and (height < 34.25rem) {
  main { grid-template-rows: none; height: auto }
  main #story { flex: 1 0 8rem }
}

/* Small landscape: a phone on its side, up to 640 wide. It gets this on top of its arrangement and its
   size, so that the tools make way for the title. */
@media (width <= 40rem) and (height <= 34rem) and (orientation: landscape) {
  main .tools button { width: 1.6rem }

  /* Where Sideways leaves the tale under 320 wide, "not here" won't fit six times on one line. */
  @media (35.5rem <= width < 40rem) {
    main .names small { white-space: normal }
  }
}
