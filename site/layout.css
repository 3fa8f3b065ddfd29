/* Where each part of the page goes, and all of the page's breakpoints. The views' own sheets have
   the rest of their looks. Those load later, so `main` is in these selectors to outrank them.

   README.md has the rules for screens that this keeps, and screens.tests tries them. */

/* A wide screen has the cards down the side, and the hive takes whatever height the bars leave. */

main.dark {
  display: grid;
  grid-template:
    "top top" auto
    "stage side" minmax(0, 1fr)
    "tools side" auto / minmax(0, 1fr) 21rem;
  gap: 10px 14px;
  height: 100dvh;
  min-height: 32rem;
  padding: 10px 16px 14px;
}

main .top-bar {
  grid-area: top;
}

main .stage {
  grid-area: stage;
  min-height: 0;
}

main .tool-bar {
  grid-area: tools;
}

main aside {
  display: flex;
  flex-direction: column;
  grid-area: side;
  gap: 10px;
  min-height: 0;
  overflow-y: auto;
}

/* The height is fixed, so that a longer note doesn't push a button from under the pointer. */
main .advice {
  flex: none;
  min-height: 7.9rem;
}

main .tool,
main .undo {
  height: 3.1rem;
}

/* Its two words are stacked, or the bar would take a second row from the hive on a laptop. */
main .undo {
  width: min-content;
}

.toasts {
  --toasts-inset: auto auto 5.5rem 1.75rem;
}

/* A narrow screen has no room for the cards beside the hive, so it has one column, which scrolls.
   The hive lies on its side only if that leaves its canvas taller than it's wide. */
@media (max-width: 52rem) {
  main.dark {
    /* What shares the first screen with the hive, down to the foot of "Undo harvest":

         the top bar, with a finger's buttons   72px
         the advice                             93px
         the tools                              50px
         "Undo harvest"                         44px
         the padding and four gaps              40px

       That's 299px of these 304. If any of them grows by more, or takes another line, raise this
       and the short screen's 38rem, or the button will be cut off. */
    --controls-height: 19rem;

    /* A hive on its side fills the screen's width at about this height, so more would be wall. */
    --most-hive-height: 130vw;

    /* The hive gives way to the button, unless that's beside it. */
    --least-hive-height: 0px;

    grid-template: "top" "advice" "stage" "tools" / minmax(0, 1fr);
    gap: 8px;
    height: auto;
    padding: 8px;
  }

  main .stage {
    --spare-height: calc(100svh - var(--controls-height));
    height: clamp(var(--least-hive-height), var(--spare-height), var(--most-hive-height));
  }

  main .forecast p {
    padding-inline: 8px;
    font-size: 0.8rem;
  }

  main aside {
    display: contents;
  }

  .toasts {
    --toasts-inset: 0.5rem 0.5rem auto 0.5rem;
  }

  /* The top bar has two rows: the title, and then the day and the buttons. */
  main .top-bar {
    position: relative;
    gap: 4px;
  }

  main .top-bar h1 {
    width: 100%;
    font-size: 1.3rem;
  }

  /* The jar sits beside the title, so that the hive doesn't move when summer begins. */
  main .top-bar .summer {
    position: absolute;
    top: -4px;
    right: 0;
  }

  main .top-bar .day {
    gap: 5px;
    min-width: 0;
    margin-inline-end: auto;
    font-size: 1rem;
  }

  main .advice {
    grid-area: advice;
    min-height: 5.8rem;
    padding: 7px 12px;
  }

  main .advice h2 {
    margin: 0;
    font-size: 1.05rem;
  }

  main .advice p {
    font-size: 0.82rem;
  }

  /* The tools have a row to themselves, and "Undo harvest" is in the next. The postures are taller
     than it, and mustn't push it down. */
  main .tool-bar {
    align-items: start;
  }

  main .tools {
    width: 100%;
  }

  main .tool {
    flex: 1;
    gap: 4px;
    padding-inline: 4px;
  }

  main .undo {
    width: auto;
    height: 2.75rem;
  }
}

/* Five tools leave no room for their icons. */
@media (max-width: 30rem) {
  main .tool {
    text-align: center;
  }

  main .tool svg {
    display: none;
  }
}

/* The buttons narrow to fit, since a second row would push "Undo harvest" off the screen. */
@media (max-width: 24rem) {
  main .top-bar button {
    flex: 1 1 0;
    min-width: 0;
    max-width: 2.75rem;
    padding-inline: 0;
  }

  main .top-bar .segmented {
    flex: 3 1 0;
    min-width: 0;
    max-width: 8rem;
  }
}

/* A short screen has a strip beside the hive. A swipe there scrolls the page, even when the hive is
   as high as the screen, and "Undo harvest" slides along it, in view and covering nothing.

   - Any screen is short at 31rem. The wide layout is at least 32rem high, and the button ends about
     1.3rem above its foot, so it would soon be cut off.
   - A narrow one is short at 38rem, which is --controls-height plus --full-hive-height. Below that,
     the hive would have to shrink to keep the button under it.
   - That's unless it's more upright than 3/4, where the strip would cost the hive about as much in
     width as it saved in height. */
@media (max-height: 31rem), (max-width: 52rem) and (max-height: 38rem) and (min-aspect-ratio: 3/4) {
  main.dark {
    --strip-width: 3.5rem;

    /* The size that the hive keeps if it can. These are in the scene's proportions, 940 by 690. */
    --full-hive-width: 26rem;
    --full-hive-height: 19rem;

    /* On a screen that's too narrow for that, the hive beside its strip needs no more than 64vw. */
    --least-hive-height: min(var(--full-hive-height), 64vw);

    position: relative;
  }

  /* Width that the hive doesn't need makes a second strip on its right, for swipes. */
  main .stage {
    --spare-width: calc(100% - var(--full-hive-width) - var(--strip-width));
    margin-inline: var(--strip-width) clamp(0px, var(--spare-width), var(--strip-width));
  }

  main .strip {
    position: absolute;
    grid-area: stage;
    inset: 0 auto 0 0;
    width: calc(var(--strip-width) - 4px);
  }

  main .undo {
    position: sticky;
    top: 8px;
    width: 100%;
    padding-inline: 0;
    font-size: 0.8rem;
  }
}
