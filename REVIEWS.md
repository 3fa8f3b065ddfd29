# Reviews

## 2027-01-08, of 35b7bcd

I read the rules and the page, and played it in Chromium by mouse, keys and touch. I tried about 700
sizes of window, whole summers, full and damaged storage, a reload, and two tabs. By the rules alone,
I played each hive with each queen to day 45, with random moves and undos. No proved rule broke, and
nothing panicked. I didn't try the sound, another browser or a real phone.

### Bugs, worst first

**1. At some sizes of window, a click lands on another part of the hive.**
- Input: use a mouse in a window of 1280 by 1038. Open the cage, pause and choose Harvest. Click the
  middle larder of the top row, at (449, 253) on the canvas. Then click the second row's left larder.
- Right answer: each click harvests the larder that's clicked, as it does at 1280 by 1037. README.md
  says "click a piece to take all its honey".
- What it did: the first click, on a larder with plenty of honey, said "There's no honey there." The
  second spent a move, emptied the top larder, and left the clicked one full. The cage goes astray
  too: a click on the second row's right larder put it in the bottom row, for two moves.
- It's rare, as a pixel more or less of height cures it, but the game can't be played by pointer
  there. The hive's canvas is all but square at that size, as it is at 1442 by 1200.

**2. After a piece is dragged and put back, the next drag swaps the wrong piece.**
- Input: in a new game, pause and choose Comb. Drag the top row's middle larder away, bring it back,
  and let go in its own place. Then drag the third row's left nursery onto the bottom left piece.
- Right answer: the nursery and the bottom left piece trade places. README.md says "Drag one piece
  onto another", and the larder had been put back.
- What it did: it spent a move to swap the larder with the bottom left piece, and the nursery stayed.
  The larder is still picked up after the first drag, and a swap can't be undone. It's the same by
  mouse at 1280 by 800, and by touch at 390 by 664.

**3. "Undo harvest" is cut off on upright tablets, and off the screen on short phones.**
- Input: on a touch screen of 744 by 1047, open the cage and harvest a larder, without scrolling.
- Right answer: the whole button shows. The ticket says it's "in view all summer, on a phone too".
- What it did: the top bar took a second row, and only 18 of the button's 44 pixels showed, so its
  label couldn't be read. It's the same at 712 by 1138, 800 by 1180 and 810 by 1010. At 360 by 512
  it loses 16 pixels, and at 320 by 454 none of it shows. Scrolling reaches it.

### For the owner to decide

- **Unless the game is paused, the harvest of a full larder can seldom be undone for long.** README.md
  said this happens once every larder is full, but it comes sooner. In 12 games with no other harvest,
  I tried taking the fullest piece every fourth day. Of 67 such harvests, 45 couldn't be undone after
  two seconds, and only 2 could for the whole day. In 8 of those 45, a larder still had room. On a
  phone, I released Aurelia in the cottage on day 9 and harvested the right larder on day 12. An undo
  a second later was refused, in both of two games. The page says why, so the ticket allows it, but
  this is the slip that the undo was asked for. Should an undo win over new nectar?
- **On a phone, a refusal covers Pause for three seconds.** At 390 by 664 it hides the speed buttons,
  Hives and Sound, while the clock runs. At 1024 by 700 it hides four of the five tools.
- **A reload ends a game without asking,** as README.md says, though Begin does ask. A game is about
  five minutes' work.
- **Two tabs that end their summers at the same instant lose one jar,** as README.md says. I forced
  that twice, and one jar went unsaved each time. It's very unlikely in play.
