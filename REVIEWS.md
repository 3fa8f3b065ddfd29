# Reviews

The five bugs below have since been fixed, and README.md has the owner's answers to the questions.

## 2027-01-08, of 35b7bcd

I read the rules and the page, and played it in Chromium by mouse, keys and touch. I tried about 700
sizes of window, whole summers, full and damaged storage, a reload, and two tabs. By the rules alone,
I played each hive with each queen to day 45, with random moves and undos. No proved rule broke, and
nothing panicked. I didn't try the sound, another browser or a real phone.

### Bugs, worst first

**1. At some sizes of window, a click lands on another part of the hive.**
- Input: use a mouse in a window of 1280 by 1038. Open the cage, pause and choose Harvest. Click the
  middle larder of the top row, at (449, 253) on the canvas. Then click the second row's left larder.
- Right answer: each click harvests the larder that's clicked, as it does at 1280 by 1037. README.md
  says "click a piece to take all its honey".
- What it did: the first click, on a larder with plenty of honey, said "There's no honey there." The
  second spent a move, emptied the top larder, and left the clicked one full. The cage goes astray
  too: a click on the second row's right larder put it in the bottom row, for two moves.
- It's rare, as a pixel more or less of height cures it, but the game can't be played by pointer
  there. The hive's canvas is all but square at that size, as it is at 1442 by 1200.

**2. After a piece is dragged and put back, the next drag swaps the wrong piece.**
- Input: in a new game, pause and choose Comb. Drag the top row's middle larder away, bring it back,
  and let go in its own place. Then drag the third row's left nursery onto the bottom left piece.
- Right answer: the nursery and the bottom left piece trade places. README.md says "Drag one piece
  onto another", and the larder had been put back.
- What it did: it spent a move to swap the larder with the bottom left piece, and the nursery stayed.
  The larder is still picked up after the first drag, and a swap can't be undone. It's the same by
  mouse at 1280 by 800, and by touch at 390 by 664.

**3. "Undo harvest" is cut off on upright tablets, and off the screen on short phones.**
- Input: on a touch screen of 744 by 1047, open the cage and harvest a larder, without scrolling.
- Right answer: the whole button shows. The ticket says it's "in view all summer, on a phone too".
- What it did: the top bar took a second row, and only 18 of the button's 44 pixels showed, so its
  label couldn't be read. It's the same at 712 by 1138, 800 by 1180 and 810 by 1010. At 360 by 512
  it loses 16 pixels, and at 320 by 454 none of it shows. Scrolling reaches it.

### For the owner to decide

- **Unless the game is paused, the harvest of a full larder can seldom be undone for long.** README.md
  said this happens once every larder is full, but it comes sooner. In 12 games with no other harvest,
  I tried taking the fullest piece every fourth day. Of 67 such harvests, 45 couldn't be undone after
  two seconds, and only 2 could for the whole day. In 8 of those 45, a larder still had room. On a
  phone, I released Aurelia in the cottage on day 9 and harvested the right larder on day 12. An undo
  a second later was refused, in both of two games. The page says why, so the ticket allows it, but
  this is the slip that the undo was asked for. Should an undo win over new nectar?
- **On a phone, a refusal covers Pause for three seconds.** At 390 by 664 it hides the speed buttons,
  Hives and Sound, while the clock runs. At 1024 by 700 it hides four of the five tools.
- **A reload ends a game without asking,** as README.md says, though Begin does ask. A game is about
  five minutes' work.
- **Two tabs that end their summers at the same instant lose one jar,** as README.md says. I forced
  that twice, and one jar went unsaved each time. It's very unlikely in play.

## 2027-01-08, of a41a1d4: a second look

The code is the same, so the bugs above still stand. I looked where that review didn't. In Chromium I
tried scrolling by touch, split screens, the sound's signal, keys inside dialogs, double clicks, Back,
blocked storage, Selene's and Ember's caps, a hive watched to day 181, and 24 new hives in a row. By
the rules alone, I watched each hive with each queen to day 150, and timed the bees' errands in 160
summers. Nothing panicked, and the page's heap didn't grow. I didn't try another browser or a real
phone, and didn't listen to the sound.

### Bugs, worst first

**1. On a phone that's held sideways, the page can stick with only the hive in view.**
- Input: on a touch screen of 802 by 293, open the page. Flick up from the advice, 120 pixels in a
  fifth of a second. It comes to rest 173 pixels down, where the hive fills the screen. Now swipe up
  to reach the tools, and then down to reach Pause.
- Right answer: the keeper can get back to the controls. The honey summer's ticket says that the game
  "fits a phone", and it can't be played without the tools, Pause and "Open the cage".
- What it did: no control was in view, and neither swipe scrolled. Each moved the cage, so the clock
  started and all four moves were spent. Swipes on the wall and at the screen's very edges didn't
  scroll either, and said "That's off the comb." The one swipe that I found to work was on that
  message, in the three seconds that it shows.
- It sticks at 740 by 280 too, but not at 750 by 342. Slower flicks stopped short of that place, and
  faster ones passed it. A real phone may gain enough height by hiding its address bar.

**2. On a split screen, "Undo harvest" covers comb, and a tap meant for that comb undoes a harvest.**
- Input: on a touch screen of 393 by 360, which is half of an upright phone, begin the old chimney.
  Open the cage, pause, and scroll until the hive's foot is at the foot of the screen. Harvest the top
  row's second larder. Then tap the middle of the bottom left piece, by the door.
- Right answer: the tap goes to that piece. The ticket says that the button "covers no comb".
- What it did: the button lay over about half of the piece. The tap undid the harvest, and the jar
  went from 153 to 0. It's the same at 360 by 330, and at 412 by 380 the button covers nearly as much.
  Scrolling further brings the piece out from under it.

### For the owner to decide

- **Opening the cage ends a pause.** I paused, and said "Release her". A second later the clock was
  running, and she was down to 85%. README.md says that the game "never speeds up by itself", and the
  other moves leave it paused. Should this one?
- **An Enter that's meant for the hive can throw a loss away unread.** The verdict opens with the focus
  on "Try again". I was pouring syrup by Enter as the queen died, and the next press began a new game.
  The count of bees who had accepted her is given only there.
- **A bee can still be kept from a door for days,** though README.md says that a fetcher pushes through
  a crowd. By the rules alone, I played 40 summers with Aurelia, with a larder at a door and a harvest
  each day. In 12, some bee waited over two days by a door for one drop. Without the swap, one in the
  old chimney waited over four. It was never more than two bees at once, so it costs little honey.
