# The Queen in Disguise

This is a small game for the browser. A hive has lost its queen, and takes her replacement for an
intruder. You spread her scent round the colony, and judge from the bees' wings when it's safe to
open her cage. Then you fill a jar with honey, while her daughters give the hive a new temperament.
There are four hives and three queens, and a game takes a few minutes.

You win when she's crowned, which is once three workers in four are her daughters. You lose if her
strength runs out, or if fewer than 16 workers are left. So if you open the cage too soon the doubters
will kill her, and if you open it too late the hive will die of old age.

## Your first game

You need Stet, and Node 22.15 or later. Run this in the project's folder, and open
http://127.0.0.1:8080.

    stet run --watch

The page opens on the cottage hive, with Queen Aurelia in a violet cage and four moves to spend. The
bees differ from game to game, but these steps always go the same way.

1. Click the Pause button in the top bar, so that you can take your time.
2. Drag the cage to the middle of the comb. The page says "2 moves left", and the advice is now
   "Bribe them".
3. Choose Syrup, and click the comb just beside the cage. The page says "1 move left", and the advice
   is "Reach the guards".
4. Click the Play button. After about five seconds, you have "2 moves left" again.

From there, follow the advice and watch the wings. Spread wings, red or blue, reject her, and folded
wings accept her. When only a few are still spread, click "Open the cage".

## What is proved, in brief

Stet proves that scent spreads only by touch, that each worker judges the queen by her own learned
scent, and that only eggs laid after the release are the new queen's. It also proves that every drop
of honey is accounted for, that a refused move changes nothing, and that a hive is won or lost as
described above.

What the page paints, prints and saves is only tested. So are its layout, how a click or a key becomes
a move, how fast things happen, and that each hive can be won. "How the rules are checked" has the
full account.

    stet prove    # proves the claims
    stet test     # runs the tests, which need Chromium

## The rules

### Scent and the bees

A scent is a blend of three notes: the old hive's, the new queen's and the syrup's anise. What touches
the queen rubs off on her, and that's her disguise. Her own note clings, so it rubs off a thing five
times more slowly than it rubs on.

A bee's posture shows how she would greet the queen now, wherever she's standing. The page gives no
count of the postures until the verdict, though the hum sweetens as more bees accept her.

The cage opens only once. The queen pipes as she's released, so for two days every doubter comes for
her. That carries no scent.

A daughter judges like anyone else. If her cell hardly smelled of her mother, she starts out rejecting
her. Capped brood is dark, unlike honey and pollen, and has the stripes of the bee that's under it. A
dead bee's name is used again, when its turn comes round.

### The tools

You earn a move each half day, and can save up four.

| Tool | Key | Moves | What it does |
|-|-|-|-|
| Cage | 1 | 2 | Drag the cage, or click where it should go. Hostile bees bite through the mesh. |
| Syrup | 2 | 1 | Pour a spoonful. It draws a crowd and carries scent, and a fed bee learns faster. |
| Comb | 3 | 1 | Drag one piece onto another, or click both. Violet comb holds her scent. |
| Glass | 4 | 0 | Click a bee, to see what she smells of and what she takes for home. |
| Harvest | 5 | 1 | In summer, click a piece to take its honey. |

With the focus on the hive, the arrow keys and Enter stand in for the pointer, unless that's down.

Letting the cage go inside its present place is free, and moves nothing. While the hand is there the
cage is highlighted, and a drag or an Enter that ends there says "The cage is already there." A press
that begins on the cage and never strays half a cell is a click, even if it slips over the rim. That's
free and silent.

A press with Comb carries the piece where it began, which is shown in the hand from the start. It's a
drag once it has both strayed half a cell and left that piece, even if those happen at different
moments or it comes back. Any other press is a click on that piece. A drag puts back any piece that a
click had picked up, and so does a press that begins off the comb, which carries nothing. A drag that
ends in its own place, or off the comb, is free and leaves nothing picked up.

### The clock, the stars and leaving a hive

The hive moves in ticks, 200 to a day. P pauses and F fast-forwards. Opening the cage ends a pause,
and otherwise the game never speeds up by itself.

A crowning earns a star. There's another for an early release, and a third for keeping up her
strength. A star's goal is struck out once it's missed. A hive can be lost even after she's crowned,
but you keep the stars that you earned then.

A game is under way once time has passed in it or a move has been made, even one that was undone. It
stays so until it's lost or its summer ends. While it is, Begin asks "Leave this hive?", and the clock
waits for the answer. "Keep playing" or Escape returns to the hive just as it was.

### The honey summer

Summer runs from her release to the end of day 30, and the days left include today.

A house bee who accepts the queen takes a drop of nectar from the nearest door to the nearest larder
cell with room. The nearest is the shortest walk, round any gap in the comb. She pushes through a
crowd on the way, though syrup still lures her. From each dawn to the next, she takes at most one drop
for every 20 points of her pace, rounded up.

She takes a drop even when no larder has room. She keeps it while that's so, or while she rejects the
queen, and it's lost if she dies. One that she's carrying when summer ends is still put away.

Larders are the framed pieces, wherever they're hung. A cell holds five drops, and never holds honey
with brood or pollen. The queen may lay in a larder's empty cells, as she may in any other. Nectar and
honey carry no scent.

A harvest takes all the honey from any one piece. First each worker whose middle is on it eats, while
the honey lasts, and the rest goes into your jar. The page gives both numbers for the piece that's
under the hand. A piece without honey is refused at no cost, and the page says "There's no honey
there." even when there are no moves left.

| Her gentleness | She eats |
|-|-|
| 70 or more | nothing |
| 40 to 69 | one drop |
| below 40 | two drops |

As day 31 begins, a summary stops the clock. Only the jar counts, and the browser keeps the best one
for each hive with each queen. A summer with no harvest saves a jar of 0, and a hive that's lost or
left before then saves none. You can watch a crowned hive for ever, but nobody fetches nectar. Its
chart shows the latest 30 days.

### Undoing a harvest

"Undo harvest", or U, takes back your latest harvest, once and for free. The drops that it gave you
leave the jar and go back into that piece, and you get the move back, up to the usual four. What the
bees ate stays eaten, and the clock isn't turned back.

It's offered for one day of the hive's time. It ends sooner if you make another move, summer ends, the
hive is lost or you begin another. Pausing, the glass, dialogs and refused moves don't end it.

Meanwhile the bees may have stored nectar in that piece, or the queen may have laid there. Those stay,
and the drops that they displace go into the piece's other cells. If it hasn't room for every drop,
the whole undo is refused and the page says so, though it stays on offer. Nothing keeps bees off the
piece, so unless the game is paused, that often happens to a full larder within a second or two.

### Screens

These hold on any screen of at least 320 by 330, or at least 568 by 280, in the page's pixels.

- Every tool acts on what's drawn under the pointer.
- However the page is scrolled, some part of the screen, at least 44 pixels each way, scrolls it by a
  swipe and makes no move. A drag that begins on the comb uses the tool, and doesn't scroll.
- "Undo harvest" covers no comb, in any hive, however the page is scrolled.
- All summer the whole button shows while the page is unscrolled, and whenever the whole hive is in
  view.

"Undo harvest" is beside the moves, and is there, disabled, before summer too. On a short screen it's
in a strip beside the hive, which is also where a swipe scrolls the page. The hive's wall is part of
the canvas, so a swipe there doesn't scroll.

## Limits

- Stet's pages are experimental, and this one has been tried only in Chromium.
- A page that's zoomed by pinching hasn't been tried.
- A refusal's message may cover some controls for three seconds.
- A loss opens with the focus on "Try again", so an Enter that was meant for the hive can begin a new
  game.
- A bee may wait for days at a crowded door.
- The browser keeps your best stars and jars, but not a game in progress. A reload ends that without
  asking.
- Two tabs that save their stars, or their jars, at the same instant can lose one of the two.

## How the rules are checked

These gaps are shared by the rules below:
- The proofs start from a move at a place in the hive. Turning a click, a drag or a key into that move
  is only tested.
- What each move costs is only tested, as is which refusal is given when several apply. So is when
  it's summer, for a harvest or an undo.
- What the page prints, paints and saves in the browser is only tested.
- A proof says nothing of a call that panics, as one does if an index or a sum is out of range. The
  proofs about painting and about the keeper's yes rest on Stet's experimental model of a page.

**Scent spreads only through contact with bees, comb or food.**
- Proved: in a tick, a worker, the queen, a cell or a spoonful of syrup gains a note only by touching
  something that had at least as much. It loses one only by touching something that had as little. So
  whatever touches nothing keeps its scent, except that the queen renews her own. A new bee knows just
  the scent of her cell.
- Proved: walking, feeding, fetching and the keeper's moves change no scent, and fresh syrup smells
  only of anise. On the page, nothing but a tick moves scent.
- Only tested: how far a touch reaches, where things stand and how they move, that every touch is
  found, that scent does pass and how fast, and that a new hive has none of her scent.

**Each worker accepts or rejects the queen using her own learned scent.**
- Proved: whether a worker accepts a scent depends only on her idea of home, her job and what she was
  born with. Her posture always agrees. She accepts a queen who smells just like home, and rejects an
  undisguised one while she knows only the old hive.
- Proved: in a tick, each note in her idea of home moves only toward her own smell, by at most 2%. It
  does move, unless it's already within 1%.
- Proved: the queen is hurt only if a worker who rejects her touches her or her cage, and recovers
  only if one who accepts her does.
- Only tested: how much strangeness a worker forgives, just how fast she learns, what the bites add
  up to, and that doubters do come for a free queen.

**Only eggs laid after her release carry her traits, and existing workers keep their mother.**
- Proved: every egg laid after the release is the new queen's, and no earlier one is. A bee has her
  mother's curiosity and pace, and her gentleness within 8 points. The temperament's three numbers are
  the workers' averages.
- Proved: a tick changes no bee's mother, and nobody vanishes before her time. A new worker comes only
  from brood, and new brood only from the free queen. No two bees share an id.
- Only tested: that the queen does lay, where and how often, when a bee hatches and when she dies,
  and each mother's own temperament.

**Every drop is accounted for, and honey and brood never share a cell.**
- Proved, all through a game: the hive's first honey plus all that's fetched equals what's stored,
  carried, eaten, lost with the dead and in the jar. No cell has both honey and brood. Only a harvest
  or its undo changes the jar, and bees eat honey only at a harvest.
- Proved: a drop is taken only at a door, in summer, by a house bee who accepts the queen and is under
  her limit for the day. Only a bee who accepts the queen stores a drop, only in a larder, and never
  with pollen.
- Only tested: that bees do fetch and store, that they go to the nearest door and cell, that syrup
  lures them, that a larder by a door fills faster, and that a new hive's honey cells are full.

**A harvest gives just what the page shows for it at that moment.**
- Proved: a harvest is either refused, and changes nothing, or gives the two numbers that are worked
  out for the page to show. It takes all of that piece's honey, and changes no other cell and no bee.
  The workers on the piece eat by the table above, while the honey lasts.
- Only tested: which piece a bee or the hand is on, that the page shows that piece's numbers and
  outlines it, and that a harvest isn't refused without cause.

**An undo takes from the jar just what that harvest put in, and never twice.**
- Proved: an undo takes from the jar just what the latest harvest put in, and adds it to that piece.
  It can't be done twice, or after another move. The jar never goes below nothing.
- Proved: such an undo succeeds or is refused just as "Undoing a harvest" says, going by the hive's
  clock, its fate and the cells of that piece.
- Proved: it gives back one move, up to four, and changes no other piece, no pollen, no bee, no scent
  and not the clock. If the piece is as the harvest left it, no cell ends up with more than it had
  before the harvest.
- Only tested: that the button and U do it, when the button is enabled, and where displaced drops go.

**An undo that's refused changes nothing.**
- Proved: the whole game is left as it was. Which reason the page gives is only tested.

**A best jar is never lowered, and only a whole summer saves one.**
- Proved: recording a jar keeps the better of it and the best so far, and lowers no other. The page
  records only the jar of a living hive, as its day 31 begins.
- Only tested: that the jar is then saved, under the right hive and queen, and that the summary and
  Hives show it. Two tabs can lose a save, as "Limits" says.

**A keeper can trust what the page shows.**
- Proved: a hive is won or lost just as the top of this page says. The cage opens only after the
  keeper has said yes.
- Proved: stars are earned only as she's crowned, and are never taken back. Recording a win never
  lowers a hive's best stars.
- Proved: the code that paints a bee is given each worker once, with her own posture, mother and drop.
  A violet spark is placed only halfway between two workers who touch, and a red one only at a worker
  who's hurting the queen. A halo is placed only round a bee who wears more of the queen's scent than
  she has learned, and always when that's by 4% or more.
- Only tested: that the stars for speed and strength are judged rightly, that a missed one is marked,
  and that the page shows and saves the stars that were earned.
- Only tested: the picture itself. Tests read the bees' wings, fur and drops, the brood, sparks, a halo,
  honey, pollen and the larders' frames back from the canvas, in the cottage hive with Aurelia. Her caps
  are told from honey and pollen only on violet comb. Selene's and Ember's caps are checked only by
  their colors, and the other pictures at a few pixels.

**The cage goes where its preview shows, or the page says why not.**
- Proved: a cage move is either refused, and changes nothing, or puts the cage at the place that's
  worked out for its preview. A move to a spot inside the cage's own rim is always refused.
- Only tested: that this place is by the hand and on the comb, that the preview is painted there, that
  a move isn't refused without cause, that a refusal is shown, and what counts as a click.

**A move is made only on what was dragged, clicked or tapped.**
- Proved: the page makes a move only as a press ends. One function measures the canvas for the picture,
  the pointer and the arrow keys.
- Only tested: that a press with Comb is rightly a click or a drag, which piece it shows in the hand,
  and which it swaps. Drawn presses are checked against a plain model, by mouse.
- Only tested: that each tool acts on what's drawn under the pointer, even where the canvas is all but
  square, which is where the hive turns on its side.

**The controls can always be reached without spending a move.**
- Only tested: that a swipe scrolls the page, and that "Undo harvest" shows and covers nothing, as
  "Screens" says. That's tried at over a hundred sizes, with touch emulated and not on a real phone.

**Begin never replaces a game under way without the keeper's yes.**
- Proved: the page starts another game only after it has found that this one isn't under way, or has
  had a yes to "Leave this hive?".
- Only tested: which games count as under way, that Begin asks at no other time, and that the hive is
  just as it was after a no.

**No two living workers share a name.**
- Proved: no two bees in a hive have one name, counting its brood, and each keeps hers for life.
- Only tested: that the glass shows her own name, and that one is always free for an egg. There are
  160 names, and the queen stops laying at 120 bees. If none were free, the tick would panic.

The rest is tested too, and not proved: that each hive can be won with each queen, and with three
stars, the controls, and the figures and bars that the page shows. Of the sound, only the switch is
tested.

## The code

In site/src, rules/ has the simulation and its claims, with no vars or views. The page can change its
hive only through rules/introduction.stet. game.stet starts a game and has its clock, hand.stet uses
the tools, and gesture.stet tells a click from a drag. paint/ draws on the canvas, and views/ has the
markup. site/layout.css places each part at each size of screen.

To write a page test, start with playing.tests, which says what each helper is for. A hive's seed
comes from luck.stet, so that twin.tests can play one game on the page and beside it.

The page uses Stet's look, icons, dialog, toasts, tooltips and shortcuts. It leaves out
extra/sortable, which reorders rows of markup, while the comb is swapped on a canvas. It also leaves
out extra/zoomable and extra/gestures, since the canvas always has the whole hive and a drag moves
a thing in it.
