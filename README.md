# The Queen in Disguise

A small game on a 2D canvas. A hive has lost its queen, and takes her replacement for an intruder.
Get her scent round the colony, judge from the bees' wings when it's safe to open her cage, and then
watch her daughters give the hive a new temperament. There are four hives and three queens, and a
game takes a few minutes.

It's written in Stet, whose pages are experimental. It has been tried only in Chromium.

    stet run --watch    # serves it at http://127.0.0.1:8080, and needs Node 22.15 or later
    stet test           # the page's tests need Chromium
    stet prove

## How to play

| Tool | Key | What it does |
|-|-|-|
| Cage | 1 | Drag the cage, or click where it should go. Hostile bees bite through the mesh. |
| Syrup | 2 | Pour a spoonful. It draws a crowd and carries scent, and a fed bee learns faster. |
| Comb | 3 | Drag one piece onto another, or click both. Violet comb holds her scent. |
| Glass | 4 | Click a bee, to see what she smells of and what she takes for home. |

Spread wings reject her, and folded wings accept her. You earn a move each half day, and the cage
opens only once. She's crowned when three workers in four are her daughters. The hive is lost if her
strength runs out, or if fewer than 16 workers are left.

P pauses and F fast-forwards, and the game speeds up by itself two days after her release. With the
focus on the hive, the arrow keys and Enter stand in for the pointer. The browser keeps your best
stars for each hive, but not a game in progress.

## The rules, and how they're kept

**Scent spreads only through contact with bees, comb or food.**
- Proved: when scent is passed round, a bee, a cell or a drop changes only if it touches something,
  and gains the queen's note only by touching something that already had as much. Walking and feeding
  change no scent on a bee or in the comb. The keeper's moves change none at all, and fresh syrup
  smells only of anise. A new bee knows just the scent of her cell.
- Only tested: what counts as touching, that every touch is found, and that scent does pass.
- The queen's glands renew her own coat, and are the only source of her note.

**Each worker accepts or rejects the queen using her own learned scent.**
- Proved: a worker's verdict on a scent depends only on her idea of home, her birth and her job, and
  her posture always agrees with it. When she learns, the queen's note in her idea of home moves only
  toward what she wears, by at most 2% in a tick. She accepts a queen who smells just like home, and
  rejects an undisguised one while she knows only the old hive. She can hurt the queen only while
  she rejects her and touches her, or her cage.
- Only tested: how fast she learns, adding the bites up, and that the glass paints the posture.

**Only eggs laid after her release carry her traits, and existing workers keep their mother.**
- Proved: an egg or a worker is the new queen's just if it was laid after the release. After each
  tick, every worker has the birth of a worker or an egg from before it. A bee has her mother's
  curiosity and pace, and her gentleness within 8 points.
- Only tested: that no bee's id passes to another in a whole succession, that the queen does lay, and
  that the temperament follows the workers.

The rest is tested too, and not proved: that each hive can be won with each queen, the stars, the
controls, and the figures that the page shows. The tests check the pictures at a few pixels, and
check only the switch of the sound.

## Choices where the brief is silent

- A posture shows how a bee would greet the queen now, wherever she's standing. The page gives no
  count of them until the game is over.
- What touches the queen rubs off on her, and that's her disguise.
- Her note clings: it rubs off a thing five times more slowly than it rubs on.
- She pipes when she's released, so for two days every doubter comes for her. That carries no scent.
- A daughter judges like anyone else. If her cell hardly smelled of her mother, she starts out
  rejecting her.

## The code

In site/src, rules/ has the simulation and its claims, with no vars or views. game.stet has the
clock, hand.stet has the gestures, paint/ draws on the canvas, and views/ has the markup.

The page uses Stet's look, icons, dialog, toasts, tooltips and shortcuts. It leaves out
extra/sortable, which reorders rows of markup, while the comb is swapped on a canvas. It also leaves
out extra/zoomable and extra/gestures, since the whole hive is always in view and a drag moves a thing
in it.
