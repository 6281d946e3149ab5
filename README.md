# The Dredger's Recoil

This is a game in a web page. You suck sand off the seabed and throw it through the air, to build an
island inside a marked outline. The spray is also your strongest engine, so each burst shoves and
turns the hull. A loaded boat sits deeper, the tide is falling, and you have to get back to harbor.
Each job ends with a sea chart of what you made, which you can name and save. There are five jobs,
and you can draw more of your own, keep them, and send them to a friend.

To start it, run this in the project's folder, and open http://127.0.0.1:8080.

    stet run --watch

That needs Stet, whose pages are experimental, and Node 22.15 or later. The game has only been tried
in Chromium.

## Your first job

1. Click **Tern Cay**. The clock shows 2:30, and waits for your first move. You have 0 m³ aboard,
   and a draft of 0.80 m.
2. Hold **W** for six seconds, to motor toward the yellow floats. The pump digs as you go, so you
   now have 9,000 m³ aboard, which is a full hopper, and a draft of 2.00 m.
3. Press **E** to stop the pump, and point the mouse at the middle of the floats.
4. Hold the **left button** for four seconds. The recoil drives you off, and pale sand rises from
   the water. The gauges say "0 m³" and "9,000 dug, 9,000 laid", and Tern Cay is about 10% filled.

Press E to dig again, and go on until the island is 60% filled. Then run for the harbor in the west.
Keep off the red hatching, which marks water that's too shallow at your present load. If the mate
says that you're walled in, there's no way home afloat, even with an empty hopper. You can dig out
through sand, but not through rock, and you may still scrape over a low bar.

| | Mouse and keys | Touch |
|-|-|-|
| Aim | The mouse, or I J K L | A finger on the sea |
| Spray | Hold the left button on the sea, or Space | The same finger |
| Motor | W A S D, or the arrows | The stick |
| Start or stop digging | E | Pump |
| Open or shut the doors in the bottom | Q | Dump |
| Pause and help | P or Escape | The pause button |
| Sound | M | The sound button |

## What's proved, and what's only tested

The rest of this page gives the rules. Whatever follows the word "Proved" holds for any job, drawn
or not, however it's played. Take everything else as only tested, including the recoil and
handling, the search for a way home, the mate's advice, and the gauges, picture and chart. The sound
runs in the tests, but nobody has listened to it. All the proofs share three gaps:

- The pump, the spray, the doors, the keel and the brush each work on the cells that a search finds.
  It's only tested that those searches leave none out.
- The page is only tested, except where a rule says otherwise. That includes passing on each key and
  tap, keeping time, showing the right figures, and using the browser's storage.
- The proofs don't rule out a panic.

## The rules at sea

The sea is a grid of cells, each 10 m square. The game runs in ticks, 60 to a second. In each one
the pump digs, the nozzle sprays, the doors dump, the boat moves, and then heaps may slump. Proved:
only a tick can move the sand, the boat or the clock.

**Sand dug always equals sand aboard plus sand laid down, in whole units.** Sand is laid as it
leaves the nozzle or the doors. The arc is only a picture, which arrives 0.4 s later.

- Proved: this rule, and that the seabed and the hopper together always hold the sand that the job
  began with. The pump only lowers cells within its reach, and the spray only raises cells around
  its landing point. Rock never moves.
- Only tested: where the landing point is, and which cell the pump takes first.

**The boat grounds only where the water is shallower than its current draft.** The draft is 80 cm,
and 1 cm more for each 75 m³ aboard. Only the keel feels the bottom, and it's a line 48 m long, down
the middle of the hull. A move goes by the tide at the start of its tick, and by the load and the
seabed that the doors leave.

- Proved: the boat is aground exactly when a cell that its keel feels has less water than its draft.
  The keel feels only cells that are under it, and always those under its ends, its middle and the
  two points halfway between. With water enough both where the boat is and where it's going, the
  bottom neither stops nor slows it. No move ends with the keel more than 25 cm into the bottom,
  unless it was already deeper, and then it goes no deeper.
- Only tested: that the keel lies along the boat's heading, that a shoal slows the boat, and that a
  fast boat can't skip through the mole, or through a diagonal wall one cell thick.

**The edge of the sea stops a boat,** with its middle 30 m away. In a corner both edges count.

- Proved: no tick ends with a boat at an edge and moving toward it, afloat or aground. With water
  enough, it keeps its spin and its speed along the edge, and there's no bounce or knock.
- Only tested: that the boat stays on the sea, that the edge never grounds it, and that it backs off
  as quickly as from rest.

**Dumping never lifts the bottom to within 30 cm of the keel, and so makes no land.** That goes by
the keel's depth just before each tick's sand runs out, and exactly 30 cm is allowed. The tide goes
on falling, so a boat can ground later on its own dump.

- Proved: this rule. Open doors let out 75 m³ a tick, or all that the spray has left aboard, unless
  there's no more room. Each cubic meter settles on the deepest of the cells whose centers are
  within 36 m of the boat's middle. Shut doors move no sand. Open or shut, they add no push or turn,
  and leave the motor and the spray alone.
- Proved: with an empty hopper, Dump does nothing. Otherwise it opens or shuts the doors, and leaves
  the pump off until you start it. Starting the pump shuts the doors, so the two never run together.
- Only tested: that sand which has no room waits aboard, with the doors open, and runs again over
  deeper water. The doors shut when the hopper is empty and at the start of a job, and a pause
  leaves them as they are.

**Heaps steeper than the limit slump toward their lowest neighbor.** The limit is a drop of 60 cm to
the next cell, or 85 cm diagonally.

- Proved: every third tick gives each cell one turn. It slumps then exactly when it has sand and is
  over a limit, and the sand goes to the lowest of its eight neighbors. Nothing else moves the
  seabed, apart from the pump, the spray and the doors. Heaps that are left alone come to rest.
- Only tested: how much sand slides in a turn, and how soon a heap settles.

**The harbor ends a job only with 60% filled, or 0:35 or less on the clock.** At any other time it's
just water, and the mate tells you to head back out, unless you're aground.

- Proved: after each tick the boat is home exactly when it's in the harbor and one of those is true,
  even if it was already lying there. That goes by the sand as it then lies, which the island gauge
  agrees with. So with more than 0:35 left, the harbor never ends a job without a star.
- Only tested: that the harbor begins at its dashed ring, and takes in the strip of water between
  that ring and the mole.

**No job goes on past low water.** Proved: this rule, and that the tide catches only a boat that's
outside the harbor then. The tide falls evenly, and never rises.

**Stars go by the island as it lies when the job ends,** even if its heaps are still slumping, and
so does the chart. Only sand above high water counts, and it's drawn pale. Spill is land that you
make more than 10 m outside the outline. A star that's earned is solid, and a missed one is hollow.

- Proved: stars are earned only at home. Filling 60% of the outline earns one, and 90% earns two.
  For the third, the spill also has to be at most 5% of the outline's area. However a job ends, both
  are counted by its own outline and high water, each cell once, and land that was there from the
  start isn't spill. The percentages round against the player. New land is every cell that began as
  sea and is now above high water, wherever it lies.
- Only tested: which cells are inside each of the five outlines, and which are far enough out to be
  spill.

**Each of the five jobs can earn three stars,** though a drawn one may not allow any. This is only
tested. The pilot behind the title gets home from all five, with three stars at the first three, and
each of its games ends in a recorded tick, with recorded totals of sand and a checksum of the
seabed. A second computer player earns three at Starfish and The Noose within eight tries, though it
can be stranded, since neither backs off when it butts the mole. Both give only orders that the
controls can, but faster and more exactly than a person could, so this doesn't show how hard a job
is. Proved: the pilot never dumps.

## Drawing a job

"Draw a job" on the title opens the board. Its field runs from 450 to 1,180 m east, and from 100 to
620 m south. Draw adds every cell of the field whose center is within 30 m of the pointer's path,
and Erase removes them in the same way. By keys, the arrows move the brush 10 m, or 50 m with Shift,
and it marks for as long as Space is down. Undo takes back each stroke or Clear in turn, and skips
any that changed nothing. An outline may have several parts, and lagoons. A name has up to 30
Unicode code points, spaces at its ends are dropped, and a blank one is "My island".

The sea is Tern Cay's without the reefs, with a shoal under the new outline. The results offer Edit,
and no Next job.

**A job that's played, kept or opened from its link is the one that was drawn, cell for cell.**

- Proved: a drawing has no cell outside the field, and the brush changes only the cells under it.
  Only 1.50 to 8.00 ha makes a job, which Play, Save and Copy link all need. Its outline is exactly
  its cells, and new land is spill exactly when it touches none of them by a side or a corner. Its
  tide lasts 60 s, plus 30 s a hectare, rounded up to a whole 10 s. The text that's written for a
  kept job or a link reads back as the same job, and no other text opens as a link.
- Only tested: that the job starts afloat, with a way home and nothing filled. That's tried on four
  outlines, and on a shoal under the whole field, which is higher than any job's.

Copy link gives an address that holds the name and the outline after its `#`, so no server sees
them. It holds no result, and doesn't save the job. Opening it shows the job on the board, and keeps
nothing until Save or Play. If a kept job has the same name and outline, the link opens that one, or
the newest of several. A link that's cut short, unreadable, or outside the limits or the field shows
the title with "That link doesn't hold a job". Proved: one that's cut short never opens. The page
takes any link out of its address, so a reload shows the title.

## What the browser keeps

The browser keeps drawn jobs, each job's best stars and fill, and whether the sound is on. The page
drops everything else without asking, at a reload or when you open any link, even a bad one. It also
drops a job under way on Start over or All jobs, an unsaved drawing on Back, and an unsaved chart
and its name when you leave the results.

Save keeps the job and stays on the board, and Play saves it first. The title lists kept jobs newest
first, by when each was first saved, and two may share a name. If the browser won't store a job, the
page says so, and it can still be played.

**A kept outline is never replaced or deleted unless the player has said yes.** So Save and Play ask
if the board has a different outline from the one that's kept at that moment. A new job, or a new
name alone, asks nothing. Replace saves over the kept job, and the question warns if that would
clear a result. Keep both leaves it as it is, and the board or Play goes on with a new job that has
no result. Cancel, or Escape, saves nothing and plays nothing.

- Proved: the page changes a kept job's outline only after the answer Replace, to a question about
  that job exactly as it stands. It deletes a job only after a yes.
- Only tested: that each button gives its own answer, and that a save starts from the right stored
  job, and never writes a fresh one over it.

**A best result belongs only to the job and the very outline that earned it.**

- Proved: the page records only stars that were earned at that job, so a drawn job's never go to one
  of the five. A new result never replaces a better one. A kept job takes a result only from a game
  with its present outline. A new outline clears the result, and a new name doesn't.
- Only tested: that the page does record a result, with the right fill and in the right stored job,
  and that it records none for the pilot.

## Fine points

**Keyboards.** The keys are named for an American keyboard, and are in the same places on any other.
E, Q, P and M also answer to their own letters, and a key's letter wins over its place unless that
key drives. So on Bépo the key in M's place dumps the load, since it types Q.

**The mouse and fingers.** The boat never sprays or motors on an input that has been let go. The
mouse holds the sea or the stick from a press of its left button there until that button comes up,
whatever the others do. The stick and the nozzle each follow the finger that has been on them
longest, of those still down. When none is left, the stick goes back to its middle, or the spray
stops. A finger that began on the stick never sprays. A pause lets go of everything. A finger that
stayed down through it steers or aims again once it moves, but doesn't spray. On the board, a stroke
belongs to whatever began it, so a second finger doesn't draw.

- Proved: once the controls aim at the oldest finger on the sea, they go on aiming at whichever is
  oldest as others land, move and lift, until the mouse or a key is used.
- Only tested: that the fingers are kept in the order that they came, and that the nozzle goes where
  the controls aim. The tests use random gestures of three emulated fingers, or three mouse buttons.

**Taps.** A button acts exactly once for each tap, as the finger lifts, whatever other fingers are
doing. A finger that slides away, or that scrolls or zooms the page, hasn't tapped.

**Tabs.** Jobs saved in two tabs are all kept. If both rename the same job, the later save wins, and
a save brings back a job that the other tab has deleted. If another tab changes a job while the
question about it is open, Replace asks again. A result is dropped if its job was deleted while it
was being played. If two tabs change the same job within a few milliseconds, one change may be lost.

**Screens.** In any window that's 320 or more wide, the gauges stand 8 pixels apart and show their
figures whole, and the sea doesn't jump as a figure grows. That's tested with the widest figures at
each width up to 1,300. The bars and stars show in high contrast, as tested in emulated colors.

## The code

    stet prove          # proves the claims
    stet test           # runs the tests, which takes a few minutes and needs Chromium
    stet test --scripts # also runs those in test/, which drive the built site
    stet release        # writes the site to site/dist

- site/src/rules/ is the game, and knows nothing of the page. Start at voyage.stet, where the claims
  on `Voyage.run_tick` and `Voyage.stars` have the headings of the rules at sea. A `Job` is either a
  `StockJob`, which is one of the five, or a `DrawnJob`.
- site/src/game.stet is the page's state, and controls.stet turns what's held into orders.
  editor.stet has the board's state, shelf.stet has the kept jobs, and sharing.stet opens links.
  saving.stet saves a job, and asks replace_question.stet's question if it has to. The claims about
  what the page stores are in app.stet.
- site/src/views/ is the markup. There pointer.stet follows the mouse and fingers on the sea, the
  stick and the board, and taps.stet sees that each tap makes one click.
- site/src/paint/ draws the sea and the chart on 2D canvases.
- Tests are beside the code that they check, and app.tests plays "Your first job". What page tests
  share is in site/src/helpers/: ways to open a tab, steps, readings, gestures, and a computer
  player that plays whole jobs with the keys and the pointer.
- test/ has scripts that drive Chromium themselves, since a page test can't hold the right button,
  flick, force colors, measure text, or read the words on a canvas. They run `chromium`, or what
  CHROME or CHROME_PATH names.

The page uses Stet's look, icons, dialog, toasts, shortcuts, undo and zoomable. Keys that are held
have their own handler, since shortcuts only hears presses. For the same reason the help is written
out, and isn't the shortcuts' sheet. The advice and the word on a bad link aren't toasts, because
they stay for as long as they're true. The totals are a short list of labels and values, and the
kept jobs are cards in a fixed order, so neither uses data_table. The board isn't zoomable, since a
drag there draws. Kept jobs don't use `storage.records`, which changes its own copy of a record and
goes on listing one that the browser has refused.
