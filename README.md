# The Dredger's Recoil

A game in a web page. You suck sand off the seabed and throw it through the air to build an island
inside a marked outline. The spray is also your strongest engine, so each burst shoves and turns the
hull. A loaded boat sits deeper, the tide is falling, and you have to be back in harbor by low
water. Each job ends with a sea chart of what you made, which you can name and save. There are five
jobs, and you can draw more of your own, keep them, and send them to a friend.

It's written in Stet, whose pages are experimental. It has only been tried in Chromium.

    stet run --watch    # serves it at http://127.0.0.1:8080, and needs Node 22.15 or later
    stet prove          # proves the claims
    stet test           # runs the tests, which takes a few minutes and needs Chromium
    stet test --scripts # also runs those in test/, which drive the built site
    stet release        # writes the site to site/dist

## How to play

| | Mouse and keys | Touch |
|-|-|-|
| Aim | The mouse, or I J K L | A finger on the sea |
| Spray | Hold the left button on the sea, or Space | The same finger |
| Motor | W A S D, or the arrows | The stick |
| Start or stop digging | E | Pump |
| Open or shut the doors in the bottom | Q | Dump |
| Pause and help | P or Escape | The pause button |
| Sound | M | The sound button |

The keys are named for an American keyboard, and are in the same places on any other. E, Q, P and M
also answer to their own letters, and a key's letter wins over its place unless that key drives. So
on Bépo the key in M's place dumps the load, since it types Q.

The mouse sprays from a press of its left button on the sea until that button is let go, whatever
the others do. Where the stick shows, the left button works that in the same way.

The stick follows whichever finger has been on it longest, of those still down, and goes back to its
middle when none is left. In the same way the nozzle aims at whichever finger has been on the sea
longest, and sprays until none is left. A finger that began on the stick never sprays. A pause lets
go of everything. A finger that stayed on the stick counts again as soon as it moves, and one that
stayed on the sea then aims again, but doesn't spray.

A button acts once for each tap, as the finger lifts, whatever other fingers are doing. A finger
that slides away, or that scrolls or zooms the page, hasn't tapped.

Only sand above high water counts as island, and it's drawn pale. Red hatching marks the water
that's too shallow at your present load. "Walled in" means that there's no way home afloat, even
with an empty hopper. You can dig out through sand, but not through rock, and you may still scrape
over a low bar.

Dump drops the load through doors in the bottom, with no recoil. Opening them stops the pump, which
stays off until you start it. With an empty hopper, Dump does nothing. Up to 75 m³ runs out in a
tick, so a full load takes two seconds. Each cubic meter settles on the deepest of the cells whose
centers are within 36 m of the boat's middle, and no cell is raised to less than 30 cm below the
keel. Where that leaves no room, the sand stays aboard and the doors stay open, and it runs again
over deeper water. The motor and the spray work as ever, and the spray has first call on the sand.

The doors shut when the hopper is empty, on a second press, or when the pump is started. A pause
leaves them as they are, and every job starts with them shut. The title's pilot doesn't dump.

The harbor ends the job only when the island gauge shows 60% or more, or the clock shows 0:35 or
less. That goes for a boat that's already lying there, too. At any other time it's just water, and
the mate tells you to head back out, unless you're aground. The harbor begins at its dashed ring,
and takes in the strip of water between that ring and the mole.

Getting home with 60% of the outline filled earns a star, and 90% earns two. For the third, the land
that you spill more than 10 m outside the outline also has to be at most 5% of its area. Heaps are
counted and charted as they stand when the job ends, even if they're still slumping. A star that's
earned is solid, and one that's missed is hollow.

The browser keeps each job's best stars and fill, and no chart or unfinished job. The page doesn't
ask before it drops those. A job under way is lost on Start over, All jobs or a reload. A chart that
you haven't saved is lost, with its name, when you leave the results or reload. Opening any link,
even a bad one, drops a job under way or an unsaved drawing.

## Drawing a job

"Draw a job" on the title opens the board. Its field runs from 450 to 1,180 m east, and from 100 to
620 m south. Draw adds every cell of the field whose center is within 30 m of the pointer's path,
and Erase removes them in the same way. By keys, the arrows move the brush 10 m, or 50 m with Shift,
and it marks for as long as Space is down. A stroke belongs to whatever began it, so a second finger
doesn't draw. Undo takes back each stroke or Clear in turn, and skips any that changed nothing.

A name has up to 30 characters, counted as Unicode code points. Spaces at its ends are dropped, and
a blank one is "My island". Play, Save and Copy link need 1.50 to 8.00 ha. An outline may have
several parts, and lagoons.

**Playing.** The sea is Tern Cay's without the reefs, with a shoal under the new outline. The tide
lasts 60 s, plus 30 s a hectare, rounded up to a whole 10 s. Stars are earned as ever, and land that
touches an outline cell, by a side or a corner, isn't spill. The results offer Edit, and no Next
job. Three stars are promised only for the five jobs, and a drawn one may not allow any.

**Keeping.** Save keeps the job in this browser, and stays on the board. Play saves it first. Back
drops unsaved changes without asking, and so does a reload. The title lists kept jobs newest first,
by when each was first saved. Two may share a name. Renaming a job keeps its best result. Delete
asks first. If the browser won't store a job, the page says so, and it can still be played.

Save and Play ask before they put a different outline in place of the kept one. That goes by what's
kept at that moment, from any tab. A new job, or a new name alone, asks nothing.

- Replace saves over the kept job, and clears its result. The question warns if there is one. If
  another tab has changed that job while the question was open, the page asks again.
- Keep both leaves the kept job as it is. What's on the board becomes the newest job, with no
  result, and the board or Play goes on with that one.
- Cancel, or Escape, saves nothing and plays nothing.

Jobs saved in two tabs are all kept. If both tabs rename the same job, the later save wins, and a
save brings back a job that the other tab has deleted. A result is dropped if its job has been
deleted, or given another outline, while it was being played.

**Sharing.** Copy link gives an address that holds the name and the outline after its `#`, so no
server sees them. It holds no result, and doesn't save the job. Opening it shows the job on the
board, and keeps nothing until Save or Play. If a kept job has the same name and outline, the link
opens that one, or the newest of several. A link that's cut short, unreadable, or outside the limits
or the field shows the title with "That link doesn't hold a job". Either way the page then takes the
link out of its address, so a reload shows the title.

## The rules, and how they're checked

The sea is a grid of cells, each 10 m square. The game runs in ticks, 60 to a second. In each one
the pump digs, the nozzle sprays, the doors dump, the boat moves, and then heaps may slump. What's
proved below holds for any job, drawn or not, however it's played. Only a tick can move the sand,
the boat or the clock, and most of the claims are on `Voyage.advance`, which runs one.

Three gaps are shared by all the rules:

- **A cell could be missed.** The pump, the spray, the doors, the keel and the brush each work on
  the cells that a search finds. It's only tested that those searches leave none out.
- **The page is only tested,** except where a rule says otherwise. That includes passing on each key
  and tap, running 60 ticks a second, showing the right figures, and using the browser's storage.
- **The proofs don't rule out a panic.**

**Sand dug always equals sand aboard plus sand laid down, in whole units.** Sand is laid at the
moment that it leaves the nozzle or the doors, so none is ever in the air. The arc is a picture that
arrives 0.4 s later.

- Proved: the rule, and that the seabed and the hopper together always hold the sand that the job
  began with. The pump only lowers cells within its reach, and the spray only raises cells around
  its landing point. Rock never moves.
- Only tested: where the landing point is, and which cell the pump takes first.

**The boat grounds only where the water is shallower than its current draft.** The draft is 80 cm,
and 1 cm more for each 75 m³ aboard. The keel is a line 48 m long, down the middle of the hull. The
hull's sides and ends don't feel the bottom.

- Proved: the boat is aground exactly when a cell that its keel feels has less water than its draft.
  The keel feels only cells that are under it, and always those under its ends, its middle and the
  two points halfway between. With water enough both where the boat is and where it's going, the
  bottom neither stops nor slows it. No move ends with the keel more than 25 cm into the bottom,
  unless it was already deeper, and then it goes no deeper. A move goes by the tide at the start of
  its tick, and by the load and the seabed after that tick's digging, spraying and dumping. The tide
  falls evenly, and never rises.
- Only tested: that the keel lies along the boat's heading, that a shoal does slow the boat, and
  that a fast boat can't skip through a thin wall. That's tried on the mole, and on a diagonal wall
  one cell thick.

**Dumping never lifts the bottom to within 30 cm of the keel, and so makes no land.** This goes by
the keel's depth just before each tick's sand runs out, and exactly 30 cm is allowed. The tide goes
on falling, so a boat can ground later on its own dump.

- Proved: the rule. The doors raise only cells within 36 m, the deepest first. They let out 75 m³ a
  tick, or all that the spray has left aboard, unless there's no more room. They add no push or
  turn. The pump is never on while they're open, and starting it shuts them. With an empty hopper,
  Dump changes nothing. Otherwise it opens or shuts them, and leaves the pump off. The pilot behind
  the title never dumps.
- Only tested: that the doors shut at an empty hopper and at the start of a job, and stay as they
  are in a pause.

**A job in which the doors stay shut plays exactly as it did before there were doors.**

- Proved: shut doors move no sand, and add no push or turn.
- Only tested: that nothing else has changed. The pilot's five games end in the same tick as before,
  with the same totals of sand and the same checksum of the seabed.

**The edge of the sea stops a boat.** Its middle stops 30 m from the edge. There it loses all its
speed toward that edge, and keeps its speed along it and its spin. It doesn't bounce, there's no
knock, and the edge never grounds it. In a corner both edges count.

- Proved: no tick ends with a boat at an edge and moving toward it, whether it's afloat or aground.
  With water enough, the edge takes away that speed and no other, and gives no knock.
- Only tested: that the boat stays on the sea, and backs off the edge as quickly as from rest.

**Heaps steeper than the limit slump toward their lowest neighbor.** The limit is a drop of 60 cm to
the next cell, or 85 cm diagonally. A heap takes a while to settle, and the end of a job leaves it
as it stands.

- Proved: every third tick of a job gives each cell one turn. A cell slumps at its turn exactly when
  it has sand and is over one of those limits, and the sand goes to the lowest of its eight
  neighbors. Nothing else moves the seabed, apart from the pump, the spray and the doors. Heaps that
  are left alone come to rest.
- Only tested: how much sand slides in a turn, and how soon a heap settles.

**The harbor ends a job only with 60% filled, or 0:35 or less on the clock.**

- Proved: after each tick the boat is home exactly when it's in the harbor and one of those is true.
  That goes by the sand as it then lies, and never by a gauge that's out of date. So with more than
  0:35 left the harbor never ends a job without a star. The tide catches only a boat that's outside
  it at low water, and no job goes on past then.
- Only tested: which places count as the harbor.

**Stars go by the island as it lies when the job ends.**

- Proved: however a job ends, its fill and spill are counted from the seabed at that moment, by that
  job's own outline and high water. Each cell is counted once, and land that was there from the
  start isn't spill. Stars are earned only at home, and at just the thresholds in "How to play". The
  percentages round against the player. New land is every cell that began as sea and is now above
  high water, wherever it lies. The page records only stars that were earned at that job, and a new
  result never replaces a better one.
- Only tested: which cells are inside each of the five outlines, and which are far enough out to be
  spill. So is that the page does record a result, with the right fill, and that it records none for
  the pilot.

**A job that's played, kept or opened from its link is the one that was drawn, cell for cell.**

- Proved: a drawing has no cell outside the field, and the brush changes only the cells under it.
  Only 1.50 to 8.00 ha makes a job. A drawn job's outline is exactly its cells, new land is spill
  exactly when it touches none of them, and its tide is as "Drawing a job" says. The text that's
  written for a kept job or a link reads back as the same job. No other text opens as a link, and
  one that's cut short never does.
- Only tested: that the cells under the brush are those within 30 m of its path, Undo, and the
  tidying of names. So is the start: afloat, with a way home and nothing filled. That's tried on
  four outlines, and on a shoal under the whole field, which is higher than any job's.

**A kept outline is never replaced or deleted unless the player has said yes.**

- Proved: the page changes a kept job's outline only after the answer Replace, to a question about
  that job exactly as it stands. It deletes a job only after a yes.
- Only tested: that each button gives its own answer, and what Keep both does. So is that a save
  starts from the right stored job, and never writes a fresh one over it. So are the order of the
  list, saves from two tabs, and a browser that won't store. If two tabs change the same job within
  a few milliseconds, one change may be lost.

**A best result belongs only to the job and the very outline that earned it.**

- Proved: a kept job takes a result only from a game of that job with its present outline, and never
  a worse one. A new outline clears the result, and a new name doesn't. A drawn job's stars never go
  to one of the five.
- Only tested: that a result goes to the right stored job, and that the question warns of its loss.

**Each of the five jobs can earn three stars.** This is only tested. The pilot behind the title
earns them at the first three jobs. A second computer player, in pilot.tests, earns them at Starfish
and The Noose within eight tries. Both give only orders that the controls can, but faster and more
exactly than a person could, so this doesn't show how hard a job is.

**The pilot behind the title gets home from all five jobs.** This is only tested. The pilot doesn't
back off when it butts the mole. So the second player, which goes home in the same way, can be
stranded there.

**The boat never sprays or motors on an input that has been let go.** This is only tested, with
drawn gestures of three fingers in stick.tests, and of three mouse buttons in test/mouse.mjs.

**A finger that has lifted never takes the aim from one that's still down.**

- Proved: once the controls aim at the oldest finger on the sea, they go on aiming at whichever is
  oldest as others land, move and lift, until the mouse or a key is used.
- Only tested: that the fingers are kept in the order that they came, and that the nozzle goes where
  the controls aim. Drawn gestures of three fingers in pointer.tests play the same game as one
  finger that follows the oldest.

**Each tap on a button acts exactly once.** This is only tested, with drawn gestures of three
fingers in taps.tests, and with flicks in test/touch.mjs. The touches are emulated.

**In any window that's 320 or more wide, the gauges stand 8 pixels apart and show their figures
whole, and the sea doesn't jump as a figure grows.** This is only tested, with the widest figures at
each width up to 1,300. The bars and stars in high contrast are tested too, in emulated colors.

The rest is tested and not proved: the recoil and handling, the search for a way home, the advice,
and the gauges, picture and chart, which page tests read back in Chromium. Page tests play two whole
jobs, one of them drawn, with the keys and the pointer. The sound runs in the tests, but nobody has
listened to it.

## The code

- site/src/rules/ is the game, and knows nothing of the page. Start at voyage.stet.
- site/src/paint/ draws the sea and the chart on 2D canvases.
- site/src/views/ is the markup, and site/src/game.stet is the page's state. Beside that,
  editor.stet has the board's, shelf.stet has the kept jobs, question.stet asks before one is
  replaced, and sharing.stet opens links.
- test/ has scripts that drive Chromium themselves, since a page test can't hold the right button,
  flick, force colors, measure text, or read the words on a canvas. They run `chromium`, or what
  CHROME or CHROME_PATH names.

The page uses Stet's look, icons, dialog, toasts, shortcuts, undo and zoomable. Keys that are held
have their own handler, since shortcuts only hears presses. For the same reason the help is written
out, and isn't the shortcuts' sheet. The advice and the word on a bad link aren't toasts, because
they stay for as long as they're true. The totals are a short list of labels and values, and the
kept jobs are cards in a fixed order, so neither uses data_table. The board isn't zoomable, since a
drag there draws. Kept jobs don't use `storage.records`, which changes its own copy of a record and
goes on listing one that the browser has refused.
