# The Dredger's Recoil

A game in a web page. You suck sand off the seabed and throw it through the air to build an island
inside a marked outline. The spray is also your strongest engine, so each burst shoves and turns the
hull. A loaded boat sits deeper, the tide is falling, and you have to be back in harbor by low
water. Each of the five jobs ends with a sea chart of what you made, which you can name and save.

It's written in Stet, whose pages are experimental. It has only been tried in Chromium.

    stet run --watch    # serves it at http://127.0.0.1:8080, and needs Node 22.15 or later
    stet prove          # proves the claims
    stet test           # runs the tests, which takes a few minutes and needs Chromium
    stet release        # writes the site to site/dist

## How to play

| | Mouse and keys | Touch |
|-|-|-|
| Aim | The mouse, or I J K L | A finger on the sea |
| Spray | Hold the mouse button, or Space | The same finger |
| Motor | W A S D, or the arrows | The stick |
| Start or stop digging | E | Pump |
| Pause and help | P or Escape | The pause button |
| Sound | M | The sound button |

Only sand above high water counts as island, and it's drawn pale. Red hatching marks the water
that's too shallow at your present load. If you wall yourself in you can dig out through sand, but
not through rock.

The harbor ends the job only when the island gauge shows 60% or more, or the clock shows 0:35 or
less. That goes for a boat that's already lying there, too. At any other time it's just water, and
the mate tells you to head back out, unless you're aground. The harbor begins at its dashed ring,
and takes in the strip of water between that ring and the mole.

Getting home with 60% of the outline filled earns a star, and 90% earns two. For the third, the land
that you spill more than 10 m outside the outline also has to be at most 5% of its area. Your best
results are kept in the browser.

## The rules, and how they're checked

**Sand dug always equals sand aboard plus sand laid down, in whole units.** This is proved, and so
is that the seabed and the hopper together always hold the sand that the seabed began with. Sand is
laid at the moment that it leaves the nozzle, so none is ever in the air. The arc is a picture that
arrives 0.4 s later. Which cells the pump digs and the spray lands on is only tested.

**The boat grounds only where the water is shallower than its current draft.** It's proved that
the boat is aground exactly when a cell under its keel has less water than the draft for its load.
With water enough both where it is and where it's going, the bottom neither stops nor slows it. No
speed takes it more than 25 cm into a shoal, or further in if it's already deeper than that. More
sand aboard never means less draft, and the tide never rises. Finding the cells under the keel, which
is five points along the center line, is only tested. So is passing the current tide to these rules.

**Heaps steeper than the limit slump toward their lowest neighbor.** The limit is a drop of 60 cm to
the next cell, or 85 cm diagonally. It's proved that a cell slumps at its turn exactly when it has
sand and is over the limit, that the sand goes to the lowest of its eight neighbors, and that rock
never moves. A pass over the seabed reports that nothing slid exactly when no heap is too steep.
It's only tested that the limits are those two numbers, that the game keeps making passes, and that
heaps come to rest.

**The harbor ends a job only with 60% filled, or 0:35 or less on the clock.** It's proved that after
each tick the boat is home exactly when it's in the harbor and one of those is true. So with more
than 0:35 left the harbor never ends a job without a star, and the tide catches only a boat that's
outside it at low water. Which places count as the harbor is only tested, and so is working out the
clock's seconds.

It's also proved that a survey's counts earn stars at just the thresholds above, that there are no
stars unless the job ended at home, and that recording a result never lowers a job's stars. The
counting itself is only tested.

The rest is tested and not proved: the recoil and handling, the search for a way home, the advice,
and the gauges, picture and chart, which page tests read back in Chromium. One page test plays a
whole job with the keys and the pointer. A computer pilot shows that every job can be passed, and
that the first can earn three stars. Nothing shows that the others can. The sound runs in the tests,
but nobody has listened to it.

## The code

- site/src/rules/ is the game, and knows nothing of the page. Start at voyage.stet.
- site/src/paint/ draws the sea and the chart on 2D canvases.
- site/src/views/ is the markup, and site/src/game.stet is the page's state.

The page uses Stet's look, icons, dialog, shortcuts and zoomable. Keys that are held have their own
handler, since shortcuts only hears presses. For the same reason the help is written out, and isn't
the shortcuts' sheet. The advice isn't a toast, because it stays for as long as it's true. The
totals are a short list of labels and values, so they don't use data_table.
