# Reviews

## 2027-01-09, of 7929e5c

I drove the built site in Chromium, by keys, mouse and emulated touch, in windows from 320 to 1,400
pixels wide. I won Tern Cay and reloaded at once, dumped in deep water and aground, saved and linked
16 odd names, opened broken links, and played with storage blocked. Outside the page I ran 200 jobs
of random orders, checking the books and the doors' 30 cm. No proved rule failed. I didn't try a
real phone, another browser, two tabs or the sound.

### Bugs

**1. Pump, Pause and Sound ignore a tap while another finger steers or sprays.**

- Input: on a touch screen of 390 by 800, start Tern Cay, and let the hopper fill. Keep a thumb on
  the stick. With another finger tap Dump, and a second later tap Pump. Then tap Pause.
- Right answer: the pump starts and the doors shut, with 4,500 m³ aboard, and then the game pauses.
  README.md gives those buttons as the touch controls, and says that starting the pump shuts the
  doors. Every dump stops the pump, so a player who is steering needs Pump next.
- What it did: Dump answered, and Pump didn't, so all 9,000 m³ ran out. The mate then said "Start
  the pump", and another tap on it did nothing. Pause did nothing, and the tide went on falling.
  Sound is the same, and so are all three with a finger on the sea.
- Dump loses a tap too, if the other finger lands on the stick between that tap's press and its
  lift.

**2. On a small phone, the sand gauge runs into the keel gauge.** This only affects the look.

- Input: on a touch screen of 667 by 375, play Tern Cay until 10,000 m³ has been laid. Dumping two
  loads will do, and any job that earns a star lays far more.
- Right answer: the two gauges stand apart. TICKET.md wants the gauges uncrowded on a phone.
- What it did: they read "27,000 dug, 18,000 laidDraft 2.00 m", with 2 pixels of overlap. Past
  100,000 m³ laid, the overlap is 14 pixels there, 24 at 320 wide, and 4 at 360. At 375 and 390 wide
  there's none. The gauges were about as narrow at 667 before there was a Dump button.

### For the owner to decide

I saw each of these, and each may be deliberate.

- **Should the mate say when the doors have no room?** Fill up at Tern Cay, hold W for 12 s to run
  onto the shoal, and press Q. 146 m³ runs out, and the rest stays aboard. Dump stays lit, the pump
  stays off, and nothing says why. In 3 of the 200 random jobs, the mate's advice was "Dump your
  load" while the open doors could drop nothing.
- **Should Save ask before it replaces a kept outline that has no result?** Draw an island and Save.
  Then Clear, draw another, give it a new name, and Save. Nothing is asked, and after Back the first
  island is gone for good. Someone who draws several in a row will keep only the last.
- **Should a bad link drop what's on the screen?** Pasted into a tab that has a job under way or an
  unsaved drawing, it shows the title, and that work is lost without a question. README.md's lists
  of what drops them don't include links.
- **Should a letter or a place win, where the two disagree?** README.md says that the keys are in
  the same places on any keyboard. On Bépo, the key in M's place dumps the load, and the one in E's
  place pauses, since they type Q and P.
- **Should a full name refuse more letters?** With 30 characters in the board's Name, each one
  that's typed in the middle silently removes the last.

## 2027-01-09, second review, of df40524

The code is the same as above, and I looked where that review didn't. In the built site, in
Chromium, I tried two tabs, two fingers on the sea, the browser's Back and Forward, double clicks,
storage that's really full, Japanese input, high contrast, and saving charts under odd names. I
measured the sound through mutes, pauses and restarts, and followed the title's pilot home from all
five jobs. With an 8.00 ha job, or 300 kept ones, the page never stalled for more than 0.2 s.
Outside the page, 20 jobs of half-random orders never left a floating boat wedged. No proved rule
failed. I didn't try a real phone, another browser or a screen reader, and I didn't hear the sound.

### Bugs

**1. The spray stays aimed at a finger that has been lifted.**

- Input: on a touch screen of 390 by 800, start Tern Cay. Hold one finger still on the outline, at
  pixel (370, 440). After 1 s, touch the sea at (40, 300) with a second finger, and lift that one
  0.2 s later. Keep the first where it is for 6 s more.
- Right answer: once the second finger has gone, the nozzle aims at the first. README.md says that a
  finger on the sea aims and "the same finger" sprays, and that the boat never sprays on an input
  that has been let go. The stick and the board both ignore a second finger that brushes them.
- What it did: the nozzle swung to the second finger and stayed there. For all 6 s it threw
  10,800 m³ northwest, away from the outline, and the recoil drove the boat to the south edge of the
  sea. It swung back only when the first finger moved. One pixel is enough, so on a real phone this
  lasts for as long as the finger is still.

**2. In high contrast, the results show three stars whatever was earned.** This only affects the
look, and the right stars are kept.

- Input: turn on forced colors, as Windows' contrast themes do. I emulated `forced-colors: active`.
  Get home from Tern Cay with 68% filled, or just make a move and give up.
- Right answer: one star looks earned, or none does, as in ordinary colors. The title tells them
  apart by ★ and ☆.
- What it did: all three goals had the same solid black star, so "★ Fill 90%" stood just above
  "Outline filled 68%". During a job the gauges' bars vanish too, though their figures stay.

### For the owner to decide

I saw each of these. README.md allows the first two, and the third may be deliberate.

- **Should a save ask before it undoes another tab's outline?** Have a kept job of 1.64 ha, with no
  result, on the board in two tabs. Enlarge it to 2.28 ha in one, and Save. In the other, change
  only its name, and Save. Nothing is asked, and the kept job is 1.64 ha again.
- **Should the results say when a star isn't kept?** Start a drawn job, save another outline for it
  in a second tab, and then get home with 81%. The results give a star and no warning, and the title
  then lists the job with no result.
- **Should "You're walled in!" wait until it's true?** At The Sickle, stop the pump, hold W for
  4.4 s to cross the bar, and wait. At 1:52 the mate says "Dig a channel, or you won't get home."
  Holding S then scrapes the boat back over the bar in 12 s, with nothing dug. A player who believes
  the mate spends the tide on a channel that isn't needed yet.
