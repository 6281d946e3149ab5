# Reviews

## 2027-01-09, of 7929e5c

I drove the built site in Chromium, by keys, mouse and emulated touch, in windows from 320 to 1,400
pixels wide. I won Tern Cay and reloaded at once, dumped in deep water and aground, saved and linked
16 odd names, opened broken links, and played with storage blocked. Outside the page I ran 200 jobs
of random orders, checking the books and the doors' 30 cm. No proved rule failed. I didn't try a
real phone, another browser, two tabs or the sound.

### Bugs

**1. Pump, Pause and Sound ignore a tap while another finger steers or sprays.**

- Input: on a touch screen of 390 by 800, start Tern Cay, and let the hopper fill. Keep a thumb on
  the stick. With another finger tap Dump, and a second later tap Pump. Then tap Pause.
- Right answer: the pump starts and the doors shut, with 4,500 m³ aboard, and then the game pauses.
  README.md gives those buttons as the touch controls, and says that starting the pump shuts the
  doors. Every dump stops the pump, so a player who is steering needs Pump next.
- What it did: Dump answered, and Pump didn't, so all 9,000 m³ ran out. The mate then said "Start
  the pump", and another tap on it did nothing. Pause did nothing, and the tide went on falling.
  Sound is the same, and so are all three with a finger on the sea.
- Dump loses a tap too, if the other finger lands on the stick between that tap's press and its
  lift.

**2. On a small phone, the sand gauge runs into the keel gauge.** This only affects the look.

- Input: on a touch screen of 667 by 375, play Tern Cay until 10,000 m³ has been laid. Dumping two
  loads will do, and any job that earns a star lays far more.
- Right answer: the two gauges stand apart. TICKET.md wants the gauges uncrowded on a phone.
- What it did: they read "27,000 dug, 18,000 laidDraft 2.00 m", with 2 pixels of overlap. Past
  100,000 m³ laid, the overlap is 14 pixels there, 24 at 320 wide, and 4 at 360. At 375 and 390 wide
  there's none. The gauges were about as narrow at 667 before there was a Dump button.

### For the owner to decide

I saw each of these, and each may be deliberate.

- **Should the mate say when the doors have no room?** Fill up at Tern Cay, hold W for 12 s to run
  onto the shoal, and press Q. 146 m³ runs out, and the rest stays aboard. Dump stays lit, the pump
  stays off, and nothing says why. In 3 of the 200 random jobs, the mate's advice was "Dump your
  load" while the open doors could drop nothing.
- **Should Save ask before it replaces a kept outline that has no result?** Draw an island and Save.
  Then Clear, draw another, give it a new name, and Save. Nothing is asked, and after Back the first
  island is gone for good. Someone who draws several in a row will keep only the last.
- **Should a bad link drop what's on the screen?** Pasted into a tab that has a job under way or an
  unsaved drawing, it shows the title, and that work is lost without a question. README.md's lists
  of what drops them don't include links.
- **Should a letter or a place win, where the two disagree?** README.md says that the keys are in
  the same places on any keyboard. On Bépo, the key in M's place dumps the load, and the one in E's
  place pauses, since they type Q and P.
- **Should a full name refuse more letters?** With 30 characters in the board's Name, each one
  that's typed in the middle silently removes the last.
