# Reviews

## 2027-01-09, at ee077b8
One bug, in the page's handling of a finger. None was found in the sensor, the ledger or the pictures. Columns and rows count from 1.

### Bug: after a finger slides over the picture, the hints don't come back
**Input.** On a touch screen, open the page and slide a finger over the picture, from column 20, row 20 to column 12, row 7, and lift it. Don't tap the picture first. Tap "Cosmic ray", tap "Take a dark", and tap the sensor during the exposure. Once the dark has been read, tap "Corrected".

**The right answer.** The press does nothing "and the hint says so", and then the hint explains Dark and Corrected (README.md, "Cosmic rays" and the end of "Timed shots and dark frames"). That's what happens if the pixel was tapped, since the next button lets go of it.

**What it did.** The press did nothing, and no hint said why. The words under the picture stayed on the old pixel: "Column 12, row 7 has a full 255 units", then "has 0 units" in Dark, and "has 255 units left" in Corrected. The pixel was still chosen after Flush and a new shot, and Escape didn't let go of it either. Tapping the picture and then a button did.

This was seen with Chromium's touch emulation at 390 by 750, 667 by 375 and 1024 by 768. In a test's tab, this ends with the pixel's words:

    tab = open_blank_tab(); tab.add_touch_screen(); tab.set_reduced_motion(true); tab.visit("/"); wait(100ms)
    tab.finger_down(css("#picture"), 180.0, 180.0); tab.finger_move(css("#picture"), 105.0, 60.0); tab.finger_up(); wait(100ms)
    tab.tap("Cosmic ray"); tab.tap("Take a dark"); wait(200ms); tab.tap(css("#sensor")); wait(100ms)
    tab.texts(css(".notes"))

### For the owner to decide
1. **Should a ray be able to strike any readout?** This is README.md's open question. The ticket says that a closed shutter doesn't stop a ray. But take a shot on a sound sensor, and strike column 20, row 20 just after the shutter closes: nothing is freed. Add one hot pixel, at column 1, row 40, and the same press frees 480. A beginner could conclude that shutters stop rays, or that hot pixels let them in.
2. **Should the hint say that part of a dark's readout can be struck?** Halfway through one, it says "a cosmic ray can't strike it", yet a press at column 20, row 2 frees 480. That's as README.md says, and the dark stays clean, but the track turns up in the next readout by hand.
3. **Should a pixel's words cover buttons on a tablet?** At 1024 by 768 with a touch screen, scratch column 12 from row 33 to row 35, open the shutter for 4 seconds, and read out without closing it. Tapping any of rows 1 to 34 of that column puts its words over all five paces. They stay there after the finger lifts, and a tap on the words works the hidden button.

### What was tried
The built page was run in Chromium, with its clock driven by hand. None of this was on a real GPU or phone.
- **The proved rules, as the page shows them.** 20 random sessions mixed keys, tools, drains, shots, darks, flushes and lessons, and four of them also ran the drawing code. The ledger always added up, and so did the lines of each pixel that was checked. Darks held only heat and left Raw alone, Corrected was Raw less Dark, and nothing panicked.
- **A separate model.** 24 readouts of rays through traps and cracks, at three paces, with drains on and with charge left from earlier readouts, matched it in every count that was compared and in the ledger. The rays included ones at the right and bottom edges.
- **The largest load.** Six minutes with the shutter open, and then every cell hot, took under 3 ms a step without drawing. Memory stayed level. Ten minutes of the tour pointed at the right kind of streak each time.
- **Input and layout.** Keys were tried after their button was disabled, behind the help, as capitals and with Ctrl. Windows from 320 by 560 to 1920 by 950 were measured with a mouse, and twelve sizes with touch too. At those twelve, no control that was in view before the seventh tool has left it.
