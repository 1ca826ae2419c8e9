# Reviews

## 2027-01-09, at ee077b8
One bug, in the page's handling of a finger. None was found in the sensor, the ledger or the pictures. Columns and rows count from 1.

### Bug: after a finger slides over the picture, the hints don't come back
**Input.** On a touch screen, open the page and slide a finger over the picture, from column 20, row 20 to column 12, row 7, and lift it. Don't tap the picture first. Tap "Cosmic ray", tap "Take a dark", and tap the sensor during the exposure. Once the dark has been read, tap "Corrected".

**The right answer.** The press does nothing "and the hint says so", and then the hint explains Dark and Corrected (README.md, "Cosmic rays" and the end of "Timed shots and dark frames"). That's what happens if the pixel was tapped, since the next button lets go of it.

**What it did.** The press did nothing, and no hint said why. The words under the picture stayed on the old pixel: "Column 12, row 7 has a full 255 units", then "has 0 units" in Dark, and "has 255 units left" in Corrected. The pixel was still chosen after Flush and a new shot, and Escape didn't let go of it either. Tapping the picture and then a button did.

This was seen with Chromium's touch emulation at 390 by 750, 667 by 375 and 1024 by 768. In a test's tab, this ends with the pixel's words:

    tab = open_blank_tab(); tab.add_touch_screen(); tab.set_reduced_motion(true); tab.visit("/"); wait(100ms)
    tab.finger_down(css("#picture"), 180.0, 180.0); tab.finger_move(css("#picture"), 105.0, 60.0); tab.finger_up(); wait(100ms)
    tab.tap("Cosmic ray"); tab.tap("Take a dark"); wait(200ms); tab.tap(css("#sensor")); wait(100ms)
    tab.texts(css(".notes"))

### For the owner to decide
1. **Should a ray be able to strike any readout?** This is README.md's open question. The ticket says that a closed shutter doesn't stop a ray. But take a shot on a sound sensor, and strike column 20, row 20 just after the shutter closes: nothing is freed. Add one hot pixel, at column 1, row 40, and the same press frees 480. A beginner could conclude that shutters stop rays, or that hot pixels let them in.
2. **Should the hint say that part of a dark's readout can be struck?** Halfway through one, it says "a cosmic ray can't strike it", yet a press at column 20, row 2 frees 480. That's as README.md says, and the dark stays clean, but the track turns up in the next readout by hand.
3. **Should a pixel's words cover buttons on a tablet?** At 1024 by 768 with a touch screen, scratch column 12 from row 33 to row 35, open the shutter for 4 seconds, and read out without closing it. Tapping any of rows 1 to 34 of that column puts its words over all five paces. They stay there after the finger lifts, and a tap on the words works the hidden button.

### What was tried
The built page was run in Chromium, with its clock driven by hand. None of this was on a real GPU or phone.
- **The proved rules, as the page shows them.** 20 random sessions mixed keys, tools, drains, shots, darks, flushes and lessons, and four of them also ran the drawing code. The ledger always added up, and so did the lines of each pixel that was checked. Darks held only heat and left Raw alone, Corrected was Raw less Dark, and nothing panicked.
- **A separate model.** 24 readouts of rays through traps and cracks, at three paces, with drains on and with charge left from earlier readouts, matched it in every count that was compared and in the ledger. The rays included ones at the right and bottom edges.
- **The largest load.** Six minutes with the shutter open, and then every cell hot, took under 3 ms a step without drawing. Memory stayed level. Ten minutes of the tour pointed at the right kind of streak each time.
- **Input and layout.** Keys were tried after their button was disabled, behind the help, as capitals and with Ctrl. Windows from 320 by 560 to 1920 by 950 were measured with a mouse, and twelve sizes with touch too. At those twelve, no control that was in view before the seventh tool has left it.

## 2027-01-09, at 5429daa
A second review of the same code, looking where the first didn't. Two small bugs, one in the layout and one in the tour. Neither loses charge or gives a wrong count. Columns and rows count from 1.

### Bug 1: in a short window, the page jumps sideways under the mouse, and the words flip between two pixels
**Input.** Use a window of 1280 by 585, in a browser whose scroll bar takes up room. Drag Scratch from column 8 to column 16 along each of rows 20, 30 and 36. Open the shutter for 4 seconds, read out, and close it afterward. Point at the picture in columns 8 to 16, and move the mouse up and down by one screen pixel, within one cell.

**The right answer.** The page stays still, and the words and rings are those of the pixel under the mouse (SPEC.md, "touching any streak highlights where its charge began"). That's what happens at 1280 by 800.

**What it did.** On a pixel with a long account, a scroll bar appeared, and the picture moved 7.5 screen pixels left, which is more than a cell. Each move then sent it back or forth again. The words went "Column 15, row 2", "Column 16, row 2", "Column 15, row 2", and each time the mouse ended up over the other one. In a run in real time, 25 of the 180 pixels in rows 1 to 20 did this. It was also seen at 1366 by 625, on one pixel. Which pixels do it depends on the sky.

A scroll bar takes no room in a test's tab, so the jump was seen only in the built page. Part of the account was also below the window: at 1280 by 585, the last line of column 15, row 2 ended at 602, and needed the wheel.

### Bug 2: resting the mouse on the picture ruins the Haste lesson
**Input.** Choose Haste. Within 3 seconds, put the mouse on the picture, and leave it there for a minute. Then move it away.

**The right answer.** The tour waits, and then shows and points at a smear, as its words promise: "Every packet that marches under the moon or a star picks up some of its light". Left alone, it points at column 46, row 2, where "87 joined on the march. The main source is the moon". The Dark frames lesson survives such a wait (README.md, "Timed shots and dark frames").

**What it did.** The shutter stayed open while the tour waited, and every bucket filled. The picture was a wash with no smear in it, under those same words. The tour then pointed at the corner, column 56, row 40, whose only lines were "232 began right here" and "23 spilled in from a full bucket". After a wait of 30 seconds it still found a smear, though the sensor was three quarters full. In a test's tab, this ends with the corner's words:

    tab = open_blank_tab(); tab.set_reduced_motion(true); tab.set_frame_rate(10); tab.visit("/"); wait(200ms)
    tab.click("Haste"); wait(1s); tab.hover(css("#picture")); wait(60s); tab.hover(css("h1")); wait(10s)
    tab.texts(css(".notes"))

### For the owner to decide
1. **Should a double click on "Take over" restart the tour?** The first click turns the button into "Play the tour", and the second presses that. So the tour carries on from its first lesson, and the charge that the user meant to take over is flushed.
2. **Should the tour's words be in view on an upright phone?** At 390 by 664, the tour starts with its words below the window, and nothing on the screen says that they're there. README.md allows for a scroll only on a sideways phone.

### What was tried
The built page was run in Chromium with a software GPU, mostly with its clock driven by hand. None of this was on a real GPU or phone.
- **An interrupted tour.** Traps, Hot and cracked, and Dark frames each still pointed at the right kind of streak after the mouse had rested on the picture for 20 to 90 seconds.
- **The longest accounts.** Pixels with all five lines about charge, three about defects and one about the dark fitted at 1280 by 800. Nineteen other sizes of window were measured, with scroll bars that take up room.
- **Odd input.** Space let go under Shift, Ctrl or Alt, two mouse buttons at once, a drag with the page's text selected, a long touch, a pen, and keys with the focus on the switch left nothing stuck.
- **Appearance.** The help fitted the width of small phones. Light mode and forced colors were readable, though those two were seen only without a GPU.
- **Load with the drawing code.** A flooded, corrected picture with 560 hot pixels took up to 16 ms a frame while touched, leaving out the GPU's own work. The direction of a spill was still worked out past 2^32 units collected.
