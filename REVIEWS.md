# Reviews

Bugs 1 to 5 have since been fixed. The owner has decided that the five questions stand as built.

## 2027-01-08, at 0c58e2c

Places are in millimeters, with the nest at (288, 95). Both bugs were seen on the page, in Chromium with a software GPU.

### Bugs

**1. A door that's dragged across an existing gap is cut in the wrong place.**

- **Input:** Pause, and choose Piano movers, whose first wall has a doorway from y = 81 to 109. To widen it, drag Door from (160, 70) to (160, 120).
- **Right answer:** The wall is open from about y = 70 to 120. The hint says to drag along a wall to choose the width, and the green circle that's shown during the drag covers just that stretch.
- **What it did:** The whole cut went to one side. The wall was open from y = 81 to 137, so about 15 mm outside the circle was lost, and the upper post, which was dragged over and inside the circle, still stood. With the stroke's ends at exactly those places, on the world alone, it went the other way: open from 53 to 109, with the lower post untouched. Likewise in The tempting slit, a drag from (195, 80) to (195, 110) opens 71 to 107.

**2. A stroke that's undone at once can make a stuck crew "find a way", and puts off its gnawing.**

- **Input:** Load the page, pause, and choose The trap. Play for 40 s of the world's time, so that row 1 says 50.0 s, and pause. Tap Door at (211, 85), press Undo, and play on. Compare row 1 with the same run without the door and the Undo.
- **Right answer:** The two rows are the same, since no time passed while the door was there. README.md says that Undo leaves crackers alone, that green is for finding a way on, that a crew that gets no nearer home for 70 seconds gnaws its cracker in two, and that a journey is a true record.
- **What it did:** The cracker took just the same path, and stayed in the trap. But at about 59.5 s its crew "found a way", while it was 3 mm farther from home than it had already been. Its row had "finding a way 2.0 s" in place of 0.0 s, and it was gnawed in two at 129.5 s in place of 87.2 s. On the world alone, a door and its Undo changed when a crew counted as finding a way in 7 of 14 tries, in The trap and The tempting slit.

### For the owner to decide

README.md allows each of these, or says nothing of it.

- **Should Undo wait for a cracker that's stuck in a door?** That's just where a door that's too narrow keeps it. With a wall at x = 255, a tapped door at (255, 95) and a 20 mm square around (230, 95), Undo was refused for 50 to 61 of the next 100 seconds in three runs, and for up to 47 s on end. No older stroke can be undone meanwhile.
- **Should a large, tightly wound cracker be eaten whole?** On the bare slab, lay a wall from edge to edge at x = 200, and draw a spiral of 4.7 turns and radius 32 around (100, 95). It ends as eaten at 70.7 s, though it's nearly 7 cm across. A spiral with 6.5 to 7 mm between its turns can't be broken wherever it lies, while looser and tighter ones can.
- **May a refusal cover Undo on an upright tablet?** In a window 810 or 820 px wide, "A cracker is in the way" overlaps Undo, Memory, Play and Fast forward while it shows. At 390, 768, 834 and 900 it overlaps none of them.

### What else was tried, and held

- Sixty worlds of 120 random strokes, Undos and Try agains each, over all six scenes and four minutes long. Grips, crews, memories, walls and overlaps were measured as in long_runs.tests. Every Undo matched a plain stack of layouts, and each refusal had a cracker in the way.
- Breaking 44 zigzags and 180 scribbles, and gnawing six of the largest crackers behind a wall for eight minutes, up to 26 pieces.
- Gaps of 0.4 to 2.5 mm in a wall that has a way around it: the cracker got home each time. One that's penned in without enough ants was still waiting after five minutes, which is a limit that the owner has accepted.
- On the page: Undo's name and tooltip after each press, Enter held on the button, Z with the help or the menu open, a stroke that ends off the canvas, losing the GPU in a replay, 150 random steps, and a replay in four windows from 320 by 568 to 820 by 1180.

A real GPU and a real touch screen weren't tried.

## 2027-01-08, again, at e02142e

This review looked where the one above didn't, above all at phones. The code hasn't changed, so bugs 1 and 2 are still open. The three below were seen on the page, in Chromium with a software GPU. "With touch" means that `tab.add_touch_screen()` came before the page loaded. That makes the buttons larger, and none of the project's tests does it. Sizes are the window's, and other fonts may shift them a little.

### Bugs

**3. On a small phone, or one that's held sideways, a replay has no picture.**

- **Input:** With touch, in a window of 320 by 568 or of 750 by 342, pause, tap Journeys, and watch journey 5.
- **Right answer:** The cracker can be seen, with its carriers and its chalk. README.md says that a replay shows them, and that the view takes in the whole journey. The ticket for journeys says that a replay must work on an upright phone.
- **What it did:** The slider and Back showed, but the picture was 10 px high in the first window and 1 px in the second, with nothing to see in it. It was 0 px at 667 by 331. It was 34 px at 667 by 375 and 48 px at 375 by 553, where the legend covered much of the slab. At 320 by 568, just opening the list left the world's picture 0 px high.

**4. On some upright phones, picking a tool throws away the zoom.**

- **Input:** With touch, in a window of 360 by 700, pause, tap Zoom in twice, and tap Door. Then zoom in on the wall again, and tap Cracker.
- **Right answer:** The view stays where it was put. Picking a tool says nothing about the view, and zooming in is how a finger aims a door.
- **What it did:** Door jumped from the closest zoom to the whole slab. Cracker then jumped to the zoom that the page opens with. It also jumps with touch at 360 by 690, 375 by 705 and 375 by 712, and with a mouse at 360 by 640. With touch, it didn't at 360 by 680, 375 by 667, or in any window tried that was 384 px wide or more.

**5. With touch, Undo and Cracker run off the sides of an upright phone.**

- **Input:** With touch, load the page in a window of 360 by 740.
- **Right answer:** Undo and all five tools are in view. TICKET.md asks for Undo on an upright phone, and its case 8 says so for 390 by 780. The project's own test expects it at widths of 390, 360 and 320.
- **What it did:** 17 of Undo's 44 px were past the right edge, which cut through its icon, and 14 px of Cracker were past the left. Undo lost 13 px at a width of 320, 9 px at 375, and 2 px in case 8's own window. What's left of each can still be tapped. Both fit at 412.

### For the owner to decide

- **Should a cracker that's wedged in a passage wait for good?** On the bare slab, lay a wall through (110, -2), (160, 89), (225, 89) and (245, 91), and its mirror image about y = 95. Draw a stick from (60, 95) to (110, 95). The crew carries it into the passage, and then drops to 2 or 3 ants of the 5 that it needs. In three runs of three, on the world alone, it was still there after 30 minutes, neither moved nor gnawed. README.md allows a cracker to wait for good, but this one wasn't penned in or short of free ants, and its own crew put it there.
- **Does a crew get "nearer home" while the nest is walled off?** On the bare slab, lay a wall from edge to edge at x = 255, and draw a square around (20, 95). In its first 25 s it comes over 20 cm nearer the nest, yet it's gnawed in two at 70.5 s, as if it had never moved. On the world alone, some were gnawed under 20 s after their last gain of 12 mm. With a 6 mm slit in that wall the way there does count, and the square lasted 109 s.

### What else was tried, and held

- Each of the five scenes that drop crackers, for 70 minutes on the world alone, which is past the hour at which its clock starts again. None panicked. In each, crackers got home in every ten minutes.
- Sixteen large crackers at once, as blocks, sticks and meanders, which were all gone in ten minutes. A stick in open passages with walls 12 to 20 mm apart, which got home. A garden with 15,000 discs of wall, for 100 s.
- Keys: Shift+Z, Alt+Z and the usual keys for redo undo nothing. Z and P work from the Memory slider, and P and B do nothing to the world from the menu. In a replay, Escape closes the help or the menu and leaves the replay open. A replay's slider of 127 moments opens at its end, and Home, the right arrow, P and F work it.
- A drag with two fingers, with Door in hand, cuts no door and shows no refusal.

A real GPU and a real phone weren't tried.
