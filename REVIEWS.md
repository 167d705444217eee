# Reviews

## 2027-01-08, at 0c58e2c

Places are in millimeters, with the nest at (288, 95). Both bugs were seen on the page, in Chromium with a software GPU.

### Bugs

**1. A door that's dragged across an existing gap is cut in the wrong place.**

- **Input:** Pause, and choose Piano movers, whose first wall has a doorway from y = 81 to 109. To widen it, drag Door from (160, 70) to (160, 120).
- **Right answer:** The wall is open from about y = 70 to 120. The hint says to drag along a wall to choose the width, and the green circle that's shown during the drag covers just that stretch.
- **What it did:** The whole cut went to one side. The wall was open from y = 81 to 137, so about 15 mm outside the circle was lost, and the upper post, which was dragged over and inside the circle, still stood. With the stroke's ends at exactly those places, on the world alone, it went the other way: open from 53 to 109, with the lower post untouched. Likewise in The tempting slit, a drag from (195, 80) to (195, 110) opens 71 to 107.

**2. A stroke that's undone at once can make a stuck crew "find a way", and puts off its gnawing.**

- **Input:** Load the page, pause, and choose The trap. Play for 40 s of the world's time, so that row 1 says 50.0 s, and pause. Tap Door at (211, 85), press Undo, and play on. Compare row 1 with the same run without the door and the Undo.
- **Right answer:** The two rows are the same, since no time passed while the door was there. README.md says that Undo leaves crackers alone, that green is for finding a way on, that a crew that gets no nearer home for 70 seconds gnaws its cracker in two, and that a journey is a true record.
- **What it did:** The cracker took just the same path, and stayed in the trap. But at about 59.5 s its crew "found a way", while it was 3 mm farther from home than it had already been. Its row had "finding a way 2.0 s" in place of 0.0 s, and it was gnawed in two at 129.5 s in place of 87.2 s. On the world alone, a door and its Undo changed when a crew counted as finding a way in 7 of 14 tries, in The trap and The tempting slit.

### For the owner to decide

README.md allows each of these, or says nothing of it.

- **Should Undo wait for a cracker that's stuck in a door?** That's just where a door that's too narrow keeps it. With a wall at x = 255, a tapped door at (255, 95) and a 20 mm square around (230, 95), Undo was refused for 50 to 61 of the next 100 seconds in three runs, and for up to 47 s on end. No older stroke can be undone meanwhile.
- **Should a large, tightly wound cracker be eaten whole?** On the bare slab, lay a wall from edge to edge at x = 200, and draw a spiral of 4.7 turns and radius 32 around (100, 95). It ends as eaten at 70.7 s, though it's nearly 7 cm across. A spiral with 6.5 to 7 mm between its turns can't be broken wherever it lies, while looser and tighter ones can.
- **May a refusal cover Undo on an upright tablet?** In a window 810 or 820 px wide, "A cracker is in the way" overlaps Undo, Memory, Play and Fast forward while it shows. At 390, 768, 834 and 900 it overlaps none of them.

### What else was tried, and held

- Sixty worlds of 120 random strokes, Undos and Try agains each, over all six scenes and four minutes long. Grips, crews, memories, walls and overlaps were measured as in long_runs.tests. Every Undo matched a plain stack of layouts, and each refusal had a cracker in the way.
- Breaking 44 zigzags and 180 scribbles, and gnawing six of the largest crackers behind a wall for eight minutes, up to 26 pieces.
- Gaps of 0.4 to 2.5 mm in a wall that has a way around it: the cracker got home each time. One that's penned in without enough ants was still waiting after five minutes, which is a limit that the owner has accepted.
- On the page: Undo's name and tooltip after each press, Enter held on the button, Z with the help or the menu open, a stroke that ends off the canvas, losing the GPU in a replay, 150 random steps, and a replay in four windows from 320 by 568 to 820 by 1180.

A real GPU and a real touch screen weren't tried.
