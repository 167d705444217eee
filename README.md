# Many Legs, One Lunch

This is a small world to watch and play with in a browser. In it, 420 ants carry crackers home to their nest across a slab of slate. You draw the crackers, put walls and pebbles in their way, and see how ants that can't see where they're going still get there.

An ant with a cracker in its face can't see the way, so it pulls along with the motion that it feels. But an ant that has only just taken hold remembers the way for a few seconds. It glows and steers, and then forgets like the rest.

## Run it

You need Stet, node 22.15 or later, and a browser that has WebGPU. In this folder, run:

    stet run

Then open http://127.0.0.1:8080.

## A first thing to try

1. Press **Pebble garden**, at the top, and choose **Bare slab**. The nest is the hole in the mound of soil on the right. If it's out of view, as on an upright phone, press **Show all**, the last of the three zoom buttons.
2. The **Cracker** tool is already in hand. Drag a small loop, a little smaller than the mound, about halfway between the middle of the slab and the nest. It falls as a cracker, with a tag that says how many more ants it needs.
3. Watch the ants gather and carry it off. In about ten seconds, the top of the page says **1 brought home**.
4. Press **Journeys**. The list has one row, which says **home**.
5. Press **Watch** in that row, and then **Play**, the triangle at the bottom, to see the trip again. **Back** returns to the world.

Next, pick **Wall** and drag one between that spot and the nest, leaving a way around it. Press **Try again** in the row, and compare the two trips.

## What you're looking at

- A **load** is a cracker that's on the slab. Its **rim** is its outline, and the **grips** are the places around the rim where an ant can take hold.
- A **carrier** is an ant that holds a grip, and any other ant is **free**. A load's carriers are its **crew**. A larger load needs a larger crew before it will move.
- A **newcomer** is a carrier that still remembers the way home. The Memory slider sets how long that lasts.
- A crew makes **progress** when it gets nearer home than it has been, going by the walk around any walls and pebbles.
- A **journey** is the record of one cracker, from when it appears until it's gone.
- A **stroke** is one use of a tool, whether that's a tap or a drag.

Each load leaves its outline in chalk, and the color shows the crew's **mood**. A crew that's still too small is waiting for ants. After that, it's in one of these four moods:

| Chalk | Mood |
|-|-|
| Yellow | The crew is led by a newcomer. |
| Blue | The crew has forgotten the way, and is going by feel. |
| Pink | The crew is arguing, with its ants pulling against each other. |
| Green | The crew is finding a way, which means that it has made progress after being stuck. |

A cracker is home when its center is on the mound, and its rim is nearer the nest than any wall or pebble. A crew that makes no progress for 70 seconds gives up, and gnaws its cracker in two. If it's small, or can't be broken where it lies, they eat it there.

## What you can do

- **Draw a cracker** of any shape. A loop comes out filled, even if it isn't quite closed. An open stroke, such as a U, a zigzag or a spiral, comes out as a stick, and a tap drops a ready-made one from the box. You can add them until there are 16.
- **Lay walls, cut doors in them, set down pebbles** and rub things out. Undo takes those strokes back.
- **Change how long memory lasts.** With none, crews wander. With a lot, they keep returning to a slit that only a single ant fits through.
- **Look over the journeys.** You can watch a replay of one, or try its cracker again.
- **Choose one of six scenes,** pause, fast forward, zoom in, or point at a cracker to see how its crew is doing. `?` lists the keys.

## What is proved, and what is only tested

A proof covers every case, while a test tries only some. This runs both, and takes about a quarter of an hour. The page's tests need Chromium.

    stet prove --thorough && stet test --thorough --scripts

The world moves in **ticks**, 60 to the second. A rim is kept as a ring of points, and a **snapshot** is one moment of a journey. A crew's **record** is the walk home that it has to better to make progress, and a journey's **five times** are those spent in each mood.

| Rule | Proved | Only tested |
|-|-|-|
| Each grip holds at most one ant. | No two ants ever have the same grip. A free ant that asks for a free grip gets it, and nobody is pushed off. | An ant asks only for a grip that exists, stands at the one that it holds, and lets go when the load is gone. |
| An ant pulls toward home only while its own memory lasts. | Only a load's own carriers pull on it. One that remembers pulls the way that it knew when it took hold. One that has forgotten goes by whim and by the motion that it has felt, wherever it is and whatever it once knew. Each tick shortens a carrier's memory, and none renews it while the ant holds on. | The remembered way leads home, memory starts out as long as you set it, and the pulls add up to the right move. Nothing else draws a load toward the nest, so a crew that has forgotten keeps going and favors no direction. |
| A load moves only if enough ants hold it. | A move is refused unless the load has the crew that it needs, which is never less than two. Only ants on its own grips count. With that crew, a short move that has room is made. | Nothing but its crew moves a load. The crew that it needs suits its size, and its rim has enough grips for them. |
| A load never passes through a wall. | Each point of a rim stays on the slab, and 0.4 mm clear of every wall and pebble, whatever is moved, dropped, built or undone. No part of a rim touches one during a move either, taking each point to go straight for its step of at most 1 mm. | No pebble or wall ends up wholly under a cracker. The halves of a broken one stay on their side of a wall, and one outside a walled-in nest doesn't count as home. |
| Walls and pebbles stay where they're put. | Time never changes them, and adding a cracker, a wall or a pebble takes none of them away. | A new wall is left out in the right places, a pebble has the size that you chose, and Erase takes the right parts. A door opens the stretch that you chose, to within 3 mm at each end. |
| Undo takes back one stroke at a time, newest first, and leaves the rest. | The last 20 strokes that changed a wall or a pebble are remembered, and no others. A scene starts with none, and neither time nor Try again adds or loses one. Undo puts the walls and pebbles exactly as they were before the newest, and the one before that is then next. A refused Undo changes nothing. | Undo is refused only when a cracker is really in the way, and the ants heed the change. The button has the right name, the keys work, and neither does anything in a replay. |
| Undo never turns back the time, or the count brought home. | It changes neither. It also moves no cracker, makes no ant let go, and leaves each journey so far as it was. | The page shows the same. |
| Only a cracker's own travel counts as finding a way. | Wall, Door, Pebble, Erase and Undo leave each remaining crew's progress just as it was. A crew's record can't be bettered on the tick when it first meets a change to the walls and pebbles, or while it has no way home. | A crew has no less and no more to go once strokes are undone, and no more for a detour. The world tells it of each change, and of its true walk home. |
| Crackers don't overlap. | The points of any two rims stay over 1.5 mm apart, and those along one rim are at most 2 mm apart. | Neither cracker lies over any of the other, even if they're the halves of a broken one. |
| Ants stay on the slab, and out of walls. | No ant is ever off the slab. | A free ant doesn't cross a wall or get over 0.5 mm into one. It gets out of a dead end, and comes out in the right place if it's built over. Carriers aren't kept out of walls. |
| A journey is a true record. | A snapshot has a real cracker's shape and place, and the walls and pebbles that stood when it was taken. A replay shows nothing but snapshots, and the times that it gives them cover the whole journey, at most a quarter of a second apart. A journey never loses or alters a snapshot, and its five times add up to the whole. | A journey keeps the world's time, and each snapshot is of the right cracker at the time shown, with its carriers and mood. The chalk, the distance, the memory and the ending are right, and each tick goes to the right one of the five times. Most of this is compared with a diary of every tick. |
| Nothing changes a journey once it has ended. | An ended journey can't be changed. When another ends, the rest stay just as they were, except that the one that ended first makes way for a 31st. | Only choosing a scene empties the list, and the list shows the right figures. |
| Listing and watching change nothing in the world. | Playing a replay or moving its slider doesn't change its journey. | The world is left alone. A page that's been watched is compared with one that hasn't. |
| The rules hold for a cracker that's tried again. | The rules above cover it like any other. Trying again changes no wall or pebble, and makes no ant let go. It's refused with 16 on the slab, and a refusal adds no journey. | It's dropped when there's room, with the same shape, place and angle, or else it lands nearby. |

The proofs are about the simulation. It's only tested that the page hands it your strokes and keys, and shows its answers. They also say nothing of a step that stops with an error, as one would if an index or a sum went out of range. It's only tested that a cracker has the shape that you drew, that it gets home or is gnawed in two, and when a crew counts as having found a way.

Nothing about the picture is proved. Page tests look in it for the slab, the nest, walls, doors, pebbles, crackers, ants, arrows and the four colors of chalk, and they check replays and where tags go. None looks for the morsels that ants take indoors. Other tests follow the first thing to try, and measure the layout in many windows, with a mouse and with a touch screen. No real phone has been tried. The page has only been run on a software GPU, so its frame rate on a real one isn't known.

## The fine print

### Tools

- **A cracker** that's over about 7 cm across is scaled down, and one that doesn't fit where you drew it lands nearby.
- **A door** opens the stretch that you drag over, or 22 mm for a tap, whether or not there's a gap in it already. If you aim a little beside a wall, the door moves sideways onto it. It cuts every wall within the green circle that shows as you drag, and it's refused if it would cut none.
- **The eraser** takes any wall or pebble that it touches, but a cracker only if the middle of the stroke passes over it. So it can free a jammed cracker by brushing past.
- **A free ant that you build over** comes out on nearby ground that it could have walked to, or in the nest if there's none left.

### Undo

The Undo button, `Z`, `Ctrl+Z` or `Cmd+Z` takes back your latest stroke of Wall, Door, Pebble or Erase, whether the world is running or paused. A wall or a pebble goes, a door closes, and what you erased comes back with the same place, shape and look. Every other wall and pebble stays as it stands, and the ants heed the change at once. The button's tooltip says what's next, and it's disabled in a replay or when there's nothing to take back.

- **It goes back 20 strokes,** newest first and one for each press. There's no redo, so holding `Z` down takes back only one.
- **A stroke counts only if it changed a wall or a pebble.** A scene's own walls aren't strokes.
- **It leaves crackers alone.** It doesn't take one away, move one or bring an erased one back. It never turns back the world's time, or the count brought home.
- **It's refused while a cracker lies where a wall or a pebble would come back,** as in a doorway, since a load is never in a wall and only ants move one. The page says so, nothing changes, and that stroke is still next. Press again once the cracker has moved on, or erase it.

### Progress

Only a cracker's own travel counts as progress, and never a stroke or its Undo.

- **A detour that you build isn't held against a crew.**
- **A short cut isn't progress until they take it.** It does spare them making up ground that they had lost, unless you block it again before they've got any nearer.
- **Undo leaves a crew's progress as it was before the stroke,** unless they've got nearer home since. But ants that a wall pushed aside stay there, and a pebble uses up some of the world's random numbers, so after either the crews may go another way.
- **No travel counts while the nest is walled off.** So a crew gives up after 70 seconds, however far it has come meanwhile.

### Journeys

Journeys are numbered from 1 as their crackers appear. One is under way until it ends as home, gnawed in two, eaten or erased, and each half of a gnawed cracker begins its own. Its times are the world's, whatever Pause and Fast forward do. A journey is a true record, and nothing changes it once it has ended. Listing and watching change nothing in the world.

- **The list** opens with the Journeys button or `J`, and has the newest first. A row gives the journey's seconds, how far the cracker's center has traveled, the lowest and highest Memory, and the time spent in each mood. Only settings under which time passed count, so a row has no Memory until some has. The list keeps every journey under way and the 30 that ended last, and its figures change five times a second while the world runs.
- **Watch** replays a journey so far, while the world stands still. It shows that cracker alone, with its carriers, its chalk unfaded, and the walls and pebbles as they then stood. It opens paused at its last moment, and has a moment for each fifth of a second. The view moves to take in the whole journey. Play, Pause and Fast forward work the replay, and a drag only looks around. Memory is still the world's, so you can set it for another try. Back, Escape or choosing a scene leaves the replay, and the world and the view are then as they were.
- **Try again** drops the same cracker at the place and angle where that journey began, among today's walls and with today's memory. It lands nearby or is refused just as a drawn one is, and either way it leaves any replay.

### Windows and phones

- **The picture has at least a third of the height** in any window from 320 by 568 upright, or from 667 by 331 sideways, even with the list or a replay open. Every control stays in view. Where there's little height, the title, the scene's story and the hint give way.
- **The list** stands beside the slab, or below it on an upright phone, and it scrolls.
- **A window that's clearly taller than it's wide starts zoomed in,** and turning a phone starts the zoom again. Picking a tool keeps the zoom and the place that you're looking at.
- **A cracker's tag stays readable** whenever the cracker's center is in view. It goes under a cracker that's near the top, and steps aside for other tags while there's room.

### Limits

- **Nothing is saved.** Choosing a scene, even the same one, or reloading throws away your drawings, the strokes to undo and the journeys, without asking.
- **The keyboard can't draw.** It picks tools, undoes strokes, moves the view, and works the list and the replay. But placing or erasing anything, and seeing a crew's tag, takes a pointer.
- **A cracker that's wedged in a narrow passage can wait for good.** Too few ants can reach it to move it, and only a crew that's large enough to move a cracker gnaws it.
- **A free ant may keep trying a gap that's a little too tight** on its way home, though one that walks into a dead end turns back.
- **A carrier may overlap a wall.** The load never does, but an ant on its rim can be dragged in up to its waist. Making it let go at once would thin out crews in doors.
- **Bricks are drawn straight,** so at a sharp bend they cut the wall's real corner by a few millimeters.
- **A refusal's message can cover Undo and the controls beside it** while it shows, in a window that's about 810 or 820 px wide.
- **A journey is kept whole, however long it lasts.** The page levels off at about 60 MB in Switchbacks. But a cracker that waits for good with a few ants on it goes on adding to that, by an estimated 10 to 20 MB an hour.

## The code

The code is in site/src, and site/style.css has the styles and explains the three layouts. Start with colony/world.stet, where `World.step` is one tick.

- **rules/** has most of what's proved. The roster owns the grips and the memories, and the yard owns everything solid. Other code can only propose changes to them.
- **bakery/** turns a stroke into a cracker.
- **colony/** is the simulation, which runs on the CPU. Its claims are about a whole tick, a stroke and its undoing, a carrier's pull and where an ant can be.
  - A tick's work is in `dropping`, `foraging`, `carrying` and `eating`.
  - Each load has a `haul`, which the ants act on. It's made of the load's `fall`, `crew`, `progress` and `mood`.
  - `tools` hands a `stroke` to `crackers`, `walls`, `doors`, `pebbles` or `eraser`, and keeps it in the `history` for `undoing`. Try again is in `crackers`.
  - The records are only for the viewer. They are each load's `trail` of chalk, and a `logbook` in which each `journey` is made of a `snapshot` for each moment. A `replay` plays one, at its own `pace`.
- **picture/** has the shaders, and there are no images or meshes. The world or a replay makes a `tableau` of what a frame shows, and the `painter` draws that.
- **page/** has the controls and the list. `session` holds the world and any replay, `hand` turns the pointer into strokes, `sight` holds the view, and `stage` has the frame loop.

Most tests are in a .tests file beside the code that they check. app.tests follows the whole page, layout.tests and phones.tests measure it, and page/undo.tests presses Undo. The page's tests share the helpers in testing/, and the colony's share helpers.tests and random_viewer.tests. The diary in true_records.tests, the model in undoing.tests and the measuring in long_runs.tests work things out for themselves, so keep them apart from the code that they check. To run one file's tests, name it, as in `stet test site/src/colony/doors.tests`.

The page uses Stet's look, icons, menus, dialog, toasts, tooltips, shortcuts, gestures and zoom buttons, and extra/data_table for the list. It leaves out extra/zoomable's frame, which pans on a plain drag, because here a drag draws. It leaves out extra/panes, since the list needs no resizing and changes sides on a phone, and widgets/floating for the tags, since that keeps a box in the window and not on the stage.
