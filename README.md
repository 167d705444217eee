# Many Legs, One Lunch

420 ants carry crackers home across a slab of slate. Carriers can't see the way, so they pull along with the motion that they feel. A newcomer remembers the way for a few seconds, glows and steers, and then forgets like the rest. Each load leaves its outline in chalk: yellow while it's led, blue while it goes by feel, pink while the crew argues, and green when it finds a way on after being stuck.

    stet run    # serves it at http://127.0.0.1:8080, for a browser that has WebGPU
    stet prove --thorough && stet test --thorough --scripts

## What you can do

- **Draw a cracker** of any shape. A loop comes out filled, even if it isn't quite closed. An open stroke, such as a U, a zigzag or a spiral, comes out as a stick, and a tap drops one from the box. One over about 7 cm is scaled down, and one that doesn't fit lands nearby. You can add them until there are 16.
- **Lay walls, cut doors, set down pebbles** and rub things out. Undo takes those back.
- **Change how long memory lasts.** With none, crews wander. With a lot, they keep returning to a slit that only a single ant fits through.
- **Choose one of six scenes,** pause, fast forward, zoom in, or point at a cracker to see how its crew is doing. `?` lists the keys.

A cracker is home when its center is on the mound, and its rim is nearer the nest than any wall or pebble. A crew that gets no nearer home for 70 seconds gnaws its cracker in two. If it's small, or can't be broken where it lies, they eat it there.

Only a cracker's own travel counts as finding a way, never a stroke or its Undo. A detour that you build isn't held against a crew, and a short cut isn't progress until they take it. A short cut does spare them making up ground that they had lost, unless you block it again before they've got any nearer.

A door opens the stretch that you drag over, or 22 mm for a tap, whether or not there's a gap in it already. If you aim a little beside a wall, the door moves sideways onto it. It cuts every wall within its circle, and it's refused if it would cut none.

A free ant that you build over comes out on nearby ground that it could have walked to, or in the nest if there's none left. One that walks into a dead end turns back, though on its way home it may keep trying a gap that's a little too tight.

## Undo

The Undo button, `Z`, `Ctrl+Z` or `Cmd+Z` takes back your latest stroke of Wall, Door, Pebble or Erase, whether the world is running or paused. A wall or a pebble goes, a door closes, and what you erased comes back with the same place, shape and look. The ants heed it at once. The button's tooltip says what's next, and it's disabled in a replay or when there's nothing to take back.

- **It goes back 20 strokes,** one for each press, and there's no redo. So holding `Z` down takes back only one.
- **A stroke counts only if it changed a wall or a pebble.** Choosing a scene forgets your strokes, and a scene's own walls aren't strokes.
- **It leaves crackers alone.** It doesn't take one away, move one or bring an erased one back.
- **It leaves a crew's progress as it was before the stroke,** unless they've got nearer home since. But ants that a wall pushed aside stay there, and a pebble uses up some of the world's luck, so after either the crews may go another way.
- **It's refused while a cracker lies where a wall or a pebble would come back,** as in a doorway, since a load is never in a wall and only ants move one. The page says so, nothing changes, and that stroke is still next. Press again once the cracker has moved on, or erase it.

Undo takes back one stroke at a time, newest first, and leaves every other wall and pebble as it stands. It never turns back the world's time, or the count brought home.

## Journeys

Every cracker has a journey, numbered from 1 as they appear. It's under way until it ends as home, gnawed in two, eaten or erased, and each half of a gnawed cracker begins its own. Its times are the world's, whatever Pause and Fast forward do.

- **The list** opens with the Journeys button or `J`, and has the newest first. A row gives the journey's seconds, how far the cracker's center has traveled, the lowest and highest Memory, and the time spent in each of five ways. Only settings under which time passed count, so a row has no Memory until some has. The list keeps every journey under way and the 30 that ended last, and choosing a scene empties it. It stands beside the slab, or below it on an upright phone, and its figures change five times a second while the world runs.
- **Watch** replays a journey so far, while the world stands still. It shows that cracker alone, with its carriers, its chalk unfaded, and the walls and pebbles as they then stood. It opens paused at its last moment, and has a moment for each fifth of a second. The view moves to take in the whole journey. Play, Pause and Fast forward work the replay, and a drag only looks around. Memory is still the world's, so you can set it for another try. Back, Escape or choosing a scene leaves the replay, and the world and the view are then as they were.
- **Try again** drops the same cracker at the place and angle where that journey began, among today's walls and with today's memory. It lands nearby or is refused just as a drawn one is, and either way it leaves any replay.

A journey is a true record, and nothing changes it once it has ended. Listing and watching change nothing in the world.

A cracker's tag stays readable whenever the cracker's center is in view. It goes under a cracker that's near the top, and steps aside for other tags while there's room.

## Phones

In any window from 320 by 568 upright, or from 667 by 331 sideways, the picture has at least a third of the height, even with the list or a replay open. Every control stays in view, and the list scrolls. Where there's little height, the title, the scene's story and the hint give way.

A window that's clearly taller than it's wide starts zoomed in, and turning a phone starts the zoom again. Picking a tool keeps the zoom and the place that you're looking at.

## Limits

- **The keyboard can't draw.** It picks tools, undoes strokes, moves the view, and works the list and the replay. But placing or erasing anything, and seeing a crew's tag, takes a pointer.
- **Drawings aren't kept.** Choosing a scene, even the same one, or reloading throws them and the journeys away without asking, and Undo can't bring them back.
- **The eraser spares a cracker that it only brushes,** so it can free a jammed one. It takes any wall or pebble that it touches, but a cracker only if the middle of the stroke passes over it.
- **A carrier may overlap a wall.** The load never does, but an ant on its rim can be dragged in up to its waist. Making it let go at once would thin out crews in doors.
- **A cracker that's wedged in a narrow passage can wait for good.** Too few ants can reach it to move it, and only a full crew gnaws one.
- **No travel counts as nearer home while the nest is walled off.** So a crew gives up after 70 seconds, however far it has come meanwhile.
- **A journey is kept whole, however long it lasts.** The page levels off at about 60 MB in Switchbacks. But a cracker that waits for good with a few ants on it goes on adding to that, by an estimated 10 to 20 MB an hour.

## The rules

A load is a cracker on the slab, and its rim is its outline, which is kept as a ring of points. A snapshot is one moment of a journey.

| Rule | Proved | Only tested |
|-|-|-|
| Each grip holds at most one ant. | No two ants ever have the same grip. A free ant that asks for a free grip gets it, and nobody is pushed off. | That an ant asks only for a grip that exists, stands at the one that it holds, and lets go when the load is gone. |
| An ant pulls toward home only while its own memory lasts. | Only a load's own carriers pull on it. One that remembers pulls the way that it knew when it took hold. One that has forgotten goes by whim and by the motion that it has felt, wherever it is and whatever it once knew. Each tick shortens a carrier's memory, and none renews it while the ant holds on. | That the remembered way leads home, that memory starts out as long as you set it, and how the pulls add up to a move. That nothing else draws a load toward the nest, so that a crew that has forgotten keeps going and favors no direction. |
| A load moves only if enough ants hold it. | A move is refused unless the load has the crew that it needs, which is never less than two. Only ants on its own grips count. With that crew, a short move that has room is made. | That nothing but its crew moves a load, that the crew it needs suits its size, and that its rim has enough grips for them. |
| A load never passes through a wall. | Each point of a rim stays on the slab, and 0.4 mm clear of every wall and pebble, whatever is moved, dropped, built or undone. No part of a rim touches one during a move either, taking each point to go straight for its step of at most 1 mm. | That no pebble or wall ends up wholly under a cracker, that the halves of a broken one stay on their side of a wall, and that one outside a walled-in nest doesn't count as home. |
| Walls and pebbles stay where they're put. | Time never changes them, and adding a cracker, a wall or a pebble takes none of them away. | Where a new wall is left out, and which parts Erase takes. That a door opens the stretch that you chose, to within 3 mm at each end. |
| Undo takes back one stroke at a time, newest first, and leaves the rest. | The last 20 strokes that changed a wall or a pebble are remembered, and no others. A scene starts with none, and neither time nor Try again adds or loses one. Undo puts the walls and pebbles exactly as they were before the newest, and the one before that is then next. A refused Undo changes nothing. | That Undo is refused only when a cracker is really in the way, and that the ants heed the change. The button's name, the keys, and that they do nothing in a replay. |
| Undo never turns back the time, or the count brought home. | It changes neither. It also moves no cracker, makes no ant let go, and leaves each journey so far as it was. | That the page shows the same. |
| Only a cracker's own travel counts as finding a way. | Wall, Door, Pebble, Erase and Undo leave each remaining crew's progress just as it was. A crew's record can't be bettered on the tick when it first meets a change to the walls and pebbles, or while it has no way home. | How far a crew has to go after that: no less and no more once strokes are undone, and no more for a detour. That the world tells it of each change, and of its true walk home. |
| Crackers don't overlap. | The points of any two rims stay over 1.5 mm apart, and those along one rim are at most 2 mm apart. | That neither lies over any of the other, including the halves of a broken one. |
| Ants stay on the slab, and out of walls. | No ant is ever off the slab. | That a free ant doesn't cross a wall or get over 0.5 mm into one, that it gets out of a dead end, and what becomes of one that's built over. Carriers aren't kept out of walls. |
| A journey is a true record. | A snapshot has a real cracker's shape and place, and the walls and pebbles that stood when it was taken. A replay shows nothing but snapshots, and the times that it gives them cover the whole journey, at most a quarter of a second apart. A journey never loses or alters a snapshot, and its five times add up to the whole. | That a journey keeps the world's time, and that each snapshot is of the right cracker at the time shown, with its carriers and mood. The chalk, the distance, the memory, how a journey ended, and which of the five times each tick goes to. Most of these are compared with a diary of every tick. |
| Nothing changes a journey once it has ended. | An ended journey can't be changed. When another ends, the rest stay just as they were, except that the one that ended first makes way for a 31st. | That only choosing a scene empties the list, and what the list shows. |
| Listing and watching change nothing in the world. | Playing a replay or moving its slider doesn't change its journey. | That the world is left alone. A page that's been watched is compared with one that hasn't. |
| The rules hold for a cracker that's tried again. | The rules above cover it like any other. Trying again changes no wall or pebble, and makes no ant let go. It's refused with 16 on the slab, and a refusal adds no journey. | That it's dropped when there's room, with the same shape, place and angle, or else lands nearby. |

The proofs are about the simulation. It's only tested that the page hands it your strokes and keys, and shows its answers. They also say nothing of a step that stops with an error, as one would if an index or a sum went out of range. It's only tested that a cracker has the shape that you drew, that it gets home or is gnawed in two, and when a crew counts as having found a way.

Nothing about the picture is proved. Page tests look in it for the slab, the nest, walls, doors, pebbles, crackers, ants, arrows and the four colors of chalk, and check replays and where tags go. Others measure the layout in many windows, with a mouse and with a touch screen, though no real phone has been tried. None looks for the morsels that ants take indoors. Bricks are straight, so at a sharp bend they cut the wall's real corner by a few millimeters. It has only been run on a software GPU, so its frame rate on a real one isn't known.

## The code

It's in site/src. Start with colony/world.stet.

- **rules/** has most of what's proved. The roster owns the grips and the memories, and the yard owns everything solid. Other code can only propose changes to them.
- **bakery/** turns a stroke into a cracker.
- **colony/** is the simulation, which runs on the CPU. Its claims are about a whole tick, a stroke and its undoing, a carrier's pull and where an ant can be. It also has the records: a logbook of journeys, each made of snapshots, the replay, and the history of strokes.
- **picture/** has the shaders. There are no images or meshes.
- **page/** has the controls, the list and the frame loop.

The page uses Stet's look, icons, menus, dialog, toasts, tooltips, shortcuts, gestures and zoom buttons, and extra/data_table for the list. It leaves out extra/zoomable's frame, which pans on a plain drag, because here a drag draws. It leaves out extra/panes, since the list needs no resizing and changes sides on a phone, and widgets/floating for the tags, since that keeps a box in the window and not on the stage.
