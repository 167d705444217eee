# Many Legs, One Lunch

420 ants carry crackers home across a slab of slate. Carriers can't see the way, so they pull along with the motion that they feel. A newcomer remembers the way for a few seconds, glows and steers, and then forgets like the rest. Each load leaves its outline in chalk: yellow while it's led, blue while it goes by feel, pink while the crew argues, and green when it finds a way on after being stuck.

    stet run    # serves it at http://127.0.0.1:8080, for a browser that has WebGPU
    stet prove --thorough && stet test --thorough --scripts

## What you can do

- **Draw a cracker** of any shape. A loop comes out filled, even if it isn't quite closed. An open stroke, such as a U, a zigzag or a spiral, comes out as a stick, and a tap drops one from the box. One over about 7 cm is scaled down, and one that doesn't fit lands nearby. You can add them until there are 16.
- **Lay walls, cut doors, set down pebbles** and rub things out. Undo takes those back.
- **Change how long memory lasts.** With none, crews wander. With a lot, they keep returning to a slit that only a single ant fits through.
- **Choose one of six scenes,** pause, fast forward, zoom in, or point at a cracker to see how its crew is doing. `?` lists the keys.

A cracker is home when its center is on the mound, and its rim is nearer the nest than any wall or pebble. A crew that gets no nearer home for 70 seconds gnaws its cracker in two. If it's small, or can't be broken where it lies, they eat it there. A detour that you build isn't held against them.

A free ant that you build over comes out on nearby ground that it could have walked to, or in the nest if there's none left. One that walks into a dead end turns back, though on its way home it may keep trying a gap that's a little too tight.

## Undo

The Undo button, `Z`, `Ctrl+Z` or `Cmd+Z` takes back your latest stroke of Wall, Door, Pebble or Erase, whether the world is running or paused. A wall or a pebble goes, a door closes, and what you erased comes back with the same place, shape and look. The ants heed it at once. The button's tooltip says what's next, and it's disabled in a replay or when there's nothing to take back.

- **It goes back 20 strokes,** one for each press, and there's no redo. So holding `Z` down takes back only one.
- **A stroke counts only if it changed a wall or a pebble.** Choosing a scene forgets your strokes, and a scene's own walls aren't strokes.
- **It leaves crackers alone.** It doesn't take one away, move one or bring an erased one back.
- **It's refused while a cracker lies where a wall or a pebble would come back,** as in a doorway, since a load is never in a wall and only ants move one. The page says so, nothing changes, and that stroke is still next. Press again once the cracker has moved on, or erase it.

Undo takes back one stroke at a time, newest first, and leaves every other wall and pebble as it stands. It never turns back the world's time, or the count brought home.

## Journeys

Every cracker has a journey, numbered from 1 as they appear. It's under way until it ends as home, gnawed in two, eaten or erased, and each half of a gnawed cracker begins its own. Its times are the world's, whatever Pause and Fast forward do.

- **The list** opens with the Journeys button or `J`, and has the newest first. A row gives the journey's seconds, how far the cracker's center has traveled, the lowest and highest Memory, and the time spent in each of five ways. Only settings under which time passed count, so a row has no Memory until some has. The list keeps every journey under way and the 30 that ended last, and choosing a scene empties it. It stands beside the slab, or below it on an upright phone, and its figures change five times a second while the world runs.
- **Watch** replays a journey so far, while the world stands still. It shows that cracker alone, with its carriers, its chalk unfaded, and the walls and pebbles as they then stood. It opens paused at its last moment, and has a moment for each fifth of a second. The view moves to take in the whole journey. Play, Pause and Fast forward work the replay, and a drag only looks around. Memory is still the world's, so you can set it for another try. Back, Escape or choosing a scene leaves the replay, and the world and the view are then as they were.
- **Try again** drops the same cracker at the place and angle where that journey began, among today's walls and with today's memory. It lands nearby or is refused just as a drawn one is, and either way it leaves any replay.

A journey is a true record, and nothing changes it once it has ended. Listing and watching change nothing in the world.

A cracker's tag stays readable whenever the cracker's center is in view. It goes under a cracker that's near the top, and steps aside for other tags while there's room.

## Limits

- **The keyboard can't draw.** It picks tools, undoes strokes, moves the view, and works the list and the replay. But placing or erasing anything, and seeing a crew's tag, takes a pointer.
- **Drawings aren't kept.** Choosing a scene, even the same one, or reloading throws them and the journeys away without asking, and Undo can't bring them back.
- **The eraser spares a cracker that it only brushes,** so it can free a jammed one. It takes any wall or pebble that it touches, but a cracker only if the middle of the stroke passes over it.
- **A carrier may overlap a wall.** The load never does, but an ant on its rim can be dragged in up to its waist. Making it let go at once would thin out crews in doors.
- **A journey is kept whole, however long it lasts.** The page levels off at about 60 MB in Switchbacks. But a cracker that waits for good with a few ants on it goes on adding to that, by an estimated 10 to 20 MB an hour.

## The rules

| Rule | Proved | Only tested |
|-|-|-|
| Each grip holds at most one ant. | No two ants ever have the same grip. A free ant that asks for a free grip gets it, and nobody is pushed off. | That an ant asks only for a grip that exists, stands at the one that it holds, and lets go when the load is gone. |
| An ant pulls toward home only while its own memory lasts. | Every pull on a load is one of its carriers'. While it remembers, an ant pulls the way that it knew when it took hold. After that it pulls just the same wherever it is and whatever it once knew, given its lean and the motion that it feels. Each tick of the world shortens a carrier's memory, and it can't renew that without letting go. | That the remembered way leads home, that memory starts out as long as you set it, and how the pulls add up to a move. That the nest gets no say through the stored lean or the load's motion, that forgetful crews favor no direction, and that they keep up the motion that they feel. |
| A load moves only if enough ants hold it. | A move is refused unless the load has its quorum, which is never less than two. What's counted is the grips on its own rim that are held. No two loads share an id, and an id is never used again. When the crews take their turn, a load that's short of ants stays put. With its quorum, a short move that has room is made. | That nothing else in a tick moves a load, that the quorum suits the cracker's size, and that the rim has enough grips for it. |
| A load never passes through a wall. | Each point of a load's rim stays on the slab, and 0.4 mm clear of every wall and pebble, whatever is moved, dropped or built. In every move that's made, no part of the rim touches one, even between its points or partway through. A move is at most 1 mm, and each point is taken to go straight. | That no pebble or wall ends up wholly under a cracker, that the halves of a broken one stay on their side of a wall, and that one outside a walled-in nest doesn't count as home. |
| Walls and pebbles stay where they're put. | No tick changes them, and a stroke for a cracker, a wall or a pebble takes nothing away. Building adds just the one obstacle, and demolishing removes just the one. | Which parts a door or the eraser takes, and where a new wall is left out. |
| Undo takes back one stroke at a time, newest first, and leaves the rest. | A stroke is remembered just when it changed a wall or a pebble, which a refused one never does, and the last 20 are kept. A scene starts with none, and no tick or Try again changes them. Undo leaves the walls and pebbles exactly as they were before the newest, and the one before that is then next. It's refused just when one of them couldn't be built for a cracker, and then changes nothing at all. | That a refusal is only for a cracker that's really where something would come back, and that the ants heed the change. The button's name, the keys, and that they do nothing in a replay. |
| Undo never turns back the time, or the count brought home. | It changes neither, nor any cracker, journey or hold. The rule that a rim stays clear of walls and pebbles covers those that come back. | That the page shows the same. |
| Crackers don't overlap. | The points of any two rims stay over 1.5 mm apart, and those along one rim are at most 2 mm apart. | That neither lies over any of the other, including the halves of a broken one. |
| Ants stay on the slab, and out of walls. | No ant is ever off the slab. | That a free ant doesn't cross a wall or get over 0.5 mm into one, that it gets out of a dead end, and what becomes of one that's built over. Carriers aren't kept out of walls. |
| A journey is a true record. | A snapshot has the shape and place of one of the yard's loads, and that yard's walls and pebbles, so its rim is clear of them. A replay shows only the snapshots that it was given. Their times run from the journey's first moment to its last, at most a quarter of a second apart. Snapshots are only ever added, and the five times add up to the whole. | That each snapshot is of the right cracker at the time shown, with its carriers and mood. The chalk, the distance, the memory, how a journey ended, and which of the five times each tick goes to. Most of these are compared with a diary of every tick. |
| Nothing changes a journey once it has ended. | No method changes one that has ended. When another ends, the rest stay just as they were, except that the one that ended first makes way for a 31st. | That the logbook itself is only replaced by choosing a scene, and what the list shows of it. |
| Listing and watching change nothing in the world. | Playing a replay or moving its slider doesn't change its journey. | The rest. A replay holds no way to reach the world, and a page that's been watched is compared with one that hasn't. |
| The rules hold for a cracker that's tried again. | It goes into the same yard, so the rules above cover it. Trying again changes no wall, pebble or hold, is refused with 16 on the slab, and adds no journey when it's refused. | That it has the same shape, place and angle, or lands nearby. |

The proofs say nothing of a call that panics, and indexes and sums are checked at run time. It's only tested that a cracker has the shape that you drew, that it gets home or is gnawed in two, and when a crew counts as having found a way.

Nothing about the picture is proved. Page tests look in it for the slab, the nest, walls, doors, pebbles, crackers, ants, arrows and the four colors of chalk, and check replays and where tags go. None looks for the morsels that ants take indoors. Bricks are straight, so at a sharp bend they cut the wall's real corner by a few millimeters. It has only been run on a software GPU, so its frame rate on a real one isn't known.

## The code

It's in site/src. Start with colony/world.stet.

- **rules/** has most of what's proved. The roster owns the grips and the memories, and the yard owns everything solid. Other code can only propose changes to them.
- **bakery/** turns a stroke into a cracker.
- **colony/** is the simulation, which runs on the CPU. Its claims are about a whole tick, a stroke and its undoing, a carrier's pull and where an ant can be. It also has the records: a logbook of journeys, each made of snapshots, the replay, and the history of strokes.
- **picture/** has the shaders. There are no images or meshes.
- **page/** has the controls, the list and the frame loop.

The page uses Stet's look, icons, menus, dialog, toasts, tooltips, shortcuts, gestures and zoom buttons, and extra/data_table for the list. It leaves out extra/zoomable's frame, which pans on a plain drag, because here a drag draws. It leaves out extra/panes, since the list needs no resizing and changes sides on a phone, and widgets/floating for the tags, since that keeps a box in the window and not on the stage.
