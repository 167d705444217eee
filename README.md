# Many Legs, One Lunch

420 ants carry crackers home across a slab of slate. Carriers can't see the way, so they pull along with the motion that they feel. A newcomer remembers the way for a few seconds, glows and steers, and then forgets like the rest. Each load leaves its outline in chalk: yellow while it's led, blue while it goes by feel, pink while the crew argues, and green when it finds a way on after being stuck.

    stet run    # serves it at http://127.0.0.1:8080, for a browser that has WebGPU
    stet prove --thorough && stet test --thorough --scripts

## What you can do

- **Draw a cracker** of any shape. A loop comes out filled, an open stroke comes out as a stick, and a tap drops one from the box. One over about 7 cm is scaled down, and one that doesn't fit lands nearby. You can add them until there are 16.
- **Lay walls, cut doors, set down pebbles** and rub things out.
- **Change how long memory lasts.** With none, crews wander. With a lot, they keep returning to a slit that only a single ant fits through.
- **Choose one of six scenes,** pause, fast forward, zoom in, or point at a cracker to see how its crew is doing. `?` lists the keys.

A crew that gets no nearer home for 70 seconds gnaws its cracker in two, or eats a small one where it lies.

## The rules

| Rule | Proved | Only tested |
|-|-|-|
| Each grip holds at most one ant. | No two ants ever have the same grip. A free ant that asks for a free grip gets it, and nobody is pushed off. | That an ant stands at the grip that it holds, and lets go when the load is gone. |
| An ant pulls toward home only while its own memory lasts. | While it remembers, an ant pulls the way that it knew when it took hold. After that its pull is just its lean, whatever it once knew. A tick shortens every memory, and a carrier can't renew its own without letting go. | That the world passes every tick on to the memories, that the remembered way leads home, and that the lean follows the load's motion and owes nothing to where the nest is. |
| A load moves only if enough ants hold it. | A move is refused unless the load has its quorum, which is never less than two. With its quorum, a short move that has room is made. | That the quorum suits the cracker's size, and that the rim has enough grips for it. |
| A load never passes through a wall. | Each point of a load's rim stays on the slab, and 0.4 mm clear of every wall and pebble, whatever is moved, dropped or built. The points are at most 2 mm apart, and go at most 1 mm in a move. Given those limits, no part of the rim is ever inside a wall, between points or partway through a straight move. | That no pebble or wall ends up wholly under a cracker, and that the halves of a broken one stay on their side of a wall. |

It's also only tested that crackers don't overlap, that free ants don't cross walls, and that crackers get home. Nothing about the picture is proved. Page tests look in it for the slab, the nest, walls, doors, pebbles, crackers, ants, arrows and three of the chalk's colors. None looks for green chalk or the morsels that ants take indoors. It has only been run on a software GPU, so its frame rate on a real one isn't known.

## The code

It's in site/src. Start with colony/world.stet.

- **rules/** has what's proved. The roster owns the grips and the memories, and the yard owns everything solid. Other code can only propose changes to them.
- **bakery/** turns a stroke into a cracker.
- **colony/** is the simulation, which runs on the CPU.
- **picture/** has the shaders. There are no images or meshes.
- **page/** has the controls and the frame loop.

The page uses Stet's look, icons, menus, dialog, toasts, tooltips, shortcuts, gestures and zoom buttons. It leaves out extra/zoomable's frame, which pans on a plain drag, because here a drag draws.
