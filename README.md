# The Acorn Mosaic

Help a woodpecker set acorns into a dead oak like mosaic tiles. They shrink from green through gold and russet to brown, and each color fits one width of hole, so the holes that you drill are a picture waiting to ripen.

It's a page of HTML and SVG, written in Stet. Stet's pages are experimental, and this one has only been tried in Chromium.

    stet run --watch    # serves it at http://127.0.0.1:8080, and needs Node 22.15 or later
    stet prove
    stet test           # some of the tests need Chromium

## Using it

You arrive in mid-October, at an owl that's half filled.

- **Drill.** Choose a width, and click or drag on the trunk. With a finger, tap or begin a stroke sideways, since a swipe up or down scrolls.
- **Press in acorns.** Fresh ones only fit the widest holes. The bird presses in any others that the picture needs. If there are too few wide holes for that, or a hole was drilled late, it uses acorns that have been drying in the basket. Turn off "The bird presses too" to time them all yourself.
- **Watch.** The picture is right from 15 to 19 November, thins through the winter, and leaves sprouts on 21 March. You can pause, hurry or skip ahead.
- **Another oak** leads to a sunflower, or to bare bark for a picture of your own. Your oaks are kept in the browser, and the link button copies a picture for a friend.

The ⓘ button lists the keys.

## The rules

These are proved of the oak and its acorns, for every picture and every day.

| Rule | Claimed at |
|-|-|
| An acorn is picked fat and green, and only ever shrinks. None is left when the calendar starts over. | `arrives_fat_and_green`, `only_shrinks`, `Oak.pass_day` |
| Every acorn in the tree fits its hole, and has that hole's color. | `Oak`, `has_the_color_of_its_hole` |
| An acorn stays put exactly as long as it fits. Drilling and pressing never dislodge one. | `Oak.pass_day`, `pass_day_with_help`, `drill`, `press` |
| A hole never closes, or changes its width. | The same four |
| A loose acorn only drops if every hole that it would fit is taken. | `Oak.rehouse` |
| Moving and dropping lose no acorn, and add none. This leaves out the two days when fallen ones sprout or rot. | `Oak.pass_day` |
| If the bird presses too, every hole has an acorn of its color once a ripe day's moves are made. Nothing loosens from one ripe day to the next. | `Oak.pass_day_with_help`, `pass_day` |
| When they sprout, one to four fallen acorns become as many saplings, or none if none fell. | `Ground.sprout` |

The rest is only tested:

- That the page draws what the oak holds, with the right counts, dates and news. A day's moves are settled at its start, and the bird then acts them out.
- That those moves are reported truly, go to tighter holes, and are shown in chains.
- That the two starters are whole for just the five ripe days, and use only green acorns. A very small picture, or one that you fill by hand, can be whole for longer.
- That acorns sprout in spring, where they lay.
- That holes outlast a reload, a second tab and a walk to another oak. They last only as long as the browser's storage does, and a save that's damaged gives way to the owl.
- The pointer, touch, keys, links and layout.

No test listens to the sounds, or watches the animations that are done in CSS.

## The code

It's all in site/src, with each file's tests and styles beside it.

| Part | Files |
|-|-|
| The rules | oak, acorn, ground, calendar, grid |
| Other plain functions | woodpecker, chains, news, pattern, starters, stage, tiles, limbs |
| State | world, hand, keys, grove, sharing, sound |
| The scene | scenery, mosaic, undergrowth, bustle, trunk, acorn_art, bird_art |
| The page and its controls | app, toolbox, almanac, year_wheel, menu, grove_dialog, help_dialog |

It uses Stet's look, icons, dialog, toasts, tooltips and shortcuts. It leaves out extra/zoomable, which pans on a drag where this page has to drill, and extra/undo, since holes never close.
