# The Acorn Mosaic

Help a woodpecker set acorns into a dead oak like mosaic tiles. They shrink from green through gold and russet to brown, and each color fits one width of hole, so the holes that you drill are a picture waiting to ripen.

It's a page of HTML and SVG, written in Stet. Stet's pages are experimental, and this one has only been tried in Chromium.

    stet run --watch    # serves it at http://127.0.0.1:8080, and needs Node 22.15 or later
    stet prove
    stet test           # some of the tests need Chromium
    stet test --scripts # also glides and zooms the built page there, and needs Python 3.10 or later

## Using it

You arrive in mid-October, at an owl that's half filled.

- **Drill.** Choose a width, and click or drag on the trunk. With a finger, tap or begin a stroke sideways, since a swipe up or down scrolls. While you're pinched in, only a tap drills, and a drag moves the view.
- **Sketch.** Turn on "Chalk first" to draw in marks that can be rubbed out and undone. "See it ripe" and the forecast show how they'd turn out, and "Drill the sketch" makes them holes.
- **Press in acorns.** Fresh ones only fit the widest holes. The bird presses in any others that the picture needs. If there are too few wide holes for that, or a hole was drilled late, it uses acorns that have been drying in the basket. Turn off "The bird presses too" to time them all yourself. It stays off, for every oak and tab, until you turn it on.
- **Watch.** The picture is right from 15 to 19 November, thins through the winter, and leaves sprouts on 21 March. You can pause, hurry or skip ahead.
- **Go to a date.** Click or tap a tile of the year wheel, or Tab to the wheel and use the left and right arrows and Enter. The oak goes on to that date, and pauses there. Today's own tile only pauses.
- **Another oak** leads to a sunflower, or to bare bark for a picture of your own. Your oaks are kept in the browser, and the link button copies a picture for a friend.

The ⓘ button lists the keys.

## The rules

### Fingers and the mouse

These must always hold:

- Scrolling, zooming and moving the view never change a hole, a mark or an acorn.
- A click acts on just the tile that the page shows for it, and the wheel goes to just the date that it names.

And this is how it behaves, with every tool on the trunk:

- A touch uses no tool, however it goes on, if it lands while the page is moving or within a fifth of a second after.
- A pinch uses no tool, wherever its fingers are. So a finger's stroke is held back until it lifts, or until a quarter of a second after it has slid 16 px. A second finger that lands by then cancels the whole stroke. One that lands later stops it, and what it has already made stays.
- While the page is pinched in by any amount, a finger's drag only moves the view, and a tap uses the tool. A touch is still a tap if it slides too little for the browser to move the view, and no more than 16 px.
- A pen follows a finger's rules, but where it doesn't scroll the page, its stroke can begin in any direction.
- A stroke ends if the page moves under it, as it does if you scroll with the button held.
- When the page moves under a resting mouse, the trunk's ring and the wheel's light stay with the mouse, unless the arrows have moved them since. Either way, a click on any tile acts on the one that's ringed or lit.

### The year wheel

These must always hold:

- The oak at a chosen date is just the one that playing on to that date would have given: the same holes, chalk, acorns, ground and saplings.
- Lighting a tile without choosing it changes nothing in the oak.
- Choosing today's own tile never changes the oak.

And this is how it behaves:

- Any tile but today's stands for the first of its five days, and the whole star for 15 November. Anywhere else on the ring or the letters counts for the nearest tile. The middle and the corners do nothing.
- Time never goes back, so a date that has passed leads to next year's. The words for a lit tile give the year as well as the date.
- Today's own tile only pauses and ends the preview, on any of its five days. Its words are "Pause here", with today's date and year.
- If the date that was named goes by during the press, or has gone by in another tab, the wheel only pauses.
- Choosing a tile pauses, ends the preview and leaves the bird nothing to act out. Undo and Redo keep their steps.
- The pointer or the keys light one tile, whichever was used last. The keys' tile stays lit as the days pass. After a click, the arrows go on from today's tile, and Enter does nothing unless a tile is lit.
- A swipe chooses nothing. Nor does a press that begins or ends off the ring, or the second half of a double click, even one that closed a dialog or a toast.

### Chalk

These must always hold:

- Chalk is harmless. Chalking, rubbing out, wiping, Undo, Redo, the preview and the forecast never change a hole, an acorn, the ground or the date.
- No tile has both a mark and a hole. Drilling the sketch adds exactly the holes that were agreed to, and disturbs no old hole or acorn.
- The forecast's three counts are exactly what next year's harvest would bring to the holes and marks together, from 1 September through 15 November, with the bird pressing.

And this is how it behaves:

- "Chalk first" is off for a newcomer, and is then remembered for every oak and tab. It only decides what the four widths do, in the preview too. The marks show, and the other tools for them work, either way.
- A mark replaces another, a hole takes none, and drilling a marked tile by hand removes its mark.
- A drag, a press of Enter or a wipe is one step for Undo, unless it changed nothing. The last thousand are kept. A new step empties Redo. Any drilling, a walk, a reload or another tab's change to the sketch empties both.
- The forecast shows while either switch is on, and catches up as each stroke ends. If acorns would drop or go in dry, it names the fewest extra holes that give each width as many as the next tighter one, whether or not the trunk has room for them.
- "Drill the sketch" asks first. If the sketch has changed by the time of the yes, or the page is at another oak, even one that looks the same, nothing is drilled. After a yes, each tile shows the bird's white cross until the bird gets there, as it does after a click.
- A tab's calendar waits while its preview or one of its dialogs is up. Another tab that's playing goes on. Skipping ahead, going to a date, drilling the sketch or a reload ends the preview, and a walk doesn't.
- A sketch is saved with its oak, and an oak with only chalk is kept in the grove. A link carries holes only. Damaged chalk never costs an oak its holes.

### Proved of an oak

These hold for every picture and every day. The rules for a passing day are in day_rules.stet, and hold whether or not the bird presses.

| Rule | Claimed at |
|-|-|
| An acorn is picked fat and green, only ever shrinks, and fits each width for twenty days. | `arrives_fat_and_green`, `only_shrinks`, `fits_each_width_for_twenty_days` |
| Every acorn in the tree fits its hole, and has that hole's color. | `Oak`, `has_the_color_of_its_hole` |
| A hole never closes, or changes its width. | `Oak`, for every public method |
| A drill adds just its one hole, and a press just one green acorn. Neither dislodges an acorn. The one that's pressed is the youngest picked so far, which may be up to four days old. | `Oak.drill`, `Oak.press`, `freshest` |
| If the bird presses too, every hole has an acorn of its color once a ripe day's moves are made. If it doesn't, a day adds no acorn. | `days.pass_day` |
| The date moves on by one day. No acorn is left from the old year when the new one begins. | `day_rules.is_a_day_later` |
| An acorn stays put exactly as long as it fits. Nothing loosens from one ripe day to the next. | `stays_while_it_fits`, `holds_while_ripe` |
| No acorn is lost or swapped for one of another age, until it sprouts or rots. The only new ones come from the basket. | `keeps_every_acorn` |
| A loose acorn goes to a tighter hole or drops below its own, and each move in the day's list of moves really happened. | `reports_its_moves` |
| It only drops if every hole that it would fit is taken, and not by an acorn that the bird took from the basket that day. It then lies where it fell. | `drops_only_for_want_of_room`, `leaves_the_fallen_lying` |
| On one day of the year, one to four fallen acorns become saplings where they lay, or none if none fell. No sapling is ever lost. | `sprouts_in_spring` |
| No tile has both a mark and a hole. | `Oak` |
| Chalking or rubbing out some tiles changes the marks on just those tiles, and passes over holes. Changing the marks changes no hole, acorn, ground or date. | `Oak.marks_with`, `Oak.redraw` |
| Drilling the sketch adds exactly the marks that were agreed to, each at its width, and leaves no chalk. No old hole, acorn, ground or date changes. It's refused, and changes nothing, just when the marks aren't those agreed to, or it's another oak. An oak is known by its id and the holes that it had then. | `Oak.drill_sketch` |
| A day or a press leaves the sketch as it was, and a drill removes only the mark on its tile. | `all_hold`, `Oak.press`, `Oak.drill` |
| The forecast gives exactly the moves, drops and dry acorns of a harvest, from 1 September through 15 November. That's if every hole is there by 31 August, and the bird does all the pressing. | `real_harvest` |
| The extra holes that the forecast suggests are the fewest that give every width as many as the next tighter one. | `extra_holes` |
| Going on to a date gives the very oak that passing each day in turn gives, with or without the bird's pressing. It ends on that date, less than a year on. | `days.pass_days_until` |
| Given a date, a year and the page's today, the wheel's oak goes to just that date if it's in the coming year and isn't today. Otherwise it stays as it is. | `days.go_on_to` |
| Today's own tile stands for today, on each of its five days, and any other for its first day. | `dial.day_for` |
| Putting a day's moves in order for the bird leaves none out, and adds none. | `in_chains` |

### Proved of the page

These hold for every control and timer on the page, including any that's added later. They're claimed at the top of app.stet, unless another file is named. A walk is a change to another oak, from the grove or by a link.

- The saved oak keeps every hole at its width, until a walk replaces it. Meanwhile its date never goes back, it never has fewer saplings, and no acorn leaves its hole unless the date moves on.
- Chalk is harmless. The proved part is that a save which changes the chalk, and drills no hole, changes nothing else. Chalking, rubbing out, wiping, Undo and Redo all edit the oak through one small function (sketching.stet). That it changes only the chalk is only tested, as is that the preview changes nothing.
- Lighting a tile changes nothing in the oak. The proved part is that the wheel can only change the oak through its code for a click and for Enter (year_wheel.stet).
- A sketch is only drilled after a yes. That the question gave that sketch's number of holes is only tested.
- A walk only replaces an oak that has holes or marks once that very oak has been saved in the grove.
- An oak only leaves the grove once it's been saved as the one on the page, or if the grove failed to save it in the first place.
- Only eight small functions can write to storage: two for the page's oak, two for the grove, one for the spare copy of the holes, and one each for the switches for the sound, the chalk and the bird's pressing.

### Where the proofs stop

- They don't say what a given click, touch or key does, or which tile or date it picks. So it's only tested that a stroke doesn't drill while "Chalk first" is on, that pointing, Tab and the arrows don't choose a date, that scrolling and zooming use no tool, that a click is for the tile that's ringed or lit, and that the date which the wheel passes on is the one that it names.
- They don't say that the code always finishes, or that it never stops with an error. Indexes and sums that the compiler can't prove safe are checked as it runs.
- The page's claims rest on Stet's experimental model of a page. They say what the page may do, and not what it must, so a page that saved nothing would keep them too.
- They're about the oaks that the page hands over to be saved, and not the text that's stored or how it's read back. They wouldn't notice an extra write inside one of those eight functions, or a walk that took two identical oaks from the grove.
- They're about one tab. A browser has no lock on its storage, so if two tabs save within a few milliseconds, one saves over the other. Holes last only as long as that storage does. Chalk has no spare copy, so such a race or a crash can cost the latest strokes.

### Only tested

- That the ripe days are 15 to 19 November, that acorns sprout on 21 March, and that the page goes through every date.
- That the page draws what the oak holds, with the right counts, dates and news. A day's moves are settled at its start, and the bird then acts them out in chains. Only the twenty youngest saplings are drawn.
- Which tile of the wheel a point or a key lights, its words, and the pause. That the clock passes days just as the wheel does is tested by playing one tab and choosing dates in another.
- That no move is reported twice, and that in a chain a hole is emptied before it's filled.
- That a loose acorn takes the nearest hole, unless another has just been freed.
- That a picture that's drilled in one day and filled by the bird is whole on no days but the ripe ones. It can be whole for longer, or earlier, if you add to it while acorns are in it, if you press by hand, or if it has no two holes alike.
- That the two starters use only green acorns.
- That an oak comes back from a reload as it was, and that a walk arrives at the oak that was chosen. If storage is full, an oak that can't be kept isn't left, and a walk that's only half saved leaves a spare copy in the grove.
- That two tabs lose no picture between them, even if one has missed what the other saved. All tabs stand at the same oak, so the later walk wins. A tab that chooses an oak which has since changed is asked to look again.
- That a missing picture is put back in the grove, unless another oak has all its holes. An open tab does so for an oak that another has saved over. After a crash or damage, a spare copy of each oak that's been drilled brings back just its holes.
- That a damaged oak is left out of the grove, and the others are kept. A grove in which no oak can be found gives way to the sunflower, and the page's own oak to the owl. The person is warned, and the next save sets the damaged text aside, under grove.replaced, grove.unread or oak.unread.
- That damaged chalk costs an oak nothing else, on the page or in the grove, even if its text is no longer JSON. If it still is, the marks that can be read are kept. The person is warned.
- Undo and Redo, the preview, the calendar's waiting, and that a sketch comes back from a reload or a walk and shows in every tab.
- That the page gives the forecast its holes and marks together, and shows what it says.
- That two oaks get different ids, and that a drilled sketch has its spare copy.
- The rules for fingers and the mouse. A page test can't glide or stay zoomed, so the scripts in test/ do that to the built page. Their fingers and pen are Chromium's emulated ones, and no real phone or tablet has been tried.
- That nothing is drilled by the second half of a double click that closed a dialog or a toast, or by a pointer that a context menu has taken.
- That the page asks for a rattle on each day that an acorn loosens, and for its other sounds.
- The pointer, touch, keys, switches, links and layout.

No test hears the real speaker or a screen reader, kills a real browser, or watches the animations that are done in CSS.

## The code

It's all in site/src, with each file's tests and styles beside it.

| Part | Files |
|-|-|
| The rules | oak, days, day_rules, forecast, harvest_rules, acorn, ground, calendar, grid |
| Other plain functions | woodpecker, chains, news, pattern, salvage, starters, stage, dial, gesture, tiles, limbs |
| State | world, damage, work, clock, acting, hand, stroke, aim, date_picker, highlight, viewport, sketching, consent, dialogs, double_click, keys, grove, backup, sharing, sound, speaker |
| The scene | scenery, mosaic, preview, undergrowth, bustle, trunk, acorn_art, chalk_art, bird_art |
| The page and its controls | app, toolbox, sketchpad, almanac, year_wheel, menu, grove_dialog, help_dialog |

It uses Stet's look, icons, dialog, toasts, tooltips, shortcuts, list_keys and extra/undo. It leaves out extra/zoomable, which pans on a drag where this page has to drill, and extra/gestures, which needs the browser's own scrolling and zooming turned off. The wheel's words aren't a tooltip, since a key hides one, and they have to follow the arrows.
