# The Acorn Mosaic

This is a web page on which you help a woodpecker set acorns into a dead oak, like mosaic tiles. The acorns shrink from green through gold and russet to brown, and each color fits one width of hole. So the holes that you drill are a picture waiting to ripen, and it comes right for five days each November.

The page is made of HTML and SVG, and written in Stet. Stet's pages are experimental, and this one has only been tried in Chromium.

## Running it

You need Stet, and Node 22.15 or later. Run this in the project's folder, and open http://127.0.0.1:8080.

    stet run --watch

These commands check it. Some of the tests need Chromium, and the scripts also need Python 3.10 or later.

    stet prove
    stet test --scripts

## A first picture

You arrive on 15 October, at an owl that's half filled. To make a small picture of your own:

1. Click "Another oak", and then "A bare oak".
2. Turn on "Chalk first", so that you draw in marks which can be rubbed out.
3. Choose "Widest", and point at the trunk, where a dot appears on each tile. Click the first tile of the top row.
4. Mark the next three tiles in the same way, with "Wide", "Narrow" and "Narrowest". The forecast says "6 moves", "0 drops" and "0 dry".
5. Click "Drill the sketch", and then "Yes, drill".
6. Click "Skip to the ripe days".

It's now 15 November of year 1. Each width says "1 of 1 full", and the news is that the picture has come right.

From there, you can try these:

- Click or drag on the trunk with "Chalk first" off, which drills at once. With a finger, tap or begin a stroke sideways, since a swipe up or down scrolls.
- Turn on "See it ripe" to preview how the holes and marks would turn out.
- Play, pause, hurry or skip ahead. To go to a date, click or tap a tile of the year wheel, or Tab to the wheel and use the left and right arrows and Enter.
- Turn off "The bird presses too", and time every acorn yourself with "Press in acorns".
- Click "Another oak" to find a sunflower and the oaks that you've left, which are kept in your browser. The link button copies a picture for a friend.

The ⓘ button lists the keys.

## The rules, and how each is checked

A rule that's *proved* holds for every picture and every day, and the name in parentheses after it says where it's claimed. A claim in app.stet covers every control and timer on the page, including any that's added later. A rule that's *only tested* has been tried on examples. The rules in **bold** must always hold, whatever else is changed.

### Acorns and holes

These are proved:

- An acorn is picked fat and green, only ever shrinks, and fits each width for twenty days (`arrives_fat_and_green`, `only_shrinks`, `fits_each_width_for_twenty_days`).
- Every acorn in the tree fits its hole, and has that hole's color (`Oak`, `has_the_color_of_its_hole`).
- A hole never closes or changes its width (`Oak`, for every public method, and app.stet).
- A drill adds just its one hole. A press adds just one green acorn, and only to an empty hole of the widest kind during the harvest. Neither dislodges an acorn. The one that's pressed is the youngest picked so far, which may be up to four days old (`Oak.drill`, `Oak.press`, `freshest`).

### The passing days

These are proved, whether or not the bird presses. Most are in day_rules.stet.

- Each day moves the date on by one. No acorn is left from the old year when the new one begins (`is_a_day_later`).
- An acorn stays put exactly as long as it fits. Nothing loosens from one ripe day to the next (`stays_while_it_fits`, `holds_while_ripe`).
- A loose acorn goes to a tighter hole or drops below its own, and each move in the day's list really happened (`reports_its_moves`). Putting that list in order for the bird leaves no move out, and adds none (`in_chains`).
- An acorn only drops if every hole that it would fit is taken, and not by one that the bird took from the basket that day. It then lies where it fell (`drops_only_for_want_of_room`, `leaves_the_fallen_lying`).
- No acorn is lost or swapped for one of another age, until it sprouts or rots. The only new ones come from the basket (`keeps_every_acorn`).
- If the bird presses too, every hole has an acorn of its color once a ripe day's moves are made. If it doesn't, a day adds no acorn (`days.pass_day`).
- On one day of the year, one to four fallen acorns become saplings where they lay, or none if none fell. No other day changes a sapling (`sprouts_in_spring`).
- Nothing on the page turns an oak's date back, leaves it fewer saplings, or takes an acorn from its hole unless the date moves on (app.stet).

These are only tested:

- The ripe days are 15 to 19 November, the picture thins through the winter, and acorns sprout on 21 March. The page goes through every date.
- A loose acorn takes the nearest hole, unless another has just been freed.
- A day's moves are settled at its start, and the bird then acts them out in chains. No move is reported twice, and in a chain a hole is emptied before it's filled.
- If there are too few wide holes for the acorns that a picture needs, or a hole was drilled late, the bird uses acorns that have been drying in the basket. The owl and the sunflower use only green ones.
- A picture that's drilled in one day and filled by the bird is whole on no days but the ripe ones. It can be whole for longer, or earlier, if you add to it while acorns are in it, if you press by hand, or if it has no two holes alike.
- Once "The bird presses too" is off, it stays off for every oak and tab until you turn it on.
- A tab's calendar waits while its preview or one of its dialogs is up. Another tab that's playing goes on.
- The page draws what the oak holds, with the right counts, dates and news, though only its twenty youngest saplings. It asks for a rattle on each day that an acorn loosens, and for its other sounds.

### Chalk

These are proved, apart from what each says is tested:

- **Chalk is harmless. Chalking, rubbing out, wiping, Undo, Redo, the preview and the forecast never change a hole, an acorn, the ground or the date.** The proved part is that changing the marks changes nothing else (`Oak.redraw`), and nor does any save that changes the chalk and drills no hole (app.stet). The first five of those all edit the oak through one small function (sketching.stet). It's only tested that this function changes only the chalk, and that the preview and the forecast change nothing.
- **No tile has both a mark and a hole** (`Oak`). Chalking or rubbing out changes just the tiles that it's given, where a mark replaces another and a hole takes none (`Oak.marks_with`). Drilling a tile by hand removes only the mark that's on it, and a day or a press leaves the sketch as it was (`Oak.drill`, `all_hold`, `Oak.press`).
- **Drilling the sketch adds exactly the holes that were agreed to, and disturbs no old hole or acorn.** Each has its mark's width, no chalk is left, and the ground and the date don't change. It's refused, and changes nothing, just when the marks aren't those agreed to or the page is at another oak, even one that looks the same. An oak is known by its id and the holes that it had then (`Oak.drill_sketch`). It's only tested that two oaks get different ids.
- A sketch is only drilled after a yes (app.stet). It's only tested that the question gave that sketch's number of holes.
- **The forecast's three counts are exactly the moves, drops and dry acorns that next year's harvest would bring to the holes and marks together, from 1 September through 15 November, with the bird pressing.** The proof is for holes that are all there by 31 August, with no pressing by hand (`real_harvest`). It's only tested that the page gives the forecast its holes and marks, and shows what it says.
- The extra holes that the forecast names are the fewest that give each width as many as the next tighter one, whether or not the trunk has room for them (`extra_holes`). It's only tested that they're named when acorns would drop or go in dry.

These are only tested:

- "Chalk first" is off for a newcomer, and is then remembered for every oak and tab. While it's on, the four widths leave marks and drill nothing, in the preview too. It decides nothing else, so the marks show, and the other tools for them work, either way.
- A drag, a press of Enter or a wipe is one step for Undo, unless it changed nothing. The last thousand are kept. A new step empties Redo. Any drilling, a reload, a change to another oak or another tab's change to the sketch empties both.
- The forecast shows while "Chalk first" or "See it ripe" is on, and catches up as each stroke ends.
- Skipping ahead, going to a date, drilling the sketch or a reload ends the preview. A change to another oak doesn't.
- After a yes, as after a click that drills, each tile shows the bird's white cross until the bird gets there.

### The year wheel

These are proved, apart from what each says is tested:

- **The oak at a chosen date is just the one that playing on to that date would have given: the same holes, chalk, acorns, ground and saplings.** The proved part is that going to a date gives the very oak that passing each day in turn gives, with or without the bird's pressing, and ends on that date, less than a year on (`days.pass_days_until`). That the clock passes days in the same way is tested, by playing one tab and choosing dates in another.
- **The wheel goes to just the date that it names.** The proved part is that the oak goes to the date that it's given, if that's in the coming year and isn't the page's today, and otherwise stays as it is (`days.go_on_to`). It's only tested that this is the date in the words, and that the wheel just pauses if that date goes by during the press, or has gone by in another tab.
- **Choosing today's own tile never changes the oak.** The proved part is that this tile stands for today on each of its five days, and any other stands for the first of its days (`dial.day_for`). It's only tested that the wheel passes that date on, that it still pauses and ends the preview, and that its words are "Pause here", with today's date and year.
- **Lighting a tile without choosing it changes nothing in the oak.** The proved part is that the wheel can only change the oak through its code for a click and for Enter (year_wheel.stet). It's only tested that pointing, Tab and the arrows don't choose a date.

These are only tested:

- The whole star stands for 15 November. Anywhere else on the ring or the letters counts for the nearest tile. The middle and the corners do nothing.
- A date that has passed leads to next year's, so the words for a lit tile give the year as well as the date.
- Choosing a tile pauses, and leaves the bird nothing to act out. Undo and Redo keep their steps.
- The pointer or the keys light one tile, whichever was used last. The keys' tile stays lit as the days pass. After a click, the arrows go on from today's tile, and Enter does nothing unless a tile is lit.
- A swipe chooses nothing. Nor does a press that begins or ends off the ring, or the second half of any double click.

### Saving, and other oaks

The oaks that you've left are kept in the *grove*. A *walk* is a change to another oak, from the grove or by a link.

These are proved, in app.stet:

- A walk only replaces an oak that has holes or marks once that very oak has been saved in the grove.
- An oak only leaves the grove once it's been saved as the one on the page, or if the grove failed to save it in the first place.
- Only eight small functions can write to storage: two for the page's oak, two for the grove, one for the spare copy of the holes, and one each for the switches for the sound, the chalk and the bird's pressing.

These are only tested:

- An oak comes back from a reload as it was, and a walk arrives at the oak that was chosen. Its sketch comes with it, and shows in every tab. A link carries holes only.
- If storage is full, an oak that can't be kept isn't left, and a walk that's only half saved leaves a spare copy in the grove.
- Two tabs lose no picture between them, even if one has missed what the other saved. All tabs stand at the same oak, so the later walk wins. A tab that chooses an oak which has since changed is asked to look again.
- A missing picture is put back in the grove, unless another oak has all its holes. An open tab does so for an oak that another has saved over. After a crash or damage, a spare copy of each oak that's been drilled, by hand or from a sketch, brings back just its holes.
- A damaged oak is left out of the grove, and the others are kept. A grove in which no oak can be found gives way to the sunflower, and the page's own oak to the owl. The person is warned, and the next save sets the damaged text aside, under grove.replaced, grove.unread or oak.unread.
- Damaged chalk costs an oak nothing else, on the page or in the grove, even if its text is no longer JSON. If it still is, the marks that can be read are kept. The person is warned.

### The mouse, fingers and a pen

These are only tested, as are the keys, the switches, the links and the layout. They hold with every tool on the trunk.

- **A click acts on just the tile that the page shows for it,** which is the one that's ringed on the trunk or lit on the wheel, even if the mouse is over another. When the page moves under a resting mouse, the ring and the light stay with the mouse, unless the arrows have moved them since.
- The trunk and the wheel ignore the second half of a double click that closed a dialog or a toast. A pointer that a context menu has taken drills nothing more.
- **Scrolling, zooming and moving the view never change a hole, a mark or an acorn.** These are the limits:
  - A stroke ends if the page moves under it, as it does if you scroll with the button held.
  - A touch uses no tool, however it goes on, if it lands while the page is moving or within a fifth of a second after.
  - A pinch uses no tool, wherever its fingers are. So a finger's stroke is held back until it lifts, or until a quarter of a second after it has slid 16 px. A second finger that lands by then cancels the whole stroke. One that lands later stops it, and what it has already made stays.
  - While the page is pinched in by any amount, a finger's drag only moves the view, and a tap uses the tool. A touch is still a tap if it slides too little for the browser to move the view, and no more than 16 px.
  - A pen follows a finger's rules, but where it doesn't scroll the page, its stroke can begin in any direction.

## Where the proofs and the tests stop

- The proofs don't say what a given click, touch or key does, or which tile or date it picks.
- They don't say that the code always finishes, or that it never stops with an error. Indexes and sums that the compiler can't prove safe are checked as it runs.
- The claims about the page rest on Stet's experimental model of a page. They say what the page may do, and not what it must, so a page that saved nothing would keep them too.
- Those claims are about the oaks that the page hands over to be saved, and not the text that's stored or how it's read back. They wouldn't notice an extra write inside one of the eight functions that save, or a walk that took two identical oaks from the grove.
- They're also about one tab. A browser has no lock on its storage, so if two tabs save within a few milliseconds, one saves over the other. Holes last only as long as that storage does. Chalk has no spare copy, so such a race or a crash can cost the latest strokes.
- The tests' fingers and pen are Chromium's emulated ones, and no real phone or tablet has been tried.
- No test hears the real speaker or a screen reader, kills a real browser, or watches the animations that are done in CSS.

## The code

It's all in site/src, with each file's tests and styles beside it. A page test can't glide, stay zoomed in, or use a pen or the middle button, so the scripts in test/ do those things to the built page.

| Part | Files |
|-|-|
| The rules | oak, days, day_rules, forecast, harvest_rules, acorn, ground, calendar, grid |
| Other plain functions | woodpecker, chains, news, pattern, salvage, starters, stage, dial, gesture, tiles, limbs |
| What's saved | world, damage, grove, backup, sharing |
| What happens to the oak | clock, work, sketching, consent, acting, sound, speaker |
| What the person is doing | hand, stroke, aim, date_picker, highlight, viewport, double_click, keys, dialogs |
| The scene | scenery, mosaic, preview, undergrowth, bustle, trunk, acorn_art, chalk_art, bird_art |
| The page and its controls | app, toolbox, sketchpad, almanac, year_wheel, menu, grove_dialog, help_dialog |

The page uses Stet's look, icons, dialog, toasts, tooltips, shortcuts, list_keys and extra/undo. It leaves out extra/zoomable, which pans on a drag where this page has to drill, and extra/gestures, which needs the browser's own scrolling and zooming turned off. The wheel's words aren't a tooltip, since a key hides one, and they have to follow the arrows.
