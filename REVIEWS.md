# Reviews

## 2027-01-08, at dfa8b0e

### What I tried

I drove the built page in headless Chromium by mouse, touch and keys, with no real phone or screen reader.

- **The wheel:** the ticket's clicks and counts, a tap on each tile from 6 September round to 27 August, on the ring and by the letters, swipes, wide taps in the middle, double clicks, a held Enter, scrolling under the pointer, and leaving the tab.
- **The proved rules:** the wheel's oak against one that played on, byte for byte at six dates over two years, with and without the bird's pressing. Random pictures of 1 to 472 holes came right on 15 November, with the drops that were forecast.
- **Saved work:** two tabs, Undo after another tab's jump, a link, walking away and back, full storage, and saves that were cut short.
- **Size:** a jump of 364 days on a full trunk (1 to 2 seconds), a grove of 80 oaks, and 120 window sizes from 320×400 to 2560×1400.

### Bugs

**1. Once the page has moved under a resting mouse, the wheel lights and names one date, and a click goes to another.** It can cost a year, which can't be undone. It needs a window that scrolls, such as 900×800. The owl is a newcomer's, paused on 15 October of year 1.

| Input, without moving the mouse after pointing | Lit, and in words | The click went to |
|-|-|-|
| Point at 31 October, scroll up 40 px with the mouse's wheel, wait, and click. | "Go to 31 October, year 1" | 11 October, year 2 |
| Point at 21 October, scroll down 100 px, wait, and click. | "Go to 21 October, year 1" | 4 January, year 1 |
| Turn on "See it ripe", and scroll just until the wheel shows. Click 21 October, which moves the wheel up by 103 px. Wait a second, and click again. | "Go to 21 October, year 1" | 9 January, year 1 |

The right answer is that a click goes to the date that's lit and named just before it. The ticket says "Pointing at a tile lights it up, and the page says in words where it leads", and README.md says that the wheel "names and goes to that tile's date". In all three, the owl's ripe days went by unseen.

The trunk does the same. On a bare oak at 900×800, point at the middle tile of the top row, scroll down 100 px, and click. The aiming ring is still on that tile, and the hole is drilled six rows below it.

### For the owner to decide

I saw each of these. They're deliberate, or could fairly be wanted, but each could hurt someone.

- **Should one key cost a year?** On 15 October, Tab to the wheel and Enter goes to 11 October of year 2. The words say so, but nothing asks, and it can't be undone.
- **Should the keys' tile outlast a look at another tab?** Light 21 October with the arrows, switch tabs and come back. The light and the words have gone back to today's tile, so Enter goes to 11 October of year 2.
- **Should a pause outlast a reload?** Go to 25 March and reload. It's the same oak, but it plays at once, and five seconds later it was 12 May. The ticket's second case says only that "a reload finds the same oak".
- **Should an acorn that's pressed by hand be new that day?** One that was pressed on 20 September was four days old, and was gold by 6 October. Help says that an acorn is green for twenty days, so someone who's timing a picture by hand would expect 10 October.
- **Should chalk have a spare copy?** README.md says that it has none. An oak whose save was cut short came back with its hole and without its marks. And when I stored the oak from before the last stroke, as a racing tab would, that stroke went with no warning, and Undo was emptied.

## 2027-01-08, at 140b8b0

### What I tried

The review above was mostly of the wheel, so I looked at the trunk, the chalk, links and storage. I drove the built page in headless Chromium. Its touch was emulated, and I had no real phone, pen or screen reader. The code hasn't changed since that review, so its bug is still open.

- **Fingers on the trunk:** pinches at four screen sizes, a touch during a scroll, drags while zoomed in, and a long press.
- **Mouse and keys:** drags that leave the trunk, double clicks and double taps where "Yes, drill" is about to appear, and the shortcuts from a switch, a disabled button and a dialog.
- **The proved rules:** 1,300 random strokes, keys, jumps and walks at 8×. No hole closed, no chalk stroke drilled, and at 85 pauses the page drew what was saved. Four sketches that were drilled on 1 September came right, with the drops that were forecast.
- **Saved work:** killing the browser, drilling in one window while another played, coming Back to a page that had missed a walk, blocked storage, 80 oaks with their spare copies, and nine odd links.
- **Looks:** dark mode, forced colors and large text.

### Bugs

Both drill holes that nobody asked for, and holes never close. "Chalk first" is off, as it is for a newcomer. Points are in pixels from the window's top left corner.

**1. Touching the trunk to stop a scroll drills a hole.** On a phone, the wheel and the skip button are below the first screen, so scrolling back up to the oak is an everyday move.

At 390×844, pause a newcomer's owl and scroll down 600 px. Flick back up, by dragging from (200, 300) to (200, 476) in about 130 ms and letting go. A quarter of a second later, while the page is still gliding, touch (195, 50) and lift.

The right answer is that the page stops and the owl keeps its 291 holes, since that touch is part of scrolling. The same kind of touch on a width's button doesn't choose it. The page stopped, and drilled a green hole in the middle of the top row. It did so four times out of four, and a reload kept the hole.

**2. A pinch drills if one finger is on the trunk and the other is on a panel, or on the sky beside the oak.** Put both fingers down, 30 ms apart, and then spread them:

| Window and oak | The finger on the trunk | The other finger | New holes |
|-|-|-|-|
| 844×390, the owl | (560, 250) to (490, 250) | (680, 200) to (750, 200), on the sky | 2 |
| 820×1180, the owl | (620, 420) to (500, 420) | (780, 350) to (810, 350), on the sky | 2 |
| 390×844, a bare oak | (228, 493) to (298, 443) | (150, 660) to (80, 710), on the tools | 2 |

The right answer is a zoom and no holes, since README.md says that "nothing is drilled by a pinch". Each time, the page zoomed and drilled too. In the third case it didn't matter which finger landed first, and a pinch that went straight up and down drilled nothing.

With both fingers on the trunk, a pinch drilled nothing if they landed before either moved. It drilled 2 holes when the first had slid 8 px sideways in the 50 ms before the second landed.

### For the owner to decide

I saw each of these. They're deliberate, or could fairly be wanted, but each could hurt someone.

- **Should a sideways drag drill while the page is zoomed in?** A tile is 16 px wide on a phone, so people will zoom. At 2×, a drag of 100 px to see the rest of the trunk drilled 11 holes and didn't move the view. At 4×, the same drag moved the view and drilled nothing.
- **Should a double click on the skip button skip twice?** On a newcomer's owl, a double click on "Skip to the ripe days" ends on 21 March, with the picture gone until next year. The wheel ignores the second half of a double click.
- **Should "Chalk first" outlast a crash?** I drilled 11 holes, turned it on, chalked 11 marks, and killed the browser 8 seconds later. The holes came back in the grove, as README.md says. But the marks were gone and the switch was off, with no word about either, so the next stroke would have drilled.
- **Should "Wipe the sketch" ask first?** It's beside Redo, and only Undo brings the marks back. I wiped 200 marks and reloaded, and they were gone for good. After a wipe and a walk, the oak wasn't in the grove either.
- **Should the link button say that it leaves the chalk out?** With 30 marks, no holes and "See it ripe" on, it says "Copied a link to this picture." The friend is taken from their own oak to a bare one.
- **Should a hole that's drilled for a rattling acorn catch it?** Four acorns were rattling in green holes on 21 September, and I drilled a gold hole beside them. All four dropped, and it stayed empty. README.md says that a day's moves are settled at its start, but Help says that an acorn drops if no tighter hole is free.
- **Should someone whose storage is blocked be able to leave the owl?** The page says that changes couldn't be saved, and it still takes chalk. But choosing "A bare oak" just closes the grove, so they can't begin a picture of their own.
