# Reviews

## 2027-01-08, at dfa8b0e

### What I tried

I drove the built page in headless Chromium by mouse, touch and keys, with no real phone or screen reader.

- **The wheel:** the ticket's clicks and counts, a tap on each tile from 6 September round to 27 August, on the ring and by the letters, swipes, wide taps in the middle, double clicks, a held Enter, scrolling under the pointer, and leaving the tab.
- **The proved rules:** the wheel's oak against one that played on, byte for byte at six dates over two years, with and without the bird's pressing. Random pictures of 1 to 472 holes came right on 15 November, with the drops that were forecast.
- **Saved work:** two tabs, Undo after another tab's jump, a link, walking away and back, full storage, and saves that were cut short.
- **Size:** a jump of 364 days on a full trunk (1 to 2 seconds), a grove of 80 oaks, and 120 window sizes from 320×400 to 2560×1400.

### Bugs

**1. Once the page has moved under a resting mouse, the wheel lights and names one date, and a click goes to another.** It can cost a year, which can't be undone. It needs a window that scrolls, such as 900×800. The owl is a newcomer's, paused on 15 October of year 1.

| Input, without moving the mouse after pointing | Lit, and in words | The click went to |
|-|-|-|
| Point at 31 October, scroll up 40 px with the mouse's wheel, wait, and click. | "Go to 31 October, year 1" | 11 October, year 2 |
| Point at 21 October, scroll down 100 px, wait, and click. | "Go to 21 October, year 1" | 4 January, year 1 |
| Turn on "See it ripe", and scroll just until the wheel shows. Click 21 October, which moves the wheel up by 103 px. Wait a second, and click again. | "Go to 21 October, year 1" | 9 January, year 1 |

The right answer is that a click goes to the date that's lit and named just before it. The ticket says "Pointing at a tile lights it up, and the page says in words where it leads", and README.md says that the wheel "names and goes to that tile's date". In all three, the owl's ripe days went by unseen.

The trunk does the same. On a bare oak at 900×800, point at the middle tile of the top row, scroll down 100 px, and click. The aiming ring is still on that tile, and the hole is drilled six rows below it.

### For the owner to decide

I saw each of these. They're deliberate, or could fairly be wanted, but each could hurt someone.

- **Should one key cost a year?** On 15 October, Tab to the wheel and Enter goes to 11 October of year 2. The words say so, but nothing asks, and it can't be undone.
- **Should the keys' tile outlast a look at another tab?** Light 21 October with the arrows, switch tabs and come back. The light and the words have gone back to today's tile, so Enter goes to 11 October of year 2.
- **Should a pause outlast a reload?** Go to 25 March and reload. It's the same oak, but it plays at once, and five seconds later it was 12 May. The ticket's second case says only that "a reload finds the same oak".
- **Should an acorn that's pressed by hand be new that day?** One that was pressed on 20 September was four days old, and was gold by 6 October. Help says that an acorn is green for twenty days, so someone who's timing a picture by hand would expect 10 October.
- **Should chalk have a spare copy?** README.md says that it has none. An oak whose save was cut short came back with its hole and without its marks. And when I stored the oak from before the last stroke, as a racing tab would, that stroke went with no warning, and Undo was emptied.
