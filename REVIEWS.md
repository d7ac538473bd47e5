# Reviews

## 2027-01-08, at 7279c17

I drove the built page in Chromium, by mouse, keys and touch. I tried removing colors, double clicks, two tabs, odd names, odd PNG files and one of 2,048 pixels square, storage that's full, blocked or unreadable, and replacing an icon and opening it again. I read back every size's SVG, PNG and ICO of a 64 px icon with 3,947 retouches, and they matched the page. I also derived straight lines 1 to 6 pixels wide, and 900 random slants and ovals.

Pixels are given as x,y, counting from 0.

### Bugs, worst first

**1. A light outline that's exactly one small pixel wide can vanish from that size.**

- Input: on a blank 32 px icon, fill the board with #3577d9. With #ffffff, Box and Width 2, drag from 5,5 to 25,25.
- Right: every size has the box. SPEC.md favors thin outlines over flat interiors, and the same box is kept at Width 1 and at Width 3.
- Seen: 24 and 12 px have the box, but 16 px is plain blue with four white dots. An oval drawn the same way breaks into four arcs. It follows from README.md's rules for thin lines and ties, but no limit there warned of it.
- The same happens to a Width 2 box from 9,9 to 53,53 on a 64 px icon, at 32 px, and to a frame 4 pixels wide from 10,10 to 53,53, at 16 px. A straight white line 2 pixels wide is lost in half of its positions, whenever the size is halved.

**2. A double click on a dialog's button also paints the icon behind it.**

- Input: in a window of 1280 × 800, on the Rocket, choose #7d86a8 and "Remove this color". Double-click Remove, with 80 to 300 ms between the clicks.
- Right: as in the ticket's case 1, the original has 59 pixels of #3577d9, no other pixel changes, and one Undo brings back the swatch.
- Seen: it has 60, since the transparent 43,30 is painted too, and that's saved. One Undo doesn't bring back the swatch. With 16 px open, she gets a retouch at 14,10 that she never made. With Fill chosen, 1,439 more pixels are painted.
- A double click on Cancel, which should change nothing, leaves 31 pixels of #7d86a8 in place of 30. One on Replace leaves a dark pixel on a new blank icon, and at 1920 × 1080 one on Import adds a pixel to the picture.

**3. A double click on "Remove this color" removes a second color that she didn't choose.**

- Input: on a blank 32 px icon, choose #4cb868 and double-click "Remove this color".
- Right: only #4cb868 goes, which leaves 11 colors, and one Undo brings it back.
- Seen: #1f1b33 goes too, without a question, which leaves 10. After one Undo, #4cb868 is still gone.

### For the owner to decide

README.md names each of these gaps. I tried them, and they could hurt a user.

- **A color that a retouch uses can't be removed, even if the original uses it.** The ticket says that removing should work on a color that the original uses. On the Rocket, the button is disabled for six of its ten such colors, including #ffffff and #ff9538. The page names the size, but she has to find the retouches herself. Should they take her choice too?
- **A light frame near the edge vanishes once it's filled.** On a 32 px board of #3577d9, a white box from 1,1 to 30,30 is kept at every size. Fill it with #ef4b57, and 16 and 12 px have no white. You accepted this limit earlier.
- **A thin transparent gap closes.** A filled 32 px board that's cut in two by a transparent column 15 is one solid square at 16 and 12 px.
- **An import can lose a whole outline.** A white picture 256 pixels square, with a black frame 2 pixels wide from 20,20 to 235,235, comes in all white. The dialog warns that fine lines can be lost, but also says "Every color was kept."
- **Of two tabs that save at the same instant, one loses its stroke without a notice.** Ten pairs of strokes, timed to the millisecond, left 10 pixels of 20. You accepted this limit earlier, and a hand is unlikely to meet it.
- **The question can mistake the palette's last swatch.** If another tab only recolors it, the question closes and says that it was "removed or replaced". If this tab misses its removal and the adding of one that looks the same, Remove takes the new swatch and repaints its pixels. I set that up by writing to the storage.

## 2027-01-08, at 95e65e2

I drove the built page in Chromium, and looked where the review above didn't: outlines with a filling or a highlight, drawing on a scrolled page, high contrast, and a killed browser. The bugs above are still open, and aren't repeated here.

I found nothing wrong with shortcuts while a dialog is open, with Caps Lock or with a Russian layout, in drawing by keyboard, in letting go outside the board, or in going Back after another tab has drawn. Undo and Redo went through seven mixed steps exactly, and the page says so if Export's script can't be fetched. Drawing on an imported 64 px picture of noise is slow, at about a quarter of a second for each move, but it works. Touch and high contrast were emulated, and I tried no other browser.

### Bugs, worst first

**1. On a tablet or in a narrow window, the board can move during a stroke, which then changes pixels that she never touched.**

- Input: on a touch screen of 820 × 1180, on the Rocket, choose the Eraser and scroll to the end of the page. That shows the board's lower half, the tools and the jagged places together. Put a finger on 8,28, and drag it straight to the right, as far as column 39.
- Right: only row 28 is erased, from 9,28 to 38,28, as it is when the page is scrolled less far. README.md says that a stroke is aimed at just the pixels that its tool touches.
- Seen: the board slides 58 screen pixels down under her finger. Row 28 is erased only as far as 14,28, and then 15,27, row 26 from 15 to 34, and 35,25. That's 22 wrong pixels, and they're saved. It's the same at a slow or a quick pace.
- With a mouse, in a window of 950 × 1000: on the Potion, paint 16,26 white, choose the Eraser and scroll to the end. Click that pixel, letting the mouse slip one screen pixel to the right. The red 16,25 is erased too, which it isn't without the scrolling.

**2. A flat filling breaks through an outline one pixel wide, on a colored background.**

- Input: on a blank 32 px icon, fill the board with #3577d9. With #1f1b33 and Line, join 16,8, 24,23 and 9,23 into a triangle. Fill it with #ffdc5e.
- Right: the outline stays closed at 16 px, as it is before the filling. SPEC.md favors thin outlines over flat interiors. This one is the darkest color and is far from the edge, so none of README.md's limits covers it.
- Seen: at 16 px, the outline's 8,5, 5,11 and 11,11 turn yellow, so it has three gaps where the filling meets the background. Of 100 random triangles in these colors, 88 had such a gap at some size.

**3. A highlight wipes out a bold, dark outline.**

- Input: on a blank 48 px icon, with #1f1b33, Box and Width 3, drag from 9,9 to 38,38, and fill it with #ef4b57. With #ffffff and Width 1, drag a box from 11,11 to 36,36, just inside the outline.
- Right: 16 px keeps the dark outline, as it does before the highlight, and as 32 and 24 px do after it. It's the silhouette, it's a whole small pixel wide, and it's three times as wide as the highlight.
- Seen: 16 px has no dark pixel at all. It's a red square with a white border, which can't be seen on the light preview. A single white line from 11,11 to 36,11 takes the outline's whole top.
- It follows from README.md's rule for thin lines. Unlike the first bug of the review above, it needs neither a tie, a light outline nor a background.

**4. In high contrast, the palette shows no colors.**

- Input: open the page with forced colors on and a dark theme, as Windows's contrast themes have it.
- Right: each swatch shows its color, as the board still does, and there's a light preview as well as a dark one, which SPEC.md asks for.
- Seen: every swatch but the chosen one is an empty black square, and so is Transparent. Both previews are black. The widths that aren't chosen are blank, and the open size's name is black on near black.

**5. A double click in the New menu paints the new icon.** This is like the second bug of the review above, but with no dialog.

- Input: on a first visit, in a window of 1280 × 800, open New and double-click "Example: Mushroom".
- Right: she gets the Mushroom as it is.
- Seen: it has a dark pixel at 1,2, and the next New asks before replacing it, as if it were her work. The Potion gets one at 1,0.

### For the owner to decide

README.md names each of these gaps, and the review above doesn't list them.

- **A crash loses strokes without a notice.** I drew 30 dots in about half a minute, and killed the browser. It came back with the first 5. The help says "This browser keeps your icon after each change", and only README.md warns of this.
- **Moving the original leaves its retouches behind.** Move the Rocket 6 pixels to the right, and its 32 retouches at 16 px stay put, which garbles its nose, window and fins there. Move's hint only warns of what's cut off. Should it mention retouches, or should they move too?
- **An outline along the board's edge loses to a darker line inside it.** On a 32 px icon, draw a #ef4b57 box from 0,0 to 31,31 and a #1f1b33 one from 1,1 to 30,30, and fill it with white. 16 and 12 px have no red.
