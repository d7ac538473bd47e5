# Reviews

## 2027-01-08, at 7279c17

I drove the built page in Chromium, by mouse, keys and touch. I tried removing colors, double clicks, two tabs, odd names, odd PNG files and one of 2,048 pixels square, storage that's full, blocked or unreadable, and replacing an icon and opening it again. I read back every size's SVG, PNG and ICO of a 64 px icon with 3,947 retouches, and they matched the page. I also derived straight lines 1 to 6 pixels wide, and 900 random slants and ovals.

Pixels are given as x,y, counting from 0.

### Bugs, worst first

**1. A light outline that's exactly one small pixel wide can vanish from that size.**

- Input: on a blank 32 px icon, fill the board with #3577d9. With #ffffff, Box and Width 2, drag from 5,5 to 25,25.
- Right: every size has the box. SPEC.md favors thin outlines over flat interiors, and the same box is kept at Width 1 and at Width 3.
- Seen: 24 and 12 px have the box, but 16 px is plain blue with four white dots. An oval drawn the same way breaks into four arcs. It follows from README.md's rules for thin lines and ties, but no limit there warned of it.
- The same happens to a Width 2 box from 9,9 to 53,53 on a 64 px icon, at 32 px, and to a frame 4 pixels wide from 10,10 to 53,53, at 16 px. A straight white line 2 pixels wide is lost in half of its positions, whenever the size is halved.

**2. A double click on a dialog's button also paints the icon behind it.**

- Input: in a window of 1280 × 800, on the Rocket, choose #7d86a8 and "Remove this color". Double-click Remove, with 80 to 300 ms between the clicks.
- Right: as in the ticket's case 1, the original has 59 pixels of #3577d9, no other pixel changes, and one Undo brings back the swatch.
- Seen: it has 60, since the transparent 43,30 is painted too, and that's saved. One Undo doesn't bring back the swatch. With 16 px open, she gets a retouch at 14,10 that she never made. With Fill chosen, 1,439 more pixels are painted.
- A double click on Cancel, which should change nothing, leaves 31 pixels of #7d86a8 in place of 30. One on Replace leaves a dark pixel on a new blank icon, and at 1920 × 1080 one on Import adds a pixel to the picture.

**3. A double click on "Remove this color" removes a second color that she didn't choose.**

- Input: on a blank 32 px icon, choose #4cb868 and double-click "Remove this color".
- Right: only #4cb868 goes, which leaves 11 colors, and one Undo brings it back.
- Seen: #1f1b33 goes too, without a question, which leaves 10. After one Undo, #4cb868 is still gone.

### For the owner to decide

README.md names each of these gaps. I tried them, and they could hurt a user.

- **A color that a retouch uses can't be removed, even if the original uses it.** The ticket says that removing should work on a color that the original uses. On the Rocket, the button is disabled for six of its ten such colors, including #ffffff and #ff9538. The page names the size, but she has to find the retouches herself. Should they take her choice too?
- **A light frame near the edge vanishes once it's filled.** On a 32 px board of #3577d9, a white box from 1,1 to 30,30 is kept at every size. Fill it with #ef4b57, and 16 and 12 px have no white. You accepted this limit earlier.
- **A thin transparent gap closes.** A filled 32 px board that's cut in two by a transparent column 15 is one solid square at 16 and 12 px.
- **An import can lose a whole outline.** A white picture 256 pixels square, with a black frame 2 pixels wide from 20,20 to 235,235, comes in all white. The dialog warns that fine lines can be lost, but also says "Every color was kept."
- **Of two tabs that save at the same instant, one loses its stroke without a notice.** Ten pairs of strokes, timed to the millisecond, left 10 pixels of 20. You accepted this limit earlier, and a hand is unlikely to meet it.
- **The question can mistake the palette's last swatch.** If another tab only recolors it, the question closes and says that it was "removed or replaced". If this tab misses its removal and the adding of one that looks the same, Remove takes the new swatch and repaints its pixels. I set that up by writing to the storage.
