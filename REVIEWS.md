# Reviews

## 2027-01-09, of 719760b

I found two bugs. Both begin with a save that fails, so few players will meet them. I found none in
the puzzles, folds, pencil, hints or printed layout.

### What I tried

All of it was on the built site, in headless Chromium.

- Sheets 1 to 300 of each size, read from the screen and solved by a model of my own that stacks
  real paper. Each has just one answer that folds through every layer can make.
- Random play on 16 sheets of each size, with Undo and Redo, and then hints to the end. Hints about
  mistakes and the booklet matched my model. Print the puzzle stayed the same throughout.
- PDFs for A4 and Letter, and the sextodecimo in dark mode, high contrast and wider fonts.
- Odd sheet numbers, Start over and getting the work back, two tabs, and small screens.
- Storage that's full, blocked or cut short. With 1,500 saved sheets, a press took under 0.4 s.

I had no printer, real print dialog, phone or other browser.

### Bugs

**1. After one failed save, a tab can stop saving for good, and its work is lost.**

1. Open octavo no. 3 in two tabs, A and B. Fill the site's storage, as with long strings under other
   keys of `localStorage`.
2. In A, write 7 on back E. It says "Your changes couldn't be saved on this device". Press Dismiss.
3. Remove those keys, so that there's room again. In B, choose Sexto, and close B.
4. In A, bind the octavo by Hint and Show me. Reload, and choose Octavo.

The book should come back bound. There was room for every step, and README.md says that every sheet
keeps its work, and that a tab which has fallen behind shows the newer work. It does come back if B
presses nothing in step 3.

Instead, the octavo is blank, with "14 pages to place". A saved nothing after step 2, never showed
B's change, and gave no further warning. It also stops saving if B makes the room by Start over on
another sheet.

**2. While the notice about saving shows, a puzzle prints with a blank third page.**

Fill or block the site's storage, open sextodecimo no. 1, and write a page, so that the notice shows.
Press Print the puzzle, and print on Letter.

It should be two pages, as README.md says, since the paper tells you to print on one sheet. It's
three, and the last is blank. A sexto does the same. A4, the other sizes and the booklet take two
pages, and so does the sextodecimo once the notice is dismissed.

### For the owner to decide

- **A tucked answer is called a mistake.** README.md names this gap. Of the first 300 sheets, 11
  duodecimos and 11 sextodecimos have another answer that real paper can make by tucking. I wrote
  one on duodecimo no. 34. Nothing went red, and Hint said "Something on front C isn't how I
  remember it". The rules do say "no tucking in". But a new sexto asks "Was I tucked in like a
  letter?", and a letter fold is allowed, so a player could read the rule as forbidding that.
- **The notice about saving comes only once.** After Dismiss, later steps that can't be saved get no
  warning.
- **A save that can't be read is set aside without a word.** With the end of `loose-sheets` cut off,
  the page opens on a blank quarto no. 1. The old text goes to `loose-sheets.unread` at the next
  step, where a player can't get at it.
- **Start over can't be undone after a reload,** and doesn't ask first. README.md says so.
- **A number that's too large may be written as two.** On octavo no. 3, with 2 on front A and 7 on
  back E, typing 27 on front B takes both off their panels, and leaves 7 there. It doesn't say that
  there's no page 27. Undo is available.
- **"Must meet next" may be only one of several ways.** On sextodecimo no. 1 with Pencil on, fold
  the bottom row up and the right 2 columns over. Hint says that back D and back H must meet next.
  Turning over and folding the bottom row up doesn't join them, and still leads to the book.
- **Print the puzzle relies on the browser to say when its dialog has closed.** With a mouse, a
  bound sheet's paper goes back to the booklet as soon as it's told. A tablet that has a mouse and
  says so early could print the answer. I saw the switch only with a stand-in for the dialog.

## 2027-01-09, of 6f57f55

This second review looked where the first didn't. I found one bug, in the booklet's directions. The
code hasn't changed since the first review, so its two bugs are still open.

### What I tried

- The booklets of sheets 1 to 100 of each size, read from the page. I followed their printed
  directions to the end on a model of paper of my own, including the staple and the trim.
- All 999,999 sheets of each size, dealt by a native build of the rules. None panics, and each has
  one answer among the books that the search finds.
- About 19,000 random steps by mouse, touch and keys, in two tabs, with folds still in motion.
  Nothing panicked, and no page showed twice.
- Double clicks, binding by keyboard, Caps Lock, the number pad and other keyboard layouts.
- Going away and Back, a frozen tab, closing the tab, and restarting the browser.
- PDFs with the browser's headers and footers, with its fonts set larger, and with the menu or a
  tooltip open. Phones held sideways, and a processor slowed six times, where a press took at most
  0.4 s.

The page ran in headless Chromium, which shows no print dialog. I had no real paper or phone.

### Bug

**Following the booklet's directions can leave half of its pages unstapled.**

1. Open octavo no. 3, and bind it as TICKET.md does: switch Pencil on, turn over, fold the bottom row
   up, the right column over twice and the left column over, and press Ink them in.
2. Print the booklet. It says "Fold through every layer, so that page 2 meets 3, then 8 meets 9, then
   4 meets 5, then 12 meets 13", and then "Staple or sew through the last fold, and trim the other
   three edges".

That should give a book of 16 pages that holds together. SPEC.md promises a booklet that really
folds, and README.md says that the last fold is "a spine that holds every leaf". The spellbook
itself refuses folds whose leaves would "fall out when I'm trimmed".

But the last fold lies between pages 12 and 13, and goes through just two of the four stitched
pairs. A staple through it holds pages 1 to 4 and 13 to 16. Pages 5 to 12 were folded earlier and lie
beside it, so they come loose at the trim. Nor can the packet be opened at 8 and 9 to staple there,
since its uncut outer edge joins page 1 to 12, and 4 to 9. Someone who trims first and then staples
between 8 and 9 gets a sound book, but the paper doesn't say that.

Of the first 100 sheets of each size, bound by following hints:

| Size | Sheets | Such as nos. | Pages left loose |
|-|-|-|-|
| Octavo | 52 | 1, 3 and 4 | 5 to 12 |
| Duodecimo | 36 | 21, 24 and 29 | 7 to 18 |
| Sextodecimo | 23 | 8, 13 and 14 | 9 to 24 |

On 70 of those 111, the middle is shut in until it's trimmed. No quarto or sexto is affected, and in
all 500 the folds put the pages in the right order.

### For the owner to decide

- **A double click on Hint also presses Show me.** On a new octavo no. 3, it writes a page before the
  hint can be read. Undo takes it back, but the player has seen the answer.
- **Quitting the browser can lose a digit that's just been typed.** On octavo no. 3, type 1 on front
  C, and quit within the second that it waits for another digit. The panel comes back blank. Closing
  just the tab keeps it.
- **Paper smaller than A4 or Letter gets no warning.** On A5, a sextodecimo's puzzle takes four pages.
  README.md names the two sizes, but the page and the printed directions don't.
