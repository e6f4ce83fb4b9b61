# The Spellbook’s Loose Sheet

A nervous spellbook has come unfolded and hidden its page numbers. From a few numbers, upside-down
hats and wax seals on facing pages, you fill in both sides of its sheet and work out how it folds.
Then you can read the book, or print it on one sheet of paper and fold it for real.

It's a web page of HTML and SVG, written in Stet. Stet's pages are experimental, and this one has
been tried only in Chromium.

    stet run --watch    # serves it at http://127.0.0.1:8080, and needs Node 22.15 or later
    stet test           # some of the tests need Chromium
    stet prove
    stet release        # writes the site to site/dist

## How to play

- **Write.** Choose a panel, and then pick or type a number. Turn stands it on its head. A page that
  breaks a rule goes red, and the spellbook says why. The rules are under the desk.
- **Fold.** Each arrow on the folding table folds one crease, through every layer. To fold away
  from you, turn the sheet over first. The table lists the panels that meet.
- **Ask.** Hint threads together two panels that must meet, or points out a mistake. Show me acts
  on it.
- **Print.** Use both sides of A4 or Letter, flipping on the long edge. The directions are printed
  under the sheet. Before it's solved, the browser's own Print gives the puzzle.

There are five sizes, from 8 pages to 32. Each deals numbered sheets, which are the same for
everyone. The smallest can only be folded into eight different books, so those soon repeat. Your
work on one sheet of each size is saved in the browser.

## The rules that it keeps

A *correct book* is one whose last fold is a spine that holds every leaf, whose pages read upright
from 1 to the end, and whose matching seals face each other. Either outer panel can be its front
cover.

| Rule | Proved | Only tested |
|-|-|-|
| Every page appears once. | No fold loses or doubles a leaf. In any book, each page is on exactly one panel and each panel has one page. The player's sheet never has a page twice. | |
| The two sides of a leaf are consecutive. | They are in any book. A sheet is accepted only if it matches its book on every panel. | A leaf that isn't is marked while you play. It can be written, since finding it is part of the puzzle. |
| Any folds that make the correct book are accepted. | A sheet is accepted exactly when it matches a book that its folds make, and that book fits the clues. | Which book the folds make. That's compared with a separate model of rigid paper, for every sequence of moves on three puzzles of each size up to 24 pages. |
| The printout matches the solved sheet. | The layout of each side has the sheet's page in each place, the same way up. Each page has the other page of its leaf behind it. | Drawing that layout, which is measured in Chromium, and that the folding directions make the same book. |
| A puzzle has one answer. | Its answer fits its clues, and no other book that the search lists does. | That the search lists just the books that the model of paper can make, in all five sizes. |
| Clues stay put. | Writing, turning and erasing never change a printed number or hat. | That a new sheet shows them. |
| Hints are true. | Two panels that a page hint joins do meet in the answer, and a mistake that it points out is one. | Hints about folds, and that following hints always finishes the book. |

The proofs are about calls that return. The buttons, keys, saving and drawings are only tested.
Chromium's PDFs of the largest sheet came out as two pages on both A4 and Letter, but nothing has
been printed on real paper. A printer that shifts one side will shift the pages by as much.

## The code

- site/src/rules/ has the rules and their claims, with no state or views. Start with packet.stet,
  which folds, and then book.stet and verdict.stet.
- site/src/ has the state. Every button and key that changes the game goes through commands.stet.
- site/src/views/ has the views, most with a style sheet beside them.

The page uses Stet's look, tabs, tooltips, shortcuts, icons and undo. It leaves extra/data_table,
because the sheet is a drawing and not rows of records, and extra/zoomable, because the whole sheet
fits a phone. It leaves toasts and dialogs, because the spellbook does the talking, and Start over
can be undone.
