# The Spellbook’s Loose Sheet

A nervous spellbook has come unfolded and hidden its page numbers. From a few numbers, upside-down
hats and wax seals on facing pages, you fill in both sides of its sheet and work out how it folds.
Then you can read the book, or print it on one sheet of paper and fold it for real.

It's a web page of HTML and SVG, written in Stet. Stet's pages are experimental, and this one has
been tried only in Chromium.

    stet run --watch    # serves it at http://127.0.0.1:8080, and needs Node 22.15 or later
    stet test           # some of the tests need Chromium
    stet test --scripts # also checks the PDFs and the pointer, with `chromium` from the PATH
    stet prove
    stet release        # writes the site to site/dist

## How to play

- **Write.** Choose a panel, and then pick or type a number. Turn stands it on its head. A page that
  breaks a rule goes red, and the spellbook says why. The rules are under the desk. A quarto opens
  on the panel that the spellbook suggests.
- **Fold.** Each arrow on the folding table folds one crease, through every layer, and pictures the
  part that it lifts. To fold away from you, turn the sheet over first. The table lists the panels
  that meet.
- **Pencil.** Switch it on to see what your ink and your folds would mean, and then ink that in.
- **Ask.** Hint says what to do next. Show me acts on it, and is offered only while the spellbook is
  saying the hint. A double click on that button is one press, and so is a triple click.
- **Read.** Once the book is bound, click or tap its right-hand page to turn one leaf forward, and
  its left-hand page to turn one back. The last leaf shuts it on its back cover, and either cover
  opens it. Each page shows a pointing hand, and a click beside the book does nothing. Previous page
  and Next page turn a leaf too, as do the left and right arrow keys while either has the focus.
  After a reload, the book is at its front cover.
- **Print.** Use both sides of A4 or Letter, flipping on the long edge. Print the puzzle gives a
  sheet to hand to a friend, and Print the booklet gives a bound one's book.

There are five sizes, from 8 pages to 32. Each deals sheets numbered from 1 to 999999, which are the
same for everyone. The smallest can only be folded into eight different books, so those soon repeat.

## The pencil

Pencil is off at first. It's one switch for all sheets, and is remembered between visits. P
switches it, and I inks its pages in.

- **What's pencilled.** Each blank panel shows any page that follows from a printed or inked one, by
  any number of steps. A step goes back to back, across the stitches, between matching seals, or
  between two panels that a fold on the table has pressed together. The page stands as the printed
  hats say its row does. While a panel is red, nothing is pencilled.
- **A clash** is when the steps give a panel two pages or a page two panels, have a cover face
  another page, or press a seal against anything but its twin. The pencil stops before the first fold
  that clashes, and shows nothing if the ink clashes by itself. Turning over isn't counted as a fold.
- **The spellbook** speaks first of refusals, hints and red panels, and then of a clash. Choosing a
  pencilled panel gets the last step of a shortest way there. During a clash, that's followed by
  which fold clashes, and the whole clash is said again after the next press.
- **Pencil isn't work.** It places no page, lists no sheet, binds no book, changes no tick or cross,
  and isn't printed. **Ink them in** writes all of it, as one step to undo.

## Hints

Hint gives the first of these that applies.

1. A mistake.
2. That no folds from here will make the book.
3. With Pencil off, a blank that's one step from a printed or inked page, and why. The chosen panel
   comes first.
4. Two panels that must meet next.
5. With Pencil on and the folds done, that the pages only need inking in.

## On paper

- **Print the puzzle** is on every sheet, bound or not. It prints the sheet as it was dealt, and
  gives away nothing but the clues. Your work stays as it is.
- **The browser's own Print** gives the puzzle with your ink and hats, or the booklet once it's bound.
  A phone doesn't reliably say when its dialog has closed. So after Print the puzzle, it keeps to the
  puzzle as dealt until the page has the focus again, or you play on.
- **A printed puzzle has every rule that's needed to solve it.** The game's name and the sheet's are
  above the front. The aim and how to print and cut it are under the front, and the five rules are
  under the back. These words are black, at least 9 points, and outside the outline. Panels are at
  least 40 mm wide.
- **The booklet** has its three directions, which are on the screen too, and no heading or rules.
  They say to print, to fold, and then to trim the three edges other than the last fold before
  stapling or sewing between the two middle pages, which they name.
- **A puzzle or a booklet is two pages** on A4 and Letter, whatever the screen shows.

## Going back to a sheet

Every sheet keeps its own pages, hats and folds in the browser, and a bound one comes back bound.
Each size opens on the sheet that was last open in it, and all of a browser's tabs show the same one.

- **Enter a number** beside the sheet's name to open that sheet. Spaces round it and zeros before it
  are ignored. For anything else, the spellbook says which numbers there are. Once a sheet opens,
  the keys go to it.
- **Your sheets** lists those of this size that have work, in order, as begun or bound. A sheet has
  work if it has a page or a hat of yours, or isn't lying flat and face up.
- **Another sheet** opens the next number up that has no work. After 999999 comes 1.
- **Start over** clears the open sheet alone, and can be undone. A size keeps its star.
- **Undo and Redo** belong to each sheet, and last until the page is reloaded or another tab changes
  that sheet. Opening a sheet isn't a step to undo.

A tab that has fallen behind on a sheet drops the press that would change it, and shows the newer
work.

A browser gives a site about 5 MB, and a bound sextodecimo takes 2.6 KB. If that fills up, the page
says that it can't save, and play goes on.

- **Once there's room,** a tab's next step saves all of its work and its stars. So does opening a
  sheet or pressing a switch. A reload before that loses what wasn't saved.
- **What other tabs saved meanwhile stays.** If both changed the same sheet, the saved work wins, as
  it does in any tab that has fallen behind.
- **A tab that couldn't save doesn't follow the others.** It catches up at its next step, and stays
  on its own sheet.
- **If the room was made by wiping the save,** that step saves all that the tab has.

The first release saved one sheet of each size, under the key `loose-sheet`. That save is read until
there's one under `loose-sheets`, and is never written. So a tab that still runs the first release
can't spoil newer work, but what's done in it from then on isn't carried over.

## The rules that it keeps

A *correct book* is one whose stitched pairs of leaves lie one inside another, whose pages read
upright from 1 to the end, and whose matching seals face each other. Its *spine* is the edge where
the last fold lies, and all of the stitches are on it. That fold may go round only the outer leaves,
so it isn't always the middle of the book. Either outer panel can be the front cover. The *clues*
are a sheet's printed numbers, hats and seals. A *mistake* is a page or a hat that differs from the
answer, whether or not it goes red.

*Tucking* is sliding a flap between layers that are already folded, and the page uses the word for
nothing else. Folding in three like a letter isn't tucking, and How to play says so. Every fold goes
through every layer, so a tucked book doesn't count. That's a limit: about one in 30 duodecimos and
sextodecimos, such as duodecimo no. 34 and sextodecimo no. 7, have other answers if real paper is
tucked into itself. The table can't make those, and a hint calls them mistakes.

Three things are only tested, for all of the rules below:

- **The page itself.** The proofs stop at site/src/rules/. They don't cover the buttons, keys, Undo,
  words, drawings or the browser's storage, and don't show that dealing a sheet or giving a hint
  never panics.
- **That the table folds as paper does.** Which books the folds make is compared with a separate
  model of paper, for every sequence of moves in all five sizes. That leaves out turning over twice
  running, which the page treats as no turn at all. Which panels a fold presses together is tested
  too.
- **The search for folds,** which dealing and hints both use. The same model checks that it finds
  every book, and skips no fold that could lead to one.

| Rule | Proved | Only tested |
|-|-|-|
| Every page appears once. | No fold loses or doubles a leaf. In any book, each page is on exactly one panel and each panel has one page. The player's sheet never has a page twice. | |
| The two sides of a leaf are consecutive. | They are in any book, and so on any sheet that's accepted. The player can write two that aren't, and each one of theirs is then marked red. | |
| Any folds that make the correct book are accepted. | A sheet is accepted exactly when it matches a book that its folds make, and that book agrees with the clues. | |
| The printout matches the solved sheet. | The layout of each side has the sheet's page in each place, the same way up. Each page has the other page of its leaf behind it. | Drawing that layout, which is measured in Chromium in all five sizes, and keeping every word on its page. That the folding directions make the same book, whichever folds they came from. |
| The staple holds every leaf. | In any book that folds make, the two middle pages face each other, and every leaf is stitched to one on the far side of them. | That those stitches outlast the trim, on the model of paper, by every route to every book. That the directions name those pages and put the trim first, which is followed on that model for random sheets and routes. |
| The two printed sides lie back to back. | | Chromium prints each size, solved and not, to PDFs for A4 and Letter. Each has to be two pages, with the whole sheet on the paper, and outlines that are within 1 mm of each other once it's flipped. Each is drawn just the same from a phone's window that shows the notice about saving, the keys and the list of sheets. |
| Print the puzzle gives away nothing but the clues. | The sheet as dealt has just the clues, whatever has been written, and is never the booklet. Any other printing gets the booklet if the sheet is bound, and the player's own sheet if it isn't. | That the button asks for the sheet as dealt, opens the dialog once, and keeps to that sheet until the dialog closes. In all five sizes, the paper is the same from a new, a filled and a bound sheet. |
| The paper has every rule. | | The heading, the aim and the five rules are read back in all five sizes, and are outside the outline. In the PDFs, the words are black and at least 9 points, the panels are at least 40 mm wide, and no printed number is missing. |
| A click or a tap on a page of a book at rest turns that leaf, and no other. | | In Chromium, 390 and 1280 wide, every page of all five sizes is pressed at a random place, by mouse or finger. At 49 places on each page, the pointer meets that page's leaf and is a hand, and beside the book it meets none. |
| Leafing through a book changes no work, and nothing that's printed. | | The save is the same after each of those presses. Each size's PDFs are the same with the book open as with it shut. |
| A puzzle has one answer, from what the player can see. | The answer agrees with the clues, and no other book that the search finds does. No clue is hidden: the printed numbers, hats and seals tell them all. | That the answer can be folded, on 40 sheets of each size. Two sheets of each size are solved from what's on the screen. |
| A numbered sheet is the same for everyone, and never changes. | | 104 sheets of each size are compared with what the first release dealt, and one of its saves is opened. |
| Clues stay put. | Every sheet has all of its printed numbers and hats, whatever has been done to it. A new one has nothing else. | |
| Writing, turning and erasing do their job, and no more. | Each changes the chosen panel as asked, unless a clue forbids it or there's no such page. Ink that soaks through changes the panel behind to suit. No other panel changes, except that a page which is written leaves its old place. A turn never moves a page. | Which way up a page goes on a panel with no hat. Making typed digits into a page number. |
| Saved work comes back. | A sheet that's rebuilt from its saved pages and hats is the same on every panel. A first-release save is upgraded to the same open sheets, pages, hats, folds and stars, and no other work. | That the work reaches the browser's storage, even if the page closes in the middle of a number. Reading two real saves from the first release. |
| Once there's room, a step saves all of a tab's work, and spoils no other tab's. | When unsaved work is merged with the newest save, each sheet has the saved work if that has changed since the failure, and the tab's own if it hasn't. No star is lost or added, and the tab stays on its sheet. | That the merge is given the right saves, and is stored. Two tabs take random steps with and without room, and are compared with a plain model. That both tabs' switches and last open sheets are kept. |
| No sheet's work changes another's. | Opening a sheet changes no work. A step changes the save of its own sheet alone, and is dropped if the save has newer work there than the player saw. | That each press is checked against the newest save, and against what the player really saw. The browser has no lock, so two tabs that save within a few milliseconds can still lose a step. |
| Any sheet can be found again. | A number is accepted exactly when it's digits for 1 to 999999. Your sheets lists just those of its size that have saved work, in order. Another sheet picks the next number up that has none. | That a sheet has saved work just when it isn't clean, flat and face up. Which are listed as bound. The field and the menu, by keyboard and on a phone, and that neither is printed. |
| Pencil comes only from what can be seen, and is right while the player is. | If a book fits all that can be seen, every pencilled page is that book's, and nothing clashes. To fit, it has to agree with the clues and the inked pages, its stitched pages have to add up, and panels that have been pressed together have to face each other. | That the answer fits in that way while the folds can still make it, by every route to every book. That pencilled pages stand the right way up. |
| Pencil shows all that follows, and no page twice. | A pencilled page has a blank panel to itself, and is nowhere else in print, ink or pencil. With no clash and no red panel, no page that follows is left out. With a red panel, or a clash in the ink, nothing is pencilled. | Which fold clashes first, what stays pencilled then, and that each reason ends a shortest way, which are compared with a slow model. That pencil isn't work, and isn't printed. |
| Ink them in writes the pencil, and no more. | Each pencilled panel gets its page, and keeps any hat that it had. No other panel changes. | That a new hat is the right way up, that no fold changes, and that it's one step to undo. |
| Show me never acts on a hint that wasn't said. | | After random runs of digits, moves, pauses and hints, it's offered just when the spellbook is saying a hint. For every kind of hint, a double click does what a single one does. |
| Hints about pages are true. | A mistake is pointed out exactly when there is one, and on a panel that has it. A page hint comes only with Pencil off, and joins a blank panel to a filled one by a step that the player can see. The two meet in the answer, though for a step across a fold that's checked on every call. With Pencil off, no fold is asked for while there's such a step, and the chosen panel's comes first. Show me leaves no mistake on its panel, and spoils no page that's right, even when ink soaks through. | That there's always a hint until the book is bound, and that following them finishes it, with Pencil on or off. |
| Hints about folds are true. | They come only while the sheet has no mistake. "No folds from here will make me" is said only if none of the folds that the search tries will. | That it's said at every dead end. That a hinted fold leads to the book, and joins the two panels that it names, though another fold may do as well. Both are compared with the model of paper after every sequence of moves, on three puzzles of each size. |
| What's right isn't called wrong. | While the sheet has no mistake, two panels that get a tick face each other in the answer, and two that get a cross don't. A printed number is never marked red. If a shut sheet can be held so that it agrees with the clues, the folding table reads it that way. | That no part of a right answer goes red, and that wrong stitches, hats and seals do. That a wrongly shut sheet is held with its printed hats upright. |

Nothing has been printed on real paper, and the tests stand in for the print dialog. Chromium's
rounding puts the two sides up to 0.6 mm apart, and a printer that shifts one side will add to that.

A save holds a sheet's number and not its clues. So a change to `deal`, or to the order of
`all_books`, would put saved work on a different puzzle, and rules/puzzle.tests fails if one does.

## The code

- site/src/rules/ has the rules and their claims, with no state or views. Start with packet.stet,
  which folds, and then book.stet and verdict.stet. ties.stet has the steps that both pencil.stet
  and hints.stet take.
- site/src/ has the state. Every button and key that changes the game goes through commands.stet,
  and every save through saving.stet.
- site/src/views/ has the views, most with a style sheet beside them. How to play's rules are in
  lore.stet, and printout.stet has them in fewer words, so change both.
- site/test/printout.mjs checks the PDFs. It's a script because a page test has no sheets of paper.
- site/test/pointing.mjs checks that nothing covers a control or a page of the book. It's a script
  because a page test can't see the pointer's shape.

The page uses Stet's look, tabs, menus, tooltips, shortcuts, icons and undo. It leaves
extra/data_table, because the sheet is a drawing and the list of sheets is a menu to pick from, and
extra/zoomable, because the whole sheet fits a phone. It leaves the combobox, because the number
field takes any number, and not just one that's listed. It leaves toasts and dialogs, because the
spellbook does the talking, and Start over can be undone.
