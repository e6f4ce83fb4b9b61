# The Spellbook’s Loose Sheet

This is a puzzle game about how books are made. A book is printed on one big sheet, whose pages look
scrambled until it's folded and trimmed. Here a nervous spellbook has come unfolded and hidden its
page numbers. From a few numbers, upside-down hats and wax seals on facing pages, you fill in both
sides of its sheet and work out how it folds. Then you can read the book, or print it on one sheet
of paper and fold it for real.

It's a web page of HTML and SVG with no server, written in Stet. Stet's pages are experimental, and
this one has been tried only in Chromium.

## Run it, and make a first book

You need Stet, and Node 22.15 or later.

1. Run `stet run --watch` in this folder, and open http://127.0.0.1:8080. On a first visit, the page
   shows quarto no. 1. It has a 5 printed on front B, and moon seals on back B and back D.
2. Write the other seven pages. For each one, click its panel and then its number under the sheet.
   The bottom row's pages go in upside down, as they should.

   | Panel | Page | Why |
   |-|-|-|
   | back B | 6 | It's the other side of page 5. |
   | front A | 4 | It's stitched to page 5, and stitched pages add up to 9. |
   | back A | 3 | It's the other side of page 4. |
   | back D | 7 | It shares a seal with page 6, so they face each other. |
   | front D | 8 | It's the other side of page 7. |
   | front C | 1 | It's stitched to page 8. |
   | back C | 2 | It's the other side of page 1. |

3. At the folding table, press **Turn over**. Then press the arrow that shows the top row in gold,
   and then the one that shows the left column. The spellbook says "I’m me again!"
4. Press **Print the booklet**. The browser's print dialog opens on the two sides of your sheet,
   with directions for folding it.

## What is proved, and what is only tested

A *proved* rule has been checked by Stet's prover for every possible input. A rule that's *only
tested* has been tried on examples. This section is about the puzzle itself, and each later one ends
by saying the same of its own subject.

These are proved.

- **Every page appears once.** No fold loses or doubles a leaf. In any book, each page is on exactly
  one panel, and each panel has one page. Your sheet never has a page twice.
- **The two sides of a leaf are consecutive** in any book, and so on any sheet that's accepted. You
  can write two that aren't, and each one of yours is then marked red.
- **Any folds that make the correct book are accepted.** A sheet is accepted exactly when it matches
  a book that its folds make, and that book agrees with the clues.
- **A puzzle has one answer.** The answer agrees with the clues, and no other book that the search
  for folds finds does. No clue is hidden, since the printed numbers, hats and seals tell them all.

These are only tested. The first three apply to every subject in this file.

- **The page itself isn't proved.** The proofs stop at site/src/rules/, so they don't cover the
  buttons, keys, Undo, words, drawings or the browser's storage. Nor do they show that dealing a
  sheet or giving a hint never panics.
- **The table folds as paper does.** The books that folds make are compared with a separate model of
  paper, for every sequence of moves in all five sizes. That leaves out turning over twice running,
  which the page treats as no turn at all. Which panels a fold presses together is tested too.
- **The search for folds misses nothing.** Dealing and hints both use it. The same model checks that
  it finds every book, and skips no fold that could lead to one.
- **A puzzle can be solved.** The answer can be folded on 40 sheets of each size, and two sheets of
  each size are solved from what's on the screen.

These commands run the checks.

    stet prove           # proves the claims
    stet test            # runs the tests, some of which need Chromium
    stet test --scripts  # also runs the scripts in site/test/, with `chromium` from the PATH

## What counts as a book

A *correct book* is one whose stitched pairs of leaves lie one inside another, whose pages read
upright from 1 to the end, and whose matching seals face each other. Its *spine* is the edge where
the last fold lies, and all of the stitches are on it. That fold may go round only the outer leaves,
so it isn't always the middle of the book. Either outer panel can be the front cover. The *clues*
are a sheet's printed numbers, hats and seals. A *mistake* is a page or a hat that differs from the
answer, whether or not it goes red.

*Tucking* is sliding a flap between layers that are already folded, and the page uses the word for
nothing else. Folding in three like a letter isn't tucking, and How to play says so. Every fold goes
through every layer, so a tucked book doesn't count. That's a limit: about one in 30 duodecimos and
sextodecimos, such as duodecimo no. 34 and sextodecimo no. 7, have other answers if real paper is
tucked into itself. The table can't make those, and a hint calls them mistakes.

## Writing

Choose a panel, and then pick or type a number. A quarto opens on the panel that the spellbook
suggests. Turn stands a page on its head. A page that breaks a rule goes red, and the spellbook says
why. The rules are under the desk, in How to play. With Ink soaks through switched on, what you do
to a panel also reaches the other side of its leaf.

Each sheet has its own Undo and Redo, which last until the page is reloaded or another tab changes
that sheet. Start over clears the open sheet alone, and can be undone.

**It's proved** that:

- Every sheet has all of its printed numbers and hats, whatever has been done to it, and a new one
  has nothing else. A printed number is never marked red.
- Writing, turning and erasing each change the chosen panel as asked, unless a clue forbids it or
  there's no such page. Ink that soaks through changes the panel behind to suit.
- No other panel changes, except that a page which is written leaves its old place. A turn never
  moves a page.

**It's only tested** that typed digits make the right page number, and that a page on a panel with
no hat goes the same way up as a hat in its row, or upright if there's none. It's also only tested
that no part of a right answer goes red, and that wrong stitches, hats and seals do.

## Folding

Each arrow on the folding table folds one crease, and pictures the part that it lifts. To fold away
from you, turn the sheet over first. The table lists the panels that meet. Once your pages and your
folds make the correct book, the sheet is *bound*, and its size gets a star, which Start over leaves
in place.

**It's proved** that, while the sheet has no mistake, two panels that get a tick face each other in
the answer, and two that get a cross don't. If a shut sheet can be held so that it agrees with the
clues, the table reads it that way.

**It's only tested** that a wrongly shut sheet is held with its printed hats upright.

## The pencil

Switch Pencil on to see what your ink and your folds would mean. It's one switch for all sheets, is
off at first, and is remembered between visits. The P key switches it.

- **Each blank panel shows any page that follows** from a printed or inked one, by any number of
  steps. A step goes back to back, across the stitches, between matching seals, or between two
  panels that a fold on the table has pressed together. The page stands as the printed hats say its
  row does.
- **A clash** is when the steps give a panel two pages or a page two panels, have a cover face
  another page, or press a seal against anything but its twin. The pencil stops before the first
  fold that clashes. Turning over isn't counted as a fold.
- **The spellbook** speaks first of refusals, hints and red panels, and then of a clash. Choosing a
  pencilled panel gets the last step of a shortest way there. During a clash, that's followed by
  which fold clashes, and the whole clash is said again after the next press.
- **Pencil isn't work.** It places no page, lists no sheet, binds no book, changes no tick or cross,
  and isn't printed. Ink them in, or the I key, writes all of it as one step to undo.

**It's proved** that:

- If a book fits all that can be seen, every pencilled page is that book's, and nothing clashes. To
  fit, it has to agree with the clues and the inked pages, its stitched pages have to add up, and
  panels that have been pressed together have to face each other.
- A pencilled page has a blank panel to itself, and is nowhere else in print, ink or pencil.
- While a panel is red, or the ink clashes by itself, nothing is pencilled. With no clash and no red
  panel, no page that follows is left out.
- Ink them in gives each pencilled panel its page, keeps any hat that it had, and changes no other
  panel.

**It's only tested** that:

- The answer fits in that way while the folds can still make it, by every route to every book.
- The right fold is blamed for a clash, the right pages stay pencilled then, and each reason ends a
  shortest way. These are compared with a slow model.
- Pencilled pages and their new hats stand the right way up.
- Pencil isn't work, and inking it in is one step that changes no fold.

## Hints

Hint says the first of these that applies.

1. There's a mistake.
2. No folds from here will make the book.
3. With Pencil off, a blank is one step from a printed or inked page, and the hint says why. The
   chosen panel comes first.
4. Two panels must meet next, though another fold may do as well.
5. With Pencil on and the folds done, the pages only need inking in.

The same button then offers Show me, which acts on the hint, for just as long as the spellbook is
saying it. A double click on that button is one press, and so is a triple click.

**It's proved** that:

- A mistake is pointed out exactly when there is one, and on a panel that has it. So hints about
  folds come only while there's none.
- A page hint comes only with Pencil off, and joins a blank panel to a filled one by a step that you
  can see. The two meet in the answer, though for a step across a fold that's checked on every call.
- With Pencil off, no fold is asked for while there's such a step, and the chosen panel's is first.
- Show me leaves no mistake on its panel, and spoils no page that's right, even when ink soaks
  through.
- "No folds from here will make me" is said only if none of the folds that the search tries will.

**It's only tested** that:

- There's always a hint until the book is bound, and following them finishes it, with Pencil on or
  off.
- Every dead end is pointed out, and a hinted fold leads to the book and joins the two panels that
  it names. Both are compared with the model of paper after every sequence of moves, on three
  puzzles of each size.
- Show me is offered just when a hint is being said, after random runs of digits, moves, pauses and
  hints. A double click is tried on every kind of hint, and a triple click on one.

## Reading the book

Once the book is bound, click or tap its right-hand page to turn one leaf forward, and its left-hand
page to turn one back. The last leaf shuts it on its back cover, and either cover opens it. Each
page shows a pointing hand, and a click beside the book does nothing. Previous page and Next page
turn a leaf too, as do the left and right arrow keys while either has the focus. Leafing through
changes no work, and nothing that's printed. After a reload, the book is at its front cover.

One limit is that a click on a leaf that's still turning sends it back.

**Nothing here is proved, and the book is only tested at rest.** In Chromium, 390 and 1280 wide,
every page of all five sizes is pressed at a random place, by mouse or finger. Just that leaf has to
turn, and the save has to stay the same. The pointer is checked at 49 places on each page, and
beside the book. Each size's PDFs are the same with the book open as with it shut.

## Choosing a sheet

There are five sizes, from 8 pages to 32. Each deals sheets numbered from 1 to 999999, which are the
same for everyone and never change. The smallest can only be folded into eight different books, so
those soon repeat. Each size opens on the sheet that was last open in it. Opening a sheet isn't a
step to undo.

- **Enter a number** beside the sheet's name to open that sheet, and the keys then go to it. Spaces
  round the number and zeros before it are ignored. For anything else, the spellbook says which
  numbers there are.
- **Your sheets** lists those of this size that have work, in order, as begun or bound. A sheet has
  *work* if it has a page or a hat of yours, or isn't lying flat and face up.
- **Another sheet** opens the next number up that has no work. After 999999 comes 1.

**It's proved** that a number is accepted exactly when it's the digits of a sheet's number, and that
opening a sheet changes no work. It's also proved that Your sheets and Another sheet pick just the
numbers described, going by the work that's saved.

**It's only tested** that:

- A numbered sheet never changes. In each size, 104 are compared with what the first release dealt.
- A sheet has saved work just when it has work, and the right ones are listed as bound.
- The field and the list work by keyboard and on a phone, and neither is printed.

## Saving

Every sheet keeps its own pages, hats and folds in the browser, and a bound one comes back bound.
All of a browser's tabs show the same sheet. A tab that has fallen behind on a sheet drops the press
that would change it, and shows the newer work. The browser has no lock, so two tabs that save
within a few milliseconds can still lose a step.

A browser gives a site about 5 MB, and a bound sextodecimo takes 2.6 KB. If that fills up, the page
says that it can't save, and play goes on.

- **A tab that couldn't save doesn't follow the others.** It catches up at its next step.
- **Once there's room,** its next step saves all of its work and its stars. So does opening a sheet
  or pressing a switch. A reload before that loses what wasn't saved.
- **If the room was made by wiping the save,** that step saves all that the tab has.

The first release saved one sheet of each size, under the key `loose-sheet`. That save is read until
there's one under `loose-sheets`, and is never written. So a tab that still runs the first release
can't spoil newer work, but what's done in it from then on isn't carried over.

**It's proved** that:

- A sheet that's rebuilt from its saved pages and hats is the same on every panel.
- A step changes the save of its own sheet alone, and is dropped if the save has newer work there
  than you saw.
- When a tab catches up after a failed save, each sheet has the saved work if that has changed since
  the failure, and the tab's own if it hasn't. No star is lost or added, and the tab stays on its
  sheet.
- A first-release save is upgraded to the same open sheets, pages, hats, folds and stars, and no
  other work.

**It's only tested** that:

- The work reaches the browser's storage, even if the page closes in the middle of a number.
- Each press is checked against the newest save, and against what you really saw.
- A tab that catches up merges the right saves, stores the result, and keeps both tabs' switches and
  last open sheets. Two tabs take random steps with and without room, and are compared with a plain
  model.
- Two real saves from the first release open, on the same puzzles.

## Printing

Print on both sides of A4 or Letter, flipping on the long edge. A puzzle or a booklet is two pages
on either paper, whatever the screen shows. There are three ways to print.

- **Print the puzzle** gives any sheet, bound or not, as it was dealt, to hand to a friend. Your
  work stays as it is.
- **Print the booklet** gives a bound sheet's book.
- **The browser's own Print** gives the puzzle with your ink and hats, or the booklet once it's
  bound. A phone doesn't reliably say when its dialog has closed. So after Print the puzzle, it
  keeps to the puzzle as dealt until the page has the focus again, or you play on.

A printed puzzle has every rule that's needed to solve it. The game's name and the sheet's are above
the front. The aim and how to print and cut it are under the front, and the five rules are under the
back. These words are black, at least 9 points, and outside the outline. Panels are at least 40 mm
wide.

A booklet has three directions, which are on the screen too, and no heading or rules. They say to
print, to fold, and then to trim the three edges other than the last fold before stapling or sewing
between the two middle pages, which they name.

Nothing has been printed on real paper, and the tests stand in for the print dialog. Chromium's
rounding puts the two sides up to 0.6 mm apart, and a printer that shifts one side will add to that.

**It's proved** that:

- The booklet's layout matches the solved sheet. Each side has the sheet's page in each place, the
  same way up, and each page has the other page of its leaf behind it.
- The staple holds every leaf. In any book that folds make, the two middle pages face each other,
  and every leaf is stitched to one on the far side of them.
- The sheet as dealt has just the clues, whatever has been written, and is never the booklet. Any
  other printing gets the booklet if the sheet is bound, and your own sheet if it isn't.

**It's only tested** that:

- The layout is drawn rightly, with every word on its page. That's measured in Chromium in all five
  sizes.
- The folding directions make the same book, whichever folds they came from, and the stitches
  outlast the trim. Both are tried by every route to every book. The directions' own words are
  followed on the model of paper for random sheets and routes.
- Print the puzzle asks for the sheet as dealt, opens the dialog once, and keeps to that sheet until
  the dialog closes. In every size, its paper is the same from a new, a filled and a bound sheet.
- A puzzle's words and panels are as described above, in every size, and no printed number is
  missing.
- The two sides lie back to back. Chromium prints each size, solved and not, to PDFs for both
  papers. The whole sheet has to be on the paper, with outlines within 1 mm of each other once it's
  flipped. Each has to be drawn just the same from a phone's window that shows the notice about
  saving, the keys and the list of sheets.

## The code

- site/src/rules/ has the rules and their claims, with no state or views. Start with packet.stet,
  which folds, and then book.stet and verdict.stet. ties.stet has the steps that both pencil.stet
  and hints.stet take, and shelf.stet has what's saved.
- site/src/ has the state. Every button and key that changes the game or prints it goes through
  commands.stet, and every save through saving.stet.
- site/src/views/ has the views, most with a style sheet beside them. How to play's rules are in
  lore.stet, and printout.stet has them in fewer words, so change both.
- A file's tests are beside it, under the same name. Four subjects span several files, and have
  their own in site/src/: pencilling, old_saves, failed_saves and falling_behind. The page tests'
  helpers are in player.tests, and the rules' are in rules/examples.tests.
- site/test/ has scripts for what a page test can't do. printout.mjs checks the PDFs, dialog.mjs
  counts print dialogs, pointing.mjs checks that nothing covers a control or a page of the book, and
  triple_click.mjs tries the Hint button.

A save holds a sheet's number and not its clues. So a change to `deal`, or to the order of
`all_books`, would put saved work on a different puzzle, and rules/puzzle.tests fails if one does.

To publish the page, run `stet release`, which writes the site to site/dist.

The page uses Stet's look, tabs, menus, tooltips, shortcuts, icons and undo. It leaves
extra/data_table, because the sheet is a drawing and the list of sheets is a menu to pick from, and
extra/zoomable, because the whole sheet fits a phone. It leaves the combobox, because the number
field takes any number, and not just one that's listed. It leaves toasts and dialogs, because the
spellbook does the talking, and Start over can be undone.
