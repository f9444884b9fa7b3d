# Reading Family Trees of Species

A drill on evolutionary trees, for students who take species that are printed side by side to be
closest relatives. It draws invented lemurs, or species from the lab's own tree, and asks which pair
is closer, which tips make a complete branch, and whether two drawings agree. Between questions it
spins and restyles the same tree.

The page compares each answer with three false methods: reading along the tips, counting forks and
measuring the branches. When the answers point to one, it names it, has the student redraw a tree
until the method goes wrong, and aims the next questions at it until it's been dodged three times
in a row. After that, only an answer that supports the method brings the habit back. A drill is 12
questions, or up to 18 while a habit lasts or the page is on the trail of one, and is kept over a
reload. In the **Playground** you can spin and restyle a tree freely, and press lemurs to see where
they meet.

    stet run --watch    # serves it at http://127.0.0.1:8080, and needs Node 22.15 or later
    stet prove
    stet test           # a few of the tests need Chromium
    stet release        # writes the site to site/dist

It's written in Stet, whose pages are experimental. It has only been tried in Chromium.

## The rules

1. **Spinning or restyling a tree never changes which species share each ancestor.**
2. **Closeness is judged by the most recent common ancestor, and a tie is a tie.** The two pairs in
   a question always have a species in common, since a tree with no dates can't rank other pairs.
3. **A false method is named exactly when the answers first earn it,** and until then its name is
   nowhere on the page. An answer supports a method if it's wrong, the method gives that same
   answer, and neither of the others does. Naming takes four such answers. They must also be at
   least three in four of the chances to give one, and at least three in four of the mistakes that
   no named method explains. An answer that supports a named method isn't a chance for another,
   though the results' tally counts every question that could catch a method out. So one name can
   complete the case for a second, and each then gets its screen in turn.
4. **A drill ends after 18 questions, or from the twelfth on as soon as no named habit lasts and no
   trail is open.** A trail is open while a method that isn't named has a supporting answer, and
   those are at least half of its chances. If one is open at 18, the results say that some answers
   may point to a shortcut, without naming it, and never that the student saw through it.
5. **Saved answers are never marked against other questions than those that they were given to.** A
   drill from an earlier edition of the rules doesn't open, and the welcome screen says that it must
   be started again. A tab that has missed another's changes, to the drill or to the tree, catches
   up and drops that one press. That goes for every press that would save either. A yes to "Start
   over?" is dropped too, if another tab has changed the drill while the question was open.
6. **However species are left out, spun or restyled, any three are related exactly as in the pasted
   tree.** The only exception is a drawing B that disagrees, and its explanation says that it was
   made up.
7. **A drill keeps the tree that it began with,** whatever is pasted or removed afterwards.
8. **A fork with three or more branches is one fork.** A complete branch takes all of them, and
   spins reach every order of them. Three species on three of its branches are a tie. If the pasted
   tree has such a fork, every drill on it asks about at least one such tie.
9. **Two drawings in a question have the same complete branches, or contradict each other.** One is
   never just a more resolved version of the other.
10. **The order that "A to Z" gives doesn't depend on how the tree was spun or styled,** so a second
    press moves nothing. It's alphabetical whenever any spins could make it so, and the page never
    says that it is when it isn't.
11. **No press overwrites a change that its tab has missed, or discards the tree in use without
    asking.**
12. **The species that "Your tree" lists are exactly those that new drills draw from.**

No spin can change a count of forks or a length. Those two methods are upset by changes of style:
drawing in extinct side branches, or drawing the branches to scale. Extinct branches are never asked
about. Only reading along the tips is taken to have an answer to a question about a complete branch.

A length is measured from the root toward the tips. Every gauge of lengths says that sideways
distance doesn't count, and the demonstration of measuring marks only what does, with a straight bar
from each lemur back to the level of the ancestor. The playground paints the way to the ancestors,
and not what a gauge measures. When two drawings agree and B has extinct branches or is drawn to
scale, the explanation says why that changes nothing.

With square lines, an unresolved fork's crossbar is drawn as thick as a fork's dot from end to end,
and all of it takes the color of the fork's letter. The caption then says "A whole crossbar is one
ancestor", even if only one of two drawings has one. So does the explanation of any tie whose
species meet on such a crossbar, and the results' advice if the drill's own tree has an unresolved
fork.

The results give the score on ties, if the drill asked any. Those count among the closer pairs too.

## Your tree

The tab **Your tree** takes a tree in Newick. It's kept over a reload, and supplies new drills and
the playground until it's replaced, or the user goes back to invented lemurs.

- The outermost brackets are the root, and a fork with one branch is passed over.
- A bare name may have spaces inside it, and an underscore stands for one. A name in single quotes
  is taken as written, with `''` for a quote.
- Branch lengths, labels on forks, [comments] and white space between parts are ignored, and the
  final semicolon is optional.
- Malformed text, text after the tree, a nameless tip and a repeated name are refused, and so is a
  tree that's outside the limits below. A refusal says what's wrong and where, and changes neither
  the pasted text nor the tree in use.
- The page asks before the tree in use is removed or replaced, and says how many species it has.
  Cancel or Escape changes nothing, and nor does a yes if another tab has changed the tree
  meanwhile. It doesn't ask if no tree is in use, if the text is refused, or if it gives that tree.
- While a tree is in use, the tab lists all its species, in the order that "A to Z" gives names.
  When a text is accepted, it also names any ignored labels on forks that begin with a letter. That
  notice goes with a reload, with the next accepted text, or with the tree.
- Each of a drill's trees shows 5, 6 or 7 of the species, or all if there are fewer, chosen afresh.
  The playground starts with up to seven, and any three to seven can be chosen.
- "Species to show" ignores capitals, accents and spacing, as "A to Z" does. A name that's typed in
  full comes first, so that Enter adds it, and if several are, one with the same capitals and
  accents leads. A species that's already chosen isn't offered.
- Portraits, lengths and extinct branches are made up, and the captions say so.

The ticket left these open, and they were decided this way:

- Two names are the same if they'd look the same: if they differ only in their spacing, or in how an
  accent is encoded. Capitals count.
- In a bare name, a run of white space or underscores is one space, and none is kept at the ends. A
  bare name can't have a quote in it. A length has to be a number, and comments can be nested.
- Only the branching and the names are kept, so after a reload the box shows the tree without its
  lengths or comments.
- A text gives the tree in use if it has the same names and branches in the same order, whatever its
  lengths, labels or comments. The order is saved too, so the page asks about a spun copy.
- Each press on an unresolved fork puts its branches in another order, and pressing on goes through
  every order. A fork of two turns its whole branch over, as on an invented tree.
- A drill's first tie is at an unresolved fork, if the tree has one, and it comes by question 10.
  Until then, the species are chosen so as to show such a fork. They always include a complete
  branch of three or more besides the whole.
- While fewer than three or more than seven species are chosen, the playground keeps its last
  drawing, and says how many to add or take away.
- A name that has a comma is put in quotes when it's listed with others.

## A to Z

The playground's **A to Z** puts each fork's branches in the order of their alphabetically first
names. The row runs from top to bottom when the tree points left or right, and otherwise from left
to right. The style and the pressed lemurs stay, and the order counts as one that's been seen. It
never splits a branch, so on most trees the row can't be wholly alphabetical.

- Names are compared a character at a time, in Unicode's order, without their capitals, accents or
  extra spaces. So a name comes before any longer one that begins with it, a space or a hyphen comes
  before a digit, a digit before a letter, and 10 before 2. Names that are then alike are compared
  as they're written, which puts Lemur before lemur, and lemur before lémur.
- A message says whether anything moved. If the tips can't go from A to Z, it names a species that
  would split a branch. It goes when the drawing changes, and so stays when a lemur is pressed, or
  lines, a direction or "Plain" that's on already. "Fossils" and "Lengths" make up new ones at each
  press, so they clear it even when they're on.

## Limits

A pasted tree has 5 to 200 species, with names of up to 30 characters. It needs a complete branch of
three or more besides the whole.

- **A slip that leaves good Newick isn't refused,** since the text can't settle what was meant, so
  check the list of species. With a comma missing, `(A,B) C` has C as a fork's label, and `A B` is
  one name. Decimal commas, as in `A:0,5`, add a species called 5. Double quotes don't quote, so
  `"B, b"` is two species. A lost name that doesn't begin with a letter is only missing from the
  list, and a bracket in the wrong place doesn't show there at all.
- A long name takes up to three lines, and runs up or down the page when the tree does. A word of
  more than about 18 letters is broken across lines. Room for a name is estimated for a wide serif
  font, and not measured, so a few very wide symbols could overrun it.
- A species usually keeps its portrait from one tree to the next, but there are only ten of them.
- The playground's choice of species isn't saved.
- A tab whose last save failed, as when storage is full, goes on with what it couldn't save. It
  doesn't overwrite what another tab saves meanwhile, but only catches up once it's reloaded.

The figures below are from simulated students, on invented lemurs. On three lab trees that were
tried, those for guessers and for missed habits were within five of these.

- Four answers are evidence and not certainty. Of 400 students who guess every answer, 38 have a
  method named, and so do 51 of 400 who always press the first button.
- A real habit can be missed. Of 200 who keep to a method but guess one question in five, it's named
  for 193 who read along the tips, 193 who count forks and 183 who measure. None has another named.
- Questions are aimed at one habit at a time, so a second one can go unnamed while the first lasts.
  Of 200 who give up measuring once it's named, both are named for 29 who turn to the tips and 61
  who turn to forks. For the other four switches it's 195 or more.
- The kinds of question are judged together. Someone who reads along the tips only for complete
  branches has nothing named, since their right answers to the other kinds outweigh it.
- A branch that's picked but not yet checked isn't saved, and nor is the playground's tree.

## What's proved

The proofs cover the rules and when the page may save, and not what the screens show. It's only
tested that a press reaches the right rule, that the page draws and says what the rule gave, and
that a drill is saved and comes back with the same tree and answers. Nor is it proved that a next
question or a demonstration is always found.

**Rule 1**

- After any spins and changes of style, a tree has the same species and the same ones descend from
  each ancestor. The closer relative and the smallest complete branch are the same as before, and
  the two drawings are judged to agree. That covers the playground and the demonstrations too.
- A question on a redrawn tree has the same history as the question before it. Where there are two
  drawings, that's true of A, and B has the same species.

**Rule 2**

- A relative is judged closer exactly when it shares an ancestor with the subject that the other
  relative doesn't. Otherwise it's a tie, and the order of the choices makes no difference.
- The right branch has exactly the descendants of the pair's most recent common ancestor. Two trees
  are judged to agree exactly when they have the same species and group every three alike.
- The species that are asked about are different, and are on the tree, in every question of a drill,
  in a demonstration and in the playground. So every answer in a drill is marked right exactly when
  it's the answer above, and the relative that a demonstration calls closer really is.

**Rule 3**

- A method is named at the first answer after which all three conditions are met: four supporting
  answers, three in four of the chances, and three in four of the unexplained mistakes. It's never
  named otherwise, or twice. What each false method would answer is only tested.
- A right answer never supports a method, so nobody with fewer than four mistakes has one named.
  Nor is one named while the student has dodged it more than once for every three times that they've
  followed it.
- A named method gets its own screen before the next question or the results. The drill holds its
  name back until that screen, and never withdraws it. That no other screen gives the name away is
  only tested.

**Rule 4**

- A drill ends after 18 questions, or from the twelfth on as soon as every named habit is broken and
  no trail is open. What the results then say is only tested.

**Rule 6**

- Leaving species out of the lab's tree keeps just the others, and relates any three of them as
  before. With rule 1, that covers the playground and the demonstrations. Reading the pasted text
  into that tree is only tested.
- Every question on the lab's tree has only the lab's species, related as they are in that tree. The
  one exception is a drawing B that disagrees with A.

**Rule 7**

- Answering or moving on never changes a drill's tree. That it also outlasts a reload, or the
  pasting of another tree, is only tested.

**Rule 8**

- Rules 1 and 2 hold for forks with any number of branches.
- If the lab's tree has an unresolved fork, every finished drill on it has asked about three species
  on three branches of one fork. That spins reach every order is only tested.

**Rule 9**

- No drill asks about two drawings unless they agree or contradict each other. That's because each
  pair is checked as it's made, and made again if it fails.

**Rule 10**

- "A to Z" keeps the history, the style and the pressed lemurs. It prints any two species in the
  same order, however the tree was spun or styled before.
- It puts the tips in alphabetical order whenever any spins could, and reports them as in order only
  while they are. Otherwise, the species that it blames really would split a branch.
- How names are compared, without their capitals, accents or extra spaces, is only tested. So are
  the message's words.

**Rule 11**

These two rest on Stet's model of a page, which is experimental.

- No press saves a drill or a tree unless it has first checked for changes that its tab has missed,
  and found none. That the check notices them, and that the tab then catches up, is only tested.
- No press removes or replaces the tree in use unless it has asked a question and been told yes.
  What the question says, and that a yes is only for the tree that it was about, is only tested.

**Rule 12**

- The list has every species on the tree, once, and no other, in the order that "A to Z" gives
  names. That the tab shows this list, and that new drills can draw on all of it, is only tested.

**The drill**

- An answer is recorded once, and only while its question is open.
- A drill draws a tree for each set of four questions, and no three species are compared twice
  within a set. On a small lab tree, a later set can have the same species and compare them again.
- A habit is broken by three right answers in a row to questions that would catch it out, and by
  nothing less. It then stays broken until an answer supports it. Which questions those are depends
  on what each method would answer, which is only tested.

**Checked on every call**

- No species is on a tree twice, and a tree has three species to ask about.
- A lemur that's pressed in the playground is on its tree.
- A demonstration's method is right until the last move, and then wrong.

## What's only tested

- **The pictures.** Page tests rebuild each tree from the coordinates of its lines, with none of the
  page's code, and take whole drills from that: by ancestors, and by each false method. They check
  that "the same tree, redrawn" has the same branches in a new order, and that an open question
  can't be spun. Generated layouts are checked for crossed lines and overlapping portraits, and fans
  for room. The marks for a length are measured against the gauge in all 15 styles.
- **That lines only meet at what's drawn as their ancestor,** a dot or a crossbar, and that a
  caption speaks of crossbars just when there is one. That's read from random trees in every style,
  and from every screen of five drills.
- **What each false method answers,** and that the page shows a name only once it's been earned.
  That includes the playground, and a student with two habits.
- **That the traps are found.** Each method gets a demonstration on all 1,103 shapes of tree that a
  drill can draw, and simulated students who keep to a method have that one named and no other, on
  generated lab trees too. When a question about relatives catches out measuring, the two lengths
  differ by at least two units.
- **Reading Newick,** with each refusal and its place, and that a tree reads back from its save.
- **That ignored labels are named.** Each comma of random trees is dropped in turn, and the text has
  to be refused, or have every name on the screen.
- **What "Species to show" offers,** and in what order, for generated names in any spelling.
- **That "A to Z" reads the right way in each direction,** glides, counts as an order seen and
  leaves the drill alone, and when its message goes. The message is a status region, but no screen
  reader was tried. The order is also compared with every spin of every shape of five species.
- **How many species are drawn,** that they differ from tree to tree, and that their portraits do.
- **That names are whole and overlap nothing.** That's checked on generated layouts, and in Chromium
  at 390 and 1280 wide, in every direction.
- **The words, figures and highlights on the screen,** including the explanations and the gauge's
  ties, a second tab, fitting a phone, and that a double click on a drill's button counts as one.
- **Rule 5.** A save is a seed and the answers, so a test pins every question of 240 drills. If it
  fails, old saves would be replayed against other questions, and session.stet needs a new edition.
  Another pins 60 drills on lab trees, which have an edition of their own so that a page from before
  them won't replay one. Page tests open saves from other editions, and press every button that
  saves, on every screen, in a tab that has fallen behind.

## The code

| In site/src | What it has |
|-|-|
| rules/ | Trees, Newick, kinship, A to Z, the search for a name, the false methods, the evidence and the choice of questions, with the claims |
| picture/ | Where each line, portrait and name goes, and how one drawing melts into another |
| explanation.stet, habits.stet, refusals.stet, words.stet | What the page says |
| session.stet | The saved drill, which is a seed, any lab tree and the student's steps, and the tree in use |
| views/ | The screens |

It uses Stet's look, icons, tabs, dialog and MultiSelect. It leaves extra/tree_view, which draws an
indented outline and not branches that spin, and extra/data_table, since nothing here is a table. It
also leaves tooltips and shortcuts: every hint is written out so that it shows on a phone, and a
question has only a few controls to Tab through. The box for Newick is a plain text area and not
extra/code_view's CodeField, which doesn't wrap, since a tree is usually one very long line. The
message about "A to Z" isn't a toast, since it belongs by the buttons and lasts as long as the
drawing does. Nor is the notice about ignored labels, which has to stay while the text is mended.
