# Reading Family Trees of Species

This web page teaches students to read evolutionary trees. Many assume that species which are
printed side by side are closest relatives. The page asks them questions, works out which shortcut
they're taking, and redraws the tree until that shortcut gives the wrong answer.

## Taking a drill

Run `stet run --watch` in this folder, which needs Node 22.15 or later, and open
http://127.0.0.1:8080. Press **Start the drill**. Each question shows a tree of invented lemurs, and
asks which pair is more closely related, which species make up a complete branch, or whether two
drawings agree. Answer it, read the explanation, and press **Next**. Your results come after about a
dozen questions, and a reload doesn't lose your place. In the **Playground** you can redraw a tree
freely, and press lemurs to see where their lines meet.

To use real species, open **Your tree**, paste this into the box, and press **Use this tree**:

    (((Lemur,Varecia),(Indri,Avahi)),Daubentonia);

The page says "New drills and the playground use your tree, which has 5 species and 0 unresolved
forks", and lists Avahi, Daubentonia, Indri, Lemur and Varecia. That way of writing a tree is called
Newick, and each pair of brackets holds the descendants of one ancestor.

## The words used here

- A **tip** is the end of a line, where a species is printed. A **fork** is an ancestor, where lines
  part, and the **root** is the oldest. A **complete branch** is a fork and all its descendants.
- A fork with three or more branches is **unresolved**, since it doesn't say which split off first.
- To **spin** a fork is to put its branches in another order. To **restyle** a tree is to change its
  lines or its direction, to draw it to scale, or to draw in extinct side branches.
- Two relatives **tie** if a species meets both of them at the same fork.
- A **false method** is a shortcut. The page knows three: reading along the tips, counting forks and
  measuring the branches. An answer **supports** a method if it's wrong, the method gives that same
  answer, and neither of the others does. A question that the method gets wrong is a **chance** to
  support it, and a right answer to one is a **dodge**.
- The page is on the **trail** of a method while it suspects it. Once it has told the student, the
  method is **named**, and is a **habit** until it's broken.
- The **lab's tree** is one that was pasted, and it's **in use** while new drills draw on it.

## The rules

Comments in the code cite these by number.

1. **Spinning or restyling a tree never changes which species share each ancestor.**
2. **Closeness is judged by the most recent common ancestor, and a tie is a tie.** The two pairs in
   a question always have a species in common, since a tree with no dates can't rank other pairs.
3. **A false method is named exactly when the answers first earn it,** and until then its name is
   nowhere on the page. That takes four supporting answers. They must also be at least three in four
   of its chances, and at least three in four of the mistakes that no named method explains. An
   answer that supports a named method isn't a chance for another, so one name can complete the case
   for a second. Each gets its own screen in turn, before the next question or the results, and is
   never withdrawn.
4. **A drill ends after 18 questions, or from the twelfth on as soon as no habit lasts and no trail
   is open.** Three dodges in a row break a habit, and only a supporting answer brings it back. A
   trail is open while a method that isn't named has a supporting answer, and those are at least
   half of its chances. If one is open at 18, the results say that some answers may point to a
   shortcut, without naming it, and never that the student saw through it.
5. **A saved answer is only ever marked against its own question, and no press overwrites a change
   that its tab has missed, or discards the tree in use without asking.** So a drill from an earlier
   edition of the rules doesn't open, and the welcome screen says that it must be started again. If
   a press would save, and its browser tab has missed another's change to the drill or the tree, the
   tab catches up and drops that one press. A yes to "Start over?", or to forgetting the tree, is
   dropped if another tab changed that drill or tree while the question was open.
6. **However species are left out, spun or restyled, any three are related exactly as in the lab's
   tree.** The only exception is the second of two drawings, B, when it disagrees with the first, A.
   Its explanation says that it was made up.
7. **A drill keeps the tree that it began with,** whatever is pasted or removed afterwards.
8. **An unresolved fork is one fork.** A complete branch takes all of its branches, and spins reach
   every order of them. Three species on three of its branches are a tie. If the lab's tree has such
   a fork, every drill on it asks such a tie as its first tie, by question 10.
9. **Two drawings in a question have the same complete branches, or contradict each other.** One is
   never just a more resolved version of the other.
10. **The order that the playground's "A to Z" gives doesn't depend on how the tree was spun or
    styled,** so a second press moves nothing. It's alphabetical whenever any spins could make it
    so, and the page never says that it is when it isn't.
11. **The species that "Your tree" lists are exactly those that new drills draw from.**

### Questions and results

- A drill draws a tree for each set of four questions, and spins and restyles it between them. No
  three species are compared twice within a set, though on a small lab tree a later set may do so.
- An answer is recorded once, and only while its question is open. An open question can't be spun.
- When a method is named, a demonstration has the student redraw a tree until the method goes wrong,
  and the next questions are aimed at it. No spin can change a count of forks or a length, so those
  two methods are upset by drawing in extinct branches, or by drawing to scale.
- Extinct branches are never asked about, and only reading along the tips is taken to have an answer
  to a question about a complete branch. When a question about relatives catches out measuring, the
  two lengths differ by at least two units.
- When two drawings agree and B has extinct branches or is drawn to scale, the explanation says why
  that changes nothing.
- The results give the score on ties, if the drill asked any. Those count among the closer pairs
  too. A habit's tally counts every question that could catch it out, whatever was answered.

### Drawings

- A spin turns a fork of two over, with its whole branch. Each press on an unresolved fork puts its
  branches in another order.
- A length is measured from the root toward the tips. The gauge, which sets a method's answer beside
  the right one, says that sideways distance doesn't count. The demonstration of measuring marks
  only what does, with a straight bar from each lemur back to the level of the ancestor. The
  playground paints the way to the ancestors, and not what a gauge measures.
- With square lines, an unresolved fork's branches leave from one crossbar. That's as thick as a
  fork's dot from end to end, and all of it takes the color of the fork's letter. The caption then
  says "A whole crossbar is one ancestor", even if only one of two drawings has one. So does the
  explanation of any tie whose species meet on such a crossbar, and the results' advice if the
  drill's own tree has an unresolved fork.
- On the lab's tree, portraits, lengths and extinct branches are made up, and the captions say so. A
  name that has a comma is put in quotes when it's listed with others.

### Your tree

- A tree has 5 to 200 species, with names of up to 30 characters, and a complete branch of three or
  more besides the whole. The outermost brackets are the root, and a fork with one branch is passed
  over.
- In a bare name, which is one without quotes, a run of white space or underscores is one space, and
  none is kept at the ends. It can't have a quote inside it. A name in single quotes is taken as
  written, with `''` for a quote. Two names are the same if they differ only in their spacing, or in
  how an accent is encoded. Capitals count.
- Branch lengths, labels on forks, [comments] and white space between parts are ignored. A length
  has to be a number, comments can be nested, and the final semicolon is optional.
- Malformed text, text after the tree, a nameless tip, a repeated name and a tree outside those
  limits are refused. A refusal says what's wrong and where, and changes neither the pasted text nor
  the tree in use.
- A tree stays in use over a reload, until it's replaced or the user goes back to invented lemurs.
  Only its names and its branches, in their order, are kept, and that's what the box then shows.
- The question before a tree is forgotten says how many species it has, and Cancel or Escape changes
  nothing. It isn't asked if no tree is in use, if the text is refused, or if the text gives the
  same names and branches in the same order. So it is asked about a spun copy.
- The list of species is in the order that "A to Z" gives names. When a text is accepted, a notice
  names any ignored labels on forks that begin with a letter. It goes with a reload, with the next
  accepted text, or with the tree.
- Each of a drill's trees shows 5, 6 or 7 of the species, or all if there are fewer, chosen afresh.
  They include a complete branch of three or more besides the whole, and an unresolved fork until
  rule 8's tie has been asked.

### The playground

- It starts with up to seven of the lab's species, and any three to seven can be chosen. While fewer
  or more are chosen, it keeps its last drawing, and says how many to add or take away.
- "Species to show" ignores capitals, accents and spacing. A name that's typed in full comes first,
  so that Enter adds it, and if several are, one with the same capitals and accents leads. A species
  that's already chosen isn't offered.
- "A to Z" puts each fork's branches in the order of their alphabetically first names. The row runs
  from top to bottom when the tree points left or right, and otherwise from left to right. The style
  and the pressed lemurs stay, and the order counts as one that's been seen. It never splits a
  branch, so on most trees the row can't be wholly alphabetical.
- It compares names a character at a time, in Unicode's order, without their capitals, accents or
  extra spaces. So a name comes before any longer one that begins with it, a space or a hyphen comes
  before a digit, a digit before a letter, and 10 before 2. Names that are then alike are compared
  as they're written, which puts Lemur before lemur, and lemur before lémur.
- Its message says whether anything moved. If the tips can't go from A to Z, it names a species that
  would split a branch. It goes when the drawing changes, and so stays when a lemur is pressed, or
  lines, a direction or "Plain" that's on already. "Fossils" and "Lengths" make up new ones at each
  press, so they clear it even when they're on.

## What's proved, and what's only tested

The proofs cover the rules' logic, for every tree and any answers. That a press reaches the right
rule, and that the screen draws and says what the rule gave, is only tested.

| Rule | Proved | Only tested |
|-|-|-|
| 1 | No spin or style changes the history or a right answer. A redrawn question keeps the last one's history. | That the lines show that history. |
| 2 | Each question is about different species on its tree, and is marked by their ancestors. So is a demonstration. | The explanations. |
| 3 | When a method is named, and that it then gets its screen. A right answer never supports one. | What each method would answer, and that no other screen gives its name away. |
| 4 | When a drill ends, and what breaks a habit or brings it back. | Which questions catch a method out, and what the results say. |
| 5 | No press saves unless it has checked for missed changes and found none, or discards the tree in use without a yes. | That the check notices them, what a yes is for, and that a save comes back with the same questions. |
| 6 | Every drawing but such a B relates its species as the tree that was read does. | Reading the Newick text. |
| 7 | Answering or moving on never changes a drill's tree. | That it outlasts a reload, or another tree. |
| 8 | Rules 1 and 2 hold for any fork, and every finished drill that owes the tie has asked it. | That it's the first tie, and that spins reach every order. |
| 9 | Two drawings have the same species, and agree or contradict each other. That's because each pair is checked as it's made, and made again if it fails. | |
| 10 | Earlier spins make no difference, and the order is alphabetical if it can be. If not, the species that's blamed would split a branch. The history, style and pressed lemurs stay. | How names are compared, and the message's words. |
| 11 | The list has each species on the tree once, and no other, in order. | That new drills can draw on all of them. |

It's also proved that an answer is recorded once, and that no three species are compared twice in a
set. Rule 5's proofs rest on Stet's model of a page, which is experimental. Some things are checked
on every call instead: that no species is on a tree twice, that a tree has three to ask about, that
a pressed lemur is on its tree, and that a demonstration's method is right until the last move, and
then wrong.

Everything else is only tested, including that a next question or a demonstration is always found.
Page tests rebuild each tree from the coordinates of its lines, with none of the page's code, and
take whole drills from that. Simulated students try each method, and each method gets a
demonstration on all 1,103 shapes of tree that a drill can draw. Chromium checks that names are
whole and that screens fit a phone. No other browser, and no screen reader, has been tried.

## Limits

- **A slip that leaves good Newick isn't refused,** since the text can't settle what was meant, so
  check the list of species. With a comma missing, `(A,B) C` has C as a fork's label, and `A B` is
  one name. Decimal commas, as in `A:0,5`, add a species called 5. Double quotes don't quote, so
  `"B, b"` is two species. A lost name that doesn't begin with a letter is only missing from the
  list, and a bracket in the wrong place doesn't show there at all.
- An unrooted tree is drilled as if its outermost brackets were the root.
- Invisible characters in a name aren't ignored. A zero-width space splits a bare name, and a soft
  hyphen lets a lookalike in twice.
- A long name takes up to three lines, and runs up or down the page when the tree does. A word of
  more than about 18 letters is broken across lines. Room for a name is estimated for a wide serif
  font, and not measured, so a few very wide symbols could overrun it.
- A species usually keeps its portrait from one tree to the next, but there are only ten of them.
- The playground's tree and choice of species aren't saved, and nor is a branch that's picked but
  not yet checked.
- A tab whose last save failed, as when storage is full, goes on with what it couldn't save. It
  doesn't overwrite what another tab saves meanwhile, but only catches up once it's reloaded.
- A student who keeps counting forks isn't shown two drawings that disagree.
- The kinds of question are judged together. Someone who reads along the tips only for complete
  branches has nothing named, since their right answers to the other kinds outweigh it.

The figures below are from simulated students, on invented lemurs. On three lab trees that were
tried, those for guessers and for missed habits were within five of these.

- Four answers are evidence and not certainty. Of 400 students who guess every answer, 38 have a
  method named, and so do 51 of 400 who always press the first button.
- A real habit can be missed. Of 200 who keep to a method but guess one question in five, it's named
  for 193 who read along the tips, 193 who count forks and 183 who measure. None has another named.
- Questions are aimed at one habit at a time, so a second one can go unnamed while the first lasts.
  Of 200 who give up measuring once it's named, both are named for 29 who turn to the tips and 61
  who turn to forks. For the other four switches it's 195 or more.

## Working on the code

The page is written in Stet, whose pages are experimental. `stet prove` checks the proofs, `stet
test` runs the tests, a few of which need Chromium, and `stet release` writes the site to site/dist.

| In site/src | What it has |
|-|-|
| rules/ | Trees, Newick, the spelling of names, kinship, A to Z, the false methods, the evidence and the choice of questions, with the claims |
| picture/ | Where each line, portrait and name goes, and how one drawing melts into another |
| explanation.stet, habits.stet, refusals.stet, words.stet | What the page says |
| session.stet | The saved drill and the tree in use, with all the tests of saving in session.tests |
| views/ | The screens, with their tests filed by subject |
| reading.tests, playing.tests, exploring.tests, saves.tests | Helpers with which page tests read a picture, take a drill, use the playground and write a save |

A saved drill is only a seed, any lab tree and the student's steps, so rules/drill.tests pins every
question of 300 drills. If that fails, old saves would be replayed against other questions, and
session.stet needs a new edition. Drills on a lab's tree have an edition of their own.

The page uses Stet's look, icons, tabs, dialog and MultiSelect. It leaves extra/tree_view, which
draws an indented outline and not branches that spin, and extra/data_table, since nothing here is a
table. It also leaves tooltips and shortcuts: every hint is written out so that it shows on a phone,
and a question has only a few controls to Tab through. The box for Newick is a plain text area and
not extra/code_view's CodeField, which doesn't wrap, since a tree is usually one very long line. The
message about "A to Z" isn't a toast, since it belongs by the buttons and lasts as long as the
drawing does. Nor is the notice about ignored labels, which has to stay while the text is mended.
