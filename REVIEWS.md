# Reviews

## 2027-01-09, at 2ec7f9f

No wrong mark, changed history or panic was found. There are three small bugs.

**Tried** on the released site in Chromium: about 25 odd Newick texts, "A to Z" on accents and other
alphabets, whole drills on trees of 5 and 200 species, whether each fork and lemur can be hit in
every style on a phone, 2,700 random presses, a second tab, the Back button, a frozen tab, full
storage and a save that was cut short. In simulation, 39,708 demonstrations were all found, under
other names and seeds than the tests use. In 515 drills on generated lab trees, a student who kept
to a method had just that one named, and the first tie was at an unresolved fork if there was one.

### Bugs, worst first

1. **"Start the drill" in a tab that has fallen behind erases the drill that's under way.**
   - Input: leave tab 1 on the welcome screen. In tab 2, start a drill and answer five questions,
     without tab 1 hearing of it. Press "Start the drill" in tab 1.
   - Right: tab 1 shows question 6. By rule 5, "a tab that has missed another's changes catches up,
     and drops that one press".
   - Seen: the save became a new drill with no answers, and tab 2 went back to question 1. Nothing
     asked first.
   - It should be rare. I had to make the tab miss the change, by blocking its storage event in
     Chromium, or by `tab.store(…, is_heard: false)` as the page's own tests do. A tab that was
     frozen, or reached by Back, caught up by itself.
2. **"Species to show" denies having a species whose name is typed just as it's drawn.**
   - Input: paste `((Indri,Avahi,'Lemur catta'),(Mirza,Lémur_vari,Phaner),'Eulemur  fulvus')`, with
     a no-break space in Lemur catta, the é as e and U+0301, and two spaces in Eulemur fulvus. In
     the playground, take those three away, and type `Lemur catta`, `Lémur` or `Eulemur fulvus`.
   - Right: the species is offered. README.md says that names are the same if they differ only in
     their spacing, or in how an accent is encoded.
   - Seen: "No other species has that in its name." each time. Typing `mur` offers all three.
3. **Pressing "Fossils" while it's on clears the message about "A to Z".**
   - Input: in the playground, press "Fossils", "A to Z" and "Fossils".
   - Right: README.md says that the message stays on pressing "a style that's on already".
   - Seen: the message goes. The extinct branches are made up afresh, so the ticket allows it, and
     it may be the sentence that should change.

### For the owner to decide

These follow README.md, but could hurt a user.

- **A slip in a pasted tree can change its species with no warning** but the count. With a comma
  missing, `((A,B,C) D,E,F);` loses D, which is read as a fork's label, and two names on successive
  lines become one. Double or curly quotes don't quote, so `"B, b"` is two species. With decimal
  commas, `((A:0,5,B:0,3,C:0,2):0,1,D:1,E:1);` gains the species 5, 3, 2 and 1. The tab doesn't list
  the species that it read.
- **An unrooted tree is drilled as if it were rooted.** Programs often write one with three branches
  at the outermost brackets, and students are then taught a tie there that the lab never claimed.
- **"Go back to invented lemurs" doesn't ask first,** and after a reload the lab's tree is gone.
- **On a small lab tree, a drill can compare the same three species again,** in a later set of four
  questions that draws just the same species. It happened in 172 of the 515 drills, whose trees had
  5 to 30 species and were often small. An earlier explanation may have given the answer away.
- **About one guesser in ten is told that they have a false method,** by README.md's own figures.
  Pressing the first button throughout got me "Reading along the tips" in one drill of five.
- **"A to Z" can't sort most trees,** which is README.md's open question. Its message was true
  wherever I tried it.

## 2027-01-09, a second look, at 7743b82

No wrong mark, changed history, lost drill or panic was found. There's one very small bug. The code
is the same as above, so those three are still open.

**Tried** on the released site in Chromium, where the first review hadn't looked: whole drills
answered from the branching that a screen reader is given; ladders and stars of 200 species, on
which no step took 0.1 s; a 400 KB tree full of comments, and one of 100,000 tips; 28 more odd
texts; 40 drills at ten window sizes from 320 to 1920 wide, checked for panels that overlap and
names that run off the screen; dark mode, high contrast and the keyboard; double clicks whose second
half lands on the next screen; blocked and cleared storage, and saves from other editions; and two
tabs pressed at the same instant. In 1,440 simulated drills on twelve small or bushy lab trees, a
student who gave up a method once it was named always had just that one named, and shook it off.

### Bug

1. **A press on an unresolved fork doesn't always send its first branch to the back.**
   - Input: paste `((P,Q,R),S,T);`, and in the playground press the fork of P, Q and R three times.
   - Right: README.md says that "each press on an unresolved fork sends its first branch round to
     the back", so the third press should turn R, P, Q into P, Q, R.
   - Seen: P, R, Q, with R in the middle. The same sentence promises every order, which the page
     does reach. Both halves can't be true, so it's probably the sentence that should change.

### For the owner to decide

- **With square lines, two branches of an unresolved fork can meet before they reach its dot.** The
  results teach "follow two species back toward the root until their lines meet", and a student who
  does just that is marked wrong. It's the usual way to print such a fork, but nothing on the page
  says that the whole crossbar is one ancestor.
  - To see it, set `drill` in localStorage to
    `{"log":{"seed":2,"steps":[],"lab":"…"},"edition":4}`, with the example tree for the dots. In
    question 1, Eulemur's line joins that of Propithecus below the dot, and Phaner's comes from
    above. "Propithecus and Eulemur" gets "Not quite", and is noted as a clue to a shortcut.
  - In 60 drills on the example, 19 of the 92 ties at an unresolved fork were drawn so that the
    subject's line met one relative's first. They were in 15 of the drills.
- **A student who keeps counting forks is never shown two drawings that disagree.** In 200 such
  drills on invented lemurs, all 800 comparisons agreed, so "They agree" is always a dodge. Of 200
  students who gave the habit up once it was named, 82 never met a disagreement, against 18 of 200
  who made no mistakes.
- **Two presses on "Your tree" lose the lab's tree.** "Fill in the example" overwrites the box, and
  Undo doesn't bring it back. "Use this tree" then replaces the saved tree without asking. A student
  who's given a browser with the tree already in it may have no other copy.
- **Invisible characters, as in text copied from a web page, aren't ignored.** A zero-width space
  (U+200B) inside a bare `Propithecus` has it drawn as "Propi thecus". `Indri`, and `Indri` with a
  soft hyphen or a left-to-right mark (U+200E), are accepted as two species that look the same.
