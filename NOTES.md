# Notes

## Rules that must always hold
A piece *suits* a test if it hasn't been cut up, is at least as long as the test requires, and still
has every kind of evidence that the test needs. If the test has a *place*, at least its required
length of the piece also has to lie inside that place.

1. No cut, test or correction of a place takes the last piece that suits a pending test.
2. Only a case's client can give up one of its tests. An admin can't.
3. A listed test is never changed or removed. It stays tied to its place, and goes by that place's
   corrected name and ends. It is pending until it is run or given up, and both are final. So is a
   recorded cut.
4. A test is only listed while a piece suits it, and only run on such a piece. That piece then loses
   what the test destroys.
5. A cut makes two pieces, which with the saw's waste are exactly as long as their parent.
6. Cut pieces inherit their parent's lost evidence, and lost evidence never comes back. Both lose
   what the saw destroys, and only the one nearer to the broken end can have the fracture face.
7. Only the lab marks and corrects places, lists tests and records cuts, tests and findings. Nobody
   does that on a case whose client they are.
8. A case's client never changes, even if they leave, and nobody opens a case for themselves.
9. A client sees their own cases, and nothing of anyone else's.
10. A case's log says truly who did what and when. A line, once written, always tells the same
    facts, whatever is edited or corrected later.
11. A case isn't closed while a test is pending, or while one that was run has no finding. It isn't
    deleted once it has a test or a cut, and once closed it takes no changes until the lab reopens it.
12. A place runs from one distance to a greater one, within the shaft as it arrived, and is never
    removed. No two in a case have names that differ only in capitals or spacing, as "Key way" and
    "keyway" do. A test's place is one of its case's. Correcting a place changes no piece and no
    other place.
13. A step is shown as safe just when the server would accept it, and a suggested order has only
    safe steps.
14. The page only offers a test for giving up when one has to go, and following its order never
    narrows the client's choice of which. When it says how many have to go, no smaller number would
    do, that many is enough, and the client's form agrees with the order.
15. If every test can be done with the fracture face kept, the order does that, and on at least
    10 mm if that can be done too. So does following it, within the limits that README.md gives. No
    test is left undone, and no face is lost, for the sake of those 10 mm.
16. A form that records something final is refused once if what it goes by has changed since it was
    opened, even across a sign-in.

    | The form for | Goes by |
    |-|-|
    | A cut or a test run | All the pieces, tests and places, and the usual saw |
    | Correcting a place, or listing a test at one | That place's corrections |
    | Keeping a test | Its place, and the lab's request |
    | Giving up a test | The same, and how many tests have to go |
    | A conclusion | The whole log |

| Who | May see | May do |
|-|-|-|
| A visitor | The sign-in form | Create a client's account |
| A client | All of their own cases | Give up a test, asked or not, or answer that they want to keep it |
| An analyst | Every case, and the list of people | Open cases, do the lab's work on them, ask a client to give up a test, and invite or disable clients |
| An admin | The same | The same, give out roles, and demote or disable another admin |

## Other rules

### Cases
- Lengths are in millimeters, to a hundredth, and are measured from the broken end. Pieces are
  lettered in the order that they're made, and the shaft as it arrived is A.
- A case is opened for an account that has the client's role and isn't disabled. It may be one that's
  only invited, and that invitation then can't be deleted.
- A case's shaft length can't be edited. A case that was opened wrongly is deleted and opened again,
  which its places don't prevent.
- A case's usual saw starts out wasting 2 mm and destroying shape and residual stress. The lab can
  change that, for the case or for one cut.
- The server judges one step at a time, and refuses none for where it leads. A step that breaks the
  rules can't be recorded even if it has happened, so the forms ask the analyst to record it first.
- A finding can be written with its test or added later, and an added one can have a photo of up to
  10 MB. The client sees it at once. It's never edited, so a correction is another finding.
- Closing a case takes a conclusion. The form and the refusal name every test that lacks a finding,
  though a refusal for a pending test comes first, and the list of cases says "Findings to write" in
  place of "Ready to close". A case that an earlier release closed without one stays closed, and
  needs it if it's reopened.

### Tests
- There are eight fixed kinds of evidence, and what a test destroys is lost from its whole piece.
- Tests may be listed under the same name. The later ones are then shown with a number, as in
  "Tensile (2)", which never changes.
- The lab can ask the client to give up a test, with a reason, and can withdraw that. The client is
  mailed a link and nothing else. A listed test is corrected by having it given up, and listing it
  again. While the client is disabled, nobody can give one up.

### Places
- Places may overlap, and may be marked or corrected after cuts, even where the saw has left no
  metal. Only a pending test holds back a step or a correction.
- A correction may keep its place's name, or change just the capitals or spacing. A name that's no
  longer in use is free for another place.
- A test's card, its lines in the log for listing and running it, and the report give its place. If
  that has been corrected since the test was run, the card and the report give it as it was and as it
  is, and say if the piece has too little of it now. The report also gives the stretch of the piece
  that each test was run on, with a place or without.
- When a place is why a piece won't do, the reason names it. A refusal for the sake of a test that
  has a place always does.
- The drawing shows each place under every piece that has some of it, and names below them any that
  the saw has taken whole. Places share a row if their names and bars lie well apart at the screen's
  width.

### The log
- A cut's line says what its saw destroyed, or that it destroyed nothing, and names anything more that
  the usual saw of that moment would have. Both go by the saw, even if the piece had lost some of that
  already.
- The line for an edit or a correction shows the old and new value of whatever changed, and a
  correction's names its place. An edit can change the title, the account of what happened, the usual
  saw's waste and what it destroys.
- Lines that earlier releases saved may say less: a cut's has nothing of the usual saw, and an edit's
  has no values.

### The suggested order
- The order cuts a specimen, from the far end if it can, for a test that would do more than clean a
  piece that's over twice as long as it requires, so long as the planner still finds a way to do all
  the rest. It's worked out afresh after each step, so it drops a specimen's second cut if the first
  leaves a piece that's no longer that long, unless the face needs it.
- A specimen from a place may take two cuts. With no other test in the way, it's just the required
  length, and lies as far along its piece as still suits the test. A stub that's too short to saw off
  stays on it. If the test needs the fracture face, its specimen reaches back to that.
- Keeping the face and leaving it 10 mm come first, even at the cost of an extra cut. Next come
  specimens for the tests with places, and then for the others. If no order that does every test can
  leave 10 mm, the face is kept on a shorter piece, however short.
- The order doesn't destroy the face with a test that could go on another piece, or on a specimen from
  one, while the planner still finds a way to do all the rest.
- When the planner finds no way to do every test, its order has no cuts, and only the tests that cost
  no other a piece. It then destroys the face only with a test that no other piece suits, and says how
  many tests have to go, at the fewest, with the usual saw.

### Forms
- The forms for a cut and a test warn if the step would raise the number of tests that have to go, and
  give it before and after. If too many tests compete to be sure of either, they say that the cost
  isn't known. From a case that has a complete plan, the warning names the tests that would be left,
  with no number.
- The client's form for giving up a test says that no test has to go, or how many have to go now and
  how many would without this one, or that this isn't known.
- The cut's form names each place that the cut would divide or shorten, whether or not it's allowed.
- If the usual saw is edited under a cut's form, or a place is corrected under its own, the form says
  so. Each field that the analyst hasn't touched takes the new value.
- The form for listing a test starts on "Anywhere". Choosing a common test keeps the chosen place.
- Once anything has been typed, ticked or chosen in a form that opens over a case, a click beside it
  does nothing, and Escape asks before discarding it. That's so even if the entry was taken back.
  Cancel never asks.
