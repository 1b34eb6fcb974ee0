# Notes

## Open questions
None.

## Rules that must always hold
A piece *suits* a test if it hasn't been cut up, is at least as long as the test requires, and still
has every kind of evidence that the test needs. If the test has a *place*, at least its required
length of the piece also has to lie inside that place.

1. No cut, test or correction of a place takes the last piece that suits a pending test.
2. Only a case's client can give up one of its tests. An admin can't.
3. A listed test is never changed or removed. It stays tied to its place, and goes by that place's
   corrected name and ends. It is pending until it is run or given up, and both are final. So is a
   recorded cut.
4. A test is only listed while a piece suits it, and only run on such a piece. That piece then loses
   what the test destroys.
5. The two pieces from a cut, plus the saw's waste, are exactly as long as their parent.
6. Cut pieces inherit their parent's lost evidence, and lost evidence never comes back. Both lose
   what the saw destroys, and only the one nearer to the broken end can have the fracture face.
7. Only the lab marks and corrects places, lists tests and records cuts, tests and findings. Nobody
   does that on a case whose client they are.
8. A case's client never changes, even if they leave, and nobody opens a case for themselves.
9. A client sees their own cases, and nothing of anyone else's.
10. A case's log says truly who did what and when. A line, once written, always tells the same
    facts, whatever is edited later.
11. A case isn't closed while a test is pending, or while one that was run has no finding. It isn't
    deleted once it has a test or a cut.
12. A closed case takes no changes until the lab reopens it.
13. A step is shown as safe just when the server would accept it, and a suggested order has only
    safe steps.
14. The page only offers a test for giving up when one has to go, and following its order never
    narrows the client's choice of which.
15. When the page says how many tests have to go, no smaller number would do, and that many is
    enough.
16. A place runs from one distance to a greater one, within the shaft as it arrived. No two in a case
    have names that differ only in capitals or spacing. A test's place is one of its case's.
17. A place is never removed. Correcting one changes no piece and no other place.
18. A form that records something final is refused once if what it goes by has changed since it was
    opened, even across a sign-in.
19. What the client's form says about having to give up a test agrees with the suggested order.
20. If an order does every test and keeps the fracture face, so does following it, within the limit
    that README.md gives.
21. If every test can be done with the face left on at least 10 mm, the order does that, and so does
    following it, within the same limit.
22. No test is left undone, and no face is lost, for the sake of those 10 mm.

| Who | May see | May do |
|-|-|-|
| A visitor | The sign-in form | Create a client's account |
| A client | All of their own cases | Give up a test, or answer that they want to keep it |
| An analyst | Every case, and the list of people | Open cases, do the lab's work on them, ask a client to give up a test, and invite or disable clients |
| An admin | The same | The same, and give out roles |

## Other rules
- Lengths are in millimeters, to a hundredth, and are measured from the broken end.
- There are eight fixed kinds of evidence. A test needs at least one, and what it destroys is lost
  from the whole piece that it's run on.
- Tests may be listed under the same name. The later ones are then shown with a number, as in
  "Tensile (2)", which never changes.
- Places may overlap, and may be marked or corrected after cuts, even where the saw has left no
  metal. Neither stops a case from being deleted, and a place that no pending test uses forbids
  nothing.
- The lab can correct a place's name and ends, which are checked as in marking. It may keep its name,
  or change just the capitals or spacing. A name that's no longer in use is free for another place.
- A correction that would leave a pending test with no piece is refused until the client gives that
  test up. A test that was run doesn't hold its place back.
- A correction's line in the log names the place, and has the old and new value of whatever changed.
  Saving a place as it is adds no line. Earlier lines keep the name and the ends of their own time.
- A correction is refused once if someone else has corrected that place since its form was opened.
  The form shows their values, and takes them for any field that hasn't been typed in.
- Spacing is any white space, anywhere in a name, so "Key way" can't be marked beside "Keyway".
- The form for listing a test starts on "Anywhere". Choosing a common test keeps the chosen place.
- When a place is why a piece won't do, the reason names it. A refusal for the sake of a test that
  has a place always does.
- The drawing shows each place under every piece that has some of it, and names below them any that
  the saw has taken whole. The cut's form names each place that the cut would divide or shorten,
  whether or not the cut is allowed.
- Under a piece, places share a row if their names and bars lie well apart at the screen's width.
- A test's card, its lines in the log for listing and running it, and the report give its place. The
  report gives the stretch of the piece that each test was run on, with a place or without.
- If a place's name or ends differ from what they were when a test was run, its card and the report
  give the place where it ran, and what that is now. They also say if its piece has too little of the
  corrected place. A test that's pending or given up just shows the present place.
- A cut makes two pieces. A case's usual saw starts out wasting 2 mm and destroying shape and
  residual stress. The lab can change that, for the case or for one cut, without the client's word.
- A cut's line in the log says what its saw destroyed, or that it destroyed nothing, and names
  anything more that the usual saw of that moment would have. Both go by the saw, even if the piece
  had lost some of that already. Cuts that were saved before this rule lack the second part.
- An edit's line has the old and new value of each detail that changed, and of no other: the title,
  the account of what happened, the usual saw's waste and what it destroys. Edits that were saved
  before this rule only say that the details were edited.
- The server judges one step at a time, and refuses none for where it leads. A step that breaks the
  rules can't be recorded even if it has happened, so the forms ask the analyst to record it first.
- To correct a listed test, the lab asks the client to give it up, and lists it again.
- While a case's client is disabled, nobody can give up its tests.
- Pieces are lettered in the order that they're made, and the shaft as it arrived is A.
- A case is opened for an account that has the client's role and isn't disabled. It may be one that's
  only invited, and that invitation then can't be deleted.
- A case's shaft length can't be edited. A case that was opened wrongly is deleted and opened again.
- The lab can ask the client to give up a test, with a reason, and can withdraw that. The client is
  mailed a link and nothing else. They can also give up a test without being asked.
- A finding can be written with its test or added later, and an added one can have a photo of up to
  10 MB. The client sees it at once. It's never edited, so a correction is another finding.
- Closing a case takes a conclusion, and a finding for each test that was run. Text that's only
  white space is no finding, and a test that was given up needs none. The form and the refusal name
  every test that lacks one, though a refusal for a pending test comes first. A case that was closed
  before this rule stays closed, and comes under it if it's reopened.
- The list of cases says "Findings to write", and not "Ready to close", while a finding is missing.
- Under rule 18, a cut or a test run goes by all the pieces, tests and places, and by the usual saw. A
  conclusion goes by the whole log, and listing a test by the chosen place. A decision about a test
  goes by its place and the lab's request, and giving it up also by how many tests have to go.
- If the usual saw is edited under a cut's form, the form says so. The waste and each of the saw's
  boxes take the new value, unless the analyst has touched that field.
- The planner is only sure of its answer when up to ten tests compete, or eight if any of those has a
  place. With more it may miss a plan, and then says that there may be one, gives no number and offers
  no test to give up.
- When the tests can't all be done, the order says how many have to go, at the fewest, with the usual
  saw. The forms for a cut and a test warn if the step would raise that number, and give it before
  and after. If too many tests compete to be sure of either, they say that the cost isn't known. From
  a case that has a complete plan, the warning names the tests that would be left, with no number.
- The client's form for giving up a test says that no test has to go, if the order does them all.
  Otherwise it says how many have to go now and how many would without this one, or that this isn't
  known, where the order gives no number. Whichever it says, they can give the test up.
- The suggested order cuts a specimen, from the far end if it can, for a test that would do more than
  clean a piece that's over twice as long as it requires.
- It does so for a test with a place too, with two cuts if need be, if the planner still finds a way to
  do all the rest. With no other test in the way, that specimen is just the required length, and lies
  as far along its piece as still suits the test. A stub that's too short to saw off stays on it. If
  the test needs the fracture face, its specimen reaches back to that.
- If not every test can have a specimen of its own, those with places come first. Keeping the
  fracture face, and leaving it 10 mm, come before either.
- The order is worked out afresh after each step. So it drops a specimen's second cut if the first
  leaves a piece that's no longer over twice as long as the test requires, unless the face needs it.
- The order doesn't destroy the fracture face with a test that could go on another piece, or on a
  specimen from another piece, while the planner still finds a way to do all the rest.
- If every test can be done with the face kept, the order keeps it, within the limit of rule 20. It
  makes an extra cut for that if need be.
- Exactly 10 mm is enough for rule 21, and an order that leaves that much isn't changed to leave more.
  If no order that does every test can leave it, the face is kept on a shorter piece, however short.
  The 10 mm only affect the order, and not which steps are safe, a form's warning or how many tests
  have to go.
- When the planner finds no way to do every test, its order has no cuts, and only the tests that cost
  no other a piece. It then destroys the face only with a test that no other piece suits. The analyst
  can still record any safe step.
- Once anything has been typed, ticked or chosen in a form that opens over a case, a click beside it
  does nothing, and Escape asks before discarding it. That's so even if the entry was taken back.
  Cancel never asks.
- "Run…" opens on the shortest safe piece where the test wouldn't destroy the face, and on the face's
  piece only if there's no other.
