# Notes

## Open questions
- **Should the client have a say when the analyst overrides the saw?** A cut that's refused, because
  the saw would destroy what a pending test needs, is accepted once she unticks that for the one
  cut. The app takes her word, and the log's line doesn't show that the saw wasn't the usual one.
- **May a case close with a test that has no finding?** Today it may, and the report says so. An
  analyst can thus get past a test that the client wants to keep by recording it as run.
- **Should the log keep what an edit replaced?** The lab can rewrite a case's title, its account of
  what happened and its usual saw. The log says who did and when, and the old values are gone.
- **Is a planner that's only sure of ten competing tests enough?** With more, it often misses a tight
  plan on several pieces. It then says that there may be one, and suggests no cut and no test to
  give up, even if the shaft really is too short. Each further test would triple its work.
- **Can an analyst correct or remove a test that she has listed?** Not today. Either would let her
  destroy its last piece without the client's word. She asks the client to give it up, and lists it
  again.
- **What if the client leaves?** A case's client never changes, since whoever could name a new one
  could name a friend. If their account is disabled, nobody can give up that case's tests.
- **What about accidents and typing mistakes?** A recorded cut or test can't be undone, and a step
  that breaks the rules can't be recorded, even if it has already happened. So the app asks the
  analyst to record each step before she does it.
- **Does "safe" look ahead?** The brief's rule is about one step, and that is what the server
  enforces. A safe step can still leave two tests competing for one piece. The page warns of that,
  and leaves the choice to the analyst. If there was no complete plan before the step, it gives no
  warning, even when the step would cost the client one more test.

## Rules that must always hold
A piece *suits* a test if it hasn't been cut up, is at least as long as the test requires, and still
has every kind of evidence that the test needs.

1. No cut or test destroys the last piece that suits a pending test.
2. Only a case's client can give up one of its tests. An admin can't.
3. A listed test is never changed or removed. It is pending until it is run or given up, and both
   are final.
4. A test is only listed while a piece suits it, and only run on such a piece. That piece then loses
   what the test destroys.
5. The two pieces from a cut, plus the saw's waste, are exactly as long as their parent.
6. Cut pieces inherit their parent's lost evidence, and lost evidence never comes back. Both lose
   what the saw destroys, and only the one nearer to the broken end can have the fracture face.
7. Only the lab lists tests and records cuts, tests and findings. Nobody does that on a case whose
   client they are.
8. A case's client never changes, and nobody opens a case for themselves.
9. A client sees their own cases, and nothing of anyone else's.
10. A case's log says truly who did what and when, and is never rewritten.
11. A case isn't closed while a test is pending, or deleted once it has a test or a cut.
12. A closed case takes no changes until the lab reopens it.
13. A step is shown as safe just when the server would accept it, and a suggested order has only
    safe steps.
14. The page only offers a test for giving up when one has to go, and following its order never
    narrows the client's choice of which.

| Who | May see | May do |
|-|-|-|
| A visitor | The sign-in form | Create a client's account |
| A client | All of their own cases | Give up a test, or answer that they want to keep it |
| An analyst | Every case, and the list of people | Open cases, do the lab's work on them, ask a client to give up a test, and invite or disable clients |
| An admin | The same | The same, and give out roles |

## Other rules
- Lengths are in millimeters, to a hundredth, and are measured from the broken end.
- There are eight fixed kinds of evidence. A test needs at least one, and what it destroys is lost
  from the whole piece that it's run on.
- Tests may be listed under the same name. The later ones are then shown with a number, as in
  "Tensile (2)", which never changes.
- A cut makes two pieces. A case's usual saw starts out wasting 2 mm and destroying shape and
  residual stress. The lab can change that, for the case or for one cut.
- Pieces are lettered in the order that they're made, and the shaft as it arrived is A.
- A case is opened for an account that has the client's role and isn't disabled. It may be one that's
  only invited, and that invitation then can't be deleted.
- A case's shaft length can't be edited. A case that was opened wrongly is deleted and opened again.
- The lab can ask the client to give up a test, with a reason, and can withdraw that. The client is
  mailed a link and nothing else. They can also give up a test without being asked.
- A finding can be written with its test or added later, and an added one can have a photo of up to
  10 MB. The client sees it at once. It's never edited, so a correction is another finding.
- Closing a case takes a conclusion.
- A cut, a test run, a conclusion or a decision is refused once if what it depends on has changed
  since the person's screen showed it.
- The suggested order cuts a specimen, from the far end if it can, for a test that would do more than
  clean a piece that's over twice as long as it requires.
- When the planner finds no way to do every test, its order has no cuts, and only the tests that cost
  no other a piece. The analyst can still record any safe step.
