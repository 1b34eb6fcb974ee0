# Reviews

## 2027-01-09, at e434f81

I ran the real page against the real server in scenes, some of them in Chromium.
- **Correcting a place:** a stranger, the client, two analysts, a double click, an outage, a lost reply
  with a restart, a session that ends, odd names, and numbers in English and German.
- **Other forms:** typing that's left by going Back, and inviting someone who has an account.
- **Size:** 8 and 30 places at 390 and 1,280 pixels, and a case with 71 pieces.
- **The planner:** over 27,000 drawn cases of up to 16 tests, taking step 1 again and again as an analyst
  does. It never panicked, and always had a test to offer when just one had to go.

Below, the shaft is 400 mm, the saw is the usual one, and the tests are the form's common ones.

### Bugs

**1. After signing in again, an out-of-date form isn't refused, and overwrites another's correction.**
- *Input.* Keyway is 140 to 180 mm. One analyst opens "Correct a place" on it and types 141 and 181.
  Her session ends, because it expires or she changes her password elsewhere (both tried). Another
  analyst corrects Keyway to 145 to 185. The first signs in at the "Sign in again" dialog, and presses
  Save once.
- *Right answer.* It's refused, and Keyway stays at 145 to 185. The ticket and NOTES.md say that a save
  is refused once if someone else has corrected the place since the form was opened.
- *What it did.* It saved 141 to 181 at the first press. The form did show its notice of the other
  correction. With no sign-in between, the same press is refused.
- *The final steps go through too.* In the same scene, with a test tied to Keyway, "Record the cut",
  "Record the test" and the client's "Give up this test" were each accepted at the first press. NOTES.md
  has all three refused once. None says that anything has changed, and the client's form doesn't show
  the place at all.

**2. Following the suggested order destroys a fracture face that it had a way to keep.**
- *Input.* Mark Coupling (310 to 350 mm). Cut at 236 mm, which makes B (236 mm, with the face) and
  C (162 mm). List Tensile test, Charpy impact test, and Metallography at Coupling. Then press
  "Start step 1…" and record it, until no test is left.
- *Right answer.* All three are done and the face is kept, as in the first order that it shows: cut C
  into D and E (120 mm), Metallography and then Tensile on E, and Charpy on a specimen from B's far
  end. NOTES.md says that the order doesn't destroy the face with a test that could go on another piece,
  and that keeping the face comes before giving a test with a place its own specimen.
- *What it did.* After the first cut, the order cuts E up to give Metallography its own specimen, and
  moves Tensile to a specimen from B. After the second cut, it drops that specimen and says "Tensile
  test on piece B". At the end no piece has the face. Each form said "Safe, and every test can still be
  done afterward."
- It's rare. With two to six common tests, 30 of 53,252 orders that could do every test kept the face as
  first shown and lost it when followed. That count includes the last item below.

### For the owner to decide
I saw each of these. They're allowed by NOTES.md or README.md, or aren't covered, but could hurt someone.

- **The lab can end a test's protection without the client, by moving its place.** With a 40 mm test at
  Keyway, a cut at 160 mm is refused. Correct Keyway to 300 to 340, and that cut is accepted. The test
  can then be run on the far piece, and Keyway put back. The log shows both corrections, and the report
  says that only 18 mm of the piece lies in the place, but the client is never asked.
- **A true measurement can be refused.** With that test pending and a cut at 180 mm, Keyway can't be
  corrected to 145 to 185. Until the client gives the test up, the page goes by ends that the lab knows
  are wrong. This is the first open question in NOTES.md.
- **A correction can cost a test with no warning.** With two 19 mm Charpy tests at Keyway, changing its
  end to 179 turns "Every pending test can be done" into "1 test has to go". The forms for a cut and a
  test warn of that, and this one doesn't. It can be corrected back.
- **A client can give up a test for good after the need has gone.** Two tests at different places
  compete, and the client opens "Give up…" on one. The lab corrects the other's place, so that both fit.
  The client's first press is accepted, and their form says nothing of it.
- **A test can be listed at a place that changed under its form.** An analyst chooses Keyway. Another
  corrects that to "Seal" (60 to 80) and marks a new Keyway. Her first press lists the test at Seal, and
  only the client can undo a listing.
- **The lab can get a refused cut through by unticking what the saw destroys.** With Runout check
  pending, a cut at 300 mm is refused with the usual saw and accepted with one that destroys nothing.
  The log says so, but the client isn't asked.
- **With too many tests for the planner to be sure, a complete order can stop being one** as it's
  followed. That happened in 3 of 14,252 complete orders on drawn cases, and never with common tests.
- **The order drops a cut that it had shown, and the face with it.** Cut at 217 mm, and list two Tensile
  tests and a Charpy. The order keeps the face on a 33 mm piece. After its first cut, it runs Charpy on
  the whole 95 mm piece that has the face, though one cut would still keep it. NOTES.md allows that ("it
  makes no extra cut for the face's sake").
