# Reviews

## 2027-01-09, at e434f81

I ran the real page against the real server in scenes, some of them in Chromium.
- **Correcting a place:** a stranger, the client, two analysts, a double click, an outage, a lost reply
  with a restart, a session that ends, odd names, and numbers in English and German.
- **Other forms:** typing that's left by going Back, and inviting someone who has an account.
- **Size:** 8 and 30 places at 390 and 1,280 pixels, and a case with 71 pieces.
- **The planner:** over 27,000 drawn cases of up to 16 tests, taking step 1 again and again as an analyst
  does. It never panicked, and always had a test to offer when just one had to go.

Below, the shaft is 400 mm, the saw is the usual one, and the tests are the form's common ones.

### Bugs

**1. After signing in again, an out-of-date form isn't refused, and overwrites another's correction.**
- *Input.* Keyway is 140 to 180 mm. One analyst opens "Correct a place" on it and types 141 and 181.
  Her session ends, because it expires or she changes her password elsewhere (both tried). Another
  analyst corrects Keyway to 145 to 185. The first signs in at the "Sign in again" dialog, and presses
  Save once.
- *Right answer.* It's refused, and Keyway stays at 145 to 185. The ticket and NOTES.md say that a save
  is refused once if someone else has corrected the place since the form was opened.
- *What it did.* It saved 141 to 181 at the first press. The form did show its notice of the other
  correction. With no sign-in between, the same press is refused.
- *The final steps go through too.* In the same scene, with a test tied to Keyway, "Record the cut",
  "Record the test" and the client's "Give up this test" were each accepted at the first press. NOTES.md
  has all three refused once. None says that anything has changed, and the client's form doesn't show
  the place at all.

**2. Following the suggested order destroys a fracture face that it had a way to keep.**
- *Input.* Mark Coupling (310 to 350 mm). Cut at 236 mm, which makes B (236 mm, with the face) and
  C (162 mm). List Tensile test, Charpy impact test, and Metallography at Coupling. Then press
  "Start step 1…" and record it, until no test is left.
- *Right answer.* All three are done and the face is kept, as in the first order that it shows: cut C
  into D and E (120 mm), Metallography and then Tensile on E, and Charpy on a specimen from B's far
  end. NOTES.md says that the order doesn't destroy the face with a test that could go on another piece,
  and that keeping the face comes before giving a test with a place its own specimen.
- *What it did.* After the first cut, the order cuts E up to give Metallography its own specimen, and
  moves Tensile to a specimen from B. After the second cut, it drops that specimen and says "Tensile
  test on piece B". At the end no piece has the face. Each form said "Safe, and every test can still be
  done afterward."
- It's rare. With two to six common tests, 30 of 53,252 orders that could do every test kept the face as
  first shown and lost it when followed. That count includes the last item below.

### For the owner to decide
I saw each of these. They're allowed by NOTES.md or README.md, or aren't covered, but could hurt someone.

- **The lab can end a test's protection without the client, by moving its place.** With a 40 mm test at
  Keyway, a cut at 160 mm is refused. Correct Keyway to 300 to 340, and that cut is accepted. The test
  can then be run on the far piece, and Keyway put back. The log shows both corrections, and the report
  says that only 18 mm of the piece lies in the place, but the client is never asked.
- **A true measurement can be refused.** With that test pending and a cut at 180 mm, Keyway can't be
  corrected to 145 to 185. Until the client gives the test up, the page goes by ends that the lab knows
  are wrong. This is the first open question in NOTES.md.
- **A correction can cost a test with no warning.** With two 19 mm Charpy tests at Keyway, changing its
  end to 179 turns "Every pending test can be done" into "1 test has to go". The forms for a cut and a
  test warn of that, and this one doesn't. It can be corrected back.
- **A client can give up a test for good after the need has gone.** Two tests at different places
  compete, and the client opens "Give up…" on one. The lab corrects the other's place, so that both fit.
  The client's first press is accepted, and their form says nothing of it.
- **A test can be listed at a place that changed under its form.** An analyst chooses Keyway. Another
  corrects that to "Seal" (60 to 80) and marks a new Keyway. Her first press lists the test at Seal, and
  only the client can undo a listing.
- **The lab can get a refused cut through by unticking what the saw destroys.** With Runout check
  pending, a cut at 300 mm is refused with the usual saw and accepted with one that destroys nothing.
  The log says so, but the client isn't asked.
- **With too many tests for the planner to be sure, a complete order can stop being one** as it's
  followed. That happened in 3 of 14,252 complete orders on drawn cases, and never with common tests.
- **The order drops a cut that it had shown, and the face with it.** Cut at 217 mm, and list two Tensile
  tests and a Charpy. The order keeps the face on a 33 mm piece. After its first cut, it runs Charpy on
  the whole 95 mm piece that has the face, though one cut would still keep it. NOTES.md allows that ("it
  makes no extra cut for the face's sake").

## 2027-01-09, a second review, at 9502f13

I looked where the review above didn't, mostly with the built server and Chromium. The code is the same,
so its two bugs still stand. I didn't check README.md's account of what's proved.
- **A whole case,** from 12 listed tests to the printed report, and a printed report with 61 pieces.
- **Photos:** just under and over 10 MB, empty, cut short, a TIFF, a slow upload, and after a `kill -9`.
- **Mail,** through a relay that deferred one address and refused another. Neither held up other mail.
- **Forms that are open during a change:** to the usual saw, the details or a request, a deleted case, a
  demoted or disabled analyst, a hidden tab and a restart. Also 20 cuts at once, of which one was saved.
- **Slips:** a held Enter, double clicks, a reload while typing, a half-typed client, and a cut's length
  with commas, in English, German and Arabic.
- **Size:** over 300 cases in the list, and up to 100 tests in a case, which opened in under half a second.
- **The planner:** whether its order cuts the specimens that NOTES.md promises, and whether it finds a
  plan for 11 to 16 tests that were laid out to have one.

Below, the tests are the form's common ones, and the saw starts as the usual one.

### Bugs

**3. A cut's open form keeps the old saw after the usual one is changed, and records a cut that's unsafe
with the new one.**
- *Input.* A 400 mm shaft has Deposit analysis pending. One analyst opens "Cut a piece", types 100, and
  leaves the saw's fields alone. Another edits the usual saw to waste 5 mm and destroy deposits too. Twenty
  seconds later, the first presses "Record the cut" once.
- *Right answer.* It's refused, and she's told of the change. NOTES.md says that a cut is refused once if
  what it depends on has changed, and her form took its saw from the usual one. A form that's opened after
  the edit says "That would leave no suitable piece for “Deposit analysis (EDS)”."
- *What it did.* The form gave no notice, and still said "Safe, and every test can still be done
  afterward", though the page behind it had the new saw. The first press recorded the cut for good, with
  2 mm of waste and the deposits kept. If she then cuts with the lab's saw, the test loses its last
  deposits without the client's word, and C is 295 mm where the record says 298. The log says "The usual
  saw would also have destroyed deposits" over her name, as if she had chosen another.

**4. The suggested order sometimes spoils a whole piece for a test that could have had a specimen.** This
one is small.
- *Input.* Cut a 250 mm shaft at 120 mm, and then B at 80 mm. That leaves D (80 mm, with the face),
  E (38 mm) and C (128 mm). List Tensile test, Metallography twice, and Charpy impact test. Follow the order.
- *Right answer.* It cuts 15 mm from E before any Metallography, so E's other 21 mm keep their deposits and
  surface marks. NOTES.md says that the order cuts a specimen for a test that would do more than clean a
  piece that's over twice as long as it requires. That cut costs no test, and the face can still be kept.
- *What it did.* Step 1 ran Metallography on all of E, which lost its deposits and surface marks. Two steps
  later it made that very cut, into 21 and 15 mm, for the second Metallography.
- It's rare. I found it in 5 of 76,580 drawn cases of up to seven tests, on pieces of 26 to 40 mm.

### For the owner to decide
I saw each of these too.

- **One click beside a form throws away what was typed in it.** A conclusion of 2,700 characters went with
  no question, and the form was blank when it was opened again. So did a finding. After a reload, by
  contrast, the page shows the lost text.
- **The client's form gives a reason to give up a test when none has to go.** With Deposit analysis and SEM
  fractography pending, the page says "Every pending test can be done". Yet "Give up…" on the first says
  "Without it, the lab could go ahead with “SEM fractography”", and not that both can be done in turn.
- **A case for a wrong or absent client can be stuck for good.** I invited an address that the relay
  refused, opened a 200 mm case for it, and listed two Tensile and three Charpy tests. No test can be run,
  and the case can't be closed or deleted, or given to another client. The page says "Waiting for … to
  decide", even once that account is disabled, and only the server's log shows that the mail was refused.
  A case that was opened for the wrong real client can't be deleted either, even after they give up every
  test, so it stays theirs to read.
- **A wrong photo can't be taken back.** The form shows no preview, the client sees it at once, and not
  even an admin can remove it, though it may be of another client's part. A PNG that was cut off after
  30 bytes was accepted, and is a broken picture in the final report.
- **With over ten competing tests, the page holds out hope where there's none.** Three Tensile and nine
  Charpy tests need 900 mm. On an 850 mm shaft it says "There may still be a way", suggests no step and no
  test to give up, and says that a cut's cost isn't known. It says the same when it has missed a real plan,
  as it did in 11 of 300 tight cases with places. It missed none of 2,100 that had no places, or more room.
- **Inviting someone again resets their role.** An admin who sends an invited analyst a new link, and
  leaves "Their role" as the form has it, makes them a client with no warning.
