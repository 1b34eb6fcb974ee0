# Shaftwise

Shaftwise is a planner for a failure lab that has one broken shaft and many questions about it. Each cut or test destroys some of the shaft's evidence, so cleaning it for one test can erase the deposits that another needs.

An analyst lists the wanted tests, and can tie each to a place that she has marked on the shaft, such as the keyway. The app shows which tests are safe to run next, and refuses any step that would destroy the last piece that a pending test could use. It also suggests an order of cuts and tests that gets them all done, and that leaves the fracture face on at least 10 mm of metal where it can. The lab's client follows the family tree of the pieces and reads the findings, and is the only one who can give up a test.

## A first case

Start the server in this folder. These settings make its first admin, who can do all that an analyst can.

    ADMIN_EMAIL=you@example.com ADMIN_PASSWORD=choose-a-password stet run --watch

1. Open http://127.0.0.1:8081, and sign in with that address and password.
2. Go to **People**. Enter the name `Cy` and the email `cy@example.com`, leave the role as client, and press **Invite**. The server prints Cy's link in place of mailing it, and you don't have to wait for Cy to join.
3. Go to **Cases**, and press **Open a case**. Enter the title `Pump shaft`, choose Cy as the client, enter a length of `400`, and press **Open the case**.
4. Press **List a test**, start from the common test "Deposit analysis (EDS)", and press **List this test**. Do the same for "SEM fractography" and "Tensile test".
5. Only the deposit analysis is now safe to run, since the other two would destroy the deposits that it needs. The suggested order is:

       Deposit analysis (EDS) on piece A
       SEM fractography on piece A
       Cut piece A into B (278 mm) and C (120 mm)
       Tensile test on piece C

6. Press **Start step 1…**, and then **Record the test** or **Record the cut**. The order is worked out afresh each time, so do that four times. All three tests are then done, and piece B still has the fracture face.

To finish, add a finding to each test and press **Close the case**. The client then sees the final report.

`stet prove` checks the proofs, and `stet test` runs the tests, which need Node 22.15 or later and Chromium.

## Limits

**The planner is only sure of itself with a few tests.** A test *competes* unless it can be run without costing another a piece, either now or after other such tests.

- It's sure whether every test can be done when up to ten compete, or eight if one of those has a place. With more, it often misses a tight plan on several pieces. The page then says that there may still be a way, gives no number of tests that have to go, and offers none to give up.
- It's sure to keep the fracture face, and to leave it 10 mm, with up to ten tests pending, or eight if one of them has a place. With more it can miss a way, so following the order may lose the face or leave a test undone. With more than twenty, it doesn't try for the 10 mm.
- On rare occasions the order skips a specimen on a short piece, and runs the test on the whole piece. A specimen that tests have to share may also be longer than another plan would make it.

**The app takes the lab's word for what it records.** The log shows what the lab did, but the client isn't asked first.

- The lab can end a test's protection by moving its place. The test then protects the metal at the new ends, and no longer at the old.
- The lab can also get a refused cut through by unticking what the saw destroys.

**Some mistakes can't be put right.**

- A case with a wrong or absent client can get stuck open. Only its client can give up a test, the client can't be changed, and a case with a pending test can be neither closed nor deleted.
- A photo can't be removed, even by an admin, and the client sees it at once.

## What's proved

A proof covers every input. These take Stet's store and sign-in on trust. A piece *suits* a test if it hasn't been cut up, has the evidence that the test needs, and is long enough. If the test is tied to a place, that much of the piece has to lie inside the place.

### Every change that the server saves

These rules are proved for every mutation, and are checked again as the server runs (`State.rules` in src/state.stet). They're about changes, so nothing checks rows that an earlier release saved.

- A test is only listed while a piece suits it, and no cut, test or correction of a place leaves a pending test without one. Two tests may be counting on the same piece, so this doesn't mean that all can be done.
- A test is only run on a piece that suits it, and that piece loses just what the test destroys.
- Only a case's client can give up a test. A listed test is never removed, and is never edited except that it follows its place's corrections.
- Two cut pieces plus the saw's waste are exactly as long as their parent.
- Cut pieces inherit their parent's lost evidence, and lost evidence never comes back. Both also lose what the logged saw destroys, the far one loses the fracture face, and they lose nothing else.
- A place runs from one distance to a greater one within the shaft as it arrived, and is never removed. No two in a case have the same name, and a test's place is one of its case's.
- A correction changes one place, and takes along every test that's tied to it. It changes no piece, no other place and nothing else about a test.
- Only analysts and admins mark and correct places, list tests, cut, run tests and write findings, and never on a case whose client they are. A case's client never changes.
- A case with tests or cuts is never deleted. None is closed while a test is pending, or while one that was run has no finding that's more than white space. A closed case takes no change, and can't be deleted, until it's reopened.
- Each change to a case, short of deleting it, adds one line to the end of its log, in its author's name. The line says what was done, and nothing else changed with it. It's never changed or removed while its case exists.
- A cut's line holds its saw, and exactly what more the usual saw of that moment would have destroyed. An edit's line holds the old and new value of each detail that changed, and of no other. A correction's line holds the place as it was and as it became, which differ.
- A case has a revision number, which goes up whenever a piece or a test changes, or a place is marked or corrected.

### What the server accepts

These are about an open case, and a request from the side whose job it is (src/promises.stet). They leave out a full disk, a lost request and a panic. In each, the pieces, tests and places that are saved are the outcome of what was sent.

- The server records just the cuts and test runs that are safe, and only if they're sent with the case's present revision and usual saw.
- It marks just the places that lie on the shaft and have a new name.
- It corrects a place just when the result lies on the shaft, has a name that no other place has and leaves every pending test a piece, and the request has seen all of that place's corrections. Sending a place as it is leaves the pieces, tests and places alone.
- It lists just the tests that need some evidence and have a piece, anywhere or at one of the case's places. If the test has a place, the request has to have seen all of that place's corrections.
- It lets the client give up any pending test, but only from a form that has the present answer to how many tests have to go.

### What's called safe

These are proved of share/bench.stet against share/bench_spec.stet, apart from the last, which is of `first_choice` in site/src/tests_panel.stet.

- A step is called safe just when it's physically possible and leaves every pending test a piece. If it would leave some without one, the refusal has exactly those.
- A step changes nothing but its own pieces and test, and the total length stays the same.
- Marking a place makes no difference to which steps are safe. Only a test that's tied to one does.
- A test's "Run…" button starts from the shortest safe piece on which the test wouldn't destroy the fracture face. If there's none, it starts from the face's piece.

### The planner's answers

These hold because the planner checks its own answer on every call (share/planner.stet and share/order.stet, against share/plan_spec.stet). It drops a wrong one or panics, and never shows it. That it *finds* a good answer is only tested.

- A plan's steps are each safe in their turn, cut with the saw that it was given, and run every pending test but exactly those that it says are left. So a plan that it calls complete does them all.
- A suggested order that can't do every test takes no suitable piece from the ones that it leaves.
- If the planner offers a test to give up, the rest then have a complete plan. If it says how many tests have to go, giving up that many is enough.
- It tells the client's form that no test has to go just when the suggested order does them all. Otherwise it gives the order's number, or no number if the order has none. The number that it gives for afterward is enough too.
- Trying to leave the fracture face 10 mm doesn't change an order that leaves that already, and only changes another into one that does.

### Privacy

These are proved in src/privacy.stet and src/access.stet.

- A saved case or log line is only opened for its client or the lab's staff. No other code can open one, apart from the rules.
- A client's list has each of their own cases, and no other.
- Adding, changing or deleting someone else's case makes no difference to the case that a client asks for, or to how they're refused. Nor does someone else's log line change which photo they get.

One rule isn't proved, and is only checked as the server runs: only staff can set someone else's name.

## What's only tested

**The planner** is compared with a slow model that tries a cut at every millimeter, on up to six tests and three pieces, with places and without. It's also given cases at its limits that have no metal to spare. Within the limits above, those tests check the following.

- It misses no plan, gives the fewest tests that have to go, and offers a test only when one has to go and losing that one would be enough. The forms' warnings and the client's form are compared with the same counts.
- If the tests with places could all have specimens of their own, and there's no face to keep, none wastes a piece. Where a specimen lies is only tested by examples.
- The order keeps the fracture face, and leaves it 10 mm, whenever any order that does every test could. Following it a step at a time does as well.
- A test only destroys the face if it has no other piece to go on at its turn.
- No test is left undone, and no face is lost, for the sake of the 10 mm. Past the limits, that's compared with the order that doesn't try for them.
- About 1,400 drawn cases, with places and without, keep their orders and answers from one release to the next.

**The server** is tested for these.

- Other clients' cases don't affect the figures in a list or the reply to a mutation, and their logs don't affect a case's screen. Every reply is compared with and without a secret, but how long it takes isn't.
- When two analysts and a client act at once, their replies match some order of their calls in a plain model. A cut and a decision are also sent through crashes, power cuts and disk faults.
- Cases that three earlier releases saved still open, and read as they should.
- A finding, a reason or a conclusion is saved as it was typed, and the mutations that have no proof above accept a valid request.
- A conclusion, a decision or an edit from an out-of-date screen is refused, and the refusal to close names the right tests.
- Two places' names count as the same if they differ just in capitals or spacing, and saving a place as it is adds no line to the log.
- Lost replies, restarts, accounts, roles and mail are handled. The search for a request that panics never gets a change out of people/withdraw or reset/set_password, which only have plain scenes.

**The page** is otherwise only tested, including that it passes the right values to the proved functions. Its tests check the example above, and these among others.

- An open form shows other people's changes, but sends what it opened with until it has been refused once, even across a sign-in.
- A cut's form follows the usual saw, and no form loses an entry to a click beside it or to Escape.
- A line of the log reads the same after later edits and corrections. A finished test's card and the report give its place as it was when it ran.
- No two tests of a case are shown under the same name.
- No place's name or bar runs into another's. That's measured in Chromium alone, in windows from 320 to 1,280 pixels wide.

## Finding your way

NOTES.md has the program's rules, and AGENTS.md has advice on changing it.

- share/ has the model, which the server enforces and the page previews with. Start at bench.stet, and then read planner.stet, which has the answers that the page asks for. search.stet looks for a plan, and falls back on allotment.stet. order.stet turns that plan into the suggested order, with thrift.stet for the specimens and face.stet for the fracture face.
- src/ is the server. state.stet has the saved data and its rules, access.stet says who may do what, and promises.stet and privacy.stet are proofs about the exports.
- site/ is the page, and case_screen.stet is its main screen.

The page uses Stet's data table, tree view, tabs, dialogs, menu, combobox, toasts and tooltips. It leaves out combobox's MultiSelect, since all eight kinds of evidence fit on the screen as checkboxes; uploads, since a finding's one photo is sent with its form; relative_time, since a lab record needs exact times; and zoomable, since a photo opens at full size in a tab of its own.

## Putting it online

Stet's pages are experimental.

For a hosting service, run `stet release --verify --target x86_64-linux-gnu` and then `stet deploy docker`, which adds a Dockerfile and out/backup. Ship everything in out/, and give it these settings. `stet doc DEPLOY BACKUPS` has the rest.
- HOST=0.0.0.0 serves other machines, and PORT is 8080 by default. HOSTS lists the names that people call it by, separated by commas, such as notes.example.com or a router's nas.lan or nas.fritz.box. The server refuses any other, apart from an address or a local name such as localhost.
- STET_BEHIND_PROXY=https says that a proxy in front of it handles TLS. With no proxy, as on a local network, set it to `none`. Passwords and cookies then travel unencrypted.
- DATA is the folder that it saves in, which has to be on a disk that lasts. After the first start, set DATA_THERE=1, so that it won't start empty if that disk is missing. Back it up with `out/backup --from FOLDER --to NEW_FOLDER`, and never with cp.
- ADMIN_EMAIL and ADMIN_PASSWORD add an admin. Use an address that's yours, since its mail can reset the password. If no admin can sign in, a new address adds another.
- SMTP is the mail relay's HOST:PORT, and SMTP_LOGIN is user:password@HOST if it needs a login. MAIL_FROM is the sender's address, and SITE_URL is where a mail's links lead.
