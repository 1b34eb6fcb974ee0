# Shaftwise

A failure lab's planner. The lab has one broken shaft, and each cut or test destroys some of its evidence. An analyst lists the wanted tests, and can tie each to a place that she has marked on the shaft, such as the keyway. She can correct a place later. The app shows which are safe to run next, suggests an order that gets them all done, with the fracture face left on at least 10 mm where it can, and refuses any step that would destroy a pending test's last suitable piece. The client follows the family tree of the pieces and the findings, and is the only one who can give up a test. NOTES.md has the rules, and the open questions.

## Starting it

    ADMIN_EMAIL=you@example.com ADMIN_PASSWORD=choose-a-password stet run --watch

Open http://127.0.0.1:8081 and sign in. Under People, invite analysts and a client, whose links `stet run` prints in place of mailing them. Clients can also join by themselves. Then open a case. Admins give roles, and can demote or disable each other.

`stet prove` checks the proofs, and `stet test` runs the tests, which need Node 22.15 or later and Chromium. After a saved type changes, run `stet accept`.

## What's proved
A piece *suits* a test if it hasn't been cut up, has the evidence that the test needs, and is long enough. If the test is tied to a place, that much of the piece has to lie inside the place.

**Every change that the server saves** keeps these rules. They're proved for each mutation, none skips its proof, and they're checked again as it runs (`State.rules` in src/state.stet). They're about changes, so nothing checks rows that an earlier release saved.

- A test is only listed while a piece suits it, and no cut, test or correction of a place leaves a pending test without one. Two tests may be counting on the same piece, so this doesn't mean that all can be done.
- A test's place is one of its case's, and only changes as that place is corrected. The lab can do that without the client's word, and the test then protects the metal at the new ends, and no longer at the old.
- A place runs from one distance to a greater one within the shaft as it arrived, and is never removed. No two in a case have the same name. That names count as the same if they differ just in capitals or spacing is only tested.
- A correction changes one place, and takes along every test that's tied to it. It changes no piece, no other place and nothing else about a test.
- Only a case's client can give up a test. A listed test is never removed, or edited apart from its place's corrections, a case with tests or cuts is never deleted, and none is closed while a test is pending, or while one that was run has no finding that's more than white space.
- Two cut pieces plus the saw's waste are exactly as long as their parent.
- Cut pieces inherit their parent's lost evidence, and lost evidence never comes back. Both also lose what the logged saw destroys, the far one loses the fracture face, and they lose nothing else.
- A test is only run on a piece that suits it, and that piece loses just what the test destroys.
- Only analysts and admins mark and correct places, list tests, cut, run tests and write findings, and never on a case whose client they are. A case's client never changes.
- A closed case takes no change, not even a finding, and can't be deleted, until it's reopened.
- Each change to a case, short of deleting it, adds one line to the end of its log, in its author's name. The line says what was done, and nothing else changed with it. It's never changed or removed while its case exists.
- A cut's line holds its saw, and exactly what more the usual saw of that moment would have destroyed. An edit's line holds the old and new value of each detail that changed, and of no other. A correction's line holds the place as it was and as it became, which differ.
- A case has a revision number, which goes up whenever a piece or a test changes, or a place is marked or corrected.

**What the server accepts,** on an open case and from the side whose job it is (src/promises.stet). These leave out a full disk, a lost request and a panic.

- It records just the cuts and test runs that are safe, and only if they're sent with the case's present revision and usual saw.
- It marks just the places that lie on the shaft and have a new name.
- It corrects a place just when the result lies on the shaft, has a name that no other place has and leaves every pending test a piece, and it's sent with the present count of that place's corrections. Sending a place as it is leaves the pieces, tests and places alone.
- It lists just the tests that need some evidence and have a piece, anywhere or at one of the case's places. One with a place has to be sent with the present count of that place's corrections.
- It lets the client give up any pending test, but only from a form that has the present answer to how many tests have to go.
- In each of these, the pieces, tests and places that it saves are the outcome of what was sent.

An open form shows other people's changes, but sends what it opened with until it has been refused once. That the page does so, even across a sign-in, is only tested.

**What "safe" means** (share/bench.stet, against share/bench_spec.stet).

- A step is called safe just when it's physically possible and leaves every pending test a piece. If it would strand some, the refusal has exactly those.
- A step changes nothing but its own pieces and test, and the total length stays the same.
- Marking a place makes no difference to which steps are safe. Only a test that's tied to one does.

**The planner's answers** (share/planner.stet, against share/plan_spec.stet).

- A plan's steps are each safe in their turn, cut with the saw that it was given, and run every pending test but exactly those that it says are left. So a plan that it calls complete does them all.
- A suggested order that can't do every test takes no suitable piece from the ones that it leaves.
- If it offers a test to give up, the rest then have a complete plan. That one has to go at all is only tested.
- If it says how many tests have to go, giving up that many is enough. That no fewer would do is only tested.
- Its answer for the client's form is that no test has to go just when the suggested order does them all. Otherwise it has the order's number, or no number if the order has none. The number that it gives for afterward is enough too.
- Trying to leave the fracture face 10 mm doesn't change an order that leaves that already, and only changes another into one that does. That it finds such an order when there is one is only tested.
- These hold because the planner checks its own answer on every call. It drops a wrong one or panics, and never shows it. That it *finds* a plan is only tested.

**"Run…"** starts from the shortest safe piece on which the test wouldn't destroy the fracture face. If there's none, it starts from the face's piece (`first_choice` in site/src/tests_panel.stet).

**Privacy** (src/privacy.stet and src/access.stet).

- A saved case or log line is only opened for its client or the lab's staff. No other code can open one, apart from the rules.
- A client's list has each of their own cases, and no other.
- Adding, changing or deleting someone else's case makes no difference to the case that a client asks for, or to how they're refused. Nor does someone else's log line change which photo they get.

The proofs take Stet's store and sign-in on trust, and the analyst's word for what a test or a saw destroys.

## What's only checked as it runs
- Only staff can set someone else's name.

## What's only tested
- **That the planner misses no plan when up to ten tests compete, or eight if one of them has a place,** and then gives the fewest that have to go, and offers just the tests whose loss would be enough. The forms' warnings, and what the client's form says, are compared with the same counts. A test doesn't compete if it can be run without costing another a piece, now or after other such tests. It's compared with a model that tries a cut at every millimeter, on up to six tests and three pieces, with places and without. It's also given ten specimens that fit up to five pieces exactly, or eight around their places, among other tests. When more compete, it only has a search that doesn't try every cut and stops after a fixed effort. That often misses a tight plan on several pieces, so the page says that there may be one, gives no number and offers no test to give up. It runs in the page, where a failed search for 20 tests took about a third of a second. With places, a keystroke in the cut's form took about 50 ms for eight tests, as it does without, and 200 ms for twenty. The server only runs it when a client gives up a test, which took about 50 ms with 100 tests pending and 0.8 s with 300.
- **That a test with a place gets its specimen.** By the same model, if all such tests could have specimens of their own and there's no face to keep, none wastes a piece. Where a specimen lies has only examples. One that has to be shared is cut down to what its tests need in the plan that was found, which may be more than another plan would take.
- **That an order which does every test and keeps the fracture face still does when it's followed, with up to ten pending tests, or eight if one of them has a place.** The order is worked out afresh after each step, and within that limit it keeps the face whenever any order could. It's compared with the same model, and followed on drawn cases and on ones at the limit that have 0.01 mm to spare. With more tests it can miss a way, so following it may lose the face or leave a test undone.
- **That if every test can be done with the face left on at least 10 mm, the order does that, and so does following it, with up to ten pending tests, or eight if one of them has a place.** It's compared with the same model, and followed on drawn cases and on ones at the limit that have just room. With up to twenty tests it still looks for a way, but can miss one, and with more it doesn't look.
- **That no test is left undone, and no face is lost, for the sake of those 10 mm.** Within that limit it's compared with the model. Past it, the order only takes another first step once it has followed the order on from there, and found every test done and the face kept. In the slowest of several thousand drawn cases, that took the order from about 55 ms to 170 ms in JavaScript.
- **That a test only destroys the face if it has no other piece to go on at its turn,** by the same model.
- **That a case with no places keeps its order and answers** from one release to the next, by a digest of about 600 drawn cases.
- **The rest of privacy:** that other clients' cases don't affect the figures in a list or the reply to a mutation, and that their logs don't affect a case's screen. Scenes are played with and without a secret, and every reply is compared. Timing isn't.
- **People acting at once.** Two analysts and a client make generated calls together, whose replies have to match some order of them in a plain model. A cut and a decision are also sent through crashes, power cuts and disk faults.
- That cases which earlier releases saved still open, and read as they should (the three .bin files in src/).
- That a finished test's card and the report give its place as it was when it ran.
- That a log's line reads the same after later edits and corrections, that saving a place as it is adds no line, and that the refusal to close and its form name the right tests.
- That a finding, a reason or a conclusion is saved as it was typed, and that the other mutations accept a valid request.
- That a conclusion, a decision or an edit from an out-of-date screen is refused.
- That a cut's form follows the usual saw, and that no form loses an entry to a click beside it or to Escape.
- Lost replies, restarts, accounts, roles and mail. The search for a request that panics never gets a change out of people/withdraw or reset/set_password, which only have plain scenes.
- That no two tests of a case are shown under the same name.
- That places share rows, and that no name or bar runs into another. That's measured in Chromium alone, in windows from 320 to 1,280 pixels wide.
- Everything else that the page shows, including that it passes the right values to the proved functions, the places that it draws or says that a cut would divide, and the wording of a refusal.

## Finding your way
- share/ has the model, which the server enforces and the page previews with. Start at bench.stet, and then read planner.stet, which falls back on allotment.stet. rooms.stet, specimens.stet and trimming.stet work out where on the shaft its cuts go.
- src/ is the server. state.stet has the saved data and its rules, access.stet says who may do what, and promises.stet and privacy.stet are proofs about the exports.
- site/ is the page. case_screen.stet is its main screen.

The page uses Stet's data table, tree view, tabs, dialogs, menu, combobox, toasts and tooltips. It leaves out combobox's MultiSelect, since all eight kinds of evidence fit on the screen as checkboxes; uploads, since a finding's one photo is sent with its form; relative_time, since a lab record needs exact times; and zoomable, since a photo opens at full size in a tab of its own.

## Putting it online
Stet's pages are experimental.

For a hosting service, run `stet release --verify --target x86_64-linux-gnu` and then `stet deploy docker`, which adds a Dockerfile and out/backup. Ship everything in out/, and give it these settings. `stet doc DEPLOY BACKUPS` has the rest.
- HOST=0.0.0.0 serves other machines, and PORT is 8080 by default. HOSTS lists the names that people call it by, separated by commas, such as notes.example.com or a router's nas.lan or nas.fritz.box. The server refuses any other, apart from an address or a local name such as localhost.
- STET_BEHIND_PROXY=https says that a proxy in front of it handles TLS. With no proxy, as on a local network, set it to `none`. Passwords and cookies then travel unencrypted.
- DATA is the folder that it saves in, which has to be on a disk that lasts. After the first start, set DATA_THERE=1, so that it won't start empty if that disk is missing. Back it up with `out/backup --from FOLDER --to NEW_FOLDER`, and never with cp.
- ADMIN_EMAIL and ADMIN_PASSWORD add an admin. Use an address that's yours, since its mail can reset the password. If no admin can sign in, a new address adds another.
- SMTP is the mail relay's HOST:PORT, and SMTP_LOGIN is user:password@HOST if it needs a login. MAIL_FROM is the sender's address, and SITE_URL is where a mail's links lead.
