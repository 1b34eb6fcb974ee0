# Shaftwise

A failure lab's planner. The lab has one broken shaft, and each cut or test destroys some of its evidence. An analyst lists the wanted tests, and the app shows which are safe to run next, suggests an order that gets them all done, and refuses any step that would destroy a pending test's last suitable piece. The client follows the family tree of the pieces and the findings, and is the only one who can give up a test. NOTES.md has the rules, and the open questions.

## Starting it

    ADMIN_EMAIL=you@example.com ADMIN_PASSWORD=choose-a-password stet run --watch

Open http://127.0.0.1:8081 and sign in. Under People, invite analysts and a client, whose links `stet run` prints in place of mailing them. Clients can also join by themselves. Then open a case. Admins give roles, and can demote or disable each other.

`stet prove` checks the proofs, and `stet test` runs the tests, which need Node 22.15 or later and Chromium. After a saved type changes, run `stet accept`.

## What's proved
These hold for every change that the server saves. They're proved for each mutation, and checked again as it runs (`State.rules` in src/state.stet).

- A test is only listed while a piece suits it, and no cut or test leaves a pending test without one.
- Only a case's client can give up a test. A listed test is never edited or removed, a case with tests or cuts is never deleted, and none is closed while a test is pending.
- Two cut pieces plus the saw's waste are exactly as long as their parent.
- Cut pieces inherit their parent's lost evidence, and lost evidence never comes back.
- A test is only run on a piece that suits it, and that piece loses what the test destroys.
- Only analysts and admins list tests, cut, run tests and write findings, and never on a case whose client they are. A case's client never changes.
- Each change to a case adds a line to its log, in its author's name, and a line is never changed or removed while its case exists. That the line describes the change is only tested.

These are proved of the functions that decide. That the mutations and the page pass them the right values is only tested.

- A step that's physically possible is refused only if a pending test would have no piece after it. A step changes nothing but its own pieces and test, and the total length stays the same (share/bench.stet).
- A saved case or log line is only opened for its client or the lab's staff (`reveal_to` in src/access.stet). No other code can open one, apart from the rules.

The proofs take Stet's store and sign-in on trust, and the analyst's word for what a test or a saw destroys.

## What's only tested
- **The planner.** On generated cases of three tests, it finds a plan whenever an exhaustive search of up to two cuts does. It doesn't try every cut and stops after a fixed effort, so on a large, tight case it can miss a plan. It only advises, and the server checks each step. It runs in the page, where a failed search for 20 tests took about a third of a second.
- That no reply tells one client about another's case, and who can fetch a photo.
- Screens that are out of date, people acting at once, lost replies, restarts and mail.
- Everything that the page shows.

## Finding your way
- share/ has the model, which the server enforces and the page previews with. Start at bench.stet, and then read planner.stet.
- src/ is the server. state.stet has the saved data and its rules, and access.stet says who may do what.
- site/ is the page. case_screen.stet is its main screen.

The page uses Stet's data table, tree view, tabs, dialogs, menu, combobox, toasts and tooltips. It leaves out combobox's MultiSelect, since all eight kinds of evidence fit on the screen as checkboxes; uploads, since a finding's one photo is sent with its form; relative_time, since a lab record needs exact times; and zoomable, since a photo opens at full size in a tab of its own.

## Putting it online
Stet's pages are experimental.

For a hosting service, run `stet release --verify --target x86_64-linux-gnu` and then `stet deploy docker`, which adds a Dockerfile and out/backup. Ship everything in out/, and give it these settings. `stet doc DEPLOY BACKUPS` has the rest.
- HOST=0.0.0.0 serves other machines, and PORT is 8080 by default. HOSTS lists the names that people call it by, separated by commas, such as notes.example.com or a router's nas.lan or nas.fritz.box. The server refuses any other, apart from an address or a local name such as localhost.
- STET_BEHIND_PROXY=https says that a proxy in front of it handles TLS. With no proxy, as on a local network, set it to `none`. Passwords and cookies then travel unencrypted.
- DATA is the folder that it saves in, which has to be on a disk that lasts. After the first start, set DATA_THERE=1, so that it won't start empty if that disk is missing. Back it up with `out/backup --from FOLDER --to NEW_FOLDER`, and never with cp.
- ADMIN_EMAIL and ADMIN_PASSWORD add an admin. Use an address that's yours, since its mail can reset the password. If no admin can sign in, a new address adds another.
- SMTP is the mail relay's HOST:PORT, and SMTP_LOGIN is user:password@HOST if it needs a login. MAIL_FROM is the sender's address, and SITE_URL is where a mail's links lead.
