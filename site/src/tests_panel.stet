// A case's tests, grouped by whether they're safe to run next.
import icons { Icon }
import ../../share/bench { positions, Bench, Run }
import ../../share/evidence
import ../../share/lengths { mm }
import ../../share/pieces { letter }
import ../../share/wording
import ../../src/cases { CaseFile }
import ./corrections { whereabouts }
import ./dialogs { Job }
import ./evidence_views { EvidenceChips }
import ./findings { Findings }
import ./requests { question }

table Standing | heading: Str       | icon: icons.Drawing {
  safe         | "Safe to run next" | icons.circle_check
  held         | "On hold"          | icons.hand
  done         | "Done"             | icons.clipboard_check
  given_up     | "Given up"         | icons.circle_slash
}

fn standing(bench: Bench, test: Size) -> Standing {
  match bench.tests[test].status {
    :pending => if bench.safe_pieces(test).is_empty() { :held } else { :safe }
    :done(_) => :done
    :given_up => :given_up
  }
}

pub view TestsPanel(file: CaseFile, on.start: Job) {
  live all = positions(file.bench.tests, _ => true)
  live standings = @all.map(test => standing(file.bench, test))

  <div class="tests">
    if @all.is_empty() {
      <div class="empty">
        <Icon name={icons.clipboard_list}/>
        <h2>"No tests yet"</h2>
        <p>
          if file.side is :lab {
            "List every wanted test before you clean or cut anything. Only listed tests are protected."
          } else {
            "The lab will list the tests that it plans here."
          }
        </p>
      </div>
    }
    if @standings.has(:held) and not @standings.has(:safe) {
      <p class="alert">
        <Icon name={icons.info}/>
        "No test is safe to run yet. A piece has to be cut first, or a test given up."
      </p>
    }
    for group in Standing.all {
      members = @all.filter(test => @standings[test] == group)
      if members.is_empty() { continue }
      <section class="standing is-{group.name}">
        <h2><Icon name={group.icon}/>{group.heading}<span class="muted">"{members.size}"</span></h2>
        <ul>
          for test in members {
            <TestCard file={file} position={test} standing={group} on.start={on.start(value)}/>
          }
        </ul>
      </section>
    }
  </div>
}

view TestCard(file: CaseFile, position: Size, standing: Standing, on.start: Job) {
  live test = file.bench.tests[position]
  live name = wording.test_name(file.bench, position)
  live place = whereabouts(file, position)

  <li class="card test">
    <header>
      <hgroup>
        <h3>{@name}</h3>
        if not @test.question.is_blank() { <p>{@test.question}</p> }
        if @place is some(place) {
          <p class="test-place"><Icon name={icons.map_pin}/>{capitalized(place.phrase)}</p>
        }
      </hgroup>
      if @test.status is :pending {
        <PendingButtons file={file} position={position} on.start={on.start(value)}/>
      } else if @test.status is :done(_) and file.side is :lab and file.conclusion is none {
        <button
          class="small ghost"
          aria-label="Add a finding to {@name}"
          on.click={on.start(:add_finding(position))}
        >
          "Add a finding…"
        </button>
      }
    </header>
    if @test.status is :pending {
      <dl class="spec">
        <dt>"Needs"</dt>
        <dd>
          <span class="kind-chip">{mm(@test.length)}</span>
          <EvidenceChips kinds={@test.needs}/>
        </dd>
        <dt>"Destroys"</dt>
        <dd><EvidenceChips kinds={@test.destroys}/></dd>
      </dl>
    }
    <p class="verdict">"{verdict(file, position, standing)}{@place?.caveat else ""}"</p>
    <Findings file={file} test={position}/>
  </li>
}

fn capitalized(phrase: Str) -> Text { "{phrase[..1].upper_ascii()}{phrase[1..]}" }

view PendingButtons(file: CaseFile, position: Size, on.start: Job) {
  live name = wording.test_name(file.bench, position)

  if file.side is :client {
    <button class="small" aria-label="Give up {@name}" on.click={on.start(:give_up(position))}>
      "Give up…"
    </button>
    return
  }
  if question(file, position).request is none {
    <button
      class="small ghost"
      aria-label="Ask to give up {@name}"
      on.click={on.start(:ask(position))}
    >
      "Ask to give up…"
    </button>
  } else {
    <span class="badge warning">"Client asked"</span>
  }
  if first_choice(file.bench, position) is some(piece) {
    <button
      class="small"
      aria-label="Run {@name}"
      on.click={on.start(:run(Run { test: position, piece }))}
    >
      "Run…"
    </button>
  }
}

// The shortest safe piece on which a test wouldn't destroy the fracture face, or else the face's.
fn first_choice(bench: Bench, test: Size) -> Size? {
  spec safe = bench.safe_pieces(test)
  claim if result is some(piece) { safe.has(piece) } else { safe.is_empty() }
  claim if result is some(piece) {
    every other in safe {
      if would_lose_face(bench, test, piece) == would_lose_face(bench, test, other) {
        bench.pieces[piece].length <= bench.pieces[other].length
      } else {
        would_lose_face(bench, test, other)
      }
    }
  }

  bench.safe_pieces(test)
    .min_by(piece => (bench.destroys_face(Run { test, piece }), bench.pieces[piece].length))
}

spec fn would_lose_face(bench: Bench, test: Size, piece: Size) -> Bool {
  bench.tests[test].destroys.has(:fracture) and not bench.pieces[piece].lost.has(:fracture)
}

fn verdict(file: CaseFile, test: Size, group: Standing) -> Text {
  bench = file.bench
  match bench.tests[test].status {
    :done(piece) => "Run on piece {letter(piece)}."
    :given_up => "{file.client} gave this up."
    :pending if group is :safe =>
      "Safe on piece {wording.listed(bench.safe_pieces(test).map(letter), joiner: "or")}."
    :pending =>
      bench.pieces_for(bench.tests[test]).map(piece => harm(bench, Run { test, piece })).join(" ")
  }
}

// What running a test on a piece that suits it would cost the others.
fn harm(bench: Bench, run: Run) -> Text {
  some(:strands(victims)) = bench.refusal(:run(run)) else return ""
  needed = victims.flat_map(victim => copy bench.tests[victim].needs)
  kinds = evidence.common(needed, bench.tests[run.test].destroys)
  what = if kinds.size > 3 { "evidence" } else { wording.kinds(kinds) }
  whose = if victims.size > 3 {
    "{victims.size} other tests"
  } else {
    wording.tests_in_place(bench, victims)
  }

  "It would destroy the {what} of piece {letter(run.piece)}, the last piece for {whose}."
}
