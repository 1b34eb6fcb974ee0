// Everything that has been done to a case, newest first.
import icons { Icon }
import ../../share/bench { Bench }
import ../../share/events { Change, Event }
import ../../share/evidence { Evidence }
import ../../share/lengths { mm }
import ../../share/pieces { letter }
import ../../share/places { Place }
import ../../share/wording { kinds_or_nothing }
import ../../src/cases { CaseFile, Line }
import ./corrections { place_at, test_place_at }
import ./findings { Byline, Note }

pub view LogPanel(file: CaseFile) {
  <ol class="log">
    for line in file.log.reversed() {
      <li>
        <Icon name={icon_of(line.event)}/>
        <div>
          <b>{headline(file, line)}</b>
          if line.event is :cut(cut) {
            <SawUsed destroyed={cut.saw.destroys} spared={line.spared}/>
          }
          if line.event is :changed(changes) {
            for i, change in changes key i { <ChangedDetail change={change}/> }
          }
          if line.event is :corrected(_, was, now) { <CorrectedPlace was={was} now={now}/> }
          <Note case_id={file.id} line={line}/>
          <Byline line={line}/>
        </div>
      </li>
    }
  </ol>
}

view SawUsed(destroyed: [Evidence], spared: [Evidence]) {
  <span class="saw">"The saw destroyed {kinds_or_nothing(destroyed)}."</span>
  if not spared.is_empty() {
    <span class="saw warning">
      "The usual saw would{if destroyed.is_empty() { "" } else { " also" }} have destroyed {wording.kinds(spared)}."
    </span>
  }
}

view ChangedDetail(change: Change) {
  match change {
    :title(was, now) => <BeforeAndAfter label="Title" was={was} now={now}/>
    :background(was, now) => <BeforeAndAfter label="What happened" was={was} now={now}/>
    :waste(was, now) => <BeforeAndAfter label="The usual saw's waste" was={mm(was)} now={mm(now)}/>
    :destroys(was, now) => <BeforeAndAfter
      label="What the usual saw destroys"
      was={kinds_or_nothing(was)}
      now={kinds_or_nothing(now)}
    />
  }
}

view CorrectedPlace(was: Place, now: Place) {
  if now.name != was.name {
    <BeforeAndAfter label="Name" was={was.name} now={now.name}/>
  }
  if now.from != was.from {
    <BeforeAndAfter label="From" was={mm(was.from)} now={mm(now.from)}/>
  }
  if now.to != was.to {
    <BeforeAndAfter label="To" was={mm(was.to)} now={mm(now.to)}/>
  }
}

view BeforeAndAfter(label: Str, was: Str, now: Str) {
  <div class="change">
    <span>{label}</span>
    <dl class="spec">
      <dt>"Before"</dt>
      <Value text={was}/>
      <dt>"After"</dt>
      <Value text={now}/>
    </dl>
  </div>
}

view Value(text: Str) {
  if text.is_blank() { <dd class="muted">"(blank)"</dd> } else { <dd class="written">{text}</dd> }
}

// A line gives a place as it was at the time.
fn headline(file: CaseFile, line: Line) -> Text {
  bench = file.bench
  match line.event {
    :opened(lost) => "Took in a shaft of {mm(bench.pieces[0].length)}{if lost.is_empty() { "" } else { ", which had lost its {wording.kinds(lost)}" }}"
    :marked(position) => {
      place = place_at(file, position, line.number)
      "Marked “{place.name}”, {lengths.stretch(place.from, place.to)} from the broken end"
    }
    :corrected(_, was, _) => "Corrected “{was.name}”"
    :listed(test) => "Listed {name_and_place(file, test, line)}"
    :cut(cut) => "Cut piece {letter(cut.piece)} into {wording.parts(bench, cut.piece)}, with {mm(cut.saw.waste)} of waste"
    :ran(run) => "Ran {name_and_place(file, run.test, line)} on piece {letter(run.piece)}"
    :found(test) => "Added a finding to {name(bench, test)}"
    :asked(test) => "Asked the client to give up {name(bench, test)}"
    :withdrew(test) => "Withdrew the request about {name(bench, test)}"
    :kept(test) => "Chose to keep {name(bench, test)}"
    :gave_up(test) => "Gave up {name(bench, test)}"
    :edited | :changed(_) => "Edited the case's details"
    :closed => "Closed the case"
    :reopened => "Reopened the case"
  }
}

fn name(bench: Bench, test: Size) -> Text { wording.test_names(bench, [test]) }

fn name_and_place(file: CaseFile, test: Size, line: Line) -> Text {
  wording.test_at(wording.test_name(file.bench, test), test_place_at(file, test, line.number))
}

table icon_of(event: Event) -> icons.Drawing {
  :opened(_)                => icons.package_open
  :marked(_)                => icons.map_pin
  :corrected(_, _, _)       => icons.map_pin_pen
  :listed(_)                => icons.list_plus
  :cut(_)                   => icons.slice
  :ran(_)                   => icons.microscope
  :found(_)                 => icons.notebook_pen
  :asked(_) or :withdrew(_) => icons.message_circle_question_mark
  :kept(_)                  => icons.shield_check
  :gave_up(_)               => icons.circle_slash
  :edited or :changed(_)    => icons.pencil
  :closed                   => icons.lock
  :reopened                 => icons.lock_open
}
