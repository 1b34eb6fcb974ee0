// How kinds of evidence are drawn and chosen. Each has one icon and one color everywhere.
import editing { Draft }
import icons { Icon }
import ../../share/evidence { Evidence }
import ../../share/wording

table icon_of(kind: Evidence) -> icons.Drawing {
  :fracture  => icons.zap
  :deposits  => icons.droplet
  :surface   => icons.scan_line
  :shape     => icons.ruler
  :stress    => icons.shrink
  :structure => icons.hexagon
  :strength  => icons.anvil
  :chemistry => icons.flask_conical
}

pub view KindIcon(kind: Evidence) { <Icon name={icon_of(kind)} class="kind kind-{kind.name}"/> }

// Every kind in its own place, faded if it's lost, so that pieces can be compared at a glance.
pub view EvidenceLamps(lost: [Evidence]) {
  <span class="lamps" role="img" aria-label={describe_losses(lost)}>
    for kind in Evidence.all {
      <span class.lost={lost.has(kind)} data-tip={tip(kind, lost.has(kind))}>
        <KindIcon kind={kind}/>
      </span>
    }
  </span>
}

fn tip(kind: Evidence, is_lost: Bool) -> Text {
  "{if is_lost { "No" } else { "Has" }} {kind.label}"
}

fn describe_losses(lost: [Evidence]) -> Text {
  if lost.is_empty() { "Has all its evidence" } else { "Has lost {wording.kinds(lost)}" }
}

pub view EvidenceChips(kinds: [Evidence]) {
  if kinds.is_empty() { <span class="muted">"nothing"</span> }
  if kinds.size == Evidence.all.size {
    <span class="kind-chip">
      <Icon name={icons.flame} class="kind kind-fracture"/>"the whole piece"
    </span>
  } else {
    for kind in kinds key kind {
      <span class="kind-chip"><KindIcon kind={kind}/>{kind.label}</span>
    }
  }
}

pub view EvidencePicker(legend: Str, edit kinds: Draft<List<Evidence>>, on.pick: Evidence) {
  <fieldset class="picker">
    <legend>{legend}</legend>
    for kind in Evidence.all {
      <KindChoice kind={kind}>
        <input
          type="checkbox"
          aria-label="{legend}: {kind.label}"
          value={kind}
          checked={edit @kinds}
          on.change={on.pick(kind)}
        />
      </KindChoice>
    }
  </fieldset>
}

// Labels the checkbox that it's given.
pub view KindChoice(kind: Evidence, children: view()) {
  <label title={kind.hint}>
    children()
    <KindIcon kind={kind}/>
    <span class="capitalized">{kind.label}</span>
  </label>
}
