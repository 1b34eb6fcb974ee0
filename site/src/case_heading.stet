// A case's title, and the lab's buttons for the case as a whole.
import calls
import icons { Icon }
import locale
import router
import widgets/dialog
import widgets/menus
import ../../share/bench { positions }
import ../../share/lengths { stretch }
import ../../share/pieces { Cut }
import ../../share/places { Place }
import ../../src/cases { CaseFile }
import ../../src/closing { LogVersion }
import ./cut_dialog
import ./dialogs { Job }

pub view Heading(file: CaseFile, selected: Size, on.start: Job) {
  live decision = calls.deciding_on(LogVersion { lines: file.log.size })

  fn delete() {
    if await dialog.confirm("Delete this case?", accept: "Delete", is_destructive: true) {
      await Server.closing.delete(file.id, @decision.seen)
      router.replace("/")
    }
  }

  <header class="case-heading">
    <hgroup>
      <h1>{file.details.title}</h1>
      <p>
        "For {file.client} · opened {locale.moment_date(file.opened_at)} "
        if file.conclusion is not none { <span class="badge success">"Closed"</span> }
      </p>
    </hgroup>
    if file.side is :lab and file.conclusion is not none {
      <button on.click={await Server.closing.reopen(file.id, @decision.seen)}>"Reopen"</button>
    } else if file.side is :lab {
      <div class="row">
        <button on.click={on.start(:mark_place)}><Icon name={icons.map_pin}/>"Mark a place"</button>
        if not file.bench.places.is_empty() {
          <PlacesMenu places={file.bench.places} on.pick={on.start(:correct_place(value))}/>
        }
        <button on.click={on.start(:cut(first_cut(file, selected)))}>
          <Icon name={icons.slice}/>
          "Cut a piece"
        </button>
        <button class="primary" on.click={on.start(:list_test)}>
          <Icon name={icons.plus}/>
          "List a test"
        </button>
        <menus.Menu class="icon ghost" aria-label="More">
          view label() { <Icon name={icons.ellipsis}/> }
          <menus.MenuItem on.click={on.start(:edit_details)}>
            "Edit the details and the saw"
          </menus.MenuItem>
          if file.bench.is_new() {
            <menus.MenuItem on.click={await delete()}>"Delete the case"</menus.MenuItem>
          }
        </menus.Menu>
      </div>
    }
  </header>
}

view PlacesMenu(places: [Place], on.pick: Size) {
  <menus.Menu popup_class="places-menu">
    view label() { <Icon name={icons.map_pin_pen}/> "Correct a place" }
    for position in positions(places, _ => true).sorted_by(it => places[it].from) {
      place = places[position]
      <menus.MenuItem on.click={on.pick(position)}>
        "{place.name}, {stretch(place.from, place.to)}"
      </menus.MenuItem>
    }
  </menus.Menu>
}

// A cut starts from the piece that's selected, or else from the longest on the bench.
fn first_cut(file: CaseFile, selected: Size) -> Cut {
  bench = file.bench
  piece = bench.on_bench().max_by(it => (it == selected, bench.pieces[it].length))
  cut_dialog.halving(bench, piece else panic("a cut leaves two pieces"), file.details.saw)
}
