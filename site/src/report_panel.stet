// A case as one document, to read from top to bottom or to print.
import fields
import icons { Icon }
import extra/data_table
import ../../share/bench { positions, Bench }
import ../../share/evidence { Evidence }
import ../../share/lengths { mm, stretch, Mm }
import ../../share/pieces { letter }
import ../../share/wording
import ../../src/cases { CaseFile }
import ./corrections { whereabouts }
import ./findings { lacking_findings, Findings }
import ./shaft_view { is_spent }

pub view ReportPanel(file: CaseFile) {
  live lacking = lacking_findings(file)

  <article class="card report">
    <header>
      <h2>
        if file.conclusion is none { "Interim report" } else { "Final report" }
      </h2>
      <button class="ghost" on.click={Window.print()}><Icon name={icons.printer}/>"Print"</button>
    </header>
    if file.conclusion is some(conclusion) {
      <section class="conclusion">
        <h3>"Conclusion"</h3>
        <p class="written">{conclusion}</p>
      </section>
    }
    if not file.details.background.is_blank() {
      <section>
        <h3>"What happened"</h3>
        <p class="written">{file.details.background}</p>
      </section>
    }
    for position in positions(file.bench.tests, _ => true) {
      <Answer file={file} position={position} lacks_finding={@lacking.has(position)}/>
    }
    <section>
      <h3>"What's left of the shaft"</h3>
      <Remains bench={file.bench}/>
    </section>
  </article>
}

view Answer(file: CaseFile, position: Size, lacks_finding: Bool) {
  live test = file.bench.tests[position]
  live name = wording.test_name(file.bench, position)
  live place = whereabouts(file, position)
  live subject = if @place is some(place) { "{@name} {place.phrase}" } else { @name }

  <section class="answer">
    <h3>
      if @test.question.is_blank() { {@name} } else { {@test.question} }
    </h3>
    <p class="muted outcome">
      match @test.status {
        :pending => "{@subject}: not yet run."
        :given_up => "{@subject}: given up by {file.client}."
        :done(piece) => {
          used = file.bench.pieces[piece]
          "{@subject}, on piece {letter(piece)} ({stretch(used.start, used.end())})."
          {@place?.caveat else ""}
          if lacks_finding { " No finding has been written." }
        }
      }
    </p>
    <Findings file={file} test={position}/>
  </section>
}

data Remnant { piece: Text, length: Mm, holds: Text }
Remnant is fields.Fields

fn remnant(bench: Bench, position: Size) -> Remnant {
  piece = bench.pieces[position]
  kept = Evidence.all.filter(kind => not piece.lost.has(kind))
  holds = if is_spent(piece) { "nothing" } else { wording.kinds(kept) }
  Remnant { piece: letter(position), length: piece.length, holds }
}

view Remains(bench: Bench) {
  live rows = bench.on_bench().map(position => remnant(bench, position))
  live columns = [
    data_table.column("piece", "Piece", sortable: false, width: 72),
    data_table.column("length", "Length", sortable: false, width: 120, numeric: true),
    data_table.column("holds", "Evidence that it still holds", sortable: false),
  ]

  live table = data_table.table(@rows, row => row.piece, @columns, is_paged: false)

  <data_table.Table table={@table} label="Pieces on the bench">
    view cell(row, field) {
      if field == "length" { "{mm(row.length)}" } else { "{@table.cell_text(row, field)}" }
    }
  </data_table.Table>
}
