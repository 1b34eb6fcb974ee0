// The family tree of a shaft's pieces, and the story of the one that's selected.
import extra/tree_view
import extra/viewers/trees
import ../../share/bench { positions, suits, Bench }
import ../../share/evidence { Evidence }
import ../../share/lengths { mm }
import ../../share/pieces { letter }
import ../../share/wording
import ../../src/cases { CaseFile }
import ./evidence_views { EvidenceLamps, KindIcon }
import ./losses
import ./shaft_view { is_spent }

pub view FamilyPanel(file: CaseFile, selected: Size, on.select: Size) {
  live bench = file.bench
  live outline = trees.from_records(
    positions(@bench.pieces, _ => true),
    piece => trees.Item { id: "{piece}", label: "Piece {letter(piece)}" },
    piece => @bench.pieces[piece].parent.map(parent => "{parent}"),
  )

  // Branches are open until they're closed, so that a new cut shows as soon as it's made.
  var closed = List<Text>()
  live branches = positions(@bench.pieces, piece => not piece.is_on_bench()).map(it => "{it}")
  live tree = tree_view.tree(
    @outline,
    selected: "{selected}",
    open: @branches.filter(id => not @closed.has(id)),
    selects_branches: true,
    on.select: on.select(position_of(value)),
    on.open: @closed = @branches.filter(id => not value.has(id)),
  )

  <div class="panes">
    <section class="card family" style.--depth={depth(@bench)}>
      <tree_view.Rows tree={@tree} label="Family tree of the pieces">
        view row(it) {
          <tree_view.TreeRow tree={@tree} row={it}>
            <Relative bench={@bench} position={position_of(it.id)}/>
          </tree_view.TreeRow>
        }
      </tree_view.Rows>
    </section>
    <PieceStory file={file} position={selected}/>
  </div>
}

fn position_of(row_id: Str) -> Size { Size(row_id.to_int() else panic("a row's id is a position")) }

// The most cuts that any piece is from the shaft as it arrived.
fn depth(bench: Bench) -> Int {
  var depths = List<Int>()
  for piece in bench.pieces {
    depths.push(piece.parent.map(parent => depths[parent] + 1) else 0)
  }

  depths.max() else panic("a bench has the shaft as it arrived")
}

// A row of the tree. Its bar shows, to scale, which stretch of the shaft the piece is.
view Relative(bench: Bench, position: Size) {
  live piece = bench.pieces[position]
  live percent_per_mm = 100.0 / F64(bench.pieces[0].length)

  <span class="relative" class.cut-up={not @piece.is_on_bench()}>
    <b>{letter(position)}</b>
    <span class="size">{mm(@piece.length)}</span>
    <span class="fate">{fate(bench, position)}</span>
    <span class="track">
      <span
        class="metal"
        class.spent={is_spent(@piece)}
        style.left="{F64(@piece.start) * @percent_per_mm}%"
        style.width="{F64(@piece.length) * @percent_per_mm}%"
      ></span>
    </span>
    <EvidenceLamps lost={@piece.lost}/>
  </span>
}

// What was done to a piece, in few enough words for a row.
fn fate(bench: Bench, position: Size) -> Text {
  var events = tests_run_on(bench, position)
  if events.size > 1 { events = ["{events.size} tests"] }
  if bench.pieces[position].split is some(split) { events.push("cut, losing {mm(split.waste)}") }
  events.join(", then ")
}

fn tests_run_on(bench: Bench, position: Size) -> List<Text> {
  positions(bench.tests, test => test.status == :done(position))
    .map(test => wording.test_name(bench, test))
}

view PieceStory(file: CaseFile, position: Size) {
  live bench = file.bench
  live piece = @bench.pieces[position]
  live causes = losses.causes(file)[position]
  live used_for = tests_run_on(@bench, position)
  live served = @bench.pending().filter(test => suits(@piece, @bench.tests[test]))

  <aside class="card stack story">
    <hgroup>
      <h2>"Piece {letter(position)}"</h2>
      <p>
        if @piece.parent is some(parent) {
          "Cut from piece {letter(parent)}. It lay {lengths.stretch(@piece.start, @piece.end())} from the broken end."
        } else {
          "The shaft as it arrived."
        }
      </p>
    </hgroup>
    if not @used_for.is_empty() { <p>"Used for {wording.listed(@used_for)}."</p> }
    if @piece.split is some(split) {
      <p class="sum">
        "{mm(@piece.length)} = {mm(@bench.pieces[split.near].length)} ({letter(split.near)}) + {mm(split.waste)} waste + {mm(@bench.pieces[split.far].length)} ({letter(split.far)})"
      </p>
    }
    <ul class="holdings">
      for kind in Evidence.all {
        <li class.lost={@piece.lost.has(kind)}>
          <KindIcon kind={kind}/>
          <div>
            <span class="capitalized">{kind.label}</span>
            if @causes.get(kind) is some(cause) { <small>{cause}</small> }
          </div>
        </li>
      }
    </ul>
    if not @served.is_empty() {
      <h3>"Suits these pending tests"</h3>
      <ul class="served">
        for test in @served {
          <li>
            <span>{wording.test_name(@bench, test)}</span>
            if @bench.pieces_for(@bench.tests[test]).size == 1 {
              <span class="badge warning">"Last piece"</span>
            }
          </li>
        }
      </ul>
    }
  </aside>
}
