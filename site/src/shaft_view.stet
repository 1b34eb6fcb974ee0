// Drawings of pieces, laid end to end as they were in the shaft.
import ../../share/bench { Bench }
import ../../share/evidence { Evidence }
import ../../share/lengths { mm, stretch, Mm }
import ../../share/pieces { letter, Piece }
import ../../share/places { Place }
import ../../share/wording
import ./evidence_views { EvidenceLamps }

// What's on the bench now. A short piece is drawn wider than it is, so that it can be read.
pub view ShaftView(bench: Bench, selected: Size?, on.select: Size) {
  live in_order = bench.on_bench().sorted_by(position => bench.pieces[position].start)
  live waste = bench.pieces.sum(piece => Mm(piece.split?.waste else 0))
  live gone = bench.places.filter(place => {
    @in_order.all(position => place.length_on(bench.pieces[position]) == 0)
  })

  <figure class="bench">
    <div class="shaft">
      for position in @in_order {
        <button
          class="plain piece"
          style.flex-grow={F64(bench.pieces[position].length)}
          aria-label="Piece {letter(position)}"
          aria-description={places_named(bench, position)}
          aria-pressed={selected == position}
          on.click={on.select(position)}
        >
          <PieceDrawing position={position} piece={bench.pieces[position]} places={bench.places}/>
        </button>
      }
    </div>
    <figcaption>
      <span>"← Broken end"</span>
      <span>
        if @in_order.size == 1 {
          "{mm(bench.pieces[0].length)}, uncut"
        } else {
          on_bench = @in_order.sum(position => Mm(bench.pieces[position].length))
          "{mm(on_bench)} in {@in_order.size} pieces + {mm(@waste)} saw waste = {mm(bench.pieces[0].length)}"
        }
      </span>
      if not @gone.is_empty() {
        <span class="gone">
          "The saw has taken all of {wording.listed(@gone.map(wording.place_in_full))}."
        </span>
      }
    </figcaption>
  </figure>
}

// A button's label hides what's drawn in it from a screen reader.
fn places_named(bench: Bench, position: Size) -> Text? {
  here = places_on(bench.pieces[position], bench.places)
  if here.is_empty() { none } else { "Has metal from {wording.place_names(here)}" }
}

fn places_on(piece: Piece, places: [Place]) -> List<Place> {
  places.filter(place => place.length_on(piece) > 0).sorted_by(place => place.from)
}

pub view PieceDrawing(position: Size, piece: Piece, places: [Place]) {
  <span class="metal" class.broken={piece.start == 0} class.spent={is_spent(piece)}>
    <b>{letter(position)}</b>
  </span>
  <span class="length">{mm(piece.length)}</span>
  <EvidenceLamps lost={piece.lost}/>

  here = places_on(piece, places)

  if not here.is_empty() {
    <span class="places">
      for place in here key place.name { <PlaceMark place={place} piece={piece}/> }
    </span>
  }
}

// The part of a place that a piece has, to that piece's scale.
view PlaceMark(place: Place, piece: Piece) {
  live from = max(piece.start, place.from)
  live to = @from + place.length_on(piece)

  <span
    class="place"
    style.--from={F64(@from - piece.start) / F64(piece.length)}
    style.--to={F64(@to - piece.start) / F64(piece.length)}
    style.--label-rem={label_width(place.name, stretch(@from, @to))}
  >
    <span class="place-bar"></span>
    <span class="place-label">
      <span class="place-name">{place.name}</span>
      <small>{stretch(@from, @to)}</small>
    </span>
  </span>
}

// How many rem to set aside for a label. It wraps if it needs more, so this can be a guess.
fn label_width(name: Str, ends: Str) -> F64 {
  min(max(F64(name.char_count()) * 0.55, F64(ends.char_count()) * 0.42), 14.0)
}

pub fn is_spent(piece: Piece) -> Bool { Evidence.all.all(kind => piece.lost.has(kind)) }
