// The pieces of a shaft, and what the saw does to them. A shaft's pieces are kept in one list that
// only grows, and each is known by its position there. The first is the shaft as it arrived.
import ./evidence { Evidence }
import ./lengths { Length, Mm, Waste }

pub data Piece {
  start: Mm = 0,  // how far it was from the broken end
  length: Length,
  lost: List<Evidence> = [],
  parent: Size? = none,
  split: Split? = none,  // It's none until the piece is cut up.
}

// What became of a piece. `near` is the part that was nearer to the broken end.
pub data Split { near: Size, waste: Waste, far: Size }

// What a saw takes from the piece that it cuts.
pub data Saw { waste: Waste, destroys: List<Evidence> = [] }

// `near_length` is the length of the part that's nearer to the broken end.
pub data Cut { piece: Size, near_length: Length, saw: Saw }

pub fn Piece.is_on_bench(self) -> Bool { @split is none }

pub fn Piece.end(self) -> Mm { @start + @length }

pub fn Piece.has_face(self) -> Bool { not @lost.has(:fracture) }

// Returns the near part and the far part, or none if the cut would leave nothing of the far one.
pub fn Cut.parts(self, whole: Piece) -> (Piece, Piece)? {
  claim (result is not none) == (@near_length + @saw.waste < whole.length)
  claim if result is some((near, far)) { are_parts(whole, self, near, far) }

  far_length = try Length.of(whole.length - @near_length - @saw.waste)
  lost = evidence.union(whole.lost, @saw.destroys)
  near = Piece { start: whole.start, length: @near_length, lost, parent: @piece }
  far = Piece {
    start: whole.start + @near_length + @saw.waste,
    length: far_length,
    lost: evidence.union(lost, [:fracture]),  // The fracture face stays with the broken end.
    parent: @piece,
  }

  (near, far)
}

pub spec fn are_parts(whole: Piece, cut: Cut, near: Piece, far: Piece) -> Bool {
  near.length == cut.near_length
    and near.length + cut.saw.waste + far.length == whole.length
    and near.start == whole.start
    and far.start + far.length == whole.start + whole.length
    and near.parent == cut.piece
    and far.parent == cut.piece
    and near.split is none
    and far.split is none
    and every kind: Evidence {
      near.lost.has(kind) == (whole.lost.has(kind) or cut.saw.destroys.has(kind))
        and far.lost.has(kind) == (near.lost.has(kind) or kind == :fracture)
    }
}

// Pieces are lettered in the order that they were made: A to Z, and then AA, AB and so on.
pub fn letter(piece: Size) -> Text {
  var letters = "", rest = piece + 1
  while rest > 0 {
    letters = "{Char(u8((rest - 1) % 26) + 'A')}{letters}"
    rest = (rest - 1) / 26
  }

  letters
}
