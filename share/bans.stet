// What face.stet can forbid a search. The search only asks whether something is allowed.
import ./bench { Bench, Run }
import ./pieces { Piece }
import ./rooms { Stretch }

pub data Bans {
  // These tests get neither the piece that has the fracture face nor a specimen from it.
  off_face: List<Size> = [],

  // No move may destroy the face. A head start and the allotment don't go by this, so a plan that
  // comes from them has to be checked.
  is_face_protected: Bool = false,
}

pub const no_bans = Bans {}

pub fn Bans.allow_piece(self, test: Size, piece: Piece) -> Bool {
  not (@off_face.has(test) and piece.has_face())
}

// Whether a test may be run on this stretch of its piece.
pub fn Bans.allow_specimen(self, bench: Bench, run: Run, specimen: Stretch) -> Bool {
  not (@is_face_protected
    and specimen.start == bench.pieces[run.piece].start
    and bench.destroys_face(run))
}
