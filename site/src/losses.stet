// Works out from a case's log why each piece lacks the evidence that it does.
import ../../share/evidence { Evidence }
import ../../share/pieces { letter }
import ../../share/wording
import ../../src/cases { CaseFile }

// For each piece, a phrase for each kind that it has lost. The first cause is the one that counts.
pub fn causes(file: CaseFile) -> List<Map<Evidence, Text>> {
  var by_piece = List<Map<Evidence, Text>>()
  for line in file.log {
    match line.event {
      :opened(lost) => by_piece.push(with_cause(Map(), lost, "Lost before the shaft arrived"))
      :ran(run) => {
        test = file.bench.tests[run.test]
        cause =
          "Destroyed by {wording.test_names(file.bench, [run.test])} on piece {letter(run.piece)}"
        for kind in test.destroys { _ = by_piece[run.piece].get_or_insert(kind, cause) }
      }
      :cut(cut) => {
        by_saw = "Destroyed by the cut through piece {letter(cut.piece)}"
        near = with_cause(by_piece[cut.piece], cut.saw.destroys, by_saw)
        far = with_cause(near, [:fracture], "Stayed with piece {letter(by_piece.size)}")
        by_piece.append([near, far])
      }
      else => {}
    }
  }

  by_piece
}

fn with_cause(
  take known: Map<Evidence, Text>,
  kinds: [Evidence],
  cause: Str,
) -> Map<Evidence, Text> {
  for kind in kinds { _ = known.get_or_insert(kind, cause) }
  known
}
