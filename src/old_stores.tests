// Data that earlier releases saved, each in a scene. It's what they wrote, so never make it afresh.
import server/scenarios { day, wait }
import ./account { signed_in }
import ./cases
import ./lab { Lab }
import ./main { play_with }

with scenarios

// From before the log gave a cut's usual saw and an edit's values, and before closing took
// findings. In `busy_lab`, a cut's saw destroyed residual stress, the title was edited, Deposits
// was run with a finding and SEM without, and the case was closed.
pub const store_before_detailed_log: [u8] = embed "store_before_detailed_log.bin"

// A 400 mm shaft was cut at 50 mm. Deposit analysis was run, and SEM and Tensile are pending.
pub const store_before_places: [u8] = embed "store_before_places.bin"

// In `marked_lab`, Deposits was run at Near the break. Cracks is pending, and needs all 40 mm of
// Keyway.
pub const store_before_corrections: [u8] = embed "store_before_corrections.bin"

pub fn play_saved_case(store: [u8], scene: fn(Lab)) {
  play_with([("data/state.1", store)], () => {
    // Every scene makes up the same idempotency keys, so the old ones have to expire.
    wait(day * 2)
    (ann, cy) = (signed_in("ann"), signed_in("cy"))
    scene(Lab { ann, cy, id: cy.send(Server.cases.list())[0].id })
  })
}
