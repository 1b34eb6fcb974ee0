// Lemmas which show that each change to a bench keeps the rules. `State.rules` is proved from
// these.
import ../share/bench { Bench, Step }
import ../share/bench_spec
import ../share/places { Place }
import ./bench_rules
import ./log_rules

pub proof fn step_keeps_rules(was: Bench, step: Step, now: Bench) {
  require bench_spec.is_outcome(was, step, now) and now.serves_everyone()
  claim bench_rules.keeps_last_pieces(was, now)
  claim bench_rules.keeps_tests(was, now)
  claim bench_rules.keeps_places(was, now)
  claim bench_rules.gives_nothing_up(was, now)
  claim bench_rules.runs_on_suitable_pieces(was, now)
  claim bench_rules.keeps_losses(was, now)
  claim bench_rules.keeps_lengths(was, now)
  claim bench_rules.keeps_fracture_near(was, now)
  claim if step is :cut(cut) { log_rules.is_cut(was, cut, now) }
  claim if step is :run(run) { log_rules.is_run(was, run, now) }
}

pub proof fn giving_up_keeps_rules(was: Bench, test: Size, now: Bench) {
  require bench_spec.is_given_up(was, test, now)
  claim bench_rules.keeps_last_pieces(was, now)
  claim bench_rules.keeps_tests(was, now)
  claim bench_rules.keeps_places(was, now)
  claim bench_rules.does_no_lab_work(was, now)
  claim bench_rules.runs_on_suitable_pieces(was, now)
  claim bench_rules.keeps_losses(was, now)
  claim bench_rules.keeps_lengths(was, now)
  claim bench_rules.keeps_fracture_near(was, now)
  claim log_rules.is_giving_up(was, test, now)
}

pub proof fn listing_keeps_rules(was: Bench, now: Bench) {
  require bench_spec.has_one_more_test(was, now)
  require if now.tests[was.tests.size].place is some(place) { was.places.has(place) }
  claim bench_rules.keeps_last_pieces(was, now)
  claim bench_rules.keeps_tests(was, now)
  claim bench_rules.keeps_places(was, now)
  claim bench_rules.gives_nothing_up(was, now)
  claim bench_rules.runs_on_suitable_pieces(was, now)
  claim bench_rules.keeps_losses(was, now)
  claim bench_rules.keeps_lengths(was, now)
  claim bench_rules.keeps_fracture_near(was, now)
  claim log_rules.is_listing(was, was.tests.size, now)
}

pub proof fn marking_keeps_rules(was: Bench, place: Place, now: Bench) {
  require bench_spec.can_be_marked(was, place) and bench_spec.has_one_more_place(was, place, now)
  claim bench_rules.keeps_last_pieces(was, now)
  claim bench_rules.keeps_tests(was, now)
  claim if bench_rules.keeps_places(was, now) returns is_kept { is_kept }
  claim bench_rules.gives_nothing_up(was, now)
  claim bench_rules.runs_on_suitable_pieces(was, now)
  claim bench_rules.keeps_losses(was, now)
  claim bench_rules.keeps_lengths(was, now)
  claim bench_rules.keeps_fracture_near(was, now)
  claim log_rules.is_marking(was, was.places.size, now)
}

pub proof fn correcting_keeps_rules(was: Bench, position: Size, place: Place, now: Bench) {
  require bench_spec.is_corrected(was, position, place, now) and place != was.places[position]
  require bench_spec.can_be_corrected(was, position, place) and now.serves_everyone()
  claim bench_rules.keeps_last_pieces(was, now)
  claim bench_rules.keeps_tests(was, now)
  claim if bench_rules.keeps_places(was, now) returns is_kept { is_kept }
  claim bench_rules.gives_nothing_up(was, now)
  claim bench_rules.runs_on_suitable_pieces(was, now)
  claim bench_rules.keeps_losses(was, now)
  claim bench_rules.keeps_lengths(was, now)
  claim bench_rules.keeps_fracture_near(was, now)
  claim log_rules.is_correction(was, position, was.places[position], place, now)
}
