import ./diagnosis { Fault, Place }
import ./layout { Slot }

// Returns whether each failure in turn shows wear.
fn wear_after_each(failures: [(Fault, Slot?)]) -> List<Bool> {
  var wear = Wear.new()
  failures.map(((fault, slot)) => {
    place = slot.map(at => Place { slot: at, direction: :forward })
    wear.note(Diagnosis { fault, place, interval: 0, has_stopped_short: fault is :cut_short })
  })
}

test wear_after_each {
  [(:gap, 7), (:gap, 7), (:gap, 7)]                    => [false, true, true]
  [(:gap, 7), (:bad_character, 7)]                     => [false, true]
  [(:gap, 7), (:gap, 8), (:gap, 6), (:gap, 7)]         => [false, false, false, true]
  [(:unsteady, 7), (:unsteady, 7), (:gap, 7)]          => [false, false, false]
  [(:gap, 7), (:too_fast, 7), (:too_slow, 7)]          => [false, false, false]
  [(:no_mark, none), (:no_mark, none)]                 => [false, false]
  [(:cut_short, 7), (:cut_short, 7)]                   => [false, false]
  [(:cut_short, 7), (:no_mark, none), (:cut_short, 7)] => [false, false, true]
}

test "a swipe with no start only backs up one that stopped short if it went through itself" {
  place = Place { slot: 7, direction: :forward }
  lifted = Diagnosis { fault: each(:gap, :cut_short), place, interval: 0, has_stopped_short: true }
  has_stopped_short = each(false, true)
  var wear = Wear.new()
  expect not wear.note(lifted)
  expect not wear.note(Diagnosis { fault: :no_mark, place: none, interval: 0, has_stopped_short })
  expect wear.note(lifted) == not has_stopped_short
}
