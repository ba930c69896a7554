// The messages at the foot of the window, which style.css keeps out of a race.
import widgets/toasts
import ./phases

pub type Save = best_runs | best_tours | sound

// The saves that have failed since the player last dismissed the message about them.
var failed = Set<Save>()

// Call this after each save. A slot's own notice isn't used, since once that's been dismissed it
// says nothing of the next failure.
pub fn note_save(save: Save, has_failed: Bool) {
  if has_failed { @failed.add(save) } else { @failed.swap_remove(save) }
}

task tell_of_failed_saves {
  run while @failed.size > 0 and not phases.is_in_race

  _ = await toasts.show_with_button(
    "Your changes couldn't be saved on this device.",
    "Dismiss",
    kind: :error,
    duration: 0s,
  )
  @failed = Set()
}
