// Tells the player, between rounds, if her browser isn't keeping her notes, her choices or her
// expedition.
import ../expeditions
import ../notebook
import ../settings

pub view SaveWarning() {
  if notebook.is_unsaved or settings.is_unsaved {
    unsaved = if notebook.is_unsaved { "field notes" } else { "choices" }
    <p class="unsaved" role="alert">"Your {unsaved} couldn't be saved on this device."</p>
  }
  if expeditions.is_unsaved {
    <p class="unsaved" role="alert">"Your expedition couldn't be saved on this device."</p>
  }
}
