// Says that the last save failed. It can be on any screen, so it's worded to hide her words.
import icons { Icon }
import ../dictation
import ../drill
import ../saved

pub view SaveWarning() {
  (message, label) = if dictation.is_asking {
    (dictation.wording(:not_saved), dictation.wording(:dismiss))
  } else {
    (drill.wording(:not_saved), drill.wording(:dismiss))
  }

  <div class="alert warning" role="alert">
    <Icon name={icons.triangle_alert}/>
    <p>{message}</p>
    <button class="small" on.click={dismiss()}>{label}</button>
  </div>
}

// She can go straight on with the word that she was at.
fn dismiss() {
  saved.dismiss_warning()
  if dictation.is_asking { Window.focus("answer") }
  if drill.session?.card() is not none { Window.focus("next-step") }
}
