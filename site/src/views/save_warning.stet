// Says that the last save failed. It can be on any screen, so it's worded to hide her words.
import icons { Icon }
import ../dictation
import ../drill
import ../phrases { worded }
import ../saved

pub view SaveWarning() {
  <div class="alert warning" role="alert">
    <Icon name={icons.triangle_alert}/>
    <p>{worded(:not_saved)}</p>
    <button class="small" on.click={dismiss()}>{worded(:dismiss)}</button>
  </div>
}

// She can go straight on with the word that she was at.
fn dismiss() {
  saved.dismiss_warning()
  if dictation.is_asking or drill.session?.card() is not none { Window.focus("next-step") }
}
