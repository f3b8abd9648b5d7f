// Reads words aloud. It's a port so that a test can hear what's said.
import browser

pub port Voice {
  is_available() -> Bool

  // Returns false if there's no voice to say it with.
  say(text: Str) -> Bool
}

pub data BrowserVoice {}

pub BrowserVoice is Voice {
  fn is_available(self) -> Bool { english_voice() is not none }

  fn say(self, text: Str) -> Bool {
    speaker = english_voice() else return false
    utterance = SpeechSynthesisUtterance(text)
    utterance.voice = speaker
    utterance.lang = speaker.lang
    utterance.rate = 0.85
    window.speech_synthesis.cancel()
    window.speech_synthesis.speak(utterance)
    true
  }
}

// Only the device's own voices will do, since the others send their text to a server.
fn english_voice() -> SpeechSynthesisVoice? {
  if not window.supports("speechSynthesis") { return none }
  voices = window.speech_synthesis.get_voices()
    .filter(it => it.local_service and it.lang.starts_with("en"))
  if voices.first_where(it => it.default) is some(usual) { return usual }
  voices.first()
}
