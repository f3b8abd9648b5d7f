import test_tabs { BrowserTab, css, wait }
import ../page_helpers { FakeVoice, begin_test, open_with_list, stored_notebook, write_answers }
import ../voice { Voice }

with test_tabs, Voice = FakeVoice { can_speak: false }

const sounds_alike = "their: They lost their ball.\nball"
const twenty_words = "because, a, b, c, d, e, f, g, h, i, j, k, l, m, n, o, p, q, r, s"

fn shows_either(tab: BrowserTab) -> Bool {
  ["their", "ball"].any(word => tab.screen().contains(word))
}

test "the device reads each word with its sentence, and repeats it when asked"
    with Voice = FakeVoice { can_speak: true } {
  tab = open_with_list(sounds_alike)
  tab.click("Practice test")
  expect tab.has_text(css("main"), "Words which sound alike need a sentence.")
  tab.click("This device")
  for _ in 0..2 {
    expect not shows_either(tab)
    tab.type("Your spelling", "th")
    tab.click("Hear it")
    expect tab.is_focused("Your spelling") and tab.value("Your spelling") == "th"
    tab.press("enter")
  }

  said = Voice.say.calls.map(call => Text(call.args.text))
  expect said.size == 4 and said[0] == said[1] and said[2] == said[3]
  expect [said[0], said[2]].sorted() == ["ball. ball.", "their. They lost their ball. their."]
}

test "with no voice, only a grown-up is offered, whose script goes when the questions begin" {
  tab = open_with_list(sounds_alike)
  tab.click("Practice test")
  wait(2s)
  expect tab.texts(css(".readers button")) == ["A grown-up"]
  tab.click("A grown-up")
  expect tab.texts(css("ol .word")).sorted() == ["ball", "their"]
  expect tab.is_visible("They lost their ball.") and shows_either(tab)
  tab.click("Begin the questions")
  expect tab.is_disabled("Back") and not tab.is_visible("Hear it")
  for button in ["Next", "Back"] {
    expect not shows_either(tab)
    tab.click(button)
  }

  expect Voice.say.calls.is_empty()
}

data SlowVoice { ready_at: Moment }

SlowVoice is Voice {
  fn is_available(self) -> Bool { @ready_at <= Clock.now() < @ready_at + 1m }
  fn say(self, _text: Str) -> Bool { @is_available() }
}

test "a voice that loads late is offered, and she's told if it goes"
    with Voice = SlowVoice { ready_at: Clock.now() + 1m } {
  tab = open_with_list("zebra")
  tab.click("Practice test")
  expect not tab.is_visible("This device")
  wait(61s)
  tab.click("This device")
  expect tab.count(css(".alert")) == 0
  wait(1m)
  tab.click("Hear it")
  expect tab.is_visible("This device has no English voice to say it with.")
}

test "each test asks all twenty lines, in an order of its own" {
  tab = open_with_list(twenty_words)
  first = begin_test(tab)
  expect first.sorted() == twenty_words.split_text(", ").map(word => Text(word)).sorted()
  tab.reload()
  expect begin_test(tab) != first
}

test "she sees an answer only at its own question, by Back or by its number" {
  tab = open_with_list("zebra, lion, hen")
  words = begin_test(tab)
  write_answers(tab, words[..2], word => word)
  expect tab.texts(css("h1")) == ["Word 3 of 3"] and tab.value("Your spelling") == ""
  expect not words.any(word => tab.screen().contains(word)) and tab.is_visible("Word 3, blank")
  tab.click("Back")
  expect tab.value("Your spelling") == words[1]
  tab.click("Word 1")
  expect tab.value("Your spelling") == words[0] and tab.is_focused("Your spelling")
}

test "a test that's stopped or reloaded at the nineteenth word records nothing" {
  set_time_limit(120s)
  tab = open_with_list(twenty_words)
  stored = stored_notebook(tab)
  write_answers(tab, begin_test(tab)[..18], word => word)
  for button in ["Stop", "Keep going"] { tab.click(button) }
  expect tab.texts(css("h1")) == ["Word 19 of 20"]
  if each(false, true) {
    tab.reload()
  } else {
    for button in ["Stop", "Yes, stop"] { tab.click(button) }
  }

  expect tab.is_visible("Practice test") and stored_notebook(tab) == stored
}

test "a double click on Next doesn't skip a word, but quick presses of Back all count" {
  set_time_limit(120s)
  tab = open_with_list("a, b, c, d")
  _ = begin_test(tab)
  tab.double_click("Next")
  expect tab.texts(css("h1")) == ["Word 2 of 4"]
  tab.click("Word 4, blank")
  tab.double_click("Back")
  expect tab.texts(css("h1")) == ["Word 2 of 4"]
}

test "the script prints with its sentences, and with nothing else of the page" {
  set_time_limit(120s)
  tab = open_with_list("their: They lost their ball.")
  for button in ["Practice test", "A grown-up"] { tab.click(button) }
  others = [css("header"), css(".alert"), css(".tools button"), css(".script .primary")]
  expect others.all(it => tab.is_visible(it))
  tab.set_printing(true)
  expect tab.is_visible("their") and tab.is_visible("They lost their ball.")
  expect not others.any(it => tab.is_visible(it))
}
