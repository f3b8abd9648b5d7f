import test_tabs
import ../page_helpers { FakeVoice, spell_all, start_round }

test "a word is dictated with its sentence" with test_tabs, Voice = FakeVoice { can_speak: true } {
  tab = start_round("train")
  tab.click("Hear it")
  spell_all(tab, "train")
  tab.type("Your spelling", "sn")
  tab.click("Hear it")
  expect Voice.say.calls.map(call => call.args.text)
    == ["train", "snail. A snail carries its shell on its back. snail."]
  expect tab.is_focused("Your spelling") and tab.value("Your spelling") == "sn"
}

test "a device with no voice says so" with test_tabs, Voice = FakeVoice { can_speak: false } {
  tab = start_round("train")
  tab.click("Hear it")
  test_tabs.wait(1s)
  expect tab.is_visible("This device has no English voice to say it with.")
}
