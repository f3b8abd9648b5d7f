import test_tabs { BrowserTab, css, wait }
import ../page_helpers { begin_test, new_list, open_with_list, spell, spell_all }
import ../rules/bank { asked_examples }
import ../rules/pattern { Pattern }

with test_tabs

fn word_for(cue: Str, pattern: Pattern) -> Text {
  asked = asked_examples(pattern).first_where(example => {
    example.cue is :gap(gap) and cue == "{gap.opening}{gap.head}?{gap.tail}{gap.closing}"
  })

  asked?.word else panic("every cue is from the bank")
}

// Gets the rest of a round of one list word right, and gives the cues that it showed.
fn finish_round(tab: BrowserTab, list_word: Str, pattern: Pattern) -> List<Text> {
  var cues = List<Text>()
  while not tab.is_visible("Back to my words") {
    if tab.texts(css(".cue")) is [cue] {
      spell_all(tab, word_for(cue, pattern))
      cues.push(cue)
    } else {
      spell_all(tab, list_word)
    }
  }

  tab.click("Back to my words")
  cues
}

test "six rounds of one pattern show no cue that looks like a swear word" {
  set_time_limit(120s)
  tab = open_with_list("found")
  var cues = List<Text>()
  for _ in 0..6 {
    tab.click("Start spelling")
    spell_all(tab, "fownd found")
    cues.append(finish_round(tab, "found", :ou_ow))
    wait(24h)
  }

  expect cues.size == 12
  expect cues.filter(cue => cue.contains("c?nt") or cue.contains("sh?t")) == []
}

test "a word that only has the letters of ee or ea gets no lesson on it, and costs no sticker" {
  set_time_limit(120s)
  tab = open_with_list("seed")
  for _ in 0..3 {
    tab.click("Start spelling")
    _ = finish_round(tab, "seed", :ee_ea)
  }

  new_list(tab, each("pineapple, landowner", "pineapples, landowners"))
  expect tab.texts(css(".tag")) == ["The le ending"]
  tab.click("Start spelling")
  spell(tab, tab.texts(css(".huge"))[0].replace("pine", "pin"))
  expect tab.texts(css(".advice")) == ["The e is missing."] and tab.count(css(".lesson")) == 0
  for button in ["Stop for now", "Stickers"] { tab.click(button) }
  expect tab.texts(css(".won h3")) == ["ee or ea"]
}

test "the browser doesn't help with her spelling, in a round or a test" {
  tab = open_with_list("zebra")
  if each(false, true) {
    _ = begin_test(tab)
  } else {
    for button in ["Start spelling", "Cover it"] { tab.click(button) }
  }

  expect tab.attribute("Your spelling", "spellcheck") == "false"
  for help in ["autocorrect", "autocapitalize", "autocomplete"] {
    expect (help, tab.attribute("Your spelling", help) == "off") == (help, true)
  }

  tab.type("Your spelling", "z".repeat(29))
  for key in ["end", "x", "y"] { tab.press_in("Your spelling", key) }
  expect tab.value("Your spelling") == "{"z".repeat(29)}x"
}
