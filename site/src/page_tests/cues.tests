// The cues that rounds really show. rules/cues.tests goes through the whole bank.
import test_tabs { wait }
import ../page_helpers { finish_round, open_with_list, spell_all }

with test_tabs

test "six rounds of one pattern show no cue that looks like a swear word" {
  set_time_limit(120s)
  tab = open_with_list("found")
  var cues = List<Text>()
  for _ in 0..6 {
    tab.click("Start spelling")
    spell_all(tab, "fownd found")
    cues.append(finish_round(tab, "found", :ou_ow))
    wait(24h)
  }

  expect cues.size == 12
  expect cues.filter(cue => cue.contains("c?nt") or cue.contains("sh?t")) == []
}
