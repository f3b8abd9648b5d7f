import test_tabs { BrowserTab, open_tab }

pub const words_field = "Words, one to a line"

pub fn open_with_list(list: Str) -> BrowserTab {
  tab = open_tab("/")
  tab.click("Type in a list")
  tab.type(words_field, list)
  tab.click("Save the list")
  tab
}
