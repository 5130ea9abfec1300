// Steps that the page tests share.
import test_tabs { BrowserTab, css, open_tab }

pub fn ask(quantity: Str, target: Str) -> BrowserTab {
  tab = open_tab("/")
  retype(tab, quantity, target)
  tab
}

pub fn retype(tab: BrowserTab, quantity: Str, target: Str) {
  tab.type("I have", quantity)
  tab.type("I want", target)
}

// Retypes both fields, and gives the big answer, or "" if there's none.
pub fn answer_to(tab: BrowserTab, quantity: Str, target: Str) -> Text {
  retype(tab, quantity, target)
  shown(tab, "#answer")
}

// The text of everything that matches, or "" if nothing does.
pub fn shown(tab: BrowserTab, selector: Str) -> Text { tab.texts(css(selector)).join(" | ") }

pub fn typed(tab: BrowserTab) -> Text { "{tab.value("I have")} → {tab.value("I want")}" }
