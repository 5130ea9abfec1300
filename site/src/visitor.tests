// Steps that the page tests share.
import test_tabs { BrowserTab, css, open_tab }

pub fn ask(quantity: Str, target: Str) -> BrowserTab {
  tab = open_tab("/")
  tab.type("I have", quantity)
  tab.type("I want", target)
  tab
}

// The text of everything that matches, or "" if nothing does.
pub fn shown(tab: BrowserTab, selector: Str) -> Text { tab.texts(css(selector)).join(" | ") }

pub fn typed(tab: BrowserTab) -> Text { "{tab.value("I have")} → {tab.value("I want")}" }
