// Reads figures back from the page, and fills in its forms.
import test_tabs { BrowserTab, css }

// ## Figures

// The texts of some part of each line on Tuesday's page.
pub fn on_tuesday(tab: BrowserTab, part: Str) -> List<Text> {
  tab.texts(css("#day-2027-02-23 li {part}"))
}

pub fn today(tab: BrowserTab, part: Str) -> List<Text> {
  tab.texts(css("#day-2027-03-01 li {part}"))
}

pub fn held(tab: BrowserTab) -> Text { tab.texts(css("#held")).join("") }

pub fn unexplained(tab: BrowserTab) -> Text { tab.texts(css(".totals")).join("") }

pub fn sums(tab: BrowserTab) -> List<Text> { tab.texts(css(".statement dd:not(.parts)")) }

// The miscounts, what's written off and what's unexplained, of the shortage and then the surplus.
pub fn splits(tab: BrowserTab) -> List<Text> { tab.texts(css(".statement .parts span")) }

// ## Forms

pub fn sign_in_by_form(tab: BrowserTab, name: Str, password: Str) {
  tab.type("Email", "{name.lower_ascii()}@example.com")
  tab.type("Password", password)
  tab.click("Sign in")
}

pub fn fill_in_payout(tab: BrowserTab, amount: Str) {
  tab.click("Pay out")
  tab.type("Amount paid (£)", amount)
  tab.type("What for", "milk")
}

pub fn backdate(tab: BrowserTab, day: Str, time: Str) {
  tab.click("This happened earlier")
  tab.type("Day", day)
  tab.type("Time", time)
}

pub fn outlook_in(tab: BrowserTab) -> Text { tab.texts(css(".outlook")).join("") }

pub fn confirm_with(tab: BrowserTab, note: Str) {
  tab.type(css("textarea"), note)
  tab.click("Settle")
}
