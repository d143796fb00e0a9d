// Filling in the page's forms, for any scene to use.
import test_tabs { BrowserTab }

pub fn sign_in_by_form(tab: BrowserTab, name: Str, password: Str) {
  tab.type("Email", "{name}@example.com")
  tab.type("Password", password)
  tab.click("Sign in")
}

pub fn describe(tab: BrowserTab, title: Str, thickness: Str) {
  tab.type("What is it?", title)
  tab.type("Thickest part", thickness)
}

pub fn promise_anew(tab: BrowserTab, whose: Str, at: Str) {
  tab.click("New promise: {whose}")
  tab.type("New pickup time", at)
  tab.click("Promise it")
}

pub fn drop_promise(tab: BrowserTab, whose: Str) {
  tab.click("Drop the promise: {whose}")
  tab.click("Drop it")
}
