import test_tabs { css, open_blank_tab, open_tab }
import ./page_helpers { capped_handoff, open_form, signature }

with test_tabs

test "the amount may have one dollar sign, but not two" {
  tab = open_tab("/")
  tab.type("Amount", "$$5")
  expect signature(tab) == "" and tab.attribute("Amount", "aria-invalid") == "true"
  tab.type("Amount", "$2,400")
  expect signature(tab) == "Wen Zhao" and tab.texts(css(".sum")) == ["$2,400"]
  expect tab.count(css("[aria-invalid=true]")) == 0
}

test "a cap may have one dollar sign, but not two, and not by itself" {
  tab = open_form("Helena", capped_handoff)
  for typed in ["$$5", "$", "$-1"] {
    tab.type("Cap", typed)
    tab.click("Save")
    expect tab.has_text(css("dialog [role=alert]"), "Enter a cap of 0 or more")
  }

  tab.type("Cap", "$1,000")
  tab.click("Save")
  expect tab.is_visible("Mar 20 – Mar 23, up to $1,000")
}

test "a limit may have one dollar sign, but not two" {
  tab = open_form("Sam", "Edit")
  tab.type("Spending limit", "$$5")
  tab.click("Save")
  expect tab.has_text(css("dialog [role=alert]"), "Enter a spending limit")
  tab.type("Spending limit", "$750.50")
  tab.click("Save")
  expect tab.is_visible("May approve up to $750.50")
}

test "cents may follow a comma if the browser's language has them so" {
  (language, sum) = each(("de-DE", "$20.50"), ("en-US", ""))
  tab = open_blank_tab()
  tab.set_language(language)
  tab.visit("/")
  tab.type("Amount", "20,50")
  expect tab.texts(css(".sum")).join("") == sum
}
