import test_tabs { BrowserTab, css }
import ./helpers { copied_markdown, failing, open_audit, report_on, totals }
import ./rules/example { example_audit }

with test_tabs

const titles = "Mr\nMrs\nMs\nDr"

// Compare and the report have this notice, and the Markdown has this “Labels” line.
fn expect_sample_notice(tab: BrowserTab, notice: Str?, line: Str?) {
  for screen in ["Compare", "Report"] {
    tab.click(screen)
    if notice is some(words) {
      expect tab.texts(css(".sample-notice")) == ["{words} Use the client's labels"]
      expect tab.attribute("Use the client's labels", "href") == "/specimen?tab=labels"
    } else {
      expect not tab.screen().contains("sample")
    }
  }

  lines = copied_markdown(tab).lines().filter_map(fact => fact.strip_prefix("- **Labels:** "))
  expect lines.size <= 1 and lines.first() == line
}

fn relabel(tab: BrowserTab, name: Str, item_lines: Str) {
  tab.visit("/specimen?tab=labels")
  tab.type("The control's name", name)
  tab.type("Its items, one to a line", item_lines)
}

test "a report that's headed by a sample name says so, in print too" {
  tab = report_on(
    :select,
    differences: failing(["Home moves to the first item"]),
    item_lines: titles,
  )
  expect tab.texts(css("h1")) == ["Delivery"]
  expect totals(tab) == ["Same 20", "Different 1", "Untested 0", "Not answered 0"]
  expect_sample_notice(
    tab,
    "These steps use a sample name.",
    "The steps use a sample name, and not the client's.",
  )
  tab.set_printing(true)
  expect tab.texts(css(".sample-notice")) == ["These steps use a sample name."]
}

test "the notice names just the labels that are samples" {
  tab = report_on(:select, item_lines: titles)
  relabel(tab, "   ", titles)
  expect_sample_notice(
    tab,
    "These steps use a sample name.",
    "The steps use a sample name, and not the client's.",
  )
  for name in ["Title", "Delivery"] {
    relabel(tab, name, titles)
    expect_sample_notice(tab, none, none)
  }

  relabel(tab, "Title", "")
  expect_sample_notice(
    tab,
    "These steps name sample items.",
    "The steps name sample items, and not the client's.",
  )
  relabel(tab, "", "")
  expect_sample_notice(
    tab,
    "These steps use a sample name and sample items.",
    "The steps use a sample name and sample items, and not the client's.",
  )
}

test "the example's labels are its own" {
  expect_sample_notice(open_audit(example_audit(), "/"), none, none)
}
