// Ways for the page tests to read the page.
import test_tabs { BrowserTab, css }

pub fn gauges(tab: BrowserTab) -> List<Text> { tab.texts(css(".gauges dd")) }

// Everything that the page says about the plan, leaving out any dialog.
pub fn whole_plan(tab: BrowserTab) -> List<Text> { tab.texts(css("main")) }
