// Reading any screen.
import test_tabs { BrowserTab, TabStorageArea, css }

// Browsers differ in the kind of space that they put before AM.
pub fn read(tab: BrowserTab, selector: Str) -> List<Text> {
  tab.texts(css(selector)).map(text => text.replace("\u{202f}", " "))
}

// Unlike `texts` and `screen`, this tells a line break from a space.
pub fn shows(tab: BrowserTab, text: Str) -> Bool { tab.count(css("body"), showing: text) == 1 }

pub fn kept_on_device(tab: BrowserTab) -> Text {
  TabStorageArea.all
    .flat_map(
      area => tab.stored_keys(area).map(key => Text("{key} {tab.stored(area, key) else ""}"))
    )
    .join("\n")
}
