// How the scenes read a screen, and find their way around the page.
import test_tabs { BrowserTab, css }

// Reads a list of figures from the page, each as "name: value".
pub fn figures(tab: BrowserTab, within: Str) -> List<Text> {
  tab.texts(css("{within} dt, {within} dt + dd")).chunks(2).map(pair => pair.join(": "))
}

// Reads a column of the page's table. The first is 1.
pub fn column(tab: BrowserTab, position: Int) -> List<Text> {
  tab.texts(css("tbody tr > :nth-child({position})"))
}

// Presses every link that can be reached from the tab's screen, and returns where they led.
pub fn follow_every_link(tab: BrowserTab) -> List<Text> {
  var screens: List<Text> = [tab.address()], pressed = Set<(Text, Text)>(), done = 0
  while done < screens.size {
    tab.visit(screens[done])
    for label in tab.texts(css("a")) {
      link = css("a", text: label)
      address = tab.attribute(link, "href") else "nowhere"
      if pressed.has((label, address)) { continue }
      pressed.add((label, address))
      tab.click(link)
      expect tab.address() == address

      // A screen that's missing or refused has no title of its own. A visitor's home has none too.
      expect tab.title() != "The Border Holding Shed"
        or (address == "/" and tab.is_visible("Sign in"))
      if not screens.has(address) { screens.push(address) }
      tab.visit(screens[done])
    }

    done += 1
  }

  screens[1..].sorted()
}
