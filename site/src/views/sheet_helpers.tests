// Reads back the card of sheets to buy.
import test_tabs { BrowserTab, css, open_tab }
import ../helpers { figures, fill }
import ../rules/geometry { Point }
import ../svg_reader { Svg, download_svg }

pub fn sheets_shown(tab: BrowserTab) -> Int {
  figures(tab)[3].to_int() else panic("there's no layout")
}

pub fn length_used(tab: BrowserTab) -> F64 {
  helpers.number(
    tab.texts(css(".remnant"))[0].replace(" mm of the last sheet's length is used.", "")
  )
}

pub fn open_small_sheets() -> BrowserTab {
  tab = open_tab("/")
  fill(tab, [("Sheet length", "250"), ("Sheet width", "200"), ("Pots", "3")])
  tab
}

// What the card shows for some sheets that are alike. `at` is its selector.
pub data Shown { name: Text, at: Text, sheets: Int, table: List<List<Text>> }

pub fn drawings(tab: BrowserTab) -> List<Shown> {
  tab.texts(css(".alike h3")).map(name => {
    at = ".alike[aria-label='{name}']"
    count = tab.texts(css("{at} .count"))[0].replace("Cut ", "").replace(" alike", "")
    table = tab.texts(css("{at} tbody td")).filter(cell => not cell.is_empty()).chunks(9)
    Shown {
      name,
      at,
      sheets: count.to_int() else panic("it has no count"),
      table: table.map(row => row.map(cell => cell)),
    }
  })
}

pub fn point_in(cells: [Text]) -> Point {
  Point { x: helpers.number(cells[0]), y: helpers.number(cells[1]) }
}

pub fn file_for(tab: BrowserTab, shown: Shown) -> Svg {
  download_svg(tab, button: "SVG of {shown.name.lower_ascii()}")
}
