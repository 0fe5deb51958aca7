// The tables of offsets, and the steps for using them.
import ./number_table { NumberTable }
import ../words { tenths }
import ../rules/geometry { Point }
import ../rules/marking { Station }

// `low` and `high` name the piece's two edges.
pub view StationTable(label: Str, low: Str, high: Str, stations: [Station]) {
  <NumberTable
    label={label}
    headings={["Mark", "{low} across", "{low} up", "{high} across", "{high} up"]}
    rows={List.filled_by(stations.size, i => row(i, [stations[i].low, stations[i].high]))}
  />
}

pub view PointTable(label: Str, points: [Point]) {
  <NumberTable
    label={label}
    headings={["Mark", "Across", "Up"]}
    rows={List.filled_by(points.size, i => row(i, [points[i]]))}
  />
}

fn row(mark: Int, points: [Point]) -> List<Text> {
  var cells: List<Text> = ["{mark}"]
  for point in points { cells.extend([tenths(point.x), tenths(point.y)]) }
  cells
}

pub view OffsetSteps() {
  <li>"Rule a baseline, with room under it for the allowances, and a center line square to it."</li>
  <li>
    "Prick each mark on both sides: so many millimeters across from the center line, and up from the baseline."
  </li>
}
