import ./chalk { point }
import ./figures { ChalkCoin }
import ./night { Age, Face }
import ./prose
import ./writing { Writing }

// Which way each face of each coin sends an uncle.
pub view Legend(age: Age) {
  metals = age.metals()

  for i, metal in metals key i {
    x = 350.0 + 230.0 * (F64(i) - F64(metals.size - 1) / 2.0)
    <g class="legend {metal.name}">
      <Writing text={metal.name} x={x + 50.0} y={594.0} align={:center}/>
      for row, face in Face.all key row {
        y = 642.0 + 64.0 * F64(row)
        <ChalkCoin at={point(x, y)} metal={metal} face={face}/>
        <Writing text={prose.direction(metal, face)} x={x + 42.0} y={y + 9.0} size={30.0}/>
      }
    </g>
  }
}
