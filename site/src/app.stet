import ./paint/bed { Bed }
import ./paint/hexes
import ./rules/ground { Ground }
import ./rules/study
import ./views/pictures { BedPicture }

view Page() {
  <main>
    <h1>"What Grows After Fire"</h1>
    <BedPicture
      shown={Bed { layout: hexes.plot, ground: study.first_planting }}
      start={Ground.bare(0, 0)}
      id="planting"
      role="img"
      aria-label="Test plot"
    />
  </main>
}
