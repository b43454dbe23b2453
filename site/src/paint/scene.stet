// The main picture, from back to front.
import ../rules/pod { Forecast }
import ../rules/voyage { Voyage }
import ./animals
import ./forecast as marks
import ./frame { Frame }
import ./strokes { Pen }
import ./sky
import ./water

pub fn paint(pen: Pen, frame: Frame, voyage: Voyage, forecast: Forecast) {
  sky.paint(pen, frame)
  water.paint(pen, frame, voyage.chart.sea)
  marks.paint(pen, frame, voyage.chart.sea, forecast)
  for animal in voyage.waiting {
    animals.paint_waiting(pen, frame, animal, voyage.chart.sea.current_at(animal.depth))
  }

  sky.paint_boat(pen, frame, voyage.chart.boat)
  sky.paint_waves(pen, frame)
}
