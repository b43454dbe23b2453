// The depth trace, and the figures that decide whether the pod rises or sinks.
import browser
import ./deck
import ./game
import ./look_back
import ./on_show
import ./paint/frame { Frame }
import ./paint/scene { Scene }
import ./paint/strokes { Pen }
import ./paint/trace
import ./playback { Playback }
import ./words

fn paint(pen: Pen, frame: Frame, scene: Scene) { trace.paint(pen, frame, scene, look_back.is_on) }

pub view TraceView() {
  <section class="trace" class.looking-back={look_back.is_on} aria-label="Depth trace">
    <div class="paper">
      <canvas
        id="trace"
        role="img"
        aria-label="The pod's depth over time"
        on.mount={await on_show.animate(element, paint)}
      ></canvas>
      if on_show.dives.is_empty() { <p>"Throw a pod, and its depth is traced here."</p> }
    </div>
    <Readings/>
  </section>
}

// They follow the dive on show. Before there's been one, they're for the pod on deck.
view Readings() {
  live pod = on_show.dives.last()?.pod else deck.pod
  live depth =
    on_show.dives.last().map(dive => Playback { dive, clock: on_show.clock }.point().depth()) else 0
  live displaced = @pod.displaced(game.voyage.chart.sea, @depth)

  <dl id="readings" class="readings">
    <div><dt>"Depth"</dt><dd>"{@depth.with_commas()} m"</dd></div>
    <div><dt>"Air"</dt><dd>"{words.thousandths(@pod.squeezed_air(@depth))} ml"</dd></div>
    <div class="sinking">
      <dt>"Weighs"</dt><dd>"{words.thousandths(@pod.grams() * 1000)} g"</dd>
    </div>
    <div class="rising"><dt>"Displaces"</dt><dd>"{words.thousandths(@displaced)} g"</dd></div>
  </dl>
}
