// How to play, and the keys.
import widgets/dialog
import widgets/shortcuts { Command }

pub type Shortcut = throw | hurry | start_over | help

pub live commands: List<Command<Shortcut>> = [
  Command { id: :throw, label: "Throw the pod", keys: "t" },
  Command { id: :hurry, label: "Hurry, or slow down", keys: "h" },
  Command { id: :start_over, label: "Start the night over", keys: "r" },
  Command { id: :help, label: "How to play", keys: "?" },
]

pub view Help(on.close) {
  <dialog.Dialog aria-label="How to play" on.close={on.close()}>
    <div class="help">
      // The focus starts here and not on the button, so that a small screen shows the top.
      <h2 tabindex="-1" autofocus>"How to play"</h2>
      <ol>
        <li>
          <b>"Load a pod. "</b>
          "It sinks where it weighs more than the water that it displaces, and rises where it "
          "weighs less. The arrowheads at the right show which. It settles on the "
          <span class="gold">"gold line"</span>
          "."
        </li>
        <li>
          <b>"Throw it. "</b>
          "Drag in the water with a mouse, or use the sliders. On a touch screen, drag the round "
          "handle at the arrow's tip. The pod overshoots, rebounds and drifts with each layer's "
          "current."
        </li>
        <li>
          <b>"Mind the squeeze. "</b>
          "Air shrinks with depth. Once a pod is past the "
          <span class="coral">"red line"</span>
          ", it never comes back up."
        </li>
        <li>
          <b>"Keep it in a "<span class="mint">"green ring"</span>" until the ring fills. "</b>
          "A pod feeds only the first animal that it stays beside for long enough, even a thief."
        </li>
        <li>
          <b>"Learn from a miss. "</b>
          "Its report ends with a free hint. Pick a row of the log to look back at that dive, and "
          "press Escape to return to the deck."
        </li>
      </ol>
      <p>
        "Pods and ballast don't come back. Feed every guest without wasting a pod for three stars. "
        "Asking the skipper costs a star, and more of his advice is then free until you sail."
      </p>
      <shortcuts.Sheet commands={@commands}/>
      <button class="primary" on.click={on.close()}>"Back to the boat"</button>
    </div>
  </dialog.Dialog>
}
