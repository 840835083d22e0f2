// A chance, drawn as the face of a pressure gauge.

// The scale covers 240 degrees, with 50% at the top.
fn angle(percent: Int) -> F64 { F64((percent - 50) * 24) / 10.0 }

pub view Dial(percent: Int, caption: Str, is_live: Bool) {
  <div class="dial" class.is-live={is_live}>
    <svg viewBox="-100 -100 200 156" aria-hidden="true">
      <path class="track" d="M -81.4 47 A 94 94 0 1 1 81.4 47"/>
      <path
        class="reading"
        d="M -81.4 47 A 94 94 0 1 1 81.4 47"
        pathLength="100"
        stroke-dasharray="{percent} 101"
      />
      for step in 0..=20 {
        <line
          y1="-86"
          y2={if step % 5 == 0 { -77 } else { -82 }}
          transform="rotate({angle(step * 5)})"
        />
      }
      <path class="needle" d="M 0 -90 L 4.5 -68 L -4.5 -68 Z" transform="rotate({angle(percent)})"/>
    </svg>
    <p><strong>"{percent}" <span>"%"</span></strong> <span class="muted">{caption}</span></p>
  </div>
}
