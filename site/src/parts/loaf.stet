// A small drawing for each shape of bread.
import ../rules/product { Shape }

pub view Loaf(shape: Shape) {
  <svg class="loaf" viewBox="0 0 48 48" aria-hidden="true">
    match shape {
      :boule => {
        <path
          class="crust dark-bake"
          d="M5 30C5 17 14 10 24 10s19 7 19 20c0 6-8 8-19 8S5 36 5 30Z"
        />
        <path class="score" d="M13 25q3-6 8-8M20 29q4-8 10-11M29 30q3-5 7-7"/>
      }
      :baguette => {
        <rect
          class="crust"
          x="-3"
          y="18"
          width="54"
          height="12"
          rx="6"
          transform="rotate(-42 24 24)"
        />
        <path class="score" d="M11 35l6-1M18 29l6-1M25 22l6-1M32 16l5-1"/>
      }
      :tin => {
        <path class="crumb" d="M8 23h32l-2 15H10Z"/>
        <path
          class="crust dark-bake"
          d="M5 21c0-7 8-10 19-10s19 3 19 10c0 3-2 4-5 4H10c-3 0-5-1-5-4Z"
        />
        <path class="score" d="M15 19l3-3M23 19l3-3M31 19l3-3"/>
      }
      :roll => {
        <path class="crumb" d="M8 30h32c0 5-5 7-16 7S8 35 8 30Z"/>
        <path class="crust" d="M7 29c0-10 8-16 17-16s17 6 17 16c0 3-34 3-34 0Z"/>
        <path class="score" d="M17 22h.5M24 19h.5M31 22h.5M24 25h.5"/>
      }
      :croissant => {
        <path
          class="crust"
          d="M11 23C4 26 3 34 6 37c3 1 7-3 11-6ZM37 23c7 3 8 11 5 14-3 1-7-3-11-6Z"
        />
        <path class="crust" d="M19 15c-6 0-11 5-10 9l8 8 5-2ZM29 15c6 0 11 5 10 9l-8 8-5-2Z"/>
        <path class="crust" d="M16 15c3-4 13-4 16 0l-4 16h-8Z"/>
      }
      :bun => {
        <circle class="crust" cx="24" cy="24" r="16"/>
        <path
          class="swirl"
          d="M24 24a2.5 2.5 0 0 1 5 0 5 5 0 0 1-10 0 7.5 7.5 0 0 1 15 0 10 10 0 0 1-20 0"
        />
      }
    }
  </svg>
}
