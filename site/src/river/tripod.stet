// The tripod that stands on the ice marks the clock, and tips over when the ice goes out.
import ./layout { far_shore, near_shore }

pub view Tripod(x: F64, has_fallen: Bool) {
  <g class="tripod" transform="translate({x} 0)">
    <line y1={far_shore + 4.0} y2={layout.height - 24.0}/>
    <g transform="translate(0 {near_shore + 4.0})">
      <g class="frame" class.fallen={has_fallen}>
        <path class="legs" d="M-15 0 3-46M15 0-3-46M0 5V-46M-15 0 0 5 15 0"/>
        <path class="stripes" d="M-15 0 3-46M15 0-3-46M0 5V-46"/>
        <path class="pennant" d="M0-44V-62l16 5-16 6"/>
      </g>
    </g>
  </g>
}
