// A flag is planted in its owner's floe, at the minute that they guessed.
import ../rules/pool { Guess }
import ./banners { Banner }

// The golden angle keeps the colors of a small pool far apart.
pub fn hue(guess: Guess) -> Int { (guess.id % 360 * 137 + 25) % 360 }

pub view Flag(guess: Guess, banner: Banner, foot: F64) {
  <g class="flag">
    <ellipse cx={banner.pole} cy={foot} rx="5" ry="2"/>
    <line x1={banner.pole} x2={banner.pole} y1={foot} y2={banner.top - 2.0}/>
    <rect
      x={banner.left}
      y={banner.top}
      width={banner.width}
      height={banners.height}
      rx="2"
      fill="oklch(0.52 0.15 {hue(guess)})"
    />
    <text x={banner.left + banner.width / 2.0} y={banner.top + banners.height / 2.0}>
      {banner.label}
    </text>
  </g>
}
