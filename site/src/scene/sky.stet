// The weather and the far hills.

pub view Sky() {
  <linearGradient id="haze" x2="0" y2="1">
    <stop offset="0" stop-color="#fff6dc" stop-opacity="0"/>
    <stop offset="1" stop-color="#fff6dc" stop-opacity="0.9"/>
  </linearGradient>
  <rect class="air" width="1400" height="220"/>
  <rect width="1400" height="220" fill="url(#haze)"/>
  <g class="sun" transform="translate(1010 72)">
    <circle r="46" opacity="0.3"/>
    <circle r="28"/>
  </g>
  for i, (x, y) in [(90, 84), (430, 66), (760, 80), (1190, 70)] key i {
    <path
      class="cloud"
      d="M{x} {y}a16 16 0 0 1 20-15a26 26 0 0 1 48-6a20 20 0 0 1 32 8a13 13 0 0 1 20 13z"
    />
  }
}

pub view Rain() {
  <pattern id="drops" width="70" height="60" patternUnits="userSpaceOnUse">
    <path
      d="M14 4l-3 12M48 22l-3 12M28 42l-3 12M66 40l-3 12"
      stroke="#f2f6fa"
      stroke-opacity="0.75"
    />
  </pattern>
  <g class="shower">
    <rect width="1400" height="300" fill="#34465c" opacity="0.16"/>
    <rect class="drops" y="-60" width="1400" height="360" fill="url(#drops)"/>
  </g>
}

// The farther the hills, the more slowly they slide by.
pub view Hills(camera: Int) {
  <path
    class="sliding"
    style.transform="translateX({-camera / 12}px)"
    d={ridge(140, 46, 330)}
    fill="#b4c3a8"
  />
  <path
    class="sliding"
    style.transform="translateX({-camera / 6}px)"
    d={ridge(166, -30, 420)}
    fill="#cdc487"
  />
  <path
    class="sliding"
    style.transform="translateX({-camera / 3}px)"
    d={ridge(186, 26, 520)}
    fill="#9db070"
  />
}

// A row of twenty rises and hollows, each `span` wide.
fn ridge(level: Int, rise: Int, span: Int) -> Text {
  "M0 220V{level}q{span / 2} {-rise} {span} 0{"t{span} 0".repeat(19)}V220z"
}
