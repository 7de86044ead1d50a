// The river, fens, hills and woods of the map. They have no effect on the game.

const reeds: List<(Int, Int)> = [
  (30, 146), (62, 316), (28, 352), (96, 372), (54, 404), (140, 418), (22, 296),
]

const hills: List<(Int, Int)> = [(446, 44), (476, 34), (432, 176), (560, 138), (206, 46), (236, 34)]

const woods: List<(Int, Int)> = [
  (318, 334), (744, 62), (776, 96), (636, 424), (322, 140), (570, 312), (478, 200),
]

pub view Ornaments() {
  <linearGradient id="river" x2="0" y2="1">
    <stop offset="0" stop-color="#b5d0d2" stop-opacity="0"/>
    <stop offset="0.15" stop-color="#b5d0d2"/>
    <stop offset="0.85" stop-color="#b5d0d2"/>
    <stop offset="1" stop-color="#b5d0d2" stop-opacity="0"/>
  </linearGradient>
  <g fill="none" stroke-linecap="round" aria-hidden="true">
    <path
      d="M250 0c-30 60 6 90 14 130s-6 70 10 110-10 70-50 96-10 80-30 114"
      stroke="url(#river)"
      stroke-width="6"
    />
    <path d="M820 170c-40 10-10 70-22 120s-40 90-24 160" stroke="url(#river)" stroke-width="5"/>
    for i, (x, y) in reeds key i {
      <path d="M{x - 11} {y}h22m-17 4h12M{x} {y}v-11m-3 11l-4-8m10 8l4-8" stroke="#94ae98"/>
    }
    for i, (x, y) in hills key i {
      <path d="M{x - 18} {y}q18-26 36 0m-14-9l-3 7m8-3l-2 5" stroke="#bba57a" stroke-width="1.3"/>
    }
    for i, (x, y) in woods key i {
      for j, (across, down) in [(0, -6), (-9, 2), (9, 3)] key j {
        <path d="M{x + across} {y + down + 10}v-5a6 6 0 1 1 1 0" fill="#bcc995" stroke="#93a36c"/>
      }
    }
  </g>
  <g transform="translate(52 62)" fill="#a58d60" aria-hidden="true">
    <circle r="17" fill="none" stroke="#a58d60"/>
    <path d="M0-28l5 23 23 5-23 5-5 23-5-23-23-5 23-5z"/>
    <text y="-33" text-anchor="middle" font-size="13">"N"</text>
  </g>
}
