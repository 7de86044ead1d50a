// The ground that the flock walks on, and what stands beside it.
import ../rules/country { Surface }
import ../rules/trail { Trail }
import ./buildings { Settlement, TollGate }
import ./staging { Stretch, camera, stops, stretches }

pub view Wayside(trail: Trail) {
  <Textures/>
  <rect y="205" width="1400" height="95" fill="#8ba55a"/>
  <rect y="228" width="1400" height="64" fill="#b9ad73"/>
  <g class="sliding" style.transform="translateX({700 - camera(trail)}px)">
    for stretch in stretches(trail) { <Ground stretch={stretch}/> }
    for stop in stops(trail) {
      <g transform="translate({stop.x} 214)"><Settlement place={stop.place}/></g>
    }
  </g>
}

view Textures() {
  <pattern id="stones" width="64" height="26" patternUnits="userSpaceOnUse">
    <path
      d="M6 6h5M34 4h3M50 13h6M20 17h4M40 22h2"
      stroke="#948d83"
      stroke-width="3.5"
      stroke-linecap="round"
    />
  </pattern>
  <pattern id="ruts" y="228" width="260" height="64" patternUnits="userSpaceOnUse">
    <path
      d="M0 20q65-5 130 0t130 0M0 46q65 5 130 0t130 0"
      fill="none"
      stroke="#82613c"
      stroke-width="4"
    />
    <ellipse class="puddle" cx="60" cy="47" rx="36" ry="5"/>
    <ellipse class="puddle" cx="190" cy="22" rx="26" ry="4"/>
  </pattern>
  <pattern id="stalks" width="34" height="26" patternUnits="userSpaceOnUse">
    <path
      d="M4 10L3 4M8 10V3M12 10l1-5M21 23l-1-5M25 23v-7M29 23l1-6"
      stroke="#b08829"
      stroke-width="1.3"
    />
  </pattern>
}

// A way starts and ends at the edge of a village green.
view Ground(stretch: Stretch) {
  live left = stretch.start + 560
  live width = stretch.end - 560 - @left

  <g class="ground {stretch.way.surface.name}" transform="translate({@left} 0)">
    match stretch.way.surface {
      :turnpike => {
        <rect y="228" width={@width} height="64" fill="#b8b1a5"/>
        <rect y="228" width={@width} height="64" fill="url(#stones)"/>
        <path d="M0 203h{@width}" stroke="#f3ecdc" stroke-width="3"/>
        <path d="M0 208h{@width}" stroke="#f3ecdc" stroke-width="22" stroke-dasharray="4 46"/>
        <g transform="translate(70 222)"><TollGate/></g>
      }
      :lane => {
        <rect y="228" width={@width} height="64" fill="#9a784e"/>
        <rect y="228" width={@width} height="64" fill="url(#ruts)"/>
        <path
          class="hedge"
          d="M0 200h{@width}"
          stroke="#4f6f3a"
          stroke-width="44"
          stroke-dasharray="0 31"
        />
        <path
          class="hedge"
          d="M9 211h{@width}"
          stroke="#618243"
          stroke-width="28"
          stroke-dasharray="0 23"
        />
        <path
          class="hedge"
          d="M0 192h{@width}"
          stroke="#c2452d"
          stroke-width="4"
          stroke-dasharray="0 67 0 7 0 41"
        />
      }
      :stubble => {
        <path d="M30 203h{@width - 60}l70 97H-40z" fill="#ddbc5e"/>
        <path d="M30 203h{@width - 60}l70 97H-40z" fill="url(#stalks)"/>
      }
    }
    for i in 1..@width / 230 {
      <g transform="translate({i * 230 + i * 53 % 70} 216)">
        <Landmark surface={stretch.way.surface} variety={i + Int(stretch.way)}/>
      </g>
    }
  </g>
}

view Landmark(surface: Surface, variety: Int) {
  match (surface, variety % 4) {
    (:stubble, 0) => <Rick/>
    (:stubble, 1 | 3) => for x in [-44, 0, 40] {
      <g transform="translate({x} {x.abs() / 10})"><Stook/></g>
    }
    (:turnpike, 0 | 2) => <path
      d="M-9 10v-19a9 9 0 0 1 18 0v19zM-4-8h8M-4-2h8"
      fill="#e9e4d8"
      stroke="#7d7873"
    />
    else => <Tree variety={variety}/>
  }
}

pub view Tree(variety: Int) {
  <g class="tree foliage-{variety % 3}" transform="scale({0.8 + F64(variety * 7 % 5) / 10.0})">
    <path d="M-6 0l3-52h6L6 0z" fill="#5d4430"/>
    <circle cx="-24" cy="-58" r="23"/>
    <circle cx="24" cy="-60" r="24"/>
    <circle cy="-78" r="30"/>
    <circle cx="9" cy="-85" r="17" fill="#fff6c8" opacity="0.16"/>
  </g>
}

view Stook() {
  <path d="M-14 0l9-22-6-13q11-5 22 0l-6 13 9 22z" fill="#eed488" stroke="#b08829"/>
  <path d="M-6-22h12M-5 0l3-20M5 0L2-20" stroke="#a07a22" stroke-width="1.5"/>
}

view Rick() {
  <path d="M-32 0l-4-36h72L32 0z" fill="#eed488" stroke="#b08829"/>
  <path d="M-42-34Q-20-60 0-78q20 18 42 44z" fill="#bd9338"/>
}
